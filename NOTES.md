# Notes

## Open questions about the spec
- **May a player run a hidden creature of their own?** The spec says that players can't detect a hidden creature, with no exception for its owner. So while a player's creature is hidden, the game master runs it, and its player is told no more than the others.
- **How much may a reveal tell?** A creature that has reacted to a hidden action would show that by its spent reaction or its missing readied action, and hiding that would take a second reaction in the round. But the game master decides who is hidden. So `reveal` is refused while that would show, and `reveal CREATURE anyway` goes ahead, as the game master's choice to give it away.
- **May a reveal show that a creature in plain sight was once hidden?** A revealed creature keeps a trigger that names a visible creature, even if that was hidden when the trigger was given, and its player can see it. The alternative is to drop those too, which would cost the game master more triggers. Those that name a creature that's still hidden are already dropped for good, so two ambushers who guard each other can't both keep their triggers.
- **Does the time that a reply takes count as something that a player is sent?** It's taken not to. A player's move or `look` takes about 0.01 ms longer with 20 hidden creatures, and up to 0.8 ms longer at the limits, which a program on a nearby machine could measure. The alternative is to send players' messages on a fixed beat, which would delay every reply.
- **Should a visible creature get to react when a hidden one attacks it?** The offer would give the attacker away, so it gets none unless the game master reveals the attacker first. The alternative is to reveal a creature whenever it sets off a visible one's trigger.
- **Should turns go on when every creature is hidden?** `next` is refused then, since the players' round numbers would skip and tell of it. The game master has to reveal or add a creature. The alternative is to count hidden rounds apart from the players'.
- **Where does an action "stop"?** The spec gives an action no steps, and the game master rules on its outcome. So it stops in its reaction window, and resumes with the creatures that haven't answered yet. An action that's interrupted twice resumes once after each interruption.
- **Must a fight survive a restart?** The spec doesn't ask for that, so a server holds one fight, in memory.

## Rules that must always hold
1. Nothing that I'm sent as a player tells me that a hidden creature exists.
2. Creatures take turns from the highest score down, and nobody gets two turns in a round.
3. A creature is offered a reaction only if its trigger matches and it still has one to spend, and it isn't passed over when it does.
4. No creature reacts twice in a round.
5. The innermost interruption settles first. What it interrupted then resumes exactly once, where it stopped, unless it was canceled.
6. Only the game master and I can act for my creature, and only the game master can set up the fight or rule on it.
7. A player who is silent or gone can't hold up the fight.
8. No other player is told my creature's triggers, readied action or offers.

## Other rules
Turns
- Tied scores go in alphabetical order of name.
- A creature that's added during a round can react at once, and takes its first turn in the next round. For this, a round begins with its first visible turn.
- A turn may hold any number of actions, one at a time. It has no time limit, since the game master can act for any creature or end its turn.
- The game master starts every turn and rules on every action, so a hidden creature adds no pause where there wouldn't be one. `next` needs at least one visible creature.
- A creature can't be removed, hidden or revealed while one of its own actions is pending.

Reactions
- A window asks one creature at a time: the visible ones in initiative order, and then the hidden ones.
- A creature never reacts to its own action, and isn't its own ally. An enemy is on any other side.
- Reactions come back at the start of a round. One that's canceled is still spent.
- A readied action uses the round's reaction. It outlasts a pass, and lapses when its creature's next turn begins. If a lasting trigger offers the same kind, the readied action is the one that's used.
- If the game master's change alters who should be asked, the standing offer is withdrawn. Its creature is asked again later if it's still eligible.

Hidden creatures
- Only hidden creatures can target a hidden creature, name it in a new trigger or react to its action. To let visible ones react to an ambush, reveal the creature first, which works in the middle of its turn or its offer.
- A visible creature can't be added, removed, changed or hidden, and none can be revealed, while a hidden action is pending.
- After a creature reacts to a hidden action, it takes `anyway` to reveal it until the players have seen a later round begin, or it has had a turn in one. If it used its readied action, that also lasts until its next turn.
- A revealed creature drops any trigger or readied action that names a creature that isn't visible, and the game master is told.

Connections
- A player who doesn't answer an offer in time passes, whether or not they're connected. The game master has no time limit, and the fight waits for one who is away.
- A dropped player keeps their creatures, and comes back with the same token. They're shown the fight as it stands, and not the messages that they missed.
- A seat has one connection, and a new one replaces the old. All of the game master's tokens share one seat.
- A connection that's replaced or revoked has 2 seconds to read up to its `bye`, and is then cut off.
- Inviting a player again replaces their token. A kicked player's creatures stay assigned to that name.
- A player's lines are slowed to 20 a second after a burst of 100. A client that falls 2 MiB behind, or that reads none of its backlog for 60 seconds, is disconnected.
- The limits are 32 players, 200 creatures, 16 triggers for each, and 1,024 bytes in a line. A longer line ends the connection, and one with a control character is refused.
