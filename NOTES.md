# Notes

## Open questions about the spec
None.

## Rules that must always hold
1. Nothing that I'm sent as a player tells me that a hidden creature exists.
2. Creatures take turns from the highest score down, and nobody gets two turns in a round.
3. A creature is offered a reaction only if its trigger matches and it still has one to spend, and it isn't passed over when it does.
4. No creature reacts twice in a round.
5. The innermost interruption settles first. What it interrupted then resumes exactly once, where it stopped, unless it was canceled.
6. Only the game master and I can act for my creature, and only the game master can set up the fight or rule on it.
7. A player who is silent or gone can't hold up the fight.
8. No other player is told my creature's triggers, readied action or offers.
9. A walker takes its path's steps in order, each once, and never gets past a square where someone is due an offer. After an interruption it goes on from the square where it stopped, unless it was canceled.
10. A creature is offered a reaction only when the actor is in its trigger's reach.
11. Nothing that I'm sent about squares or walks tells me of a hidden creature, or of another player's offer.
12. A refused `walk` or `place` changes nothing, uses no action number, and is told only to its sender.
13. I never get `occupied` for a square that no other creature stands on.
14. A walk that was accepted is never stopped just because someone stands in its way.
15. Nothing that I get as a player from `join` or `look` names a creature that isn't visible.
16. A pass costs me only the kinds that I was offered, and I'm not offered those again for that action.
17. A creature that's added before the players have seen a round begin gets a turn in it, if any visible creature is still due in it.

## Other rules
Turns
- Tied scores go in alphabetical order of name.
- A creature that's added during a round can react at once, and takes its first turn in the next round. For a new creature, hidden or not, a round begins with the first `turn` line that the players are sent in it. A reveal in mid-turn sends one. A reveal between turns doesn't, though it may move on the `round` line of `look`.
- A new creature also waits if no visible creature is still due in the round that `look` shows. It never waits beyond the round after that one, even if hidden creatures have begun it and no visible one is left, since the skipped number would give them away.
- A turn may hold any number of actions, one at a time. It has no time limit, since the game master can act for any creature or end its turn.
- The game master starts every turn and rules on every action, so a hidden creature adds no pause where there wouldn't be one. `next` needs at least one visible creature, or the players' round numbers would skip.
- A creature can't be removed, hidden or revealed while one of its own actions is pending.

Reactions
- A window asks one creature at a time: the visible ones in initiative order, and then the hidden ones.
- A creature never reacts to its own action, and isn't its own ally. An enemy is on any other side.
- Reactions come back at the start of a round. One that's canceled is still spent.
- A readied action uses the round's reaction. It outlasts a pass, and lapses when its creature's next turn begins. If a lasting trigger offers the same kind, the readied action is the one that's used.
- If the game master's change alters who should be asked, the standing offer is withdrawn. Its creature is asked again later if it's still eligible.
- A `pass` names an action and no kinds, so it answers whichever offer stands for that action when it arrives.
- Only walks have steps. Any other action stops in its reaction window, and resumes with the offers that are still due. One that's interrupted twice resumes once after each interruption.

Squares and walks
- Reach goes by where both creatures are now, announced or not. So placing either one can make or withdraw an offer. A creature can't be placed during its own walk, and a visible one can't be placed while a hidden action is pending.
- `walk` is refused for whatever `act` would be, then with `not_placed`, then with `bad_path`, and then with `occupied`. So its error never depends on how far a walker has got.
- `walk` gets `occupied` if another creature, of any side, stands on the path's last square, and `place` if one stands on the given square. That comes after every other refusal, and no other command checks it. A walker stands on the square that it has reached.
- A path may cross itself, or give the same square twice running, which takes no step.
- Only a walk sets off `leaving`. A walker's own reaction, such as a parry in mid-walk, doesn't.
- `look` gives a hidden walker's square as in its last `hidden at`, and `reached` has the true one.

Hidden creatures
- The game master runs every hidden creature. Its player is told no more of it than the others are.
- Only hidden creatures can target a hidden creature, name it in a new trigger or react to its action, even if that's an attack on a visible one. To let visible ones react to an ambush, reveal the creature first, which works in the middle of its turn or its offer.
- A visible creature can't be added, removed, changed or hidden, and none can be revealed, while a hidden action is pending.
- After a creature reacts to a hidden action, revealing it would show what it spent. So that takes `anyway` until the players have seen a later round begin, or it has had a turn in one. If it used its readied action, that also lasts until its next turn.
- A revealed creature drops any trigger or readied action that names a creature that isn't visible, and the game master is told. It keeps those that name visible ones, even if they were hidden when it was given them.
- A hidden creature blocks a square for the game master's commands, whichever creature they move, and never for a player's. The game master gets no warning when a player's walk ends on one.
- The time that a reply takes isn't a message, and may depend on hidden creatures.

Connections
- A server holds one fight, in memory, and a restart loses it.
- A player who doesn't answer an offer in time passes, whether or not they're connected. The game master has no time limit, and the fight waits for one who is away.
- A dropped player keeps their creatures, and comes back with the same token. They're shown the fight as it stands, and not the messages that they missed.
- A seat has one connection, and a new one replaces the old. All of the game master's tokens share one seat.
- A connection that's replaced or revoked has 2 seconds to read up to its `bye`, and is then cut off.
- Inviting a player again replaces their token. A kicked player's creatures stay assigned to that name.
- A player's lines are slowed to 20 a second after a burst of 100. A client that falls 2 MiB behind, or that reads none of its backlog for 60 seconds, is disconnected.
- The limits are 32 players, 200 creatures, 16 triggers for each, and 1,024 bytes in a line. A longer line ends the connection, and one with a control character is refused.
