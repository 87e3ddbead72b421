# Notes

## Open questions about the spec
None.

## Rules that must always hold
1. Nothing that I'm sent as a player tells me that a hidden creature exists, not even an error or a line about squares or walks. My `join` and `look` name no creature that isn't visible.
2. No other player is told my creature's triggers, readied action or offers, or learns of an offer from a line about squares or walks.
3. Creatures take turns from the highest score down, and nobody gets two turns in a round. One that's added before the players have seen a round begin gets a turn in it, if any visible creature is still due in it.
4. A creature is offered a reaction only if its trigger matches, the actor is in that trigger's reach, and it still has a reaction to spend. It isn't passed over when all that holds, unless it has declined that kind for that action. A pass declines only the kinds that were offered, and those aren't offered again for that action.
5. No creature reacts twice in a round.
6. The innermost interruption settles first. What it interrupted then resumes exactly once, where it stopped, unless it was canceled. A walk goes on from the square where it stopped.
7. A walker takes its path's steps in order, each once, and never gets past a square where someone is due an offer. It's never stopped just because someone stands in its way.
8. I never get `occupied` for a square that no other creature stands on. A refused `walk` or `place` changes nothing, uses no action number, and is told only to its sender.
9. Only the game master and I can act for my creature, and only the game master can set up the fight or rule on it.
10. A player who is silent or gone can't hold up the fight.

## Other rules
Turns
- For a new creature, hidden or not, a round begins with the first `turn` line that the players are sent in it. A reveal in mid-turn sends one. A reveal between turns doesn't, though it may move on the `round` line of `look`.
- A new creature can react at once. It takes its first turn in the round after the one that `look` shows, unless that one hasn't begun for it and a visible creature is still due in it. So it joins a round that only hidden creatures have begun and that `look` doesn't show yet, even if no visible creature is left, since a skipped number would give them away.
- A turn may hold any number of actions, one at a time, and has no time limit.
- `next` needs at least one visible creature, or the players' round numbers would skip.
- A creature can't be removed, hidden or revealed while one of its own actions is pending.

Reactions
- A creature never reacts to its own action, and isn't its own ally. An enemy is on any other side.
- Reactions come back at the start of a round. One that's canceled is still spent.
- A readied action uses the round's reaction. It outlasts a pass, and lapses when its creature's next turn begins. If a lasting trigger offers the same kind, the readied action is the one that's used.
- If the game master's change, such as a `place`, alters who should be asked, the standing offer is withdrawn. Its creature is asked again later if it's still eligible.
- A `pass` names an action and no kinds, so even a late one answers whichever offer stands for that creature and action when it arrives.
- An action that's interrupted twice resumes once after each interruption, with the offers that are still due.

Squares and walks
- `walk` is refused for whatever `act` would be, then with `not_placed`, and then with `bad_path`. So its error never depends on how far a walker has got. For both `walk` and `place`, `occupied` comes after every other refusal.
- A path may cross itself, or give the same square twice running, which takes no step.
- `look` gives a hidden walker's square as in its last `hidden at`, and `reached` has the true one.

Hidden creatures
- The game master runs every hidden creature. Its player is told no more of it than the others are.
- Only hidden creatures can target a hidden creature, name it in a new trigger or react to its action, even if that's an attack on a visible one. To let visible ones react to an ambush, reveal the creature first, which works in the middle of its turn or its offer.
- A visible creature can't be added, removed, changed, placed or hidden, and none can be revealed, while a hidden action is pending.
- After a creature reacts to a hidden action, revealing it would show what it spent. So that takes `anyway` until the players have seen a later round begin, or it has had a turn in one. If it used its readied action, that also lasts until its next turn.
- A revealed creature drops any trigger or readied action that names a creature that isn't visible, and the game master is told. It keeps those that name visible ones, even if they were hidden when it was given them.
- The game master gets no warning when a player's walk ends on a hidden creature.

Connections
- A player who doesn't answer an offer in time passes, whether or not they're connected. The game master has no time limit, and the fight waits for one who is away.
- A dropped player keeps their creatures, and comes back with the same token. They're shown the fight as it stands, and not the messages that they missed.
- A seat has one connection, and a new one replaces the old. All of the game master's tokens share one seat.
- A token's length isn't checked at startup, so the server starts with one that's too long to sign in.
- A connection that's replaced or revoked has 2 seconds to read up to its `bye`, and is then cut off.
- Inviting a player again replaces their token. A kicked player's creatures stay assigned to that name.
- A player's lines are slowed to 20 a second after a burst of 100. A client that falls 2 MiB behind, or that reads none of its backlog for 60 seconds, is disconnected.
- The limits are 32 players, 200 creatures, 16 triggers for each, and 1,024 bytes in a line. A longer line ends the connection, and one with a control character is refused.
