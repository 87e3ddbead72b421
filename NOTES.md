# Notes

## Open questions about the spec
- **May a player run a hidden creature of their own?** The spec says that players can't detect a hidden creature, with no exception for its owner. So while a player's creature is hidden, the game master runs it, and its player is told no more than the others.
- **Where does an action "stop"?** The spec gives an action no steps, and the game master rules on its outcome. So it stops in its reaction window, and resumes with the creatures that haven't answered yet. An action that's interrupted twice resumes once after each interruption.
- **Must a fight survive a restart?** The spec doesn't ask for that, so a server holds one fight, in memory.

## Rules that must always hold
1. Nothing that I'm sent as a player tells me that a hidden creature exists.
2. Creatures take turns from the highest score down, and nobody gets two turns in a round.
3. A creature is offered a reaction only if its trigger matches and it still has one to spend, and it isn't passed over when it does.
4. No creature reacts twice in a round.
5. The innermost interruption settles first. What it interrupted then resumes exactly once, where it stopped, unless it was canceled.
6. Only the game master and I can act for my creature, and only the game master can set up the fight or rule on it.
7. A player who is silent or gone can't hold up the fight.
