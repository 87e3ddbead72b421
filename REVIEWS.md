# Reviews

## 2027-01-06, at 4f344d7
One small bug, in turn order. I found no leak of a hidden creature, no lost or repeated resumption, and no panic. Lines below are the game master's unless a player is named.

### Bug: a creature added after an ambusher is revealed misses a round
**Input.** On a fresh server:

    add ghost 20 horde hidden
    add elf 18 party
    next
    end ghost
    reveal ghost
    add orc 12 horde
    next
    end elf
    next

**The right answer** to the last `next` is `turn orc round 1`. NOTES.md says that a creature added during a round waits for the next, and that "for this, a round begins with its first visible turn". The orc was added before there had been any visible turn.

**The program** gave everyone `turn ghost round 2`, so the orc had no turn in round 1, and nobody was warned. With `add orc` just before `reveal ghost`, it gave `turn orc round 1`.

### For the owner to decide
README.md or NOTES.md allows each of these, but they could hurt a table. I saw each on the built server.
1. **A player can walk onto a hidden creature, and the game master isn't warned.** With a hidden ghost on 5 0, Ann's `walk elf 5 0` is accepted and resolves, though the same line from the game master gets `occupied`. This is the open question in NOTES.md, and departs from the ticket to keep the secret.
2. **The order of two reveals can delete triggers for good.** Give the elf `parry when orc attack` and ready `shoot when orc move`. After `hide elf`, `hide orc`, `reveal elf`, `reveal orc`, both are gone. The game master gets `dropped` once it's done, and the elf's player is told nothing. Revealing the named creature first keeps such a trigger, but then one given while both were hidden shows up in the player's `look`.
3. **One pass gives up every reaction to a walk, even one not yet offered.** An elf on 3 1 has `shout when enemy move` and `swipe when enemy move leaving 1`. An orc walks from 0 0 to 9 0. Ann is offered only `shout` and passes, and the orc then leaves her reach with no offer of `swipe`.
4. **A hidden counter shows roughly where the creature is.** A hidden ghost on 5 0 has `trip when enemy move within 1`, and reacts to the elf's walk from 0 0 to 9 0. `counter h1 she trips` gives the players `at elf 4 0`, `canceled 1`, with no text. The game master could have done that with nothing hidden, but it's next to the ghost.
5. **`ready` is accepted with the round's reaction already spent.** It ends the turn with no warning, and its trigger draws no offer for the rest of that round.
6. **A slip of the keys can tell everyone of a hidden creature.** `act elf ghost` gives `declared 1 elf ghost`. `add ghost 5 hiden`, with the side left out too, gives `entered ghost 5 hiden gm`.
7. **A player can time `look`.** Over loopback it took 0.05 ms with no hidden creature or one, 0.09 ms with 10, and about 1 ms with 199, each with 16 triggers. The longest `advance` past those took 5 to 10 ms, where README.md says a few.
8. **A restart loses the fight and every player's token.**

Also, NOTES.md says both that a creature can be placed during any action but its own walk, and that a visible one can't be changed while a hidden action is pending. The second wins: `place` gets `action_pending`.

### What else I tried, all on the built server
- About a million random commands in 685 fights, with hiding, reveals, walks, reach, readied actions and counters. The game master and two players each rebuilt the fight from their own lines, and it always agreed with `look`. Actions nested and resumed once, numbers had no gaps, and no player saw the name of a creature that stayed hidden, or another's offer.
- Text: emoji, Persian, control characters, bad UTF-8, CRLF, lines of 1,023 to 1,025 bytes, extreme scores, odd numerals, and reaction times from 1 ms to centuries. A `say` with a right-to-left mark is refused, as one with a control character is.
- Connections: strangers, wrong and revoked tokens, a half-typed line during an offer, a half-closed socket, lines after `quit`, reconnecting or being kicked during an offer, a late answer, two answers at once, a second game master, and a shutdown.
- The largest input: 200 creatures with 16 triggers each, 200 nested reactions (0.1 s), and 700 `look`s sent at once (5 s). When 32 players each sent 100 long lines at once, everyone got them all, in one order. A player who stopped reading held nobody up, and was dropped after 61 s.
