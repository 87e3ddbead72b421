# Reviews

## 2027-01-06, at 4f344d7
One small bug, in turn order. I found no leak of a hidden creature, no lost or repeated resumption, and no panic. Lines below are the game master's unless a player is named.

### Bug: a creature added after an ambusher is revealed misses a round
**Input.** On a fresh server:

    add ghost 20 horde hidden
    add elf 18 party
    next
    end ghost
    reveal ghost
    add orc 12 horde
    next
    end elf
    next

**The right answer** to the last `next` is `turn orc round 1`. NOTES.md says that a creature added during a round waits for the next, and that "for this, a round begins with its first visible turn". The orc was added before there had been any visible turn.

**The program** gave everyone `turn ghost round 2`, so the orc had no turn in round 1, and nobody was warned. With `add orc` just before `reveal ghost`, it gave `turn orc round 1`.

### For the owner to decide
README.md or NOTES.md allows each of these, but they could hurt a table. I saw each on the built server.
1. **A player can walk onto a hidden creature, and the game master isn't warned.** With a hidden ghost on 5 0, Ann's `walk elf 5 0` is accepted and resolves, though the same line from the game master gets `occupied`. This is the open question in NOTES.md, and departs from the ticket to keep the secret.
2. **The order of two reveals can delete triggers for good.** Give the elf `parry when orc attack` and ready `shoot when orc move`. After `hide elf`, `hide orc`, `reveal elf`, `reveal orc`, both are gone. The game master gets `dropped` once it's done, and the elf's player is told nothing. Revealing the named creature first keeps such a trigger, but then one given while both were hidden shows up in the player's `look`.
3. **One pass gives up every reaction to a walk, even one not yet offered.** An elf on 3 1 has `shout when enemy move` and `swipe when enemy move leaving 1`. An orc walks from 0 0 to 9 0. Ann is offered only `shout` and passes, and the orc then leaves her reach with no offer of `swipe`.
4. **A hidden counter shows roughly where the creature is.** A hidden ghost on 5 0 has `trip when enemy move within 1`, and reacts to the elf's walk from 0 0 to 9 0. `counter h1 she trips` gives the players `at elf 4 0`, `canceled 1`, with no text. The game master could have done that with nothing hidden, but it's next to the ghost.
5. **`ready` is accepted with the round's reaction already spent.** It ends the turn with no warning, and its trigger draws no offer for the rest of that round.
6. **A slip of the keys can tell everyone of a hidden creature.** `act elf ghost` gives `declared 1 elf ghost`. `add ghost 5 hiden`, with the side left out too, gives `entered ghost 5 hiden gm`.
7. **A player can time `look`.** Over loopback it took 0.05 ms with no hidden creature or one, 0.09 ms with 10, and about 1 ms with 199, each with 16 triggers. The longest `advance` past those took 5 to 10 ms, where README.md says a few.
8. **A restart loses the fight and every player's token.**

Also, NOTES.md says both that a creature can be placed during any action but its own walk, and that a visible one can't be changed while a hidden action is pending. The second wins: `place` gets `action_pending`.

### What else I tried, all on the built server
- About a million random commands in 685 fights, with hiding, reveals, walks, reach, readied actions and counters. The game master and two players each rebuilt the fight from their own lines, and it always agreed with `look`. Actions nested and resumed once, numbers had no gaps, and no player saw the name of a creature that stayed hidden, or another's offer.
- Text: emoji, Persian, control characters, bad UTF-8, CRLF, lines of 1,023 to 1,025 bytes, extreme scores, odd numerals, and reaction times from 1 ms to centuries. A `say` with a right-to-left mark is refused, as one with a control character is.
- Connections: strangers, wrong and revoked tokens, a half-typed line during an offer, a half-closed socket, lines after `quit`, reconnecting or being kicked during an offer, a late answer, two answers at once, a second game master, and a shutdown.
- The largest input: 200 creatures with 16 triggers each, 200 nested reactions (0.1 s), and 700 `look`s sent at once (5 s). When 32 players each sent 100 long lines at once, everyone got them all, in one order. A player who stopped reading held nobody up, and was dropped after 61 s.

## 2027-01-06, at 79333b9: a second look
The code is as it was for the review above, so its bug and gaps still stand. I looked at late joiners, reused names, the real timer and long sessions, and found one small leak. Lines are again the game master's unless a player is named.

### Bug: a player who joins after `hide` is sent the hidden creature's name
**Input.** On a fresh server, before any player has connected:

    add elf 18 party
    add assassin 5 horde
    trigger elf parry when assassin attack
    hide assassin
    invite ann
    assign elf ann

Ann then sends `join TOKEN`. A game master could well set up in this order, since that `trigger` gets `unknown_creature` once the assassin is hidden.

**The right answer** names no assassin to Ann. It has been hidden since before she was invited, and rule 1 in NOTES.md says that nothing she's sent tells her that it exists. A reveal keeps this same secret: after `hide elf` and `reveal elf`, she isn't sent the name.

**The program** sent her this, and gave the game master no warning:

    1 welcome ann
    2 round 0
    3 creature elf 18 party ann
    4 trigger elf parry when assassin attack
    5 ok

A pending action does the same. After `act elf attack spy` and `hide spy`, a player who joins for the first time gets `pending 1 elf attack spy`.

She gets the same trigger line after `remove assassin`, so the proved rule that hiding looks like removal holds, and she can't be sure that it's still there. But she has learned the name of a creature that she never saw.

### For the owner to decide
I saw each of these on the built server. The documents allow them, or don't say.
1. **Between turns, `look` doesn't show who has had one.** With an elf and an orc, a game master who reconnects gets the same lines whether the orc is still due or the round is over.
2. **A trigger outlives the creature that it names.** After `trigger elf smite when orc any`, `remove orc` and `add orc 1 party`, the elf is offered `smite` against the new orc, its ally.
3. **A wrong score can't be mended.** It takes `remove` and `add`, and a creature that was still due then loses its turn in that round.
4. **A fight can't go on while everyone is hidden.** After `hide elf` and `hide orc`, `next` gets `no_creatures`.
5. **A stray paste can cost a player a reaction.** With a reaction time of 3 s, Bob sent 200 blank lines and then his `react` at once. They were slowed, and he got `timeout` and `not_offered`. While 600 of his lines were waiting, his `join` also got `bye try_later` four times running, though in eight other runs it worked at once.
6. **A game master's token with a space in it can never sign in.** The server starts with it, and then answers `bye denied`.
7. **Tied creatures with numbers go `orc1`, `orc10`, `orc2`.**

### What else I tried, all on the built server
- The ticket's six cases, which all give its answers.
- Rules that meet: hiding, revealing, reassigning and kicking during one offer, two ambushers with one revealed, a readied move during a walk, removing a suspended walker, and a canceled hidden reaction followed by a reveal.
- The timer, on the real clock. `look`, a new invitation, a placing and a new hidden creature leave the deadline alone, and a changed or renewed offer restarts it. An answer sent in time still counted when the server had been paused past the deadline.
- Long sessions: a million commands on one connection, and 12,000 sign-ins that were cut off with replies unread. Memory stayed under 4 MB. Seats that were silent for 11 minutes stayed connected. A silent stranger was dropped after 1 minute, and a half-typed line after 10, both with no `bye`.
- A full server: 900 strangers against a limit of 256 open files pushed out no player, and a player could still rejoin.
- Players who read a backlog of 1.5 to 3 MB at 4 or 20 KB a second weren't dropped in 100 s. In the largest fight, a reaction took 3 ms while 30 players flooded `look`. A `walk` that was cut off in mid-line did nothing.
