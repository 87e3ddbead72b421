# Combat turn server

This server keeps the turns of one tabletop fight. A game master and the players connect over TCP and type lines of text. The server says whose turn it is, asks who wants to interrupt an action, resumes what was interrupted in the right order, and keeps hidden creatures secret from the players. It rolls no dice and knows no game's rules, so the game master decides every outcome.

## How a fight works
The game master adds creatures, each with an initiative score and a side, and may hand some to players. In each round, the creatures take turns from the highest score down, with ties in alphabetical order. The game master starts every turn, and can act for any creature.

On its turn, a creature declares an **action**, such as a move or an attack. Another creature may interrupt it with a **reaction**, if it has a **trigger** that the action matches, such as "attack when an enemy moves". The game master gives creatures their lasting triggers. A creature can also end its turn by **readying** an action, which is a trigger that works once. Each creature has one reaction in a round.

An **offer** is the server's question to one creature: do you react to this action? Its player either reacts or passes, and one who doesn't answer in time passes. Creatures are asked one at a time, the visible ones in initiative order and then the hidden ones.

An action's **window** is the pause while those offers are made. It closes when nobody is left to ask. A reaction suspends the action that it answers, and is an action with a window of its own, so it can be interrupted too.

A **ruling** is the game master's decision on an action, which ends it. The server asks for one when the window closes. The innermost action, which is the latest to interrupt, is ruled on first, and then the one that it interrupted resumes.

A **hidden** creature takes turns and reacts too, but only the game master is told of it.

## Your first fight
Build the server and start it. It prints `listening on 127.0.0.1:9000`.

    stet build
    GM_TOKENS=gm:0123456789abcdef0123456789abcdef tmp/main --listen 127.0.0.1:9000 --reaction-time 10m

In a second terminal, connect as the game master with `nc 127.0.0.1 9000`, or with any other line client. Send the first of these lines within a minute, and then the rest.

    gm 0123456789abcdef0123456789abcdef
    add elf 18 party
    add orc 12 horde
    add ghost 5 horde hidden
    trigger orc attack when enemy move
    trigger elf parry when any attack elf
    trigger ghost chill when enemy move
    invite ann
    assign elf ann

The reply to `invite ann` is `token ann` and then a random token. In a third terminal, connect as Ann with `nc 127.0.0.1 9000`, and send `join` and that token on one line. She's shown the fight, without the ghost:

    1 welcome ann
    2 round 0
    3 creature elf 18 party ann
    4 trigger elf parry when any attack elf
    5 creature orc 12 horde gm
    6 ok

The game master is told `connected ann`. Now send the lines in this table, in order. It leaves out the messages' numbers, and the `ok` that ends each reply.

| Who | Sends | Both receive | Only the game master also receives |
|-|-|-|-|
| Game master | `next` | `turn elf round 1` | |
| Ann | `act elf move` | `declared 1 elf move` | `offer 1 orc attack` |
| Game master | `react 1 orc attack` | `suspended 1`, `declared 2 orc attack elf interrupting 1`, `offer 2 elf parry` | |
| Ann | `react 2 elf parry` | `suspended 2`, `declared 3 elf parry orc interrupting 2` | `ruling 3` |
| Game master | `counter 3 steel rings` | `resolved 3 steel rings`, `canceled 2`, `resumed 1` | `hidden offer 1 ghost chill` |
| Game master | `react 1 ghost chill` | | `hidden suspended 1`, `hidden declared h1 ghost chill elf interrupting 1`, `hidden ruling h1` |
| Game master | `resolve h1` | | `hidden resolved h1`, `hidden resumed 1`, `ruling 1` |
| Game master | `resolve 1 she reaches the door` | `resolved 1 she reaches the door` | |

The orc interrupted the elf's move, and the elf's parry canceled its attack. Then the ghost interrupted the move too, and Ann saw nothing of it. To go on, Ann would send `end elf`, and the game master `next`. Ctrl-C stops the server.

## Running it for a real table
Choose a random token of your own for the game master, of up to 1,021 bytes so that it fits on a line. `GM_TOKENS` holds it as `NAME:TOKEN`, or several of those with commas between them. `--listen` takes the address that the players can reach, and `--reaction-time` sets how long a player has to answer an offer, which is 30 seconds by default.

Nothing is encrypted, so use a network that you trust, or a tunnel. The fight and the players' tokens are kept in memory, so a restart loses them.

The server can't keep the game master from giving a secret away, by `reveal CREATURE anyway`, by naming a creature in a ruling or a `say`, by typing its name as a kind (`act orc ghost`), or by a telling pause. Nor does it even out its own response times. With 199 hidden creatures of 16 triggers each, `look` takes about 1 millisecond longer, and the longest `advance` takes about 5 to 10 milliseconds.

## Commands
A connection begins with `gm TOKEN` or `join TOKEN`. The game master's token is the rest of that line, without the spaces around it. Creatures, players, sides and kinds of action have names that you make up: a lower-case letter, then letters, digits, `-` or `_`, up to 32 in all. A name can't be `gm`, `any`, `ally`, `enemy`, `when`, `hidden`, `within` or `leaving`.

| A creature's player, or the game master | |
|-|-|
| `act CREATURE KIND [TARGET]` | Declares an action on the creature's turn, which opens a reaction window |
| `walk CREATURE X Y [X Y]…` | Declares a `move` that heads for each of those squares in turn |
| `ready CREATURE KIND when TRIGGER` | Saves an action until the trigger occurs, and ends the turn |
| `end CREATURE` | Ends its turn |
| `react ID CREATURE KIND [TARGET]` | Takes an offer, and interrupts action ID. By default the target is that action's creature |
| `pass ID CREATURE` | Declines the kinds that were offered, and keeps the reaction |

| The game master | |
|-|-|
| `invite PLAYER`, `kick PLAYER` | Makes or revokes a player's token |
| `add CREATURE SCORE SIDE [hidden]`, `remove CREATURE` | Adds or removes a creature |
| `assign CREATURE PLAYER` | Hands it to a player, or back to `gm` |
| `place CREATURE X Y` | Puts it on a square, which it keeps when it's hidden or revealed |
| `trigger CREATURE KIND when TRIGGER`, `untrigger CREATURE KIND` | Gives it a lasting trigger, or removes those of a kind |
| `hide CREATURE`, `reveal CREATURE [anyway]` | To players, hiding looks like `remove`. A revealed creature enters with its player, and with its turn if it's in the middle of one. Without `anyway`, a reveal is refused if it would show that the creature reacted to a hidden action |
| `next` | Starts the next turn, once the last has ended |
| `advance ID [STEPS]` | Takes a walk's steps, once its window has closed |
| `resolve ID [TEXT]`, `cancel ID [TEXT]` | Rules on the innermost action. Only `cancel` works while its window is open |
| `counter ID [TEXT]` | Resolves a reaction, and cancels the action that it interrupted |

Anyone can send `look` to see the fight as it stands, `say TEXT` to talk to the table, and `quit`.

A TRIGGER is `WHO KIND [WHO]`, for who acts, what they do, and to whom. WHO is `any`, `ally`, `enemy` or a creature's name, and KIND may be `any`. For example, you can write `enemy move`, `orc any` or `any attack ally`.

It may end with a reach, where N is from 0 to 999. That only matches if both creatures have squares, and goes by where they are now, announced or not.
- `within N` means that the acting creature is now at most N from the reacting one.
- `leaving N` means that it's at most N away, and the action is a walk whose next step takes it beyond N.

A pass or a timeout declines just the kinds that its offer listed, for the rest of that action. If another kind comes to match, the creature gets an offer without the declined ones, and a walk stops for it. Two triggers of one kind are declined together, even if only one has matched so far, and so is a readied action of that kind.

## Squares and walks
X and Y run from 0 to 999. A new creature has no square. Distance is the larger of the differences in X and Y. If a creature has one, `at` follows its `entered` and `creature` lines.

A walk has from 1 to 100 steps, and each brings X and Y one closer to the next square of its path, where they differ. Its window opens on the starting square. `advance` then takes steps up to the first square where a creature is due an offer, for at most STEPS, or to the path's end. A walk can only be resolved at its end, and one that's canceled or countered leaves the walker where it got to. The walker can't be placed until then. `act CREATURE move` moves nobody.

`walk` gets `occupied` if another creature stands on the path's last square, and `place` if one stands on the given square. A walker stands on the square that it has reached, and may pass through others. A hidden creature only blocks the game master's commands, since the error would give it away to a player.

That's only checked when `walk` or `place` is sent, so two creatures can still come to share a square. A walk may be canceled halfway, someone may be placed on its last square meanwhile, or a player may walk onto a hidden creature. Both stay there, and either may walk away.

- `path ID X Y…` follows a walk's `declared` and `pending` lines.
- `reached ID X Y` comes just before each `offer` or `ruling` for it, and goes to the same people.
- `at CREATURE X Y` comes just before each `suspended`, `resolved` or `canceled` of it, and goes to the same people. `look` gives a visible walker's square as it was last announced to everyone.

## Messages
Each line from the server begins with a number, which counts from 1 on each connection. A command's reply ends with `ok`, or is `error CODE EXPLANATION` (src/refusal.stet lists them), in which case nothing changed. `bye REASON` ends the connection, and has the number 0 if it comes from outside a session, as at a shutdown or for a wrong token.

| Sent to | Messages |
|-|-|
| Everyone | `entered CREATURE SCORE SIDE PLAYER`, `left`, `assigned`, `at CREATURE X Y`, `turn CREATURE round N`, `ended`, `declared ID CREATURE KIND [TARGET] [interrupting ID]`, `suspended`, `resumed`, `resolved`, `canceled`, `said` |
| The creature's player and the game master | `offer ID CREATURE KIND…`, `passed`, `timeout`, `withdrawn`, `trigger`, `untriggered`, `readied`, `lapsed` |
| The game master | `ruling ID` when a window has closed, `token`, `connected`, `disconnected`, `dropped`, and all that hidden creatures do. Those lines begin with `hidden`, and their actions are numbered h1, h2 and so on |
| Whoever signs in or sends `look` | `round`, `creature`, `spent` and `pending`, with the triggers, turn and offer that they may see |

A player's `join` or `look` names only creatures that are visible now. It leaves out a `trigger` or `readied` line that names a hidden or removed one, and gives `pending` without such a target. They all still work, and show again once a creature of that name is visible. The game master always sees them.

## What's proved
These rules are proved of what each command does to the fight and who is to be told, unless the command panics. src/fight.stet, src/rules.stet and src/secrecy.stet state them.
- **Secrecy.** A player's command or `look` shows the players what it would with nothing hidden, and their `join` and `look` name only visible creatures.
- **The game master's secrets.** Apart from `reveal`, a game master's command shows them either nothing or what it would with nothing hidden, where `hide` counts as `remove`, a hidden counter as `cancel`, and a stop for a hidden creature as a shorter `advance`. Adding a hidden creature shows them nothing.
- **Reveals.** What a reveal shows depends on no other hidden creature. The creature comes back with no trigger that names a hidden one. Without `anyway`, it lacks no reaction or readied action because of a hidden action.
- **Privacy.** No player is told of another's triggers, readied action, spent reaction or offers. An `advance` is shown to no player but the one with the offer, and `look` shows a walker only where it was last announced.
- **Control.** A player can only act for a visible creature that's assigned to them, and only `assign` hands one over. `trigger`, `untrigger` and `ready` add or remove just what they name.
- **Turns.** Only `next` starts a turn, which goes to the highest score that's still due. Nobody has two turns in a round, and a new round begins only when nobody is due. A new creature's first round is as NOTES.md says.
- **Offers.** There's one offer just when a creature can see the innermost action, has its reaction, and has a matching trigger in reach, of a kind that it hasn't declined. The offer goes to such a creature, and lists exactly those kinds. A pass or a timeout declines just those.
- **Interruptions.** A creature reacts only when it has the offer, and at most once in a round. Only the innermost action can be ruled on, and it can't be resolved while there's an offer. After a ruling, the game master is told once that the innermost action that's left resumes.
- **Walks.** A walker takes its path's steps in order, each once, and never leaves a square where an offer is due. Only `advance` and `place` move a creature. `occupied` is only given for a taken square, and no `walk` or `place` that ends on one is accepted, except a player's walk onto a hidden creature.
- **Moving on.** The game master can always pass for a visible creature, cancel the innermost action, end a turn that has nothing pending, and start the next if a creature is visible. Once a window has closed, `advance` or `resolve` is accepted.

## What's only tested
An independent referee follows random fights, and checks these along with the rules for turns, offers, interruptions and walks.
- Every other valid command is accepted, a refusal gives a true reason, and `occupied` comes after every other refusal.
- `add` and `remove` take effect.
- An action has the kind, target and number that it should, and a readied action is used up when it should be.
- Turns and offers are announced, players are told of the visible actions, and `at`, `path` and `reached` come in the right places with the right squares.
- `look` lists all that it should.

Other random fights are played twice, with hidden creatures and without.
- Each player gets the same bytes in both, with the same numbers and timeouts.
- That still holds when one creature is hidden and revealed again and again, so nothing that it met while hidden shows later. Those fights leave out `anyway`, and a hidden creature's triggers that name another hidden one that could come into the open.

The rest is tested by examples, most of which run the server on a simulated network and clock.
- Lines are read and worded as this page says, and the limits on players, creatures, triggers and lines hold.
- A revealed creature keeps the triggers that name only visible ones.
- Signing in gives the right seat, each connection gets its own seat's lines, and only the game master may invite and kick.
- A refused command's changes are discarded, and only its sender is told.
- The timer passes for a silent player, and a slow or dropped one holds nobody up.
- test/run.stet runs the largest fight and the longest walk on the built server.

## The code
`stet test --scripts` runs the tests, and `stet prove` checks the proofs. NOTES.md has the rules that must always hold, and the smaller ones that this page leaves out.

| In src/ | What it's for |
|-|-|
| fight.stet | It joins an open scene and a hidden one. Like all that it uses, it never waits or does I/O. |
| scene.stet | A scene has creatures (creature.stet, trigger.stet), unsettled actions (stack.stet) and at most one walk (walk.stet, square.stet). Triggers are matched against a cue (cue.stet), which is an action with where its actor is now. |
| rules.stet, secrecy.stet, scene_rules.stet, move_rules.stet, creature_rules.stet | These say what's proved of the fight, a scene, each move and a creature. The server runs none of it. |
| parse.stet, event.stet, report.stet | These read lines, word the messages and choose who gets them. |
| room.stet, talk.stet, timer.stet | These hold the shared state, run a connection and pass for silent players. |
| main.tests | It has examples for the whole server. |
| fight.tests, reactions.tests, hidden.tests, grid.tests | These have examples for the fight alone, written with harness.tests. |
| improvise.tests | It draws random fights, by theme. random_fights.tests plays them before the referee (referee.tests, notation.tests), and room.tests plays them with and without hidden creatures. |
