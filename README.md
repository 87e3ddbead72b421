# Combat turn server

A TCP line server that runs one tabletop fight. Creatures take turns in initiative order, reactions interrupt actions and each other, and hidden creatures stay secret from the players. The fight is kept in memory. NOTES.md has the rules that must always hold, and the open questions.

## Running it
    stet build
    GM_TOKENS=gm:0123456789abcdef0123456789abcdef tmp/main --listen 127.0.0.1:9000

Choose a random token of your own, of up to 1,021 bytes so that it fits on a line. `--reaction-time 45s` sets how long a player has to answer an offer, which is 30 seconds by default. Connect with any line client, such as `nc` or `telnet`. Nothing is encrypted, so use a network that you trust, or a tunnel.

## A short fight
The game master connects, and sends these lines. The reply to `invite` has the token that Ann needs.

    gm 0123456789abcdef0123456789abcdef
    invite ann
    add elf 18 party
    add orc 12 horde
    add ghost 5 horde hidden
    assign elf ann
    trigger orc attack when enemy move
    trigger elf parry when any attack elf
    trigger ghost chill when enemy move
    next

Ann connects and sends `join TOKEN`. She's shown the fight in messages 1 to 7, and then:

| Who | Sends | Ann receives |
|-|-|-|
| Ann | `act elf move` | `8 declared 1 elf move`, `9 ok` |
| GM | `react 1 orc attack` | `10 suspended 1`, `11 declared 2 orc attack elf interrupting 1`, `12 offer 2 elf parry` |
| Ann | `react 2 elf parry` | `13 suspended 2`, `14 declared 3 elf parry orc interrupting 2`, `15 ok` |
| GM | `counter 3 steel rings` | `16 resolved 3 steel rings`, `17 canceled 2`, `18 resumed 1` |
| GM | `react 1 ghost chill` | nothing |
| GM | `resolve h1` | nothing |
| GM | `resolve 1 she reaches the door` | `19 resolved 1 she reaches the door` |

## Commands
A connection begins with `gm TOKEN` or `join TOKEN`. The game master's token is the rest of that line, without the spaces around it. Creatures, players, sides and kinds of action have names that you make up: a lower-case letter, then letters, digits, `-` or `_`, up to 32 in all. A name can't be `gm`, `any`, `ally`, `enemy`, `when`, `hidden`, `within` or `leaving`.

| A creature's player, or the game master | |
|-|-|
| `act CREATURE KIND [TARGET]` | Declares an action on the creature's turn, which opens a reaction window |
| `walk CREATURE X Y [X Y]…` | Declares a `move` that heads for each of those squares in turn |
| `ready CREATURE KIND when TRIGGER` | Saves an action until the trigger occurs, and ends the turn |
| `end CREATURE` | Ends its turn |
| `react ID CREATURE KIND [TARGET]` | Takes an offer, and interrupts action ID. By default the target is that action's creature |
| `pass ID CREATURE` | Declines the kinds that were offered, and keeps the reaction |

| The game master | |
|-|-|
| `invite PLAYER`, `kick PLAYER` | Makes or revokes a player's token |
| `add CREATURE SCORE SIDE [hidden]`, `remove CREATURE` | Adds or removes a creature |
| `assign CREATURE PLAYER` | Hands it to a player, or back to `gm` |
| `place CREATURE X Y` | Puts it on a square, which it keeps when it's hidden or revealed |
| `trigger CREATURE KIND when TRIGGER`, `untrigger CREATURE KIND` | Gives it a lasting reaction, or removes those of a kind |
| `hide CREATURE`, `reveal CREATURE [anyway]` | To players, hiding looks like `remove`. A revealed creature enters with its player, and with its turn if it's in the middle of one. Without `anyway`, a reveal is refused if it would show that the creature reacted to a hidden action |
| `next` | Starts the next turn, once the last has ended |
| `advance ID [STEPS]` | Takes a walk's steps, once its window has closed |
| `resolve ID [TEXT]`, `cancel ID [TEXT]` | Rules on the innermost action. Only `cancel` works while its window is open |
| `counter ID [TEXT]` | Resolves a reaction, and cancels the action that it interrupted |

Anyone can send `look` to see the fight as it stands, `say TEXT` to talk to the table, and `quit`.

A TRIGGER is `WHO KIND [WHO]`, for who acts, what they do, and to whom. WHO is `any`, `ally`, `enemy` or a creature's name, and KIND may be `any`. For example, `enemy move`, `orc any` or `any attack ally`.

It may end with a reach, where N is from 0 to 999. That only matches if both creatures have squares.
- `within N`: the acting creature is now at most N from the reacting one.
- `leaving N`: it's at most N away, and the action is a walk whose next step takes it beyond N.

A pass or a timeout declines just the kinds that its offer listed, for the rest of that action. If another kind comes to match, the creature gets an offer without the declined ones, and a walk stops for it. Two triggers of one kind are declined together, even if only one has matched so far, and so is a readied action of that kind.

## Squares and walks
X and Y run from 0 to 999. A new creature has no square. Distance is the larger of the differences in X and Y. If a creature has one, `at` follows its `entered` and `creature` lines.

A walk has from 1 to 100 steps, and each brings X and Y one closer to the next square of its path, where they differ. Its window opens on the starting square. `advance` then takes steps up to the first square where a creature is due an offer, for at most STEPS, or to the path's end. A walk can only be resolved at its end, and one that's canceled or countered leaves the walker where it got to. The walker can't be placed until then. `act CREATURE move` moves nobody.

`walk` gets `occupied` if another creature stands on the path's last square, and `place` if one stands on the given square. A walker stands on the square that it has reached, and may pass through others. A hidden creature only blocks the game master's commands, since the error would give it away to a player.

That's only checked when `walk` or `place` is sent, so two creatures can still come to share a square. A walk may be canceled halfway, someone may be placed on its last square meanwhile, or a player may walk onto a hidden creature. Both stay there, and either may walk away.

- `path ID X Y…` follows a walk's `declared` and `pending` lines.
- `reached ID X Y` comes just before each `offer` or `ruling` for it, and goes to the same people.
- `at CREATURE X Y` comes just before each `suspended`, `resolved` or `canceled` of it, and goes to the same people. `look` gives a visible walker's square as it was last announced to everyone.

## Messages
Each line from the server begins with a number, which counts from 1 on each connection. A command's reply ends with `ok`, or is `error CODE EXPLANATION` (src/refusal.stet lists them), in which case nothing changed. `bye REASON` ends the connection, and has the number 0 if it comes from outside a session, as at a shutdown or for a wrong token.

| Sent to | Messages |
|-|-|
| Everyone | `entered CREATURE SCORE SIDE PLAYER`, `left`, `assigned`, `at CREATURE X Y`, `turn CREATURE round N`, `ended`, `declared ID CREATURE KIND [TARGET] [interrupting ID]`, `suspended`, `resumed`, `resolved`, `canceled`, `said` |
| The creature's player and the game master | `offer ID CREATURE KIND…`, `passed`, `timeout`, `withdrawn`, `trigger`, `untriggered`, `readied`, `lapsed` |
| The game master | `ruling ID` when a window has closed, `token`, `connected`, `disconnected`, `dropped`, and all that hidden creatures do. Those lines begin with `hidden`, and their actions are numbered h1, h2 and so on |
| Whoever signs in or sends `look` | `round`, `creature`, `spent` and `pending`, with the triggers, turn and offer that they may see |

A player's `join` or `look` names only creatures that are visible now. It leaves out a `trigger` or `readied` line that names a hidden or removed one, and gives `pending` without such a target. They all still work, and show again once a creature of that name is visible. The game master always sees them.

## What's proved
These hold for the whole fight, with its visible and hidden creatures together, and for every command. They cover what a command does and who is to be told, unless it panics. Reading the line, knowing who sent it, and wording, numbering and delivering the messages are only tested. The proved rules are stated in src/fight.stet, src/rules.stet and src/secrecy.stet.
- **Secrecy.** A player's command has the same result or error as it would with nothing hidden, and so does `look`. Adding a hidden creature shows the players nothing. Apart from `reveal`, each of the game master's commands shows the players either nothing, or what it would show with nothing hidden, except that `hide` looks like `remove`, a hidden creature's counter like `cancel`, and a walk's stop for one like a shorter `advance`.
- **Names.** No line that a player gets from `join` or `look` names a creature that isn't visible. That nothing more is left out is only tested.
- **Reveals.** What `reveal` shows depends on no hidden creature but the revealed one. That creature is only changed by its own turn, by what it does itself, and by the game master's commands for it. It comes back with no trigger that names a creature that's still hidden. Without `anyway`, it isn't missing a reaction or a readied action because of a hidden action. It's only tested that a reveal keeps its other triggers, and that nothing else in its past shows later.
- **Privacy.** A creature's triggers, readied action, spent reaction and offers go to no player but its own, even in `look`. If it changes hands during an offer, `withdrawn` goes to the player who had it.
- **Turns.** Only `next` starts a turn. It goes to the creature with the highest score that's still due in the round, with ties in order of name, and a new round begins only when none is. Nobody is due twice in a round, even if they're hidden or revealed during it. Whatever its score, a new creature is due in the current round if the players have been sent no turn of it and a visible creature is still due in it. Otherwise it's due in the round after the one that `look` shows.
- **Offers.** There's one offer whenever a creature can see the innermost action, has its reaction, and has a trigger that matches, of a kind that it hasn't declined for that action. Otherwise there's none. Only hidden creatures can see a hidden one's action. The offer goes to such a creature, the highest-scoring among the visible ones or else among the hidden ones, and lists exactly those kinds. Announcing it is only tested.
- **Passes.** A pass or a timeout declines just the kinds that were on offer, for as long as that action is pending. Nothing else declines a kind or gives one back, not even hiding or revealing the creature.
- **Reach.** A trigger with a reach matches only if both creatures have squares and the actor is that near, and for `leaving`, only if the action's next step takes it further off. That goes by their true squares, announced or not.
- **Walks.** A walk begins with just the steps that its path gives. There are 1 to 100, each is next to the last, and they end on the path's last square. Only `advance` takes them, in order and each once, and nothing else but `place` moves a creature. The walker never leaves a square where a creature is due an offer, and only stops short of STEPS or the end where one is. It can't be placed meanwhile, an interruption changes neither its square nor its steps, and the walk isn't resolved with steps left.
- **Taken squares.** No `walk` or `place` is accepted if it ends where another creature stands when it's sent, except a player's walk onto a hidden creature. Nothing else gets `occupied`. A creature never stops an accepted walk just by standing in its way.
- **How far a walker has got.** No player hears of an `advance`, or is sent `reached`, unless their creature has the offer. `look` only ever shows a visible walker where it started, or where a visible reaction last suspended it.
- **Triggers.** A new creature has none. `trigger`, `untrigger` and `ready` add or remove just what they name.
- **Reactions.** A creature reacts only when it has the offer, and at most once in a round, even if it's hidden or revealed in between.
- **Interruptions.** A reaction goes on top of the pending actions, and only the innermost can be ruled on. It can't be resolved while there's an offer. It ends as the verdict says, and a counter also cancels the action that it interrupted. The action that's then innermost resumes once, with its passes remembered. No other command ends or resumes an action. This is proved of what the game master is told. That players are told of the visible actions is only tested.
- **Control.** All that a player can do to the fight is act for a visible creature that's assigned to them. A new creature is the game master's, and only `assign` hands it over, to whoever it names.
- **Moving on.** A pass for a visible creature's offer is always accepted from the game master or the timer. That the timer sends one is only tested. The game master can always cancel the innermost action, advance it or else resolve it once there's no offer, end a turn that has nothing pending, and start the next if there's a visible creature.

## What's only tested
- That every other valid command is accepted, that a refusal gives a true reason, and that `occupied` comes after every other refusal. Also that `add` and `remove` take effect, that an action has the kind and target that it was given, when a readied action is used up, how actions are numbered, which events announce an offer or a turn, where `at`, `path` and `reached` come and which squares they give, and what `look` lists. An independent referee checks these, each player's share of the lines and the rules for turns, offers, interruptions, reach and walks on random fights. The limits on creatures, triggers and numbers have examples.
- The bytes that players receive, with their numbers and timeouts. Random fights are played with and without hidden creatures, and have to give each player the same bytes. In other such pairs, one creature is hidden and revealed again and again, with and without other hidden creatures to meet. Those leave out `anyway`, and a hidden creature's triggers that name another hidden one that could come into the open.
- Parsing and wording lines, though it's proved that a line with the word `hidden` never adds a visible creature. Also signing in, giving each connection its own seat's lines, discarding a refused command's changes and telling only its sender, who may invite and kick, and silent, slow or dropped players. test/run.stet runs the largest fight and the longest walk on the built server, and checks that players who stop reading don't slow it down.

The server can't keep the game master from giving a secret away, by `reveal CREATURE anyway`, by naming a creature in a ruling or a `say`, by typing its name as a kind (`act orc ghost`), or by a telling pause. Nor does it even out its own response times, which are up to a millisecond longer with many hidden creatures, or a few for the longest `advance`.

## The code
src/fight.stet joins an open and a hidden scene (scene.stet), each with its creatures (creature.stet, trigger.stet), unsettled actions (stack.stet) and at most one walk (walk.stet, square.stet). Triggers are matched against a cue (cue.stet), which is an action with where its actor is now. None of that waits or does I/O. rules.stet and secrecy.stet have only what's proved of it. parse.stet reads lines, and event.stet and report.stet word the messages and choose who gets them. room.stet is the shared state, talk.stet runs a connection, and timer.stet passes for silent players.
