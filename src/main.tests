// These tests run the real main on a simulated network and clock.
import json
import tasks
import server/scenarios { checkpoint, close, send_sigterm, wait, write_bytes }

const gm_token = "0123456789abcdef0123456789abcdef"

fn with_settings(settings: List<Text>, scenario: fn()) {
  scenarios.run(main, settings: ["--listen", "127.0.0.1:8090"] + settings, scenario)
}

fn with_gm_tokens(tokens: Str, scenario: fn()) { with_settings(["GM_TOKENS={tokens}"], scenario) }

fn with_server(scenario: fn()) { with_gm_tokens("gm:{gm_token}", scenario) }

// Sends text on the named connection, which stays open, and returns what arrives within a second.
// It's for tests of the exact bytes, such as the messages' numbers.
fn send(connection: Str, text: Str) -> Text {
  write_bytes(connection, text, 1s).bytes().utf8_lossy()
}

fn receive(connection: Str) -> Text { send(connection, "") }

// Sends lines that are written with "; " between them, and returns the messages in the same way,
// without their numbers or any `ok`.
fn exchange(connection: Str, lines: Str) -> Text {
  messages_in(send(connection, "{lines.replace("; ", "\n")}\n"))
}

// The messages that have arrived since the connection last read. It takes a tenth of a second.
fn news(connection: Str) -> Text {
  messages_in(write_bytes(connection, "", 100ms).bytes().utf8_lossy())
}

fn messages_in(received: Str) -> Text {
  messages = received.lines().map(line => line.cut(' ').1 else panic("no number"))
  messages.filter(message => message != "ok").join("; ")
}

// Has the game master send these lines, which all have to be accepted.
fn set_up(lines: Str) { expect not exchange("gm", lines).contains("error ") }

fn sign_in_gm() {
  expect send("gm", "gm {gm_token}\n").starts_with("1 welcome gm\n")
}

// Returns the player's token.
fn invite(player: Str) -> Text {
  (_, rest) = send("gm", "invite {player}\n").cut_text("token {player} ")
  (rest else panic("no token")).first_bytes(32)
}

// Signs the player in on a connection of the same name, and returns the token.
fn seat_player(player: Str) -> Text {
  token = invite(player)
  expect send(player, "join {token}\n").starts_with("1 welcome {player}\n")
  token
}

fn seat_everyone() {
  sign_in_gm()
  for player in ["ann", "bob"] { _ = seat_player(player) }
}

// It's the turn of Ann's elf, and the game master's orc is next. Bob has no creature.
fn begin_fight() {
  seat_everyone()
  set_up("add elf 18 party; add orc 12 horde; assign elf ann; next")
}

fn catch_up() {
  for connection in ["gm", "ann", "bob"] { _ = news(connection) }
}

// ## README.md's example

fn expect_row(sender: Str, line: Str, both: Str = "", gm_only: Str = "") {
  reply = exchange(sender, line)
  (for_gm, for_ann) = if sender == "gm" { (reply, news("ann")) } else { (news("gm"), reply) }
  expect for_ann == both
  expect for_gm == [both, gm_only].filter(lines => lines != "").join("; ")
}

test "the first fight in README.md runs as shown" with scenarios {
  with_settings(["--reaction-time", "10m", "GM_TOKENS=gm:{gm_token}"], () => {
    sign_in_gm()
    set_up("add elf 18 party; add orc 12 horde; add ghost 5 horde hidden")
    set_up("trigger orc attack when enemy move; trigger elf parry when any attack elf")
    set_up("trigger ghost chill when enemy move")
    token = invite("ann")
    set_up("assign elf ann")
    expect send("ann", "join {token}\n")
      == "1 welcome ann\n2 round 0\n3 creature elf 18 party ann\n"
        + "4 trigger elf parry when any attack elf\n5 creature orc 12 horde gm\n6 ok\n"
    expect news("gm") == "connected ann"

    expect_row("gm", "next", both: "turn elf round 1")
    expect_row("ann", "act elf move", both: "declared 1 elf move", gm_only: "offer 1 orc attack")
    attack = "suspended 1; declared 2 orc attack elf interrupting 1; offer 2 elf parry"
    expect_row("gm", "react 1 orc attack", both: attack)
    parry = "suspended 2; declared 3 elf parry orc interrupting 2"
    expect_row("ann", "react 2 elf parry", both: parry, gm_only: "ruling 3")
    countered = "resolved 3 steel rings; canceled 2; resumed 1"
    expect_row(
      "gm",
      "counter 3 steel rings",
      both: countered,
      gm_only: "hidden offer 1 ghost chill",
    )
    chill =
      "hidden suspended 1; hidden declared h1 ghost chill elf interrupting 1; hidden ruling h1"
    expect_row("gm", "react 1 ghost chill", gm_only: chill)
    expect_row("gm", "resolve h1", gm_only: "hidden resolved h1; hidden resumed 1; ruling 1")
    expect_row("gm", "resolve 1 she reaches the door", both: "resolved 1 she reaches the door")
  })
}

// ## Starting and stopping

test "the server doesn't start with a bad reaction time" with scenarios {
  scenarios.run(main, autostart: false, settings: ["GM_TOKENS=gm:{gm_token}"], () => {
    run = scenarios.run_command("--listen 127.0.0.1:8090 --reaction-time={each("0s", "-1s", "30")}")
    expect run.exit_code == 2 and run.stderr.contains("--reaction-time has to be")
  })
}

test "the server doesn't start with a control character in a token" with scenarios {
  control = each("\n", "\r", "\t", "\u{1}", "\u{7f}")
  scenarios.run(main, autostart: false, settings: ["GM_TOKENS=gm:a{control}{gm_token}"], () => {
    run = scenarios.run_command("--listen 127.0.0.1:8090")
    expect run.exit_code == 2 and run.stderr.contains("GM_TOKENS")
  })
}

test "a shutdown doesn't wait for an idle client" with scenarios {
  with_server(() => {
    sign_in_gm()
    since = checkpoint()
    send_sigterm()
    expect since.exit_codes() == [0]
    expect checkpoint().at - since.at < 1000
    expect receive("gm") == "0 bye shutdown\n"
  })
}

// ## Lines and messages

test "messages are numbered, and a bad line doesn't end a session" with scenarios {
  with_server(() => {
    expect send("gm", "gm {gm_token}\r\n") == "1 welcome gm\n2 round 0\n3 ok\n"
    expect send("gm", "dance\nsay roll initiative\n")
      == "4 error bad_command that isn't a command\n5 said gm roll initiative\n6 ok\n"

    reply = write_bytes("gm", "quit\nsay too late\n", 1s)
    expect reply.bytes() == "7 bye quit\n" and reply.is_closed()
  })
}

test "a line that's too long ends the connection" with scenarios {
  with_server(() => {
    sign_in_gm()
    expect send("gm", "say {"a".repeat(1020)}\n").ends_with(" ok\n")
    expect send("gm", "say {"a".repeat(1021)}\n") == "0 bye too_long\n"
  })
}

test "players talk, and the game master sees them come and go" with scenarios {
  with_server(() => {
    sign_in_gm()
    _ = seat_player("ann")
    expect receive("gm").ends_with(" connected ann\n")
    expect send("ann", "say hello\n").contains(" said ann hello\n")
    expect receive("gm").ends_with(" said ann hello\n")
    expect send("ann", each("invite eve\n", "kick ann\n")).contains(" error gm_only ")

    close("ann")
    expect receive("gm").ends_with(" disconnected ann\n")
  })
}

// ## Signing in

test "a connection has to begin with a valid token" with scenarios {
  with_server(() => {
    reply = write_bytes(
      "stranger",
      each("gm guess\n", "join {gm_token}\n", "gm\n", "say hello\n", "\n"),
      1s,
    )
    expect reply.bytes() == "0 bye denied\n" and reply.is_closed()
  })
}

test "the game master's token may have spaces in it" with scenarios {
  token = "correct horse battery staple"
  with_gm_tokens("gm:{token}", () => {
    expect send("gm", "gm {token}{each("", " ")}\n").starts_with("1 welcome gm\n")
    expect send("short", "gm correct horse\n") == "0 bye denied\n"
    expect send("long", "gm {token} x\n") == "0 bye denied\n"
  })
}

test "the longest token that fits on a line signs in" with scenarios {
  token = "a ".repeat(510) + "z"
  with_gm_tokens("gm:{token}", () => {
    expect send("gm", "gm {token}\r\n").starts_with("1 welcome gm\n")
  })
}

const controls = ascii_set_where(byte => byte < ' ' or byte == 127)

test "any token that fits on a line signs in, but only as it was set" (parts: List<Text>)
    with scenarios {
  gap = each(" ", "  ")
  rest = "{parts.join(gap).split_in(controls).list().join(gap).first_bytes(1000)}!"
  token = "gm{gap}{rest}"

  // Only the setting's JSON form can hold every character.
  quoted = json.encode(token).replace("}", `\u007d`)
  with_gm_tokens("\{{quoted}:\"gm\"}", () => {
    expect send("gm", "gm {token}\n").starts_with("1 welcome gm\n")
    expect send("padded", " gm\t {token} \t\r\n").starts_with("1 welcome gm\n")
    expect send("respaced", "gm gm {gap}{rest}\n") == "0 bye denied\n"
    expect send("bare", "{token}\n") == "0 bye denied\n"
  })
}

test "a player's token doesn't sign in the game master" with scenarios {
  with_server(() => {
    sign_in_gm()
    expect send("ann", "gm {invite("ann")}\n") == "0 bye denied\n"
  })
}

test "a player's token doesn't sign in with more words after it" with scenarios {
  with_server(() => {
    sign_in_gm()
    expect send("ann", "join {invite("ann")} please\n") == "0 bye denied\n"
  })
}

test "a kick or a new invitation revokes a token at once" with scenarios {
  with_server(() => {
    sign_in_gm()
    token = seat_player("ann")
    set_up(each("kick ann", "invite ann"))
    expect receive("ann").ends_with(" bye revoked\n")
    expect send("again", "join {token}\n") == "0 bye denied\n"
  })
}

test "a kicked player keeps their creature, and can be invited back" with scenarios {
  with_server(() => {
    begin_fight()
    set_up("kick ann")
    expect exchange("bob", "look").contains("; creature elf 18 party ann; ")
    expect exchange("gm", "assign orc ann").contains("error unknown_player ")

    close("ann")
    _ = seat_player("ann")
    catch_up()
    expect exchange("ann", "end elf") == "ended elf"
    expect news("gm") == "ended elf" and news("bob") == "ended elf"
  })
}

test "unknown_player comes after assign's other refusals, and changes nothing" with scenarios {
  with_server(() => {
    begin_fight()
    catch_up()
    expect exchange("ann", "assign elf {each("bob", "eve")}").starts_with("error gm_only ")
    expect exchange("gm", "assign troll eve").starts_with("error unknown_creature ")
    expect exchange("gm", "assign elf eve").starts_with("error unknown_player ")
    expect exchange("ann", "end elf") == "ended elf"
  })
}

test "the table seats 32 players" with scenarios {
  with_server(() => {
    sign_in_gm()
    for number in 0..32 { _ = invite("p{number}") }
    expect send("gm", "invite late\n").contains(" error too_many_players ")
    expect send("gm", "kick late\n").contains(" error unknown_player ")
    expect invite("p0").size == 32
  })
}

test "a player who reconnects keeps their creature, and is shown the fight" with scenarios {
  with_server(() => {
    sign_in_gm()
    token = seat_player("ann")
    set_up("add elf 20 party")
    expect exchange("gm", "assign elf anne").starts_with("error unknown_player ")
    set_up("assign elf ann")
    expect receive("ann") == "4 entered elf 20 party gm\n5 assigned elf ann\n"

    close("ann")
    set_up("next")
    expect send("ann", "join {token}\n")
      == "1 welcome ann\n2 round 1\n3 creature elf 20 party ann\n4 turn elf round 1\n5 ok\n"
    expect send("ann", "end elf\n") == "6 ended elf\n7 ok\n"
  })
}

// ## Creatures that are out of sight

test "a player is shown a trigger only while the creature that it names is visible" with scenarios {
  with_server(() => {
    sign_in_gm()
    token = invite("ann")
    parry = "trigger elf parry when assassin attack"
    set_up("add elf 18 party; add assassin 5 horde; {parry}")
    set_up("hide assassin; assign elf ann")
    alone = "round 0; creature elf 18 party ann"
    expect exchange("ann", "join {token}") == "welcome ann; {alone}"
    expect exchange("gm", "look").contains("; {parry}; ")

    set_up("reveal assassin")
    expect exchange("ann", "look").ends_with("{alone}; {parry}; creature assassin 5 horde gm")
    set_up("remove assassin")
    expect exchange("ann", "look") == "left assassin; {alone}"
  })
}

test "a readied action and a target still work when a player can't be shown them" with scenarios {
  with_server(() => {
    sign_in_gm()
    token = invite("ann")
    set_up("add elf 18 party; add orc 12 horde; add spy 5 guild; assign elf ann; next")
    set_up("ready elf guard when any attack spy; next; act orc attack spy; hide spy")
    expect exchange("ann", "join {token}")
      == "welcome ann; round 1; creature elf 18 party ann; creature orc 12 horde gm; "
        + "turn orc round 1; pending 1 orc attack; offer 1 elf guard"
    view = exchange("gm", "look")
    expect view.contains("; readied elf guard when any attack spy; ")
    expect view.contains("; pending 1 orc attack spy; ")

    guarded = "suspended 1; declared 2 elf guard orc interrupting 1"
    expect exchange("ann", "react 1 elf guard") == guarded
    expect news("gm") == "{guarded}; ruling 2"
  })
}

// ## Offers and silent players

// The orc has declared a move. Ann's elf has been offered a reaction, and Bob's dwarf is next.
// Returns Ann's token.
fn open_window() -> Text {
  sign_in_gm()
  token = seat_player("ann")
  _ = seat_player("bob")
  set_up("add orc 20 horde; add elf 10 party; add dwarf 5 party; assign elf ann; assign dwarf bob")
  set_up("trigger elf hit when enemy move; trigger dwarf hit when enemy move; next")
  expect exchange("gm", "act orc move") == "declared 1 orc move; offer 1 elf hit"
  token
}

test "a silent player passes after 30 seconds, and the next gets as long" with scenarios {
  with_server(() => {
    _ = open_window()
    wait(28s)
    expect not receive("ann").contains("timeout")
    wait(2s)
    expect receive("ann").ends_with(" timeout 1 elf\n")
    expect send("ann", "react 1 elf hit\n").contains(" error not_offered ")

    wait(27s)
    expect receive("bob").ends_with(" offer 1 dwarf hit\n")
    wait(3s)
    expect receive("gm").ends_with(" ruling 1\n")
  })
}

// Runs the scenario with a reaction time of 3 seconds, just after Ann has read an offer.
fn with_hurried_offer(scenario: fn()) {
  with_settings(["--reaction-time", "3s", "GM_TOKENS=gm:{gm_token}"], () => {
    begin_fight()
    set_up("trigger elf hit when enemy move; end elf; next")
    catch_up()
    set_up("act orc move")
    expect news("ann") == "declared 1 orc move; offer 1 elf hit"
    expect news("bob") == "declared 1 orc move"
    scenario()
  })
}

test "the reaction time can be set" with scenarios {
  with_hurried_offer(() => {
    wait(2s)
    for connection in ["gm", "ann", "bob"] { expect news(connection) == "" }
    wait(1s)
    expect news("ann") == "timeout 1 elf"
    expect news("gm") == "timeout 1 elf; ruling 1"
    expect news("bob") == ""
  })
}

test "an offer that changes hands gives its new player the full time" with scenarios {
  with_hurried_offer(() => {
    wait(2s)
    set_up("assign elf bob")
    expect news("ann") == "assigned elf bob; withdrawn 1 elf"
    expect news("bob") == "assigned elf bob; offer 1 elf hit"
    expect exchange("ann", "react 1 elf hit").starts_with("error not_yours ")

    wait(2s)
    expect news("bob") == ""
    wait(1s)
    expect news("bob") == "timeout 1 elf"
    expect news("ann") == ""
  })
}

test "a dropped player can come back to an offer, but gains no time" with scenarios {
  with_server(() => {
    token = open_window()
    close("ann")
    wait(20s)
    expect send("ann", "join {token}\n").contains(" offer 1 elf hit\n")
    set_up("add imp 1 horde")
    wait(10s)
    expect receive("ann").ends_with(" timeout 1 elf\n")
  })
}

test "a player hears nothing of another's triggers and offers, even on coming back" with scenarios {
  with_server(() => {
    _ = open_window()
    var heard = receive("bob")
    heard.add(send("bob", "look\n"))
    heard.add(send("laptop", "join {invite("bob")}\n"))
    wait(30s)
    heard.add(receive("laptop"))
    expect heard.count(" trigger dwarf ") == 3 and heard.ends_with(" offer 1 dwarf hit\n")
    expect not heard.contains(each("trigger elf", "offer 1 elf", "timeout"))
  })
}

test "the game master can answer for a player, and has no time limit" with scenarios {
  with_server(() => {
    _ = open_window()
    expect send("gm", "assign dwarf gm\npass 1 elf\n").contains(" offer 1 dwarf hit\n")
    wait(5m)
    expect receive("gm") == ""
  })
}

test "only one of several answers to an offer counts" with scenarios {
  with_server(() => {
    _ = open_window()
    lines = [("ann", "react 1 elf hit\n"), ("gm", "pass 1 elf\n"), ("bob", "react 1 elf hit\n")]
    replies = simulate(only: [], () => tasks.map(lines, ((name, line)) => send(name, line)))
    expect replies.count(reply => reply.contains(" error ")) == 2
    expect replies[1].count(" declared 2 ") + replies[1].count(" passed 1 elf") == 1
  })
}

// ## What a pass or a timeout declines

test "a readied action is declined with its kind, and stays readied" with scenarios {
  with_server(() => {
    begin_fight()
    set_up("place orc 0 0; place elf 3 1; trigger elf swipe when enemy move")
    set_up("ready elf swipe when enemy move leaving 1; next; walk orc 9 0")
    expect news("ann").ends_with("; reached 1 0 0; offer 1 elf swipe")
    expect exchange("ann", "pass 1 elf") == "passed 1 elf"

    catch_up()
    expect exchange("gm", "advance 1") == "reached 1 9 0; ruling 1"
    expect news("ann") == "" and news("bob") == ""
    expect exchange("ann", "look").contains("; readied elf swipe when enemy move leaving 1; ")
  })
}

test "a timeout holds for the whole walk, and no other player hears of the stop" with scenarios {
  with_server(() => {
    seat_everyone()
    set_up("add elf 18 party; add orc 12 horde; assign elf ann; assign orc bob")
    set_up("place elf 0 0; place orc 3 1; trigger orc hit when any move within 1; next")
    expect send("ann", "walk elf 6 0\n").ends_with("12 path 1 6 0\n13 ok\n")
    set_up("advance 1")
    wait(31s)
    expect receive("bob").ends_with("14 reached 1 2 0\n15 offer 1 orc hit\n16 timeout 1 orc\n")

    set_up("advance 1; resolve 1")
    expect receive("bob") == "17 at elf 6 0\n18 resolved 1\n"
    expect receive("ann") == "14 at elf 6 0\n15 resolved 1\n"
  })
}

// The orc has set out on a walk past Ann's elf, which so far has only been offered a shout.
fn walk_past_elf() {
  sign_in_gm()
  _ = seat_player("ann")
  set_up("add orc 12 horde; add elf 1 party; assign elf ann")
  set_up("place orc 0 0; place elf 3 1; trigger elf shout when enemy move")
  set_up("trigger elf swipe when enemy move leaving 1; next; walk orc 9 0")
  expect receive("ann").ends_with(" offer 1 elf shout\n")
}

fn advance_to_swipe() {
  _ = receive("gm")
  expect exchange("gm", "advance 1") == "reached 1 4 0; offer 1 elf swipe"
  expect news("ann") == "reached 1 4 0; offer 1 elf swipe"
}

test "a pass saves the reaction for a kind that hasn't been offered yet" with scenarios {
  with_server(() => {
    walk_past_elf()
    expect exchange("ann", "pass 1 elf") == "passed 1 elf"
    advance_to_swipe()
    expect exchange("ann", "react 1 elf shout").starts_with("error not_offered ")

    caught = "at orc 4 0; suspended 1; declared 2 elf swipe orc interrupting 1"
    expect exchange("ann", "react 1 elf swipe") == caught
    expect news("gm") == "{caught}; ruling 2"
  })
}

test "a timeout and a pass each decline what was offered, for just that action" with scenarios {
  with_server(() => {
    walk_past_elf()
    wait(30s)
    expect news("ann") == "timeout 1 elf"
    advance_to_swipe()
    expect exchange("ann", "pass 1 elf") == "passed 1 elf"

    _ = receive("gm")
    expect exchange("gm", "advance 1") == "reached 1 9 0; ruling 1"
    set_up("resolve 1; walk orc 9 9")
    expect receive("ann").ends_with(" offer 2 elf shout\n")
  })
}

// ## Taken squares

// It's the turn of Ann's elf on 0 0, Bob's orc is on 3 0, and everyone has read their lines.
fn set_up_standoff() {
  seat_everyone()
  set_up("add elf 18 party; add orc 12 horde; assign elf ann; assign orc bob")
  set_up("place elf 0 0; place orc 3 0; next")
  for player in ["ann", "bob"] { expect receive(player).ends_with("10 turn elf round 1\n") }
}

test "a line for a taken square changes nothing, and only its sender hears of it" with scenarios {
  with_server(() => {
    set_up_standoff()
    refusal = "error occupied another creature stands on that square\n"
    expect send("ann", "walk elf 3 0\n") == "11 {refusal}"
    expect send("gm", "walk elf 5 5 3 0\nplace elf 3 0\n") == "24 {refusal}25 {refusal}"
    expect send("ann", "walk elf 2 0\n") == "12 declared 1 elf move\n13 path 1 2 0\n14 ok\n"
    expect receive("bob") == "11 declared 1 elf move\n12 path 1 2 0\n"
    expect receive("gm") == "26 declared 1 elf move\n27 path 1 2 0\n28 reached 1 0 0\n29 ruling 1\n"
  })
}

test "a walk that races a placing for its square is refused only if it comes second"
    with scenarios {
  with_server(() => {
    set_up_standoff()
    lines = [("ann", "walk elf 2 0\n"), ("gm", "place orc 2 0\n")]
    replies = simulate(only: [], () => tasks.map(lines, ((name, line)) => send(name, line)))
    expect receive("bob")
      == if replies[0].contains(" error occupied ") {
        "11 at orc 2 0\n"
      } else {
        "11 declared 1 elf move\n12 path 1 2 0\n13 at orc 2 0\n"
      }
  })
}

// ## Players who flood the table or stop reading

test "a player who floods the table is slowed down, and loses no line" with scenarios {
  with_server(() => {
    sign_in_gm()
    _ = seat_player("ann")
    since = checkpoint()
    reply = scenarios.write_bytes_until(
      "ann",
      "say spam\n".repeat(200) + "quit\n",
      20s,
      sent => sent.is_closed(),
    )
    expect reply.bytes().utf8_lossy().count("said ann spam") == 200
    expect checkpoint().at - since.at >= 4000
  })
}

test "a player who floods the table with sign-ins is told to try later" with scenarios {
  with_server(() => {
    sign_in_gm()
    token = invite("ann")
    replies = tasks.map_index(150, number => send("ann{number}", "join {token}\n"))
    expect replies.count(reply => reply.starts_with("1 welcome ann\n")) == 100
    expect replies.count(reply => reply == "0 bye try_later\n") == 50

    wait(1s)
    expect send("ann", "join {token}\n").starts_with("1 welcome ann\n")
  })
}

test "a player who stops reading holds nobody up, and is told when they've lost messages"
    with scenarios {
  with_server(() => {
    sign_in_gm()
    _ = seat_player("ann")
    speech = "say {"a".repeat(1000)}\n".repeat(50)
    for _ in 0..45 { expect send("gm", speech).count(" ok\n") == 50 }

    reply = write_bytes("ann", "", 5s)
    expect reply.bytes().ends_with(" bye too_slow\n") and reply.is_closed()
  })
}

// ## Connections that have lost their seat

test "a new connection takes over its seat" with scenarios {
  with_server(() => {
    sign_in_gm()
    expect send("laptop", "gm {gm_token}\n").starts_with("1 welcome gm\n")
    expect receive("gm").ends_with(" bye replaced\n")
  })
}

test "all of the game master's tokens share one seat" with scenarios {
  with_gm_tokens("desk:correct horse battery staple,laptop:{gm_token}", () => {
    expect exchange("desk", "gm correct horse battery staple; add orc 12 horde")
      == "welcome gm; round 0; entered orc 12 horde gm"
    expect exchange("laptop", "gm {gm_token}") == "welcome gm; round 0; creature orc 12 horde gm"
    expect news("desk") == "bye replaced"
  })
}

test "a stalled connection doesn't outlast the one that replaced it" with scenarios {
  with_server(() => {
    sign_in_gm()
    token = seat_player("ann")
    for _ in 0..3 { _ = send("gm", "say {"a".repeat(1000)}\n".repeat(50)) }

    expect send("laptop", "join {token}\n").starts_with("1 welcome ann\n")
    close("laptop")
    wait(10s)
    expect receive("gm").ends_with(" disconnected ann\n")
  })
}

// Each of these leaves the connection's task waiting in a different place.
type Holdup = quiet | half_a_line | unread_speech | unread_echoes | unread_goodbye

fn hold_up(player: Str, holdup: Holdup) {
  speech = "say {"a".repeat(1000)}\n"
  match holdup {
    :quiet => {}
    :half_a_line => _ = send(player, "say well")
    :unread_speech => for _ in 0..3 { _ = send("gm", speech.repeat(50)) }
    :unread_echoes => {
      // The pace holds most of these back until the player has stopped reading.
      _ = write_bytes(player, "look\n".repeat(120) + speech.repeat(90), 10ms)
      _ = scenarios.write_bytes_until("gm", "", 10s, _ => false)
    }
    :unread_goodbye => for _ in 0..45 { _ = send("gm", speech.repeat(50)) }
  }
}

test "a connection that loses its seat is gone within seconds, whatever it was doing"
    with scenarios {
  with_server(() => {
    sign_in_gm()
    token = seat_player("ann")
    hold_up("ann", each(Holdup.all))

    var heard = match each("join", "kick", "invite") {
      "join" => {
        expect send("laptop", "join {token}\nquit\n").starts_with("1 welcome ann\n")
        ""
      }
      command => send("gm", "{command} ann\n")
    }

    wait(3s)
    heard.add(receive("gm"))
    expect heard.count(" disconnected ann\n") == 1
    expect write_bytes("ann", "", 1s).is_closed()
  })
}
