// Runs the largest fight that the limits allow on the built server: 32 players, and 200 creatures
// with 16 triggers each, all of which interrupt one another. Then one takes the longest walk past
// all the others, and the players stop reading. It runs in an empty folder, with the program's path
// in PROGRAM and a free port in PORT.
import exec
import net
import settings
import server/listener

const gm_token: Literal = "0123456789abcdef0123456789abcdef"
const player_count = 32
const creature_count = 200

unique type Client {
  socket: net.Conn,
  connection: listener.Connection,
  secrets: List<Text>,
  received_count: Int = 0,
}

// No message to the client may contain any of `secrets`.
fn connect(port: net.Port, secrets: List<Text> = []) -> Client {
  socket = net.connect("127.0.0.1", port)
  connection = listener.wrap_outgoing(socket.id(), 30s)
  Client { socket, connection, secrets }
}

// Sends a line, and returns the messages up to its reply, without their numbers.
fn Client.ask(edit self, line: Str) -> List<Text> {
  @connection.send("{line}\n")
  var messages = List<Text>()
  loop {
    received = @connection.read_line(4096).utf8_lossy()
    @received_count += 1
    message = received.strip_prefix("{@received_count} ") else panic("a gap in the numbers")
    for name in @secrets {
      if message.contains(name) { panic("a player was told of a hidden creature") }
    }

    messages.push(message)
    if message == "ok" or message.starts_with("error ") { return messages }
  }
}

fn Client.expect_message(edit self, line: Str, start: Str) -> Text {
  @ask(line).first_where(message => message.starts_with(start)) else {
    Log.line("sent {line}, and expected {start}")
    panic("a message is missing")
  }
}

fn longest_name(prefix: Str, number: Int) -> Text { "{prefix}{number.zero_pad(31)}" }
fn creature(number: Int) -> Text { longest_name("c", number) }

// The even-numbered creatures above 100 are hidden.
fn is_hidden(number: Int) -> Bool { number > 100 and number % 2 == 0 }

fn set_up(edit gm: Client, port: net.Port) -> List<Client> {
  hidden_names = List.filled_by(creature_count, number => number).filter(is_hidden).map(creature)
  var players = List<Client>()
  for number in 0..player_count {
    invitation = gm.expect_message("invite {longest_name("p", number)}", "token ")
    var player = connect(port, hidden_names)
    _ = player.expect_message("join {invitation.last_bytes(32)}", "welcome ")
    players.push(player)
  }

  for number in 0..creature_count {
    name = creature(number)
    secrecy = if is_hidden(number) { "hidden" } else { "" }
    _ = gm.expect_message("add {name} {-number} {longest_name("s", number)} {secrecy}", "ok")
    _ = gm.expect_message("assign {name} {longest_name("p", number % player_count)}", "ok")
    _ = gm.expect_message("trigger {name} hit when enemy any", "ok")
    for kind in 1..16 {
      response = longest_name("k", kind)
      _ = gm.expect_message("trigger {name} {response} when {creature(0)} {response} {name}", "ok")
    }
  }

  _ = gm.expect_message("add extra 0 side", "error too_many_creatures")
  players
}

fn interrupt_and_unwind(edit gm: Client, edit players: [Client]) {
  _ = gm.expect_message("next", "turn {creature(0)} round 1")
  _ = players[0].expect_message("act {creature(0)} move", "declared 1 ")

  // The first creature can't react to its own move, so its chance comes second.
  reactors = [1, 0] + List.filled_by(creature_count - 2, at => at + 2)
  var ids: List<Text> = ["1"]
  for number in reactors {
    if is_hidden(number) { continue }
    line = "react {ids.size} {creature(number)} hit"
    ids.push("{ids.size + 1}")
    _ = players[number % player_count].expect_message(line, "declared {ids.size} ")
  }

  visible_count = ids.size
  for number in reactors {
    if not is_hidden(number) { continue }
    line = "react {ids[ids.size - 1]} {creature(number)} hit"
    ids.push("h{ids.size + 1 - visible_count}")
    _ = gm.expect_message(line, "hidden declared {ids[ids.size - 1]} ")
  }

  if gm.ask("look").count(message => message.contains("pending ")) != creature_count + 1 {
    panic("an action is missing")
  }

  for at in reverse 1..ids.size {
    mark = if at >= visible_count { "hidden " } else { "" }
    _ = gm.expect_message("resolve {ids[at]}", "{mark}resumed {ids[at - 1]}")
  }

  _ = gm.expect_message("resolve 1", "resolved 1")
}

// Every trigger has to be tried on every square, and only the last step leaves their reach. The
// creatures stand in four columns of 50, with the walker in the corner.
fn take_longest_walk(edit gm: Client, edit players: [Client]) {
  walker = creature(0)
  for number in 0..creature_count {
    name = creature(number)
    x = 999 - number / 50
    reach = "leaving {x - 900}"
    _ = gm.expect_message("place {name} {x} {999 - number % 50}", "ok")
    for kind in 0..16 {
      response = longest_name("k", kind)
      _ = gm.expect_message("untrigger {name} {if kind == 0 { "hit" } else { response }}", "ok")
      _ = gm.expect_message("trigger {name} {response} when {walker} move {reach}", "ok")
    }

    _ = gm.expect_message("end {name}", "ok")
    _ = gm.expect_message("next", "ok")
  }

  // The last creature stands on 996 950.
  blocked_path = List.filled_by(100, _ => "996 950").join(" ")
  _ = players[0].expect_message("walk {walker} {blocked_path}", "error occupied")
  _ = gm.expect_message("place {walker} 996 950", "error occupied")

  path = List.filled_by(100, step => "{998 - step} 999").join(" ")
  id = players[0].expect_message("walk {walker} {path}", "path ").words().get(1) else panic("no id")
  _ = gm.expect_message("advance {id}", "reached {id} 900 999")
  watchers = List.filled_by(creature_count - 1, at => at + 1).sorted_by(is_hidden)
  for number in watchers { _ = gm.expect_message("pass {id} {creature(number)}", "ok") }

  _ = gm.expect_message("advance {id}", "reached {id} 899 999")
  _ = players[1].expect_message("look", "path {id} {path}")
  _ = gm.expect_message("resolve {id}", "at {walker} 899 999")
}

// Says more than a socket and an outbox can hold together, and returns how long that took.
fn time_long_speech(edit gm: Client, edit listeners: [Client]) -> Duration {
  start = Clock.monotonic()
  for _ in 0..80 {
    for _ in 0..100 { _ = gm.expect_message("say {"a".repeat(1000)}", "ok") }
    for edit player in listeners { _ = player.expect_message("end nobody", "error ") }
  }

  Clock.monotonic() - start
}

// The two times are compared, so that the machine's speed doesn't matter.
fn check_that_backlogs_slow_nobody(edit gm: Client, edit players: [Client]) {
  all_reading = time_long_speech(edit gm, edit players)
  none_reading = time_long_speech(edit gm, edit players[..0])
  if none_reading > all_reading * 3 {
    Log.line("took {all_reading} with the players reading, and {none_reading} without")
    panic("players who don't read slow down the game master")
  }
}

fn main() {
  program = Env.get("PROGRAM") else panic("PROGRAM isn't set")
  port = settings.port("PORT") else panic("PORT isn't set")
  command = exec.any_program(program, ["--listen", "127.0.0.1:{port}"])
  start = exec.Start {
    output: :pipe,
    error: :inherit,
    settings: [exec.EnvVar { name: "GM_TOKENS", value: "gm:{gm_token}" }],
  }

  :started(server) = exec.start(command, start) else panic("the server didn't start")
  if Exec.stream(server, :output)?.next() is none { panic("the server didn't start") }

  var gm = connect(port)
  _ = gm.expect_message("gm {gm_token}", "welcome gm")
  var players = set_up(edit gm, port)
  interrupt_and_unwind(edit gm, edit players)

  for edit player in players { _ = player.expect_message("look", "round 1") }
  take_longest_walk(edit gm, edit players)
  check_that_backlogs_slow_nobody(edit gm, edit players)

  if exec.stop(server, :term, 10s) is not :exited(0) { panic("the server didn't stop cleanly") }
}
