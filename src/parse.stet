// Reads a client's line. What it accepts doesn't depend on the state of the fight.
import ./action { ActionId }
import ./command { Command, Entrant, Ruling, Verdict }
import ./square { Coordinate, Distance, Square }
import ./trigger { Reach, Reaction, Trigger, Who }
import ./walk { StepCount, max_steps }
import ./words { Name, Seat }

pub type SignIn = gm(token: Text) | join(token: Text)

// Reads a connection's first line. The token is all that follows the first word, without the spaces
// around it, since a game master's may have spaces inside.
pub fn sign_in(line: Str) -> SignIn? {
  text = line.trim()
  word_size = try text.bytes.find_where(byte => byte.is_space())
  token = text[word_size..].trim_start()
  match text[..word_size] {
    "gm" => :gm(token)
    "join" => :join(token)
    else => none
  }
}

pub type Request = fight(Command) | look | invite(Name) | kick(Name) | say(Text) | quit

// Other people's terminals show what a client writes, and a control character could make it pass
// for a message from the server.
fn printable_text(line: [u8]) -> Str? {
  text = try line.utf8()
  for char in text.chars {
    if char.is_unsafe_to_print() { return none }
  }

  text
}

pub fn request(line: [u8]) -> Request? {
  words = (try printable_text(line)).words().list()
  match words {
    ["invite", player] => :invite(try Name.of(player))
    ["kick", player] => :kick(try Name.of(player))
    ["say", _, ..] => :say(words[1..].join(" "))
    ["look"] => :look
    ["quit"] => :quit
    else => :fight(try fight_command(words))
  }
}

fn fight_command(words: [Str]) -> Command? {
  // However the game master garbles a line, one that says `hidden` never adds a visible creature.
  claim if words.has("hidden") { result is not some(:add(_)) }

  match words {
    ["add", name, score, side] => :add(try entrant(name, score, side))
    ["add", name, score, side, "hidden"] => :add_hidden(try entrant(name, score, side))
    ["hide", name] => :hide(try Name.of(name))
    ["reveal", name] => :reveal(try Name.of(name), is_forced: false)
    ["reveal", name, "anyway"] => :reveal(try Name.of(name), is_forced: true)
    ["remove", name] => :remove(try Name.of(name))
    ["assign", name, controller] => :change(try Name.of(name), :assign(try seat(controller)))
    ["trigger", name, ..] => :change(try Name.of(name), :add_trigger(try reaction(words[2..])))
    ["untrigger", name, kind] => :change(try Name.of(name), :remove_triggers(try Name.of(kind)))
    ["place", name, x, y] => :change(try Name.of(name), :place(try square_at(x, y)))
    ["next"] => :next_turn
    ["ready", name, ..] => :play(try Name.of(name), :ready(try reaction(words[2..])))
    ["end", name] => :play(try Name.of(name), :end_turn)
    ["act", name, kind, ..] =>
      :play(try Name.of(name), :act(try Name.of(kind), try target(words[3..])))
    ["walk", name, _, ..] => :play(try Name.of(name), :walk(try path(words[2..])))
    ["advance", id] => :advance(try action_id(id), max_steps)
    ["advance", id, limit] => :advance(try action_id(id), try StepCount.of(try limit.to_int()))
    ["react", id, name, kind, ..] =>
      :play(try Name.of(name), :react(try action_id(id), try Name.of(kind), try target(words[4..])))
    ["pass", id, name] => :play(try Name.of(name), :pass(try action_id(id)))
    [verdict, id, ..] => :rule(Ruling {
      verdict: try Verdict.from_name(verdict),
      id: try action_id(id),
      outcome: words[2..].join(" "),
    })
    else => none
  }
}

fn entrant(name: Str, score: Str, side: Str) -> Entrant? {
  Entrant { name: try Name.of(name), score: try score.to_int(), side: try Name.of(side) }
}

fn square_at(x: Str, y: Str) -> Square? {
  Square { x: try Coordinate.of(try x.to_int()), y: try Coordinate.of(try y.to_int()) }
}

fn path(words: [Str]) -> List<Square>? {
  var squares = List<Square>()
  for pair in words.chunks(2) {
    [x, y] = pair else return none
    squares.push(try square_at(x, y))
  }

  squares
}

// KIND when WHO KIND [WHO] [within N | leaving N]
fn reaction(words: [Str]) -> Reaction? {
  reach: Reach = match words.last_items(2) {
    ["within", distance] => :within(try Distance.of(try distance.to_int()))
    ["leaving", distance] => :leaving(try Distance.of(try distance.to_int()))
    else => :anywhere
  }

  rest = if reach is :anywhere { words } else { words[..words.size - 2] }
  (response, actor, kind, aimed_at) = match rest {
    [response, "when", actor, kind] => (response, actor, kind, "any")
    [response, "when", actor, kind, aimed_at] => (response, actor, kind, aimed_at)
    else => return none
  }

  trigger = Trigger {
    actor: try who(actor),
    kind: if kind == "any" { none } else { try Name.of(kind) },
    target: try who(aimed_at),
    reach,
  }

  Reaction { kind: try Name.of(response), trigger }
}

fn who(word: Str) -> Who? {
  match word {
    "any" => :anyone
    "ally" => :ally
    "enemy" => :enemy
    else => :named(try Name.of(word))
  }
}

// A command's last word may be a target. The outer optional is none if the words are wrong.
fn target(words: [Str]) -> (Name?)? {
  match words {
    [] => some(none)
    [name] => some(some(try Name.of(name)))
    else => none
  }
}

fn action_id(word: Str) -> ActionId? {
  ActionId { number: try word.trim_prefix("h").to_int(), is_hidden: word.starts_with("h") }
}

fn seat(word: Str) -> Seat? {
  if word == "gm" { :gm } else { :player(try Name.of(word)) }
}

expect sign_in(" gm\t two  words \r") == :gm("two  words")
expect sign_in("join  0a1b ") == :join("0a1b")
expect sign_in(each("", "gm", "gm ", "join", "gmx y", "say hello")) is none

expect request("say  well   met ") == :say("well met")
expect request(each("", "say", "quit now", "say a\rb", "say \u{1b}[2J")) is none
expect request(each("invite gm", "invite Ann", "invite 7", "invite {"a".repeat(33)}")) is none
expect request(each("add orc ten horde", "add orc 9223372036854775808 horde", "add orc 1")) is none
expect request(each("act orc", "act orc hit elf dwarf", "resolve", "resolve x", "settle 1")) is none

expect request(each("trigger orc", "trigger orc hit if any any", "trigger orc hit when any"))
  is none

expect request("place elf 0 999") == :fight(:change("elf", :place(Square { x: 0, y: 999 })))
expect request("place elf {each("-1 0", "0 1000", "1", "1 2 3", "a 1")}") is none

expect request("ready orc hit when any any within {each("", "-1", "1000", "x", "1 elf")}") is none
expect request(each("trigger orc hit when enemy within 1", "add within 1 horde")) is none
expect request("trigger orc swipe when enemy {each("leaving", "any leaving 1000")}") is none
expect request("trigger orc swipe when any any within 2 leaving 1") is none

expect request("walk elf {each("", "1", "1 2 3", "1000 0", "1 1 0 -1")}") is none
expect request("advance {each("", "x", "1 0", "1 101", "1 -1", "1 2 3")}") is none
expect request("advance h1 100") == :fight(:advance(ActionId { number: 1, is_hidden: true }, 100))
