// Reads a client's line. What it accepts doesn't depend on the state of the fight.
import ./words { Name }

pub type Request = invite(Name) | kick(Name) | say(Text) | quit

// Other people's terminals show what a client writes, and a control character could make it pass
// for a message from the server.
fn printable_text(line: [u8]) -> Str? {
  text = try line.utf8()
  for char in text.chars {
    if char.is_unsafe_to_print() { return none }
  }

  text
}

pub fn request(line: [u8]) -> Request? {
  words = (try printable_text(line)).words().list()
  match words {
    ["invite", player] => :invite(try Name.of(player))
    ["kick", player] => :kick(try Name.of(player))
    ["say", _, ..] => :say(words[1..].join(" "))
    ["quit"] => :quit
    else => none
  }
}

expect request("say  well   met ") == :say("well met")
expect request(each("", "say", "quit now", "say a\rb", "say \u{1b}[2J")) is none
expect request(each("invite gm", "invite Ann", "invite 7", "invite {"a".repeat(33)}")) is none
