// Lets a test write a fight as the lines that clients send and receive, with no server around it.
import ./command { Command }
import ./fight { Fight }
import ./parse
import ./words { Name, Seat }

pub fn seat_of(word: Str) -> Seat {
  if word == "gm" { :gm } else { :player(Name.of(word) else panic("not a name")) }
}

pub fn command_of(line: Str) -> Command {
  some(:fight(command)) = parse.request(line) else panic("not a command")
  command
}

pub type TestFight { fight: Fight = Fight() }

pub fn TestFight.new() -> TestFight { TestFight {} }

// Carries out a line from `sender`, and returns what `listener` is told, or else the refusal.
pub fn TestFight.send(edit self, sender: Str, line: Str, listener: Str = "gm") -> Text {
  var draft = copy @fight
  report = draft.apply(seat_of(sender), command_of(line)) catch refusal {
    return "error {refusal.name}"
  }

  @fight = draft
  report.lines_for(seat_of(listener)).join("; ")
}

// What the game master, Ann and Bob are each told. One who is left out is told nothing.
pub data Told { gm: Text, ann: Text = "", bob: Text = "" }

pub fn to_all(lines: Str) -> Told { Told { gm: lines, ann: lines, bob: lines } }

// As `send`, but for every listener at once.
pub fn TestFight.tell_all(edit self, sender: Str, line: Str) -> Told {
  var for_ann = copy self, for_bob = copy self
  Told {
    gm: @send(sender, line),
    ann: for_ann.send(sender, line, "ann"),
    bob: for_bob.send(sender, line, "bob"),
  }
}

// Runs the game master's lines, which all have to be accepted.
pub fn TestFight.run(edit self, lines: Str) {
  for line in lines.split(';') { expect not @send("gm", line).starts_with("error") }
}

pub fn TestFight.look(self, listener: Str) -> Text {
  @fight.describe().lines_for(seat_of(listener)).join("; ")
}

// Starts and ends `count` turns, and returns how each was announced.
pub fn TestFight.take_turns(edit self, count: Int) -> Text {
  var turns = List<Text>()
  for _ in 0..count {
    turn = @send("gm", "next").cut_text("turn ").1 else panic("no turn")
    @run("end {turn.cut(' ').0}")
    turns.push(turn.cut(';').0.replace(" round ", ":"))
  }

  turns.join(" ")
}

// Ann plays the elf, Bob plays the dwarf, and the game master plays the orc.
pub fn skirmish() -> TestFight {
  var fight = TestFight()
  fight.run("add orc 10 horde; add dwarf 5 party; add elf 20 party")
  fight.run("assign elf ann; assign dwarf bob")
  fight
}
