// Examples of hidden creatures. Those that need squares are in grid.tests.
import ./harness { TestFight, skirmish }

// ## Hiding and revealing

// A hidden ghost goes first, before the elf.
fn haunted() -> TestFight {
  var fight = skirmish()
  expect fight.send("gm", "add ghost 30 horde hidden", "ann") == ""
  fight
}

test "a hidden creature takes its turn in order, and players see none of it" {
  var fight = haunted()
  before = fight.look("ann")
  for line in ["next", "act ghost wail", "resolve h1 eerie", "end ghost"] {
    expect fight.send("gm", line, "ann") == "" and fight.look("ann") == before
  }

  expect fight.send("gm", "next", "ann") == "turn elf round 1"
  expect fight.send("ann", "act elf move", "ann") == "declared 1 elf move"
  fight.run("resolve 1; end elf; add wisp 7 horde hidden")
  expect fight.take_turns(7) == "orc:1 dwarf:1 ghost:2 elf:2 orc:2 wisp:2 dwarf:2"
}

test "a player can't tell a hidden creature from one that doesn't exist" {
  var fight = haunted()
  fight.run("assign ghost ann; next; end ghost; next")
  line =
    each("act elf hit %", "ready elf hit when % any", "end %", "pass 1 %", "remove %", "add % 1 x")
  refusal = fight.send("ann", line.replace("%", "ghost"))
  expect refusal.starts_with("error") and refusal == fight.send("ann", line.replace("%", "nobody"))
}

test "hiding looks like removal, even to the creature's player" {
  var hiding = skirmish(), removing = skirmish()
  hiding.run("next")
  removing.run("next")
  expect hiding.send("gm", "hide elf", "ann") == removing.send("gm", "remove elf", "ann")
  expect hiding.look("ann") == removing.look("ann")
  expect hiding.send("gm", "act elf sneak") == "hidden declared h1 elf sneak; hidden ruling h1"
  expect hiding.send("gm", "reveal elf") == "error action_pending"
}

test "a creature that's revealed on its turn carries on with it, and gets no second one" {
  var fight = haunted()
  fight.run("next")
  expect fight.send("gm", "reveal ghost", "ann") == "entered ghost 30 horde gm; turn ghost round 1"
  fight.run("end ghost; hide ghost; reveal ghost")
  expect fight.take_turns(4) == "elf:1 orc:1 dwarf:1 ghost:2"
}

test "the game master is told of a slip about who is hidden" {
  var fight = haunted()
  expect fight.send("gm", "hide ghost") == "error already_hidden"
  expect fight.send("gm", "reveal orc") == "error not_hidden"
  expect fight.send("gm", "add ghost 1 horde") == "error name_taken"
  fight.run("hide elf; hide orc; hide dwarf")
  expect fight.send("gm", "next") == "error no_creatures"
}

test "a revealed creature drops the triggers that name a hidden one" {
  var fight = haunted()
  fight.run("add wisp 1 horde hidden; assign ghost ann; next; ready ghost wail when wisp any")
  fight.run("trigger ghost guard when any hit wisp; trigger ghost dodge when any hit ghost")
  expect fight.send("gm", "reveal ghost")
    == "hidden dropped ghost guard when any hit wisp; "
      + "hidden dropped ghost wail when wisp any; hidden left ghost; entered ghost 30 horde ann"
  expect fight.look("ann").contains("trigger ghost dodge")
    and not fight.look("ann").contains("wisp")
}

test "a player's look has a name again once a creature of that name is visible" {
  var fight = skirmish()
  fight.run("next; ready elf guard when dwarf any; trigger elf shove when orc any; next")
  fight.run("act orc shout; react 1 elf shove dwarf")
  (leaving, returning) = each(("hide dwarf", "reveal dwarf"), ("remove dwarf", "add dwarf 1 horde"))
  fight.run(leaving)
  expect not fight.look("ann").contains("dwarf")
  expect fight.look("ann").ends_with("pending 2 elf shove interrupting 1")

  fight.run(returning)
  expect fight.look("ann").contains("readied elf guard when dwarf any")
  expect fight.look("ann").ends_with("pending 2 elf shove dwarf interrupting 1")
}

// ## Hidden reactions

// The elf has declared a move. The orc has passed, and the hidden ghost has been offered a
// reaction.
fn ambush() -> TestFight {
  var fight = haunted()
  fight.run("trigger ghost grab when enemy move; trigger orc attack when enemy move")
  fight.run("next; end ghost; next")
  expect fight.send("ann", "act elf move") == "declared 1 elf move; offer 1 orc attack"
  expect fight.send("gm", "pass 1 orc") == "passed 1 orc; hidden offer 1 ghost grab"
  fight
}

test "a hidden creature interrupts an action without the players knowing" {
  var fight = ambush()
  before = fight.look("ann")
  expect fight.send("gm", "resolve 1") == "error window_open"
  expect fight.send("gm", "react 1 ghost grab")
    == "hidden suspended 1; hidden declared h1 ghost grab elf interrupting 1; hidden ruling h1"
  expect fight.look("ann") == before
  expect fight.send("gm", each("resolve 1", "cancel 1")) == "error not_innermost"
  expect fight.send("gm", "trigger dwarf hit when any any") == "error action_pending"
  expect fight.send("gm", "resolve h1") == "hidden resolved h1; hidden resumed 1; ruling 1"
  expect fight.send("gm", "resolve 1", "ann") == "resolved 1"
  expect fight.send("ann", "act elf move", "ann") == "declared 2 elf move"
  expect fight.send("gm", "pass 2 orc") == "passed 2 orc; ruling 2"
}

test "a hidden counter looks like the game master's cancellation" {
  var fight = ambush()
  fight.run("react 1 ghost grab")
  expect fight.send("gm", "counter h1 the ghost trips her", "ann") == "canceled 1"
}

test "only hidden creatures react to a hidden action" {
  var fight = haunted()
  fight.run("add wisp 1 party hidden; trigger wisp hiss when ghost any elf")
  fight.run("trigger elf dodge when any any; next")
  expect fight.send("gm", "act ghost chill elf")
    == "hidden declared h1 ghost chill elf; hidden offer h1 wisp hiss"
  fight.run("react h1 wisp hiss")
  expect fight.send("gm", "counter h2") == "hidden resolved h2; hidden canceled h1"
}

test "a creature that's revealed in a window reacts in the open, and can be interrupted" {
  var fight = ambush()
  fight.run("trigger elf dodge when any grab elf")
  expect fight.send("gm", "reveal ghost")
    == "hidden left ghost; entered ghost 30 horde gm; offer 1 ghost grab; hidden withdrawn 1 ghost"
  expect fight.send("gm", "react 1 ghost grab", "ann")
    == "suspended 1; declared 2 ghost grab elf interrupting 1; offer 2 elf dodge"
}

test "hiding or revealing a creature gives it no second chance to react" {
  var fight = ambush()
  fight.run("hide orc; react 1 ghost grab; resolve h1; reveal ghost")
  expect fight.send("gm", "resolve 1") == "resolved 1"
  expect fight.send("ann", "act elf move") == "declared 2 elf move; hidden offer 2 orc attack"
}

test "look shows a spent reaction even before the first visible turn" {
  var fight = haunted()
  fight.run("add wisp 1 party hidden; trigger wisp hiss when ghost any; next; act ghost wail")
  fight.run("react h1 wisp hiss; resolve h2; resolve h1; reveal wisp anyway")
  expect fight.look("gm").starts_with("round 0") and fight.look("gm").count("spent") == 1
}

// ## Revealing what a hidden action left behind

// Ann's elf is hidden. The ghost has begun the second round with a hidden action, which the elf may
// answer with a lasting trigger or with its readied action.
fn stalked() -> TestFight {
  var fight = haunted()
  fight.run("remove dwarf; trigger elf dodge when enemy any; next; end ghost")
  fight.run("next; ready elf shoot when enemy any; hide elf; next; end orc; next")
  expect fight.send("gm", "act ghost wail").ends_with("hidden offer h1 elf shoot dodge")
  fight
}

test "a creature that reacted to a hidden action isn't revealed until its reaction is back" {
  var fight = stalked()
  fight.run("react h1 elf dodge; resolve h2; resolve h1; end ghost")
  for turn in ["elf:2", "orc:2", "ghost:3", "elf:3"] {
    expect fight.send("gm", "reveal elf") == "error would_tell"
    expect fight.take_turns(1) == turn
  }

  expect fight.send("gm", "reveal elf", "ann") == "entered elf 20 party ann"
  expect not fight.look("ann").contains("spent")
}

test "a readied action that a hidden action set off is missed until it would have lapsed" {
  var fight = skirmish()
  fight.run("remove dwarf; add imp 1 horde hidden; next; ready elf shoot when enemy any; hide elf")
  fight.run("add hawk 40 horde; next; end orc; next")
  fight.run("act imp hiss; react h1 elf shoot; resolve h2; resolve h1; end imp")
  expect fight.take_turns(1) == "hawk:2"
  expect fight.send("gm", "reveal elf") == "error would_tell"
  fight.run("next; reveal elf")
}

test "passing on a hidden action leaves no trace" {
  var fight = stalked()
  fight.run("pass h1 elf; resolve h1; reveal elf")
  expect fight.look("ann").contains("readied elf shoot") and not fight.look("ann").contains("spent")
}

test "the game master can reveal a creature anyway, and it gets no second reaction" {
  var fight = stalked()
  fight.run("react h1 elf dodge; resolve h2; resolve h1; end ghost; reveal elf anyway")
  expect fight.take_turns(1) == "elf:2"
  fight.run("next")
  expect fight.send("gm", "act orc move") == "declared 1 orc move; ruling 1"
}
