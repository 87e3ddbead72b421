// Examples of turns and actions. reactions.tests, hidden.tests and grid.tests have the rest of the
// fight's examples.
import ./harness { TestFight, skirmish }

// ## Turns

test "turns go from the highest score down, and names settle a tie" {
  var fight = skirmish()
  fight.run("add imp 10 horde; add slug -3 horde")
  expect fight.take_turns(6) == "elf:1 imp:1 orc:1 dwarf:1 slug:1 elf:2"
}

test "a turn has to end before the next begins" {
  var fight = TestFight()
  expect fight.send("gm", "next") == "error no_creatures"
  fight.run("add orc 1 horde; next")
  expect fight.send("gm", "add orc 2 horde") == "error name_taken"
  expect fight.send("gm", "next") == "error turn_in_progress"
  expect fight.send("gm", "remove orc") == "ended orc; left orc"
}

test "a player moves only their own creature, on its turn" {
  var fight = skirmish()
  fight.run("next")
  expect fight.send("bob", "end elf") == "error not_yours"
  expect fight.send("bob", "end dwarf") == "error not_its_turn"
  expect fight.send("bob", "end troll") == "error unknown_creature"
  expect fight.send("bob", each("next", "assign elf bob", "remove orc", "add x 1 y"))
    == "error gm_only"
  expect fight.send("ann", "end elf", "bob") == "ended elf"
}

test "look lists the creatures in initiative order" {
  var fight = skirmish()
  fight.run("next")
  expect fight.look("bob")
    == "round 1; creature elf 20 party ann; creature orc 10 horde gm; "
      + "creature dwarf 5 party bob; turn elf round 1"
}

// ## Newcomers

test "a latecomer waits for the next round, and a removed creature loses its turn" {
  var fight = skirmish()
  expect fight.take_turns(1) == "elf:1"
  fight.run("add hawk 30 party; add slug 1 horde; remove orc")
  expect fight.take_turns(5) == "dwarf:1 hawk:2 elf:2 dwarf:2 slug:2"
}

// A hidden ghost is taking the first turn of the first round, and the elf is due next.
fn surprise_round() -> TestFight {
  var fight = TestFight()
  fight.run("add ghost 20 horde hidden; add elf 18 party; next")
  fight
}

test "a reveal between turns doesn't begin the round for a newcomer" {
  var fight = surprise_round()
  fight.run("end ghost; reveal ghost; add orc 12 horde {each("", "hidden")}")
  expect fight.look("ann").starts_with("round 1; ")
  expect fight.take_turns(3) == "elf:1 orc:1 ghost:2"
}

test "a reveal in mid-turn begins the round for a newcomer" {
  var fight = surprise_round()
  fight.run("reveal ghost; end ghost; add orc 12 horde {each("", "hidden")}")
  expect fight.take_turns(4) == "elf:1 ghost:2 elf:2 orc:2"
}

test "a newcomer waits if no visible creature is left in the round" {
  var fight = surprise_round()
  fight.run("end ghost; reveal ghost; remove elf; add orc 25 horde {each("", "hidden")}")
  expect fight.take_turns(2) == "orc:2 ghost:2"
}

test "a newcomer never skips a round that only hidden creatures have begun" {
  var fight = surprise_round()
  fight.run("end ghost; remove elf; add orc 25 horde")
  expect fight.send("gm", "next", "ann") == "turn orc round 1"
}

// ## Actions

test "an action holds up its turn until the game master rules on it" {
  var fight = skirmish()
  fight.run("next")
  expect fight.send("bob", "act dwarf move") == "error not_its_turn"
  expect fight.send("ann", "act elf shoot troll") == "error unknown_creature"
  expect fight.send("ann", "act elf shoot orc", "bob") == "declared 1 elf shoot orc"
  expect fight.look("bob").ends_with("pending 1 elf shoot orc")
  expect fight.send("gm", each("act elf move", "end elf", "remove elf")) == "error action_pending"
  expect fight.send("ann", "resolve 1") == "error gm_only"
  expect fight.send("gm", "resolve 2") == "error not_innermost"
  expect fight.send("gm", "resolve 1 a hit, for 7", "bob") == "resolved 1 a hit, for 7"
  expect fight.send("gm", "resolve 1") == "error not_innermost"

  expect fight.send("ann", "act elf move", "bob") == "declared 2 elf move"
  expect fight.send("gm", "cancel 2", "bob") == "canceled 2"
}
