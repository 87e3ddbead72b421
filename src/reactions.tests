// Examples of triggers, offers, interruptions and readied actions.
import ./harness { TestFight, skirmish }

// ## Triggers

test "only a creature's own player is told its triggers" {
  var fight = skirmish()
  expect fight.send("gm", "trigger elf dodge when any hit elf", "bob") == ""
  expect fight.send("gm", "trigger elf dodge when orc any", "ann")
    == "trigger elf dodge when orc any"
  expect fight.look("ann").count("trigger elf dodge") == 2
  expect not fight.look("bob").contains("trigger")

  expect fight.send("gm", "untrigger elf dodge", "ann") == "untriggered elf dodge"
  expect fight.send("gm", "untrigger elf dodge") == "error unknown_trigger"
  expect fight.send("ann", "trigger elf dodge when any any") == "error gm_only"
  expect fight.send("gm", "trigger elf dodge when {each("troll hit", "any hit troll")}")
    == "error unknown_creature"
}

test "a creature has room for 16 triggers" {
  var fight = skirmish()
  for number in 0..16 { fight.run("trigger orc hit when any kind{number}") }
  fight.run("trigger orc hit when any kind0")
  expect fight.send("gm", "trigger orc hit when any any") == "error too_many_triggers"
}

// ## Reactions

// The elf has declared a move, which the orc and then the imp may answer with an attack. The dwarf
// may block an attack on an ally.
fn provoked() -> TestFight {
  var fight = skirmish()
  fight.run(
    "add imp 1 horde; trigger imp attack when enemy move; trigger orc attack when enemy move"
  )
  fight.run("trigger dwarf block when enemy attack ally; next")
  expect fight.send("ann", "act elf move") == "declared 1 elf move; offer 1 orc attack"
  fight
}

test "a window asks one creature at a time, in initiative order" {
  var fight = provoked()
  expect fight.send("gm", "resolve 1") == "error window_open"
  expect fight.send(
    "gm",
    each("pass 1 imp", "pass 2 orc", "react 1 imp attack", "react 1 orc bite"),
  ) == "error not_offered"
  expect fight.send("gm", "pass 1 orc") == "passed 1 orc; offer 1 imp attack"
  expect fight.send("gm", "pass 1 imp") == "passed 1 imp; ruling 1"
  expect fight.send("gm", "counter 1") == "error not_a_reaction"
  expect fight.send("gm", "resolve 1") == "resolved 1"

  // A pass costs nothing.
  expect fight.send("ann", "act elf move") == "declared 2 elf move; offer 2 orc attack"
}

test "the innermost interruption settles first, and each action resumes where it stopped" {
  var fight = provoked()
  expect fight.send("gm", "react 1 orc attack", "bob")
    == "suspended 1; declared 2 orc attack elf interrupting 1; offer 2 dwarf block"
  expect fight.send("ann", "react 2 dwarf block") == "error not_yours"
  expect fight.send("bob", "react 2 dwarf block elf", "ann")
    == "suspended 2; declared 3 dwarf block elf interrupting 2"
  expect fight.send("gm", each("resolve 1", "resolve 2", "cancel 1")) == "error not_innermost"
  expect fight.send("gm", "resolve 3") == "resolved 3; resumed 2; ruling 2"
  expect fight.send("gm", "resolve 2") == "resolved 2; resumed 1; offer 1 imp attack"
}

test "a creature that passed isn't asked again when the action resumes" {
  var fight = provoked()
  fight.run("pass 1 orc; react 1 imp attack; pass 2 dwarf")
  expect fight.send("gm", "cancel 2") == "canceled 2; resumed 1; ruling 1"
}

test "a declined kind stays declined under any trigger, and another kind is still offered" {
  var fight = provoked()
  fight.run("remove imp; pass 1 orc")
  expect fight.send("gm", "trigger orc attack when any any") == "trigger orc attack when any any"
  expect fight.send("gm", "trigger orc bite when any any").ends_with("; offer 1 orc bite")
  expect fight.send("gm", "hide orc").ends_with("; hidden offer 1 orc bite")
  expect fight.send("gm", "react 1 orc attack") == "error not_offered"
  expect fight.send("gm", "pass 1 orc") == "hidden passed 1 orc; ruling 1"
}

test "a countered action never resumes, but the one below it does" {
  var fight = provoked()
  fight.run("react 1 orc attack; react 2 dwarf block")
  expect fight.send("gm", "counter 3 clang", "ann") == "resolved 3 clang; canceled 2; resumed 1"
}

test "a reaction is spent until the next round, even if it's canceled" {
  var fight = provoked()
  fight.run("remove imp; react 1 orc attack; cancel 2; resolve 1; end elf; next; end orc; next")
  expect fight.look("gm").contains("spent orc")
  expect fight.send("bob", "act dwarf move") == "declared 3 dwarf move; ruling 3"
  fight.run("resolve 3; end dwarf; next")
  expect fight.send("ann", "act elf move") == "declared 4 elf move; offer 4 orc attack"
}

test "an offer is withdrawn when the game master takes away its grounds" {
  var fight = provoked()
  expect fight.send("gm", each("remove orc", "untrigger orc attack"))
    .ends_with("; withdrawn 1 orc; offer 1 imp attack")
  expect fight.send("gm", "assign imp bob", "bob") == "assigned imp bob; offer 1 imp attack"
  expect fight.look("bob").ends_with("offer 1 imp attack")
  expect fight.send("gm", "cancel 1", "bob") == "canceled 1; withdrawn 1 imp"
}

// ## Readied actions

// The elf has readied a shot, and it's the orc's turn.
fn overwatch() -> TestFight {
  var fight = skirmish()
  fight.run("next; ready elf shoot when enemy move; next")
  fight
}

test "readying ends the turn, and the other players aren't told what was readied" {
  var fight = skirmish()
  fight.run("next")
  expect fight.send("bob", "ready dwarf hit when any any") == "error not_its_turn"
  expect fight.send("ann", "ready elf shoot when troll move") == "error unknown_creature"
  expect fight.send("ann", "ready elf shoot when orc move", "bob") == "ended elf"
  expect fight.look("ann").contains("readied elf shoot when orc move")
  expect not fight.look("bob").contains("readied")
}

test "a readied action waits for its trigger, outlasts a pass and is used once" {
  var fight = overwatch()
  expect fight.send("gm", "act orc shout", "ann") == "declared 1 orc shout"
  fight.run("resolve 1; act orc move; pass 2 elf; resolve 2")
  expect fight.send("gm", "act orc move", "ann") == "declared 3 orc move; offer 3 elf shoot"
  fight.run("react 3 elf shoot")
  expect not fight.look("ann").contains("readied")
}

test "a readied action and a trigger share the round's one reaction" {
  var fight = overwatch()
  fight.run("trigger elf trip when enemy move")
  expect fight.send("gm", "act orc move", "ann") == "declared 1 orc move; offer 1 elf shoot trip"
  fight.run("react 1 elf trip; resolve 2; resolve 1")
  expect fight.send("gm", "act orc move", "ann") == "declared 3 orc move"
  expect fight.look("ann").contains("readied elf shoot")
}

test "a readied action is the one that's used if a trigger offers its kind too" {
  var fight = skirmish()
  fight.run("next; trigger elf shoot when enemy any; ready elf shoot when orc move; next")
  expect fight.send("gm", "act orc move", "ann") == "declared 1 orc move; offer 1 elf shoot"
  expect fight.send("ann", "react 1 elf shoot").starts_with("suspended 1; ")
  expect fight.look("ann").contains("; trigger elf shoot when enemy any; spent elf; ")
  expect not fight.look("ann").contains("readied")
}

test "a readied action lasts into the next round, and lapses at its creature's turn" {
  var fight = overwatch()
  fight.run("add hawk 30 horde; end orc; next; end dwarf; next")
  expect fight.send("gm", "act hawk move", "ann") == "declared 1 hawk move; offer 1 elf shoot"
  fight.run("cancel 1; end hawk")
  expect fight.send("gm", "next", "ann") == "turn elf round 2; lapsed elf"
  fight.run("end elf; next")
  expect fight.send("gm", "act orc move", "ann") == "declared 2 orc move"
}
