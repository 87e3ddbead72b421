// Examples of squares, reach and walks.
import ./harness { TestFight, Told, to_all }

// ## Squares

// It's the turn of Ann's elf, which is three squares from Bob's orc.
fn duel() -> TestFight {
  var fight = TestFight()
  fight.run("add elf 18 party; add orc 12 horde; assign elf ann; assign orc bob")
  fight.run("place elf 0 0; place orc 3 1; next")
  fight
}

test "the game master places creatures, and a new one has no square" {
  var fight = duel()
  expect fight.send("ann", "place elf 1 1") == "error gm_only"
  expect fight.send("gm", "place imp 1 1") == "error unknown_creature"
  expect fight.send("gm", "add imp 1 horde") == "entered imp 1 horde gm"
  expect fight.tell_all("gm", "place elf 2 1") == to_all("at elf 2 1")
  fight.run("trigger orc swipe when enemy move")
  expect fight.look("bob")
    == "round 1; creature elf 18 party ann; at elf 2 1; creature orc 12 horde bob; at orc 3 1; "
      + "trigger orc swipe when enemy move; creature imp 1 horde gm; turn elf round 1"
}

test "a creature keeps its square when it's hidden or revealed" {
  var fight = duel()
  expect fight.send("gm", "hide elf")
    == "ended elf; left elf; hidden entered elf 18 party ann; hidden at elf 0 0; "
      + "hidden turn elf round 1"
  expect fight.send("gm", "place elf 7 8", "ann") == ""
  expect fight.send("gm", "reveal elf", "bob")
    == "entered elf 18 party ann; at elf 7 8; turn elf round 1"
}

test "only a hidden creature can be placed while a hidden action is pending" {
  var fight = duel()
  fight.run("hide elf; act elf sneak")
  expect fight.send("gm", "place orc 1 1") == "error action_pending"
  expect fight.send("gm", "place elf 1 1") == "hidden at elf 1 1"
}

// ## Reach

test "a trigger with a reach needs both creatures to have squares, and to be that near" {
  var fight = duel()
  fight.run("add imp 1 horde; trigger imp jeer when enemy cast within 999")
  fight.run("trigger orc spit when enemy cast within 2; trigger orc swipe when enemy any leaving 3")
  expect fight.send("gm", "trigger orc jeer when enemy cast within 3", "bob")
    == "trigger orc jeer when enemy cast within 3"
  expect fight.send("ann", "act elf cast", "bob") == "declared 1 elf cast; offer 1 orc jeer"
  expect fight.send("bob", "react 1 orc spit") == "error not_offered"
  expect fight.send("bob", "pass 1 orc") == "passed 1 orc; ruling 1"

  fight.run("resolve 1; trigger elf shoot when imp any within 999; remove orc")
  fight.run("end elf; next; end elf; next")
  expect fight.send("gm", "act imp move") == "declared 2 imp move; ruling 2"
}

test "reach goes by where the two creatures are now" {
  var fight = duel()
  fight.run("trigger orc bite when any hit orc within 1")
  expect fight.send("ann", "act elf hit orc") == "declared 1 elf hit orc; ruling 1"
  expect fight.send("gm", "place elf 3 0") == "at elf 3 0; offer 1 orc bite"
  expect fight.send("gm", "place orc 3 2") == "at orc 3 2; withdrawn 1 orc; ruling 1"
  expect fight.send("gm", "place elf 1 2") == "at elf 1 2"
}

test "a reach of 0 is just the creature's own square" {
  var fight = duel()
  expect fight.send("gm", "trigger orc bite when any hit orc within 0")
    == "trigger orc bite when any hit orc within 0"
  fight.run("walk elf 6 1; advance 1 3; cancel 1")
  expect fight.send("ann", "act elf hit orc") == "declared 2 elf hit orc; offer 2 orc bite"
  expect fight.send("gm", "place orc 3 2") == "at orc 3 2; withdrawn 2 orc; ruling 2"
}

test "a readied action that's out of reach isn't used up by a trigger of its kind" {
  var fight = duel()
  fight.run("trigger elf shoot when orc any; ready elf shoot when orc any within 2; next")
  fight.run("act orc shout; react 1 elf shoot")
  expect fight.look("ann").contains("readied elf shoot when orc any within 2")
}

// ## Walks

// What Ann sees of her walk to 6 0 until its progress is announced.
const walk_as_declared = "round 1; creature elf 18 party ann; at elf 0 0; "
  + "creature orc 12 horde bob; at orc 3 1; turn elf round 1; pending 1 elf move; path 1 6 0"

test "a walk turns its corners, and a canceled one ends where it got to" {
  var fight = duel()
  declared = "declared 1 elf move; path 1 2 5 0 5"
  expect fight.tell_all("ann", "walk elf 2 5 0 5")
    == Told { gm: "{declared}; reached 1 0 0; ruling 1", ann: declared, bob: declared }
  expect fight.tell_all("gm", "advance 1 3") == Told { gm: "reached 1 2 3; ruling 1" }
  expect fight.send("gm", each("place elf 9 9", "hide elf", "remove elf")) == "error action_pending"
  expect fight.send("gm", "advance 1 3") == "reached 1 1 5; ruling 1"
  expect fight.look("gm").contains("at elf 0 0")
  expect fight.look("gm").ends_with("path 1 2 5 0 5; reached 1 1 5; ruling 1")
  expect fight.tell_all("gm", "cancel 1 a pit") == to_all("at elf 1 5; canceled 1 a pit")
  expect fight.look("bob").contains("at elf 1 5")
}

test "a pass holds for one walk" {
  var fight = duel()
  fight.run("trigger orc swipe when enemy move within 1; walk elf 6 0")
  offered = "reached 1 2 0; offer 1 orc swipe"
  expect fight.tell_all("gm", "advance 1") == Told { gm: offered, bob: offered }
  expect fight.look("bob").ends_with(offered) and fight.look("ann") == walk_as_declared
  expect fight.send("bob", "pass 1 orc") == "passed 1 orc; reached 1 2 0; ruling 1"
  expect fight.tell_all("gm", "advance 1") == Told { gm: "reached 1 6 0; ruling 1" }
  fight.run("resolve 1; walk elf 0 0")
  expect fight.send("gm", "advance 2", "bob") == "reached 2 4 0; offer 2 orc swipe"
}

test "a readied action is offered at the path's end" {
  var fight = duel()
  fight.run("end elf; next")
  expect fight.send("bob", "ready orc stab when enemy move within 1", "bob")
    == "readied orc stab when enemy move within 1; ended orc"
  fight.run("next; walk elf 2 0")
  expect fight.send("gm", "advance 1", "bob") == "reached 1 2 0; offer 1 orc stab"
  expect fight.send("gm", each("advance 1", "resolve 1")) == "error window_open"
  expect fight.tell_all("gm", "place orc 9 9") == Told {
    gm: "at orc 9 9; withdrawn 1 orc; reached 1 2 0; ruling 1",
    ann: "at orc 9 9",
    bob: "at orc 9 9; withdrawn 1 orc",
  }
}

test "a walker reacts from where it was stopped, and stays there if it's countered" {
  var fight = duel()
  fight.run("trigger orc trip when enemy move within 1; trigger elf parry when any trip within 1")
  fight.run("walk elf 6 0; advance 1")
  expect fight.send("bob", "react 1 orc trip", "ann")
    == "at elf 2 0; suspended 1; declared 2 orc trip elf interrupting 1; offer 2 elf parry"
  expect fight.send("ann", "react 2 elf parry")
    == "suspended 2; declared 3 elf parry orc interrupting 2; ruling 3"
  expect fight.send("gm", "advance 1") == "error not_innermost"
  expect fight.send("gm", "advance 3") == "error no_steps"
  expect fight.send("gm", "place elf 0 0") == "error action_pending"
  expect fight.send("gm", "resolve 3") == "resolved 3; resumed 2; ruling 2"
  expect fight.send("gm", "counter 2", "bob") == "resolved 2; at elf 2 0; canceled 1"
}

test "a walk needs a square and a path of 1 to 100 steps, and is resolved at its end" {
  var fight = duel()
  expect fight.send("ann", each("walk elf 0 0", "walk elf 101 0")) == "error bad_path"
  expect fight.send("bob", "walk elf 0 0") == "error not_yours"
  expect fight.send("bob", "walk orc 3 1") == "error not_its_turn"
  expect fight.send("ann", "walk elf 50 0 0 0", "ann") == "declared 1 elf move; path 1 50 0 0 0"
  expect fight.send("ann", "walk elf 0 0") == "error action_pending"
  expect fight.send("gm", "resolve 1") == "error steps_left"
  expect fight.send("gm", "counter 1") == "error not_a_reaction"
  expect fight.send("gm", "advance 1") == "reached 1 0 0; ruling 1"
  fight.run("resolve 1; add imp 30 horde; end elf; next; end orc; next")
  expect fight.send("gm", "walk imp 1 1") == "error not_placed"
}

test "a move that isn't a walk has no steps" {
  var fight = duel()
  expect fight.send("ann", "act elf move") == "declared 1 elf move; ruling 1"
  expect fight.send("gm", "advance 1") == "error no_steps"
  expect fight.send("gm", "resolve 1") == "resolved 1"
  expect fight.send("gm", "advance 1") == "error not_innermost"
}

// ## Leaving a creature's reach

fn guarded_duel() -> TestFight {
  var fight = duel()
  line = "trigger orc swipe when enemy move leaving 1"
  expect fight.tell_all("gm", line) == Told { gm: line, bob: line }
  fight
}

test "a walk that stays out of reach needs no passes" {
  var fight = guarded_duel()
  declared = "declared 1 elf move; path 1 0 6"
  expect fight.tell_all("ann", "walk elf 0 6")
    == Told { gm: "{declared}; reached 1 0 0; ruling 1", ann: declared, bob: declared }
  expect fight.send("gm", "resolve 1") == "error steps_left"
  expect fight.send("ann", "advance 1") == "error gm_only"
  expect fight.tell_all("gm", "advance 1") == Told { gm: "reached 1 0 6; ruling 1" }
  expect fight.send("gm", "advance 1") == "error no_steps"
  expect fight.tell_all("gm", "resolve 1") == to_all("at elf 0 6; resolved 1")
}

test "a walker is caught on its last square in reach, and goes on from there" {
  var fight = guarded_duel()
  fight.run("walk elf 6 0")
  offered = "reached 1 4 0; offer 1 orc swipe"
  expect fight.tell_all("gm", "advance 1") == Told { gm: offered, bob: offered }
  expect fight.look("ann") == walk_as_declared
  expect fight.send("gm", "advance 1") == "error window_open"
  caught = "at elf 4 0; suspended 1; declared 2 orc swipe elf interrupting 1"
  expect fight.tell_all("bob", "react 1 orc swipe")
    == Told { gm: "{caught}; ruling 2", ann: caught, bob: caught }
  resumed = "resolved 2; resumed 1"
  expect fight.tell_all("gm", "resolve 2")
    == Told { gm: "{resumed}; reached 1 4 0; ruling 1", ann: resumed, bob: resumed }
  fight.run("advance 1")
  expect fight.look("ann") == walk_as_declared.replace("at elf 0 0", "at elf 4 0")
  expect fight.tell_all("gm", "resolve 1") == to_all("at elf 6 0; resolved 1")
}

test "a walker can be leaving its starting square, but not its last" {
  var fight = guarded_duel()
  fight.run("walk elf 4 0")
  expect fight.send("gm", "advance 1") == "reached 1 4 0; ruling 1"
  fight.run("resolve 1")
  expect fight.send("ann", "walk elf 5 0", "bob")
    == "declared 2 elf move; path 2 5 0; reached 2 4 0; offer 2 orc swipe"
  expect fight.send("gm", "cancel 2", "bob") == "at elf 4 0; canceled 2; withdrawn 2 orc"
}

test "only a walk leaves a reach, and not another action or the walker's own reaction" {
  var fight = guarded_duel()
  fight.run("add imp 1 horde; place imp 3 0; trigger imp trip when enemy any leaving 1")
  fight.run("trigger elf parry when orc swipe; place elf 4 0")
  expect fight.send("ann", "act elf {each("cast", "move")}").ends_with("; ruling 1")
  fight.run("resolve 1; walk elf 5 0; react 2 orc swipe")
  expect fight.send("ann", "react 3 elf parry").ends_with("; ruling 4")
  fight.run("resolve 4")
  expect fight.send("gm", "resolve 3") == "resolved 3; resumed 2; reached 2 4 0; offer 2 imp trip"
}

// ## Walks and hidden creatures

test "an ambush looks like a walk that the game master stopped and canceled" {
  var fight = duel(), plain = duel()
  fight.run("add ghost 5 horde hidden")
  expect fight.tell_all("gm", "place ghost 3 0") == Told { gm: "hidden at ghost 3 0" }
  fight.run("trigger ghost grab when enemy move within 1")
  expect fight.tell_all("ann", "walk elf 6 0") == plain.tell_all("ann", "walk elf 6 0")
  expect fight.tell_all("gm", "advance 1")
    == Told { gm: "hidden reached 1 2 0; hidden offer 1 ghost grab" }
  expect fight.send("gm", "advance 2") == "error not_innermost"
  expect fight.send("gm", each("advance 1", "resolve 1")) == "error window_open"
  grabbed = "hidden at elf 2 0; hidden suspended 1; "
    + "hidden declared h1 ghost grab elf interrupting 1; hidden ruling h1"
  expect fight.tell_all("gm", "react 1 ghost grab") == Told { gm: grabbed }
  expect plain.tell_all("gm", "advance 1 2") == Told { gm: "reached 1 2 0; ruling 1" }

  player = each("ann", "bob")
  expect fight.look(player) == walk_as_declared and plain.look(player) == walk_as_declared
  expect fight.send("gm", "counter h1", player) == "at elf 2 0; canceled 1"
  expect plain.send("gm", "cancel 1", player) == "at elf 2 0; canceled 1"
  expect fight.send("gm", "reveal ghost", player) == "entered ghost 5 horde gm; at ghost 3 0"
}

test "a hidden creature's walk is hidden, and only hidden creatures stop it" {
  var fight = duel()
  fight.run("add ghost 5 horde hidden; place ghost 5 0; hide elf")
  fight.run("trigger ghost grab when elf move within 1; trigger orc swipe when any any within 1")
  before = fight.look("ann")
  for (line, told) in [
    ("walk elf 6 0", "declared h1 elf move; path h1 6 0; reached h1 0 0; ruling h1"),
    ("advance h1", "reached h1 4 0; offer h1 ghost grab"),
    ("pass h1 ghost", "passed h1 ghost; reached h1 4 0; ruling h1"),
    ("advance h1", "reached h1 6 0; ruling h1"),
    ("resolve h1", "at elf 6 0; resolved h1"),
  ] {
    expect fight.tell_all("gm", line) == Told { gm: "hidden {told.replace("; ", "; hidden ")}" }
    expect fight.look("ann") == before
  }
}

// ## Taken squares

// The orc stands on 3 0, in the elf's way along the first row.
fn standoff() -> TestFight {
  var fight = duel()
  fight.run("place orc 3 0")
  fight
}

test "a walk can't end on a taken square, and a refused one uses no number" {
  var fight = standoff()
  expect fight.send("ann", "walk elf 3 0") == "error occupied"
  expect fight.send("gm", "walk elf 5 5 3 0") == "error occupied"
  declared = "declared 1 elf move; path 1 2 0"
  expect fight.tell_all("ann", "walk elf 2 0")
    == Told { gm: "{declared}; reached 1 0 0; ruling 1", ann: declared, bob: declared }
}

test "a walker may turn on a taken square, and come back to its own" {
  var fight = standoff()
  expect fight.send("ann", "walk elf 3 0 0 0", "ann") == "declared 1 elf move; path 1 3 0 0 0"
  expect fight.send("gm", "advance 1") == "reached 1 0 0; ruling 1"
  expect fight.tell_all("gm", "resolve 1") == to_all("at elf 0 0; resolved 1")
}

test "allies and enemies block a square alike, until they're removed" {
  var fight = standoff()
  expect fight.send("gm", "place orc 0 0") == "error occupied"
  expect fight.tell_all("gm", "place orc 3 0") == to_all("at orc 3 0")
  fight.run("add dwarf 9 party")
  expect fight.send("gm", each("place dwarf 0 0", "place dwarf 3 0")) == "error occupied"
  fight.run("remove orc")
  expect fight.tell_all("gm", "place dwarf 3 0") == to_all("at dwarf 3 0")
  expect fight.send("ann", "walk elf 3 0") == "error occupied"
}

test "every other refusal comes before occupied" {
  var fight = standoff()
  expect fight.send("bob", "walk orc 0 0") == "error not_its_turn"
  expect fight.send("bob", "walk elf 3 0") == "error not_yours"
  expect fight.send("ann", "place elf 3 0") == "error gm_only"
  expect fight.send("ann", "walk elf 60 0 3 0") == "error bad_path"
  expect fight.send("gm", each("place imp 3 0", "walk imp 3 0")) == "error unknown_creature"
  expect fight.send("ann", "walk elf 6 0", "ann") == "declared 1 elf move; path 1 6 0"
  expect fight.send("ann", "walk elf 3 0") == "error action_pending"
  expect fight.send("gm", "place elf 3 0") == "error action_pending"
  fight.run("cancel 1; add imp 30 horde; end elf; next; end orc; next")
  expect fight.send("gm", "walk imp 3 0") == "error not_placed"
}

test "a walker blocks just the square that it has reached, and nobody in its way stops it" {
  var fight = standoff()
  expect fight.send("ann", "walk elf 6 0", "ann") == "declared 1 elf move; path 1 6 0"
  fight.run("advance 1 2")
  expect fight.send("gm", "place orc 2 0") == "error occupied"
  fight.run("place orc 0 0; place orc 6 0")
  expect fight.send("gm", "advance 1") == "reached 1 6 0; ruling 1"
  expect fight.tell_all("gm", "resolve 1") == to_all("at elf 6 0; resolved 1")
}

test "two creatures that come to share a square block each other, and may walk away" {
  var fight = standoff()
  expect fight.send("ann", "walk elf 6 0", "ann") == "declared 1 elf move; path 1 6 0"
  fight.run("advance 1 3")
  expect fight.tell_all("gm", "cancel 1") == to_all("at elf 3 0; canceled 1")
  expect fight.send("gm", each("place orc 3 0", "place elf 3 0")) == "error occupied"
  expect fight.send("ann", "walk elf 4 0 3 0") == "error occupied"
  declared = "declared 2 elf move; path 2 4 0"
  expect fight.tell_all("ann", "walk elf 4 0")
    == Told { gm: "{declared}; reached 2 3 0; ruling 2", ann: declared, bob: declared }
}

test "a player walks onto a hidden creature's square as if it were free" {
  var fight = standoff(), plain = standoff()
  fight.run("add ghost 5 horde hidden; place ghost 2 0; assign ghost {each("gm", "ann")}")
  for (sender, line) in [("ann", "walk elf 2 0"), ("gm", "advance 1"), ("gm", "resolve 1")] {
    expect fight.tell_all(sender, line) == plain.tell_all(sender, line)
  }

  expect fight.look("ann").contains("at elf 2 0")
  expect fight.send("gm", "reveal ghost", "ann").ends_with("; at ghost 2 0")
}

test "for the game master, hidden creatures block and are blocked" {
  var fight = standoff()
  fight.run("add ghost 5 horde hidden; place ghost 2 0")
  expect fight.send("gm", each("walk elf 2 0", "place orc 2 0", "place ghost 3 0"))
    == "error occupied"
  fight.run("hide elf")
  expect fight.send("gm", each("walk elf 2 0", "walk elf 3 0", "place ghost 0 0"))
    == "error occupied"
  fight.run("walk elf 6 0; advance h1 1")
  expect fight.send("gm", "place orc 1 0") == "error action_pending"
  expect fight.send("gm", "place ghost 1 0") == "error occupied"
  expect fight.send("gm", "place ghost 0 0") == "hidden at ghost 0 0"
}
