// Fights written as the lines that clients send and receive.
import ./harness { TestFight, Told, skirmish, to_all }

// ## Turns

test "turns go from the highest score down, and names settle a tie" {
  var fight = skirmish()
  fight.run("add imp 10 horde; add slug -3 horde")
  expect fight.take_turns(6) == "elf:1 imp:1 orc:1 dwarf:1 slug:1 elf:2"
}

test "a latecomer waits for the next round, and a removed creature loses its turn" {
  var fight = skirmish()
  expect fight.take_turns(1) == "elf:1"
  fight.run("add hawk 30 party; add slug 1 horde; remove orc")
  expect fight.take_turns(5) == "dwarf:1 hawk:2 elf:2 dwarf:2 slug:2"
}

test "a turn has to end before the next begins" {
  var fight = TestFight()
  expect fight.send("gm", "next") == "error no_creatures"
  fight.run("add orc 1 horde; next")
  expect fight.send("gm", "add orc 2 horde") == "error name_taken"
  expect fight.send("gm", "next") == "error turn_in_progress"
  expect fight.send("gm", "remove orc") == "ended orc; left orc"
}

test "a player moves only their own creature, on its turn" {
  var fight = skirmish()
  fight.run("next")
  expect fight.send("bob", "end elf") == "error not_yours"
  expect fight.send("bob", "end dwarf") == "error not_its_turn"
  expect fight.send("bob", "end troll") == "error unknown_creature"
  expect fight.send("bob", each("next", "assign elf bob", "remove orc", "add x 1 y"))
    == "error gm_only"
  expect fight.send("ann", "end elf", "bob") == "ended elf"
}

test "look lists the creatures in initiative order" {
  var fight = skirmish()
  fight.run("next")
  expect fight.look("bob")
    == "round 1; creature elf 20 party ann; creature orc 10 horde gm; "
      + "creature dwarf 5 party bob; turn elf round 1"
}

// ## Actions

test "an action holds up its turn until the game master rules on it" {
  var fight = skirmish()
  fight.run("next")
  expect fight.send("bob", "act dwarf move") == "error not_its_turn"
  expect fight.send("ann", "act elf shoot troll") == "error unknown_creature"
  expect fight.send("ann", "act elf shoot orc", "bob") == "declared 1 elf shoot orc"
  expect fight.look("bob").ends_with("pending 1 elf shoot orc")
  expect fight.send("gm", each("act elf move", "end elf", "remove elf")) == "error action_pending"
  expect fight.send("ann", "resolve 1") == "error gm_only"
  expect fight.send("gm", "resolve 2") == "error not_innermost"
  expect fight.send("gm", "resolve 1 a hit, for 7", "bob") == "resolved 1 a hit, for 7"
  expect fight.send("gm", "resolve 1") == "error not_innermost"

  expect fight.send("ann", "act elf move", "bob") == "declared 2 elf move"
  expect fight.send("gm", "cancel 2", "bob") == "canceled 2"
}

// ## Triggers

test "only a creature's own player is told its triggers" {
  var fight = skirmish()
  expect fight.send("gm", "trigger elf dodge when any hit elf", "bob") == ""
  expect fight.send("gm", "trigger elf dodge when orc any", "ann")
    == "trigger elf dodge when orc any"
  expect fight.look("ann").count("trigger elf dodge") == 2
  expect not fight.look("bob").contains("trigger")

  expect fight.send("gm", "untrigger elf dodge", "ann") == "untriggered elf dodge"
  expect fight.send("gm", "untrigger elf dodge") == "error unknown_trigger"
  expect fight.send("ann", "trigger elf dodge when any any") == "error gm_only"
  expect fight.send("gm", "trigger elf dodge when {each("troll hit", "any hit troll")}")
    == "error unknown_creature"
}

test "a creature has room for 16 triggers" {
  var fight = skirmish()
  for number in 0..16 { fight.run("trigger orc hit when any kind{number}") }
  fight.run("trigger orc hit when any kind0")
  expect fight.send("gm", "trigger orc hit when any any") == "error too_many_triggers"
}

// ## Reactions

// The elf has declared a move, which the orc and then the imp may answer with an attack. The dwarf
// may block an attack on an ally.
fn provoked() -> TestFight {
  var fight = skirmish()
  fight.run(
    "add imp 1 horde; trigger imp attack when enemy move; trigger orc attack when enemy move"
  )
  fight.run("trigger dwarf block when enemy attack ally; next")
  expect fight.send("ann", "act elf move") == "declared 1 elf move; offer 1 orc attack"
  fight
}

test "a window asks one creature at a time, in initiative order" {
  var fight = provoked()
  expect fight.send("gm", "resolve 1") == "error window_open"
  expect fight.send(
    "gm",
    each("pass 1 imp", "pass 2 orc", "react 1 imp attack", "react 1 orc bite"),
  ) == "error not_offered"
  expect fight.send("gm", "pass 1 orc") == "passed 1 orc; offer 1 imp attack"
  expect fight.send("gm", "pass 1 imp") == "passed 1 imp; ruling 1"
  expect fight.send("gm", "counter 1") == "error not_a_reaction"
  expect fight.send("gm", "resolve 1") == "resolved 1"

  // A pass costs nothing.
  expect fight.send("ann", "act elf move") == "declared 2 elf move; offer 2 orc attack"
}

test "the innermost interruption settles first, and each action resumes where it stopped" {
  var fight = provoked()
  expect fight.send("gm", "react 1 orc attack", "bob")
    == "suspended 1; declared 2 orc attack elf interrupting 1; offer 2 dwarf block"
  expect fight.send("ann", "react 2 dwarf block") == "error not_yours"
  expect fight.send("bob", "react 2 dwarf block elf", "ann")
    == "suspended 2; declared 3 dwarf block elf interrupting 2"
  expect fight.send("gm", each("resolve 1", "resolve 2", "cancel 1")) == "error not_innermost"
  expect fight.send("gm", "resolve 3") == "resolved 3; resumed 2; ruling 2"
  expect fight.send("gm", "resolve 2") == "resolved 2; resumed 1; offer 1 imp attack"
}

test "a creature that passed isn't asked again when the action resumes" {
  var fight = provoked()
  fight.run("pass 1 orc; react 1 imp attack; pass 2 dwarf")
  expect fight.send("gm", "cancel 2") == "canceled 2; resumed 1; ruling 1"
}

test "a declined kind stays declined under any trigger, and another kind is still offered" {
  var fight = provoked()
  fight.run("remove imp; pass 1 orc")
  expect fight.send("gm", "trigger orc attack when any any") == "trigger orc attack when any any"
  expect fight.send("gm", "trigger orc bite when any any").ends_with("; offer 1 orc bite")
  expect fight.send("gm", "hide orc").ends_with("; hidden offer 1 orc bite")
  expect fight.send("gm", "react 1 orc attack") == "error not_offered"
  expect fight.send("gm", "pass 1 orc") == "hidden passed 1 orc; ruling 1"
}

test "a countered action never resumes, but the one below it does" {
  var fight = provoked()
  fight.run("react 1 orc attack; react 2 dwarf block")
  expect fight.send("gm", "counter 3 clang", "ann") == "resolved 3 clang; canceled 2; resumed 1"
}

test "a reaction is spent until the next round, even if it's canceled" {
  var fight = provoked()
  fight.run("remove imp; react 1 orc attack; cancel 2; resolve 1; end elf; next; end orc; next")
  expect fight.look("gm").contains("spent orc")
  expect fight.send("bob", "act dwarf move") == "declared 3 dwarf move; ruling 3"
  fight.run("resolve 3; end dwarf; next")
  expect fight.send("ann", "act elf move") == "declared 4 elf move; offer 4 orc attack"
}

test "an offer is withdrawn when the game master takes away its grounds" {
  var fight = provoked()
  expect fight.send("gm", each("remove orc", "untrigger orc attack"))
    .ends_with("; withdrawn 1 orc; offer 1 imp attack")
  expect fight.send("gm", "assign imp bob", "bob") == "assigned imp bob; offer 1 imp attack"
  expect fight.look("bob").ends_with("offer 1 imp attack")
  expect fight.send("gm", "cancel 1", "bob") == "canceled 1; withdrawn 1 imp"
}

// ## Readied actions

// The elf has readied a shot, and it's the orc's turn.
fn overwatch() -> TestFight {
  var fight = skirmish()
  fight.run("next; ready elf shoot when enemy move; next")
  fight
}

test "readying ends the turn, and the other players aren't told what was readied" {
  var fight = skirmish()
  fight.run("next")
  expect fight.send("bob", "ready dwarf hit when any any") == "error not_its_turn"
  expect fight.send("ann", "ready elf shoot when troll move") == "error unknown_creature"
  expect fight.send("ann", "ready elf shoot when orc move", "bob") == "ended elf"
  expect fight.look("ann").contains("readied elf shoot when orc move")
  expect not fight.look("bob").contains("readied")
}

test "a readied action waits for its trigger, outlasts a pass and is used once" {
  var fight = overwatch()
  expect fight.send("gm", "act orc shout", "ann") == "declared 1 orc shout"
  fight.run("resolve 1; act orc move; pass 2 elf; resolve 2")
  expect fight.send("gm", "act orc move", "ann") == "declared 3 orc move; offer 3 elf shoot"
  fight.run("react 3 elf shoot")
  expect not fight.look("ann").contains("readied")
}

test "a readied action and a trigger share the round's one reaction" {
  var fight = overwatch()
  fight.run("trigger elf trip when enemy move")
  expect fight.send("gm", "act orc move", "ann") == "declared 1 orc move; offer 1 elf shoot trip"
  fight.run("react 1 elf trip; resolve 2; resolve 1")
  expect fight.send("gm", "act orc move", "ann") == "declared 3 orc move"
  expect fight.look("ann").contains("readied elf shoot")
}

test "a readied action is the one that's used if a trigger offers its kind too" {
  var fight = skirmish()
  fight.run("next; trigger elf shoot when enemy any; ready elf shoot when orc move; next")
  expect fight.send("gm", "act orc move", "ann") == "declared 1 orc move; offer 1 elf shoot"
  expect fight.send("ann", "react 1 elf shoot").starts_with("suspended 1; ")
  expect fight.look("ann").contains("; trigger elf shoot when enemy any; spent elf; ")
  expect not fight.look("ann").contains("readied")
}

test "a readied action lasts into the next round, and lapses at its creature's turn" {
  var fight = overwatch()
  fight.run("add hawk 30 horde; end orc; next; end dwarf; next")
  expect fight.send("gm", "act hawk move", "ann") == "declared 1 hawk move; offer 1 elf shoot"
  fight.run("cancel 1; end hawk")
  expect fight.send("gm", "next", "ann") == "turn elf round 2; lapsed elf"
  fight.run("end elf; next")
  expect fight.send("gm", "act orc move", "ann") == "declared 2 orc move"
}

// ## Hidden creatures

// A hidden ghost goes first, before the elf.
fn haunted() -> TestFight {
  var fight = skirmish()
  expect fight.send("gm", "add ghost 30 horde hidden", "ann") == ""
  fight
}

test "a hidden creature takes its turn in order, and players see none of it" {
  var fight = haunted()
  before = fight.look("ann")
  for line in ["next", "act ghost wail", "resolve h1 eerie", "end ghost"] {
    expect fight.send("gm", line, "ann") == "" and fight.look("ann") == before
  }

  expect fight.send("gm", "next", "ann") == "turn elf round 1"
  expect fight.send("ann", "act elf move", "ann") == "declared 1 elf move"
  fight.run("resolve 1; end elf; add wisp 7 horde hidden")
  expect fight.take_turns(7) == "orc:1 dwarf:1 ghost:2 elf:2 orc:2 wisp:2 dwarf:2"
}

test "a player can't tell a hidden creature from one that doesn't exist" {
  var fight = haunted()
  fight.run("assign ghost ann; next; end ghost; next")
  line =
    each("act elf hit %", "ready elf hit when % any", "end %", "pass 1 %", "remove %", "add % 1 x")
  refusal = fight.send("ann", line.replace("%", "ghost"))
  expect refusal.starts_with("error") and refusal == fight.send("ann", line.replace("%", "nobody"))
}

test "hiding looks like removal, even to the creature's player" {
  var hiding = skirmish(), removing = skirmish()
  hiding.run("next")
  removing.run("next")
  expect hiding.send("gm", "hide elf", "ann") == removing.send("gm", "remove elf", "ann")
  expect hiding.look("ann") == removing.look("ann")
  expect hiding.send("gm", "act elf sneak") == "hidden declared h1 elf sneak; hidden ruling h1"
  expect hiding.send("gm", "reveal elf") == "error action_pending"
}

test "a creature that's revealed on its turn carries on with it, and gets no second one" {
  var fight = haunted()
  fight.run("next")
  expect fight.send("gm", "reveal ghost", "ann") == "entered ghost 30 horde gm; turn ghost round 1"
  fight.run("end ghost; hide ghost; reveal ghost")
  expect fight.take_turns(4) == "elf:1 orc:1 dwarf:1 ghost:2"
}

test "the game master is told of a slip about who is hidden" {
  var fight = haunted()
  expect fight.send("gm", "hide ghost") == "error already_hidden"
  expect fight.send("gm", "reveal orc") == "error not_hidden"
  expect fight.send("gm", "add ghost 1 horde") == "error name_taken"
  fight.run("hide elf; hide orc; hide dwarf")
  expect fight.send("gm", "next") == "error no_creatures"
}

test "a revealed creature drops the triggers that name a hidden one" {
  var fight = haunted()
  fight.run("add wisp 1 horde hidden; assign ghost ann; next; ready ghost wail when wisp any")
  fight.run("trigger ghost guard when any hit wisp; trigger ghost dodge when any hit ghost")
  expect fight.send("gm", "reveal ghost")
    == "hidden dropped ghost guard when any hit wisp; "
      + "hidden dropped ghost wail when wisp any; hidden left ghost; entered ghost 30 horde ann"
  expect fight.look("ann").contains("trigger ghost dodge")
    and not fight.look("ann").contains("wisp")
}

test "a player's look has a name again once a creature of that name is visible" {
  var fight = skirmish()
  fight.run("next; ready elf guard when dwarf any; trigger elf shove when orc any; next")
  fight.run("act orc shout; react 1 elf shove dwarf")
  (leaving, returning) = each(("hide dwarf", "reveal dwarf"), ("remove dwarf", "add dwarf 1 horde"))
  fight.run(leaving)
  expect not fight.look("ann").contains("dwarf")
  expect fight.look("ann").ends_with("pending 2 elf shove interrupting 1")

  fight.run(returning)
  expect fight.look("ann").contains("readied elf guard when dwarf any")
  expect fight.look("ann").ends_with("pending 2 elf shove dwarf interrupting 1")
}

// ## Newcomers

// A hidden ghost is taking the first turn of the first round, and the elf is due next.
fn surprise_round() -> TestFight {
  var fight = TestFight()
  fight.run("add ghost 20 horde hidden; add elf 18 party; next")
  fight
}

test "a reveal between turns doesn't begin the round for a newcomer" {
  var fight = surprise_round()
  fight.run("end ghost; reveal ghost; add orc 12 horde {each("", "hidden")}")
  expect fight.look("ann").starts_with("round 1; ")
  expect fight.take_turns(3) == "elf:1 orc:1 ghost:2"
}

test "a reveal in mid-turn begins the round for a newcomer" {
  var fight = surprise_round()
  fight.run("reveal ghost; end ghost; add orc 12 horde {each("", "hidden")}")
  expect fight.take_turns(4) == "elf:1 ghost:2 elf:2 orc:2"
}

test "a newcomer waits if no visible creature is left in the round" {
  var fight = surprise_round()
  fight.run("end ghost; reveal ghost; remove elf; add orc 25 horde {each("", "hidden")}")
  expect fight.take_turns(2) == "orc:2 ghost:2"
}

test "a newcomer never skips a round that only hidden creatures have begun" {
  var fight = surprise_round()
  fight.run("end ghost; remove elf; add orc 25 horde")
  expect fight.send("gm", "next", "ann") == "turn orc round 1"
}

// ## Hidden reactions

// The elf has declared a move. The orc has passed, and the hidden ghost has been offered a
// reaction.
fn ambush() -> TestFight {
  var fight = haunted()
  fight.run("trigger ghost grab when enemy move; trigger orc attack when enemy move")
  fight.run("next; end ghost; next")
  expect fight.send("ann", "act elf move") == "declared 1 elf move; offer 1 orc attack"
  expect fight.send("gm", "pass 1 orc") == "passed 1 orc; hidden offer 1 ghost grab"
  fight
}

test "a hidden creature interrupts an action without the players knowing" {
  var fight = ambush()
  before = fight.look("ann")
  expect fight.send("gm", "resolve 1") == "error window_open"
  expect fight.send("gm", "react 1 ghost grab")
    == "hidden suspended 1; hidden declared h1 ghost grab elf interrupting 1; hidden ruling h1"
  expect fight.look("ann") == before
  expect fight.send("gm", each("resolve 1", "cancel 1")) == "error not_innermost"
  expect fight.send("gm", "trigger dwarf hit when any any") == "error action_pending"
  expect fight.send("gm", "resolve h1") == "hidden resolved h1; hidden resumed 1; ruling 1"
  expect fight.send("gm", "resolve 1", "ann") == "resolved 1"
  expect fight.send("ann", "act elf move", "ann") == "declared 2 elf move"
  expect fight.send("gm", "pass 2 orc") == "passed 2 orc; ruling 2"
}

test "a hidden counter looks like the game master's cancellation" {
  var fight = ambush()
  fight.run("react 1 ghost grab")
  expect fight.send("gm", "counter h1 the ghost trips her", "ann") == "canceled 1"
}

test "only hidden creatures react to a hidden action" {
  var fight = haunted()
  fight.run("add wisp 1 party hidden; trigger wisp hiss when ghost any elf")
  fight.run("trigger elf dodge when any any; next")
  expect fight.send("gm", "act ghost chill elf")
    == "hidden declared h1 ghost chill elf; hidden offer h1 wisp hiss"
  fight.run("react h1 wisp hiss")
  expect fight.send("gm", "counter h2") == "hidden resolved h2; hidden canceled h1"
}

test "a creature that's revealed in a window reacts in the open, and can be interrupted" {
  var fight = ambush()
  fight.run("trigger elf dodge when any grab elf")
  expect fight.send("gm", "reveal ghost")
    == "hidden left ghost; entered ghost 30 horde gm; offer 1 ghost grab; hidden withdrawn 1 ghost"
  expect fight.send("gm", "react 1 ghost grab", "ann")
    == "suspended 1; declared 2 ghost grab elf interrupting 1; offer 2 elf dodge"
}

test "hiding or revealing a creature gives it no second chance to react" {
  var fight = ambush()
  fight.run("hide orc; react 1 ghost grab; resolve h1; reveal ghost")
  expect fight.send("gm", "resolve 1") == "resolved 1"
  expect fight.send("ann", "act elf move") == "declared 2 elf move; hidden offer 2 orc attack"
}

test "look shows a spent reaction even before the first visible turn" {
  var fight = haunted()
  fight.run("add wisp 1 party hidden; trigger wisp hiss when ghost any; next; act ghost wail")
  fight.run("react h1 wisp hiss; resolve h2; resolve h1; reveal wisp anyway")
  expect fight.look("gm").starts_with("round 0") and fight.look("gm").count("spent") == 1
}

// ## Revealing what a hidden action left behind

// Ann's elf is hidden. The ghost has begun the second round with a hidden action, which the elf may
// answer with a lasting trigger or with its readied action.
fn stalked() -> TestFight {
  var fight = haunted()
  fight.run("remove dwarf; trigger elf dodge when enemy any; next; end ghost")
  fight.run("next; ready elf shoot when enemy any; hide elf; next; end orc; next")
  expect fight.send("gm", "act ghost wail").ends_with("hidden offer h1 elf shoot dodge")
  fight
}

test "a creature that reacted to a hidden action isn't revealed until its reaction is back" {
  var fight = stalked()
  fight.run("react h1 elf dodge; resolve h2; resolve h1; end ghost")
  for turn in ["elf:2", "orc:2", "ghost:3", "elf:3"] {
    expect fight.send("gm", "reveal elf") == "error would_tell"
    expect fight.take_turns(1) == turn
  }

  expect fight.send("gm", "reveal elf", "ann") == "entered elf 20 party ann"
  expect not fight.look("ann").contains("spent")
}

test "a readied action that a hidden action set off is missed until it would have lapsed" {
  var fight = skirmish()
  fight.run("remove dwarf; add imp 1 horde hidden; next; ready elf shoot when enemy any; hide elf")
  fight.run("add hawk 40 horde; next; end orc; next")
  fight.run("act imp hiss; react h1 elf shoot; resolve h2; resolve h1; end imp")
  expect fight.take_turns(1) == "hawk:2"
  expect fight.send("gm", "reveal elf") == "error would_tell"
  fight.run("next; reveal elf")
}

test "passing on a hidden action leaves no trace" {
  var fight = stalked()
  fight.run("pass h1 elf; resolve h1; reveal elf")
  expect fight.look("ann").contains("readied elf shoot") and not fight.look("ann").contains("spent")
}

test "the game master can reveal a creature anyway, and it gets no second reaction" {
  var fight = stalked()
  fight.run("react h1 elf dodge; resolve h2; resolve h1; end ghost; reveal elf anyway")
  expect fight.take_turns(1) == "elf:2"
  fight.run("next")
  expect fight.send("gm", "act orc move") == "declared 1 orc move; ruling 1"
}

// ## Squares

// It's the turn of Ann's elf, which is three squares from Bob's orc.
fn duel() -> TestFight {
  var fight = TestFight()
  fight.run("add elf 18 party; add orc 12 horde; assign elf ann; assign orc bob")
  fight.run("place elf 0 0; place orc 3 1; next")
  fight
}

test "the game master places creatures, and a new one has no square" {
  var fight = duel()
  expect fight.send("ann", "place elf 1 1") == "error gm_only"
  expect fight.send("gm", "place imp 1 1") == "error unknown_creature"
  expect fight.send("gm", "add imp 1 horde") == "entered imp 1 horde gm"
  expect fight.tell_all("gm", "place elf 2 1") == to_all("at elf 2 1")
  fight.run("trigger orc swipe when enemy move")
  expect fight.look("bob")
    == "round 1; creature elf 18 party ann; at elf 2 1; creature orc 12 horde bob; at orc 3 1; "
      + "trigger orc swipe when enemy move; creature imp 1 horde gm; turn elf round 1"
}

test "a creature keeps its square when it's hidden or revealed" {
  var fight = duel()
  expect fight.send("gm", "hide elf")
    == "ended elf; left elf; hidden entered elf 18 party ann; hidden at elf 0 0; "
      + "hidden turn elf round 1"
  expect fight.send("gm", "place elf 7 8", "ann") == ""
  expect fight.send("gm", "reveal elf", "bob")
    == "entered elf 18 party ann; at elf 7 8; turn elf round 1"
}

test "only a hidden creature can be placed while a hidden action is pending" {
  var fight = duel()
  fight.run("hide elf; act elf sneak")
  expect fight.send("gm", "place orc 1 1") == "error action_pending"
  expect fight.send("gm", "place elf 1 1") == "hidden at elf 1 1"
}

// ## Reach

test "a trigger with a reach needs both creatures to have squares, and to be that near" {
  var fight = duel()
  fight.run("add imp 1 horde; trigger imp jeer when enemy cast within 999")
  fight.run("trigger orc spit when enemy cast within 2; trigger orc swipe when enemy any leaving 3")
  expect fight.send("gm", "trigger orc jeer when enemy cast within 3", "bob")
    == "trigger orc jeer when enemy cast within 3"
  expect fight.send("ann", "act elf cast", "bob") == "declared 1 elf cast; offer 1 orc jeer"
  expect fight.send("bob", "react 1 orc spit") == "error not_offered"
  expect fight.send("bob", "pass 1 orc") == "passed 1 orc; ruling 1"

  fight.run("resolve 1; trigger elf shoot when imp any within 999; remove orc")
  fight.run("end elf; next; end elf; next")
  expect fight.send("gm", "act imp move") == "declared 2 imp move; ruling 2"
}

test "reach goes by where the two creatures are now" {
  var fight = duel()
  fight.run("trigger orc bite when any hit orc within 1")
  expect fight.send("ann", "act elf hit orc") == "declared 1 elf hit orc; ruling 1"
  expect fight.send("gm", "place elf 3 0") == "at elf 3 0; offer 1 orc bite"
  expect fight.send("gm", "place orc 3 2") == "at orc 3 2; withdrawn 1 orc; ruling 1"
  expect fight.send("gm", "place elf 1 2") == "at elf 1 2"
}

test "a reach of 0 is just the creature's own square" {
  var fight = duel()
  expect fight.send("gm", "trigger orc bite when any hit orc within 0")
    == "trigger orc bite when any hit orc within 0"
  fight.run("walk elf 6 1; advance 1 3; cancel 1")
  expect fight.send("ann", "act elf hit orc") == "declared 2 elf hit orc; offer 2 orc bite"
  expect fight.send("gm", "place orc 3 2") == "at orc 3 2; withdrawn 2 orc; ruling 2"
}

test "a readied action that's out of reach isn't used up by a trigger of its kind" {
  var fight = duel()
  fight.run("trigger elf shoot when orc any; ready elf shoot when orc any within 2; next")
  fight.run("act orc shout; react 1 elf shoot")
  expect fight.look("ann").contains("readied elf shoot when orc any within 2")
}

// ## Walks

// What Ann sees of her walk to 6 0 until its progress is announced.
const walk_as_declared = "round 1; creature elf 18 party ann; at elf 0 0; "
  + "creature orc 12 horde bob; at orc 3 1; turn elf round 1; pending 1 elf move; path 1 6 0"

test "a walk turns its corners, and a canceled one ends where it got to" {
  var fight = duel()
  declared = "declared 1 elf move; path 1 2 5 0 5"
  expect fight.tell_all("ann", "walk elf 2 5 0 5")
    == Told { gm: "{declared}; reached 1 0 0; ruling 1", ann: declared, bob: declared }
  expect fight.tell_all("gm", "advance 1 3") == Told { gm: "reached 1 2 3; ruling 1" }
  expect fight.send("gm", each("place elf 9 9", "hide elf", "remove elf")) == "error action_pending"
  expect fight.send("gm", "advance 1 3") == "reached 1 1 5; ruling 1"
  expect fight.look("gm").contains("at elf 0 0")
  expect fight.look("gm").ends_with("path 1 2 5 0 5; reached 1 1 5; ruling 1")
  expect fight.tell_all("gm", "cancel 1 a pit") == to_all("at elf 1 5; canceled 1 a pit")
  expect fight.look("bob").contains("at elf 1 5")
}

test "a pass holds for one walk" {
  var fight = duel()
  fight.run("trigger orc swipe when enemy move within 1; walk elf 6 0")
  offered = "reached 1 2 0; offer 1 orc swipe"
  expect fight.tell_all("gm", "advance 1") == Told { gm: offered, bob: offered }
  expect fight.look("bob").ends_with(offered) and fight.look("ann") == walk_as_declared
  expect fight.send("bob", "pass 1 orc") == "passed 1 orc; reached 1 2 0; ruling 1"
  expect fight.tell_all("gm", "advance 1") == Told { gm: "reached 1 6 0; ruling 1" }
  fight.run("resolve 1; walk elf 0 0")
  expect fight.send("gm", "advance 2", "bob") == "reached 2 4 0; offer 2 orc swipe"
}

test "a readied action is offered at the path's end" {
  var fight = duel()
  fight.run("end elf; next")
  expect fight.send("bob", "ready orc stab when enemy move within 1", "bob")
    == "readied orc stab when enemy move within 1; ended orc"
  fight.run("next; walk elf 2 0")
  expect fight.send("gm", "advance 1", "bob") == "reached 1 2 0; offer 1 orc stab"
  expect fight.send("gm", each("advance 1", "resolve 1")) == "error window_open"
  expect fight.tell_all("gm", "place orc 9 9") == Told {
    gm: "at orc 9 9; withdrawn 1 orc; reached 1 2 0; ruling 1",
    ann: "at orc 9 9",
    bob: "at orc 9 9; withdrawn 1 orc",
  }
}

test "a walker reacts from where it was stopped, and stays there if it's countered" {
  var fight = duel()
  fight.run("trigger orc trip when enemy move within 1; trigger elf parry when any trip within 1")
  fight.run("walk elf 6 0; advance 1")
  expect fight.send("bob", "react 1 orc trip", "ann")
    == "at elf 2 0; suspended 1; declared 2 orc trip elf interrupting 1; offer 2 elf parry"
  expect fight.send("ann", "react 2 elf parry")
    == "suspended 2; declared 3 elf parry orc interrupting 2; ruling 3"
  expect fight.send("gm", "advance 1") == "error not_innermost"
  expect fight.send("gm", "advance 3") == "error no_steps"
  expect fight.send("gm", "place elf 0 0") == "error action_pending"
  expect fight.send("gm", "resolve 3") == "resolved 3; resumed 2; ruling 2"
  expect fight.send("gm", "counter 2", "bob") == "resolved 2; at elf 2 0; canceled 1"
}

test "a walk needs a square and a path of 1 to 100 steps, and is resolved at its end" {
  var fight = duel()
  expect fight.send("ann", each("walk elf 0 0", "walk elf 101 0")) == "error bad_path"
  expect fight.send("bob", "walk elf 0 0") == "error not_yours"
  expect fight.send("bob", "walk orc 3 1") == "error not_its_turn"
  expect fight.send("ann", "walk elf 50 0 0 0", "ann") == "declared 1 elf move; path 1 50 0 0 0"
  expect fight.send("ann", "walk elf 0 0") == "error action_pending"
  expect fight.send("gm", "resolve 1") == "error steps_left"
  expect fight.send("gm", "counter 1") == "error not_a_reaction"
  expect fight.send("gm", "advance 1") == "reached 1 0 0; ruling 1"
  fight.run("resolve 1; add imp 30 horde; end elf; next; end orc; next")
  expect fight.send("gm", "walk imp 1 1") == "error not_placed"
}

test "a move that isn't a walk has no steps" {
  var fight = duel()
  expect fight.send("ann", "act elf move") == "declared 1 elf move; ruling 1"
  expect fight.send("gm", "advance 1") == "error no_steps"
  expect fight.send("gm", "resolve 1") == "resolved 1"
  expect fight.send("gm", "advance 1") == "error not_innermost"
}

test "an ambush looks like a walk that the game master stopped and canceled" {
  var fight = duel(), plain = duel()
  fight.run("add ghost 5 horde hidden")
  expect fight.tell_all("gm", "place ghost 3 0") == Told { gm: "hidden at ghost 3 0" }
  fight.run("trigger ghost grab when enemy move within 1")
  expect fight.tell_all("ann", "walk elf 6 0") == plain.tell_all("ann", "walk elf 6 0")
  expect fight.tell_all("gm", "advance 1")
    == Told { gm: "hidden reached 1 2 0; hidden offer 1 ghost grab" }
  expect fight.send("gm", "advance 2") == "error not_innermost"
  expect fight.send("gm", each("advance 1", "resolve 1")) == "error window_open"
  grabbed = "hidden at elf 2 0; hidden suspended 1; "
    + "hidden declared h1 ghost grab elf interrupting 1; hidden ruling h1"
  expect fight.tell_all("gm", "react 1 ghost grab") == Told { gm: grabbed }
  expect plain.tell_all("gm", "advance 1 2") == Told { gm: "reached 1 2 0; ruling 1" }

  player = each("ann", "bob")
  expect fight.look(player) == walk_as_declared and plain.look(player) == walk_as_declared
  expect fight.send("gm", "counter h1", player) == "at elf 2 0; canceled 1"
  expect plain.send("gm", "cancel 1", player) == "at elf 2 0; canceled 1"
  expect fight.send("gm", "reveal ghost", player) == "entered ghost 5 horde gm; at ghost 3 0"
}

test "a hidden creature's walk is hidden, and only hidden creatures stop it" {
  var fight = duel()
  fight.run("add ghost 5 horde hidden; place ghost 5 0; hide elf")
  fight.run("trigger ghost grab when elf move within 1; trigger orc swipe when any any within 1")
  before = fight.look("ann")
  for (line, told) in [
    ("walk elf 6 0", "declared h1 elf move; path h1 6 0; reached h1 0 0; ruling h1"),
    ("advance h1", "reached h1 4 0; offer h1 ghost grab"),
    ("pass h1 ghost", "passed h1 ghost; reached h1 4 0; ruling h1"),
    ("advance h1", "reached h1 6 0; ruling h1"),
    ("resolve h1", "at elf 6 0; resolved h1"),
  ] {
    expect fight.tell_all("gm", line) == Told { gm: "hidden {told.replace("; ", "; hidden ")}" }
    expect fight.look("ann") == before
  }
}

// ## Leaving a creature's reach

fn guarded_duel() -> TestFight {
  var fight = duel()
  line = "trigger orc swipe when enemy move leaving 1"
  expect fight.tell_all("gm", line) == Told { gm: line, bob: line }
  fight
}

test "a walk that stays out of reach needs no passes" {
  var fight = guarded_duel()
  declared = "declared 1 elf move; path 1 0 6"
  expect fight.tell_all("ann", "walk elf 0 6")
    == Told { gm: "{declared}; reached 1 0 0; ruling 1", ann: declared, bob: declared }
  expect fight.send("gm", "resolve 1") == "error steps_left"
  expect fight.send("ann", "advance 1") == "error gm_only"
  expect fight.tell_all("gm", "advance 1") == Told { gm: "reached 1 0 6; ruling 1" }
  expect fight.send("gm", "advance 1") == "error no_steps"
  expect fight.tell_all("gm", "resolve 1") == to_all("at elf 0 6; resolved 1")
}

test "a walker is caught on its last square in reach, and goes on from there" {
  var fight = guarded_duel()
  fight.run("walk elf 6 0")
  offered = "reached 1 4 0; offer 1 orc swipe"
  expect fight.tell_all("gm", "advance 1") == Told { gm: offered, bob: offered }
  expect fight.look("ann") == walk_as_declared
  expect fight.send("gm", "advance 1") == "error window_open"
  caught = "at elf 4 0; suspended 1; declared 2 orc swipe elf interrupting 1"
  expect fight.tell_all("bob", "react 1 orc swipe")
    == Told { gm: "{caught}; ruling 2", ann: caught, bob: caught }
  resumed = "resolved 2; resumed 1"
  expect fight.tell_all("gm", "resolve 2")
    == Told { gm: "{resumed}; reached 1 4 0; ruling 1", ann: resumed, bob: resumed }
  fight.run("advance 1")
  expect fight.look("ann") == walk_as_declared.replace("at elf 0 0", "at elf 4 0")
  expect fight.tell_all("gm", "resolve 1") == to_all("at elf 6 0; resolved 1")
}

test "a walker can be leaving its starting square, but not its last" {
  var fight = guarded_duel()
  fight.run("walk elf 4 0")
  expect fight.send("gm", "advance 1") == "reached 1 4 0; ruling 1"
  fight.run("resolve 1")
  expect fight.send("ann", "walk elf 5 0", "bob")
    == "declared 2 elf move; path 2 5 0; reached 2 4 0; offer 2 orc swipe"
  expect fight.send("gm", "cancel 2", "bob") == "at elf 4 0; canceled 2; withdrawn 2 orc"
}

test "only a walk leaves a reach, and not another action or the walker's own reaction" {
  var fight = guarded_duel()
  fight.run("add imp 1 horde; place imp 3 0; trigger imp trip when enemy any leaving 1")
  fight.run("trigger elf parry when orc swipe; place elf 4 0")
  expect fight.send("ann", "act elf {each("cast", "move")}").ends_with("; ruling 1")
  fight.run("resolve 1; walk elf 5 0; react 2 orc swipe")
  expect fight.send("ann", "react 3 elf parry").ends_with("; ruling 4")
  fight.run("resolve 4")
  expect fight.send("gm", "resolve 3") == "resolved 3; resumed 2; reached 2 4 0; offer 2 imp trip"
}

// ## Taken squares

// The orc stands on 3 0, in the elf's way along the first row.
fn standoff() -> TestFight {
  var fight = duel()
  fight.run("place orc 3 0")
  fight
}

test "a walk can't end on a taken square, and a refused one uses no number" {
  var fight = standoff()
  expect fight.send("ann", "walk elf 3 0") == "error occupied"
  expect fight.send("gm", "walk elf 5 5 3 0") == "error occupied"
  declared = "declared 1 elf move; path 1 2 0"
  expect fight.tell_all("ann", "walk elf 2 0")
    == Told { gm: "{declared}; reached 1 0 0; ruling 1", ann: declared, bob: declared }
}

test "a walker may turn on a taken square, and come back to its own" {
  var fight = standoff()
  expect fight.send("ann", "walk elf 3 0 0 0", "ann") == "declared 1 elf move; path 1 3 0 0 0"
  expect fight.send("gm", "advance 1") == "reached 1 0 0; ruling 1"
  expect fight.tell_all("gm", "resolve 1") == to_all("at elf 0 0; resolved 1")
}

test "allies and enemies block a square alike, until they're removed" {
  var fight = standoff()
  expect fight.send("gm", "place orc 0 0") == "error occupied"
  expect fight.tell_all("gm", "place orc 3 0") == to_all("at orc 3 0")
  fight.run("add dwarf 9 party")
  expect fight.send("gm", each("place dwarf 0 0", "place dwarf 3 0")) == "error occupied"
  fight.run("remove orc")
  expect fight.tell_all("gm", "place dwarf 3 0") == to_all("at dwarf 3 0")
  expect fight.send("ann", "walk elf 3 0") == "error occupied"
}

test "every other refusal comes before occupied" {
  var fight = standoff()
  expect fight.send("bob", "walk orc 0 0") == "error not_its_turn"
  expect fight.send("bob", "walk elf 3 0") == "error not_yours"
  expect fight.send("ann", "place elf 3 0") == "error gm_only"
  expect fight.send("ann", "walk elf 60 0 3 0") == "error bad_path"
  expect fight.send("gm", each("place imp 3 0", "walk imp 3 0")) == "error unknown_creature"
  expect fight.send("ann", "walk elf 6 0", "ann") == "declared 1 elf move; path 1 6 0"
  expect fight.send("ann", "walk elf 3 0") == "error action_pending"
  expect fight.send("gm", "place elf 3 0") == "error action_pending"
  fight.run("cancel 1; add imp 30 horde; end elf; next; end orc; next")
  expect fight.send("gm", "walk imp 3 0") == "error not_placed"
}

test "a walker blocks just the square that it has reached, and nobody in its way stops it" {
  var fight = standoff()
  expect fight.send("ann", "walk elf 6 0", "ann") == "declared 1 elf move; path 1 6 0"
  fight.run("advance 1 2")
  expect fight.send("gm", "place orc 2 0") == "error occupied"
  fight.run("place orc 0 0; place orc 6 0")
  expect fight.send("gm", "advance 1") == "reached 1 6 0; ruling 1"
  expect fight.tell_all("gm", "resolve 1") == to_all("at elf 6 0; resolved 1")
}

test "two creatures that come to share a square block each other, and may walk away" {
  var fight = standoff()
  expect fight.send("ann", "walk elf 6 0", "ann") == "declared 1 elf move; path 1 6 0"
  fight.run("advance 1 3")
  expect fight.tell_all("gm", "cancel 1") == to_all("at elf 3 0; canceled 1")
  expect fight.send("gm", each("place orc 3 0", "place elf 3 0")) == "error occupied"
  expect fight.send("ann", "walk elf 4 0 3 0") == "error occupied"
  declared = "declared 2 elf move; path 2 4 0"
  expect fight.tell_all("ann", "walk elf 4 0")
    == Told { gm: "{declared}; reached 2 3 0; ruling 2", ann: declared, bob: declared }
}

test "a player walks onto a hidden creature's square as if it were free" {
  var fight = standoff(), plain = standoff()
  fight.run("add ghost 5 horde hidden; place ghost 2 0; assign ghost {each("gm", "ann")}")
  for (sender, line) in [("ann", "walk elf 2 0"), ("gm", "advance 1"), ("gm", "resolve 1")] {
    expect fight.tell_all(sender, line) == plain.tell_all(sender, line)
  }

  expect fight.look("ann").contains("at elf 2 0")
  expect fight.send("gm", "reveal ghost", "ann").ends_with("; at ghost 2 0")
}

test "for the game master, hidden creatures block and are blocked" {
  var fight = standoff()
  fight.run("add ghost 5 horde hidden; place ghost 2 0")
  expect fight.send("gm", each("walk elf 2 0", "place orc 2 0", "place ghost 3 0"))
    == "error occupied"
  fight.run("hide elf")
  expect fight.send("gm", each("walk elf 2 0", "walk elf 3 0", "place ghost 0 0"))
    == "error occupied"
  fight.run("walk elf 6 0; advance h1 1")
  expect fight.send("gm", "place orc 1 0") == "error action_pending"
  expect fight.send("gm", "place ghost 1 0") == "error occupied"
  expect fight.send("gm", "place ghost 0 0") == "hidden at ghost 0 0"
}
