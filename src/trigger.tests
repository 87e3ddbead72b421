import ./action { Action, ActionId }
import ./parse

const elf = Party { name: "elf", side: "party" }
const dwarf = Party { name: "dwarf", side: "party" }
const orc = Party { name: "orc", side: "horde" }

// Whether the elf's trigger matches the deed.
fn fires(trigger: Str, actor: Party, kind: Name, target: Party? = none) -> Bool {
  some(:fight(:change(_, :add_trigger(reaction)))) =
    parse.request("trigger elf dodge when {trigger}") else panic("not a trigger")
  expect reaction.words() == "dodge when {trigger}"
  id = ActionId { number: 1, is_hidden: false }
  action = Action { id, deed: Deed { actor, kind, target }, round: 1, interrupts: none }
  reaction.trigger.matches(Cue { action, square: none }, elf, none)
}

test "a trigger goes by who acts and what they do" {
  expect fires("enemy move", orc, "move") and fires("enemy move", orc, "move", dwarf)
  expect not fires("enemy move", dwarf, "move") and not fires("enemy move", orc, "cast")
  expect fires("ally any", dwarf, "cast") and not fires("ally any", orc, "cast")
  expect fires("orc cast", orc, "cast") and not fires("orc cast", dwarf, "cast")
}

test "a trigger may ask for a target" {
  expect fires("any hit elf", orc, "hit", elf)
  expect not fires("any hit elf", orc, "hit", dwarf) and not fires("any hit elf", orc, "hit")
  expect fires("any hit ally", orc, "hit", dwarf) and not fires("any hit ally", orc, "hit", elf)
}

test "a creature's own action never sets off its trigger" {
  expect not fires(each("any any", "ally any", "elf any"), elf, "move")
}
