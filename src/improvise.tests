// Makes up lines for random fights. Most of them fit the state of the fight, so that a run reaches
// deep interruptions, and the rest are likely to be refused.
import random { Rng }

// The last two are always added as hidden.
const creatures: List<Text> = ["elf", "dwarf", "orc", "imp", "ghost", "wisp"]
const kinds: List<Text> = ["move", "hit"]
const reaches: List<Text> = ["within", "leaving"]

// What a random fight mostly consists of. Each theme makes some rare situation common.
pub type Theme =
  | mixed                 // Every command, in no special proportion.
  | walks                 // Walks that pass through other creatures' reach.
  | passes                // Such walks, where a creature that passes is offered another kind.
  | ambushes              // Short rounds that a hidden creature begins, with many newcomers.
  | scouting(Text)        // The named creature is hidden and revealed again and again.
  | scouting_walks(Text)  // The same, among walks.

pub data Sent { sender: Text, line: Text }

// The line to send at this step of a fight. `view` is what `look` shows the game master.
pub fn next_line(edit rng: Rng, theme: Theme, step: Int, view: [Text]) -> Sent {
  match theme {
    :mixed => mixed_line(edit rng, step, view)
    :walks => on_grid(mixed_line(edit rng, step, view), edit rng, view)
    :passes => {
      sent = holding_back(mixed_line(edit rng, step, view), edit rng)
      on_grid(sent, edit rng, view)
    }
    :ambushes => {
      sent = mixed_line(edit rng, step, view)
      if rng.below(16) == 0 { sent } else { from_gm(ambush_line(edit rng, step, view)) }
    }
    :scouting(scout) => scouting_line(edit rng, step, view, scout)
    :scouting_walks(scout) => on_grid(scouting_line(edit rng, step, view, scout), edit rng, view)
  }
}

// A line's words, without the mark that the game master sees on a hidden one.
pub fn words_of(line: Str) -> List<Text> {
  line.trim_prefix("hidden ").words().map(word => "{word}")
}

fn from_gm(line: Text) -> Sent { Sent { sender: "gm", line } }

// ## Single commands

fn pick(edit rng: Rng, choices: [Text]) -> Text { rng.choice(choices) else panic("no choices") }

fn who(edit rng: Rng) -> Text {
  pick(edit rng, ["any", "any", "enemy", "enemy", "ally", pick(edit rng, creatures)])
}

fn target(edit rng: Rng) -> Text {
  if rng.below(3) == 0 { pick(edit rng, creatures) } else { "" }
}

// The grid is small, so that creatures often meet.
fn square(edit rng: Rng) -> Text { "{rng.below(7)} {rng.below(4)}" }

fn reaction(edit rng: Rng) -> Text {
  aimed_at = if rng.below(4) == 0 { who(edit rng) } else { "any" }
  reach = if rng.below(3) == 0 { "{pick(edit rng, reaches)} {rng.below(4)}" } else { "" }
  kind = pick(edit rng, ["any", "any", "move", "hit"])
  "{pick(edit rng, kinds)} when {who(edit rng)} {kind} {aimed_at} {reach}"
}

fn setup(edit rng: Rng) -> Text {
  name = pick(edit rng, creatures)
  is_hidden = name is "ghost" | "wisp"
  match rng.below(22) {
    0..=4 => "add {name} {rng.below(4)} {pick(edit rng, ["red", "blue"])} {if is_hidden { "hidden" } else { "" }}"
    5..=11 => "trigger {name} {reaction(edit rng)}"
    12 | 13 => "assign {name} {pick(edit rng, ["ann", "bob", "gm"])}"
    14 => "untrigger {name} {pick(edit rng, kinds)}"
    15 => "{pick(edit rng, ["remove", "hide"])} {name}"
    16..=19 => "place {name} {square(edit rng)}"
    else =>
      pick(edit rng, ["hide {name}", "reveal {name}", "reveal {name}", "reveal {name} anyway"])
  }
}

fn path(edit rng: Rng) -> Text {
  if rng.below(12) == 0 { return "{98 + rng.below(10)} 0" }
  List.filled_by(1 + rng.below(3), _ => square(edit rng)).join(" ")
}

fn on_turn(edit rng: Rng, name: Str) -> Text {
  match rng.below(7) {
    0 => "end {name}"
    1 => "ready {name} {reaction(edit rng)}"
    2 | 3 => "walk {name} {path(edit rng)}"
    else => "act {name} {pick(edit rng, kinds)} {target(edit rng)}"
  }
}

fn answer(edit rng: Rng, id: Str, name: Str, kind: Str) -> Text {
  if rng.below(3) == 0 { "pass {id} {name}" } else { "react {id} {name} {kind} {target(edit rng)}" }
}

fn ruling(edit rng: Rng, id: Str) -> Text {
  "{pick(edit rng, ["resolve", "resolve", "cancel", "counter"])} {id}"
}

fn advance(edit rng: Rng, id: Str) -> Text { "advance {id} {pick(edit rng, ["", "", "1", "3"])}" }

fn expected_line(edit rng: Rng, view: [Text]) -> Text {
  is_walk = view.any(line => words_of(line)[0] == "reached")
  wants_steps = rng.below(3) != 0
  for _, line in reverse view {
    match words_of(line) {
      ["ruling", id] if is_walk and wants_steps => return advance(edit rng, id)
      ["ruling", id] => return ruling(edit rng, id)
      ["offer", id, name, ..] => {
        kind = pick(edit rng, words_of(line)[3..])
        return answer(edit rng, id, name, kind)
      }
      else => {}
    }
  }

  for line in view {
    if words_of(line) is ["turn", name, ..] { return on_turn(edit rng, name) }
  }

  "next"
}

fn stray_line(edit rng: Rng, view: [Text]) -> Text {
  pending = view.map(line => words_of(line)).filter(words => words[0] == "pending")
  id = pick(edit rng, pending.map(words => words[1]) + ["1", "h1"])
  name = pick(edit rng, creatures)
  match rng.below(6) {
    0 => on_turn(edit rng, name)
    1 => answer(edit rng, id, name, pick(edit rng, kinds))
    2 => "next"
    // Chance alone seldom reveals a creature just after it has reacted.
    3 if view.first_where(line => line.starts_with("hidden spent ")) is some(spent) =>
      "reveal {words_of(spent)[1]}"
    4 => advance(edit rng, id)
    else => ruling(edit rng, id)
  }
}

// ## Themes

// A fight opens with this many steps that are nearly all set-up. On average that adds five of the
// six creatures and draws 15 triggers, so there's someone to react once play begins. The number
// isn't exact: the tests of what random fights meet fail if it's too far off.
const opening_steps = 55

fn mixed_line(edit rng: Rng, step: Int, view: [Text]) -> Sent {
  is_setup = if step < opening_steps { rng.below(8) != 0 } else { rng.below(6) == 0 }
  if is_setup { return from_gm(setup(edit rng)) }
  line = if rng.below(5) == 0 { stray_line(edit rng, view) } else { expected_line(edit rng, view) }
  Sent { sender: pick(edit rng, ["gm", "gm", "ann", "bob"]), line }
}

// No creature is revealed except the scout, which often comes and goes.
fn scouting_line(edit rng: Rng, step: Int, view: [Text], scout: Str) -> Sent {
  if rng.below(8) == 0 {
    lines: List<Text> = [
      "hide {scout}",
      "hide {scout}",
      "reveal {scout}",
      "assign {scout} ann",
      "trigger {scout} {reaction(edit rng)}",
    ]
    return from_gm(pick(edit rng, lines))
  }

  sent = mixed_line(edit rng, step, view)
  if sent.line.starts_with("reveal") { Sent { ..sent, line: "reveal {scout}" } } else { sent }
}

// Changes a line so that every creature gets a square and every trigger a reach, and every move is
// a walk. Reactions then last until a walk has taken some steps.
fn on_grid(sent: Sent, edit rng: Rng, view: [Text]) -> Sent {
  seen = view.map(line => words_of(line))
  for at, words in seen {
    if words is ["creature", name, ..] and seen.get(at + 1) is not some(["at", ..]) {
      return from_gm("place {name} {square(edit rng)}")
    }
  }

  match words_of(sent.line) {
    ["trigger" | "ready", ..] if not reaches.any(reach => sent.line.contains(reach)) => Sent {
      ..sent,
      line: "{sent.line} {pick(edit rng, reaches)} {rng.below(3)}",
    }
    ["act", name, "move", ..] => Sent { ..sent, line: "walk {name} {path(edit rng)}" }
    else => sent
  }
}

// Changes a line so that most offers are declined, and there are more triggers, of more kinds.
fn holding_back(sent: Sent, edit rng: Rng) -> Sent {
  match words_of(sent.line) {
    ["react", id, name, ..] if rng.below(4) != 0 => Sent { ..sent, line: "pass {id} {name}" }
    _ if rng.below(8) == 0 => {
      kind = pick(edit rng, kinds + ["trip", "shout"])
      reach = "{pick(edit rng, reaches)} {rng.below(4)}"
      from_gm("trigger {pick(edit rng, creatures)} {kind} when {who(edit rng)} any {reach}")
    }
    else => sent
  }
}

// The creature in the first line of the view that begins with `start`, or else any.
fn first_named(edit rng: Rng, view: [Text], start: Str) -> Text {
  line = view.first_where(seen => seen.starts_with(start)) else return pick(edit rng, creatures)
  words_of(line)[1]
}

// Goes through an ambush again and again, with some lines out of order.
fn ambush_line(edit rng: Rng, step: Int, view: [Text]) -> Text {
  name = pick(edit rng, creatures)
  lines: List<Text> = [
    "add {name} {rng.below(4)} red {pick(edit rng, ["", "", "hidden"])}",
    "end {first_named(edit rng, view, "turn ")}",
    "hide {first_named(edit rng, view, "creature ")}",
    "next",
    "end {first_named(edit rng, view, "hidden turn ")}",
    "reveal {first_named(edit rng, view, "hidden creature ")}",
    "{pick(edit rng, ["remove", "reveal"])} {name}",
  ]
  if rng.below(8) == 0 { pick(edit rng, lines) } else { lines[step % lines.size] }
}
