// Plays each random fight twice, once with hidden creatures and once without. The players have to
// be sent the same bytes at the same times in both.
import random
import ./improvise { words_of }

// The sessions' ids are their places in this list, from 1.
const senders: List<Text> = ["gm", "ann", "bob"]

fn id_of(sender: Str) -> SessionId {
  1 + (senders.find_where(each_sender => each_sender == sender) else panic("no such sender"))
}

fn seated_room() -> Room {
  var seated = Room { reaction_time: 30s }, tx = Tx.for_test()
  _ = seated.enter(edit tx, :gm)
  for player in ["ann", "bob"] {
    _ = seated.invite(edit tx, player)
    _ = seated.enter(edit tx, :player(player))
  }

  seated
}

// Handles a line as a connection does, and returns whether it was accepted.
fn Room.submit(edit self, sender: Str, line: Str) -> Bool {
  var draft = copy self, tx = Tx.for_test()
  draft.handle(edit tx, id_of(sender), line) catch refusal {
    @refuse(edit tx, id_of(sender), refusal)
    return false
  }

  self = draft
  true
}

fn Room.output(edit self, sender: Str) -> Text { @take_output(id_of(sender)).0 }

// What the game master would have sent in the fight with nothing hidden, if anything.
fn without_hidden(line: Str, view: [Text], reply: Str) -> Text? {
  is_hidden_creature = view.any(seen => match words_of(line) {
    ["react" | "pass", _, name, ..] | [_, name, ..] => seen.starts_with("hidden creature {name} ")
    else => false
  })

  match words_of(line) {
    _ if is_hidden_creature => none
    ["add", _, _, _, "hidden"] => none
    ["next"] if reply.contains("hidden turn") => none
    ["hide", name] => "remove {name}"
    ["counter", id] if id.starts_with("h") => {
      countered = try view.first_where(seen => seen.starts_with("hidden pending {id} "))
      countered_id = try words_of(countered).last()
      if countered_id.starts_with("h") { none } else { "cancel {countered_id}" }
    }
    ["resolve" | "cancel", id] if id.starts_with("h") => none
    else => line
  }
}

test "players are sent the same bytes whether or not there are hidden creatures" (seed: u64) {
  var rng = random.new(seed), haunted = seated_room(), plain = seated_room(), tx = Tx.for_test()
  for step in 0..250 {
    view = haunted.fight.describe().lines_for(:gm)
    (sender, line) = improvise.next_line(edit rng, step, view)
    if line.starts_with("reveal") { continue }

    is_accepted = haunted.submit(sender, line)
    reply = haunted.output("gm")
    if sender != "gm" {
      expect plain.submit(sender, line) == is_accepted
    } else if is_accepted and without_hidden(line, view, reply) is some(plain_line) {
      expect plain.submit("gm", plain_line)
    }

    _ = tasks.sleep(10s)
    haunted.pass_if_overdue(edit tx)
    plain.pass_if_overdue(edit tx)
    _ = haunted.output("gm")
    expect haunted.deadline() == plain.deadline()
    for player in ["ann", "bob"] {
      expect haunted.submit(player, "look") and plain.submit(player, "look")
      expect haunted.output(player) == plain.output(player)
    }
  }
}
