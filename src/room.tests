// Most of these play a random fight twice, with hidden creatures and without. The players have to
// be sent the same bytes at the same times in both.
import random
import ./improvise { Sent, Theme, words_of }

// The sessions' ids are their places in this list, from 1.
const senders: List<Text> = ["gm", "ann", "bob"]

fn id_of(sender: Str) -> SessionId {
  1 + (senders.find_where(each_sender => each_sender == sender) else panic("no such sender"))
}

fn seated_room() -> Room {
  var seated = Room { reaction_time: 30s }, tx = Tx.for_test()
  _ = seated.enter(edit tx, :gm)
  for player in ["ann", "bob"] {
    _ = seated.invite(edit tx, player)
    _ = seated.enter(edit tx, :player(player))
  }

  seated
}

// Handles a line as a connection does, and returns whether it was accepted.
fn Room.submit(edit self, sender: Str, line: Str) -> Bool {
  var draft = copy self, tx = Tx.for_test()
  draft.handle(edit tx, id_of(sender), line) catch refusal {
    @refuse(edit tx, id_of(sender), refusal)
    return false
  }

  self = draft
  true
}

fn Room.output(edit self, sender: Str) -> Text { @take_output(id_of(sender)).0 }

test "a line that was on its way when its player was kicked does nothing" {
  var room = seated_room()
  for line in ["add elf 1 party", "assign elf ann", "next", "kick ann"] {
    expect room.submit("gm", line)
  }

  _ = room.output("gm")
  _ = room.submit("ann", each("end elf", "say hello"))
  expect room.output("gm") == ""
}

test "a hidden creature isn't announced when the game master forgets its side" {
  var room = seated_room()
  _ = room.output("ann")
  expect not room.submit("gm", "add ghost 5 hidden")
  expect room.output("ann") == ""
}

// ## Twin fights

// What the game master would have sent in the fight with nothing hidden, if anything.
fn without_hidden(line: Str, view: [Text], reply: Str) -> Text? {
  is_hidden_creature = view.any(seen => match words_of(line) {
    ["react" | "pass", _, name, ..] | [_, name, ..] => seen.starts_with("hidden creature {name} ")
    else => false
  })

  match words_of(line) {
    _ if is_hidden_creature => none
    ["add", _, _, _, "hidden"] => none
    ["next"] if reply.contains("hidden turn") => none
    ["hide", name] => "remove {name}"
    ["counter", id] if id.starts_with("h") => {
      countered = try view.first_where(seen => seen.starts_with("hidden pending {id} "))
      countered_id = try words_of(countered).last()
      if countered_id.starts_with("h") { none } else { "cancel {countered_id}" }
    }
    ["resolve" | "cancel" | "advance", id, ..] if id.starts_with("h") => none
    else => line
  }
}

// If the line is an `advance`, words it with the number of steps that it's about to take. It then
// stops on the same square in the other fight, where there may be nobody to stop it.
fn Room.with_exact_steps(self, line: Text) -> Text {
  words = words_of(line)
  ["advance", id, ..] = words else return line
  var draft = copy self, count = 0
  while words.get(2) != "{count}" and draft.submit("gm", "advance {id} 1") { count += 1 }
  "advance {id} {count}"
}

// Lets time pass in both rooms, and compares all that the players have been sent, or could look at.
fn expect_alike(edit haunted: Room, edit plain: Room) {
  var tx = Tx.for_test()
  _ = tasks.sleep(10s)
  haunted.pass_if_overdue(edit tx)
  plain.pass_if_overdue(edit tx)
  _ = haunted.output("gm")
  expect haunted.deadline() == plain.deadline()
  for player in ["ann", "bob"] {
    expect haunted.submit(player, "look") and plain.submit(player, "look")
    expect haunted.output(player) == plain.output(player)
  }
}

fn Room.view(self) -> List<Text> { @fight.describe().lines_for(:gm) }

test "players are sent the same bytes whether or not there are hidden creatures" (seed: u64) {
  theme = each(Theme.mixed, Theme.walks, Theme.passes)
  var rng = random.new(seed), haunted = seated_room(), plain = seated_room()
  for step in 0..250 {
    view = haunted.view()
    Sent { sender, line } = improvise.next_line(edit rng, theme, step, view)
    if line.starts_with("reveal") { continue }  // The next test has these.

    exact_line = haunted.with_exact_steps(line)
    is_accepted = haunted.submit(sender, line)
    reply = haunted.output("gm")
    if sender != "gm" {
      expect plain.submit(sender, line) == is_accepted
    } else if is_accepted and without_hidden(exact_line, view, reply) is some(plain_line) {
      expect plain.submit("gm", plain_line)
    }

    expect_alike(edit haunted, edit plain)
  }
}

// ## Reveals
// One creature, the scout, is hidden and revealed again and again. The plain fight has the scout
// too, but no other hidden creature, so nothing that the scout meets while it's away may show.

// The id in the game master's view that follows `start`, as in "hidden offer ID …".
fn id_after(start: Str, view: [Text]) -> Text? {
  line = try view.first_where(seen => seen.starts_with(start))
  words_of(line)[1]
}

// A hidden creature other than the scout that the line names in a trigger.
fn watched_secret(line: Str, view: [Text], scout: Str) -> Text? {
  words = words_of(line)
  if words[0] is not "trigger" | "ready" { return none }
  words[2..].first_where(
    name => name != scout and view.any(seen => seen.starts_with("hidden creature {name} "))
  )
}

fn ends_hidden_walk(reply: Str, view: [Text]) -> Bool {
  id = id_after("hidden path ", view) else return false
  reply.contains("resolved {id}\n") or reply.contains("canceled {id}\n")
}

// The scout is still on offer in the plain room if it spent its reaction on a hidden action.
fn Room.pass_for(edit self, scout: Str) {
  if id_after("hidden offer ", @view()) is some(id) { expect @submit("gm", "pass {id} {scout}") }
}

// Does to the plain room what the game master's accepted line did to the haunted one, which looked
// like `view` and gave `reply`.
fn Room.mirror(edit self, line: Str, view: [Text], reply: Str, scout: Str) {
  is_away = view.any(seen => seen.starts_with("hidden creature {scout} "))
  watches_secret = watched_secret(line, view, scout) is not none
  scouts_walk = id_after("hidden path ", @view())
  match words_of(line) {
    ["next"] if reply.contains("hidden turn {scout} ") => expect @submit("gm", line)
    ["add" | "hide", name, ..] if name == scout => expect @submit("gm", line)
    ["react" | "pass", id, ..] if id.starts_with("h") => {}
    ["react", id, name, kind, ..] if name == scout and is_away => {
      expect @submit("gm", "react {id} {scout} {kind}")
      expect @submit("gm", "cancel {id_after("hidden pending ", @view()) else panic("no action")}")
    }
    ["pass", _, name] if name == scout => expect @submit("gm", line)
    ["advance", id, count] if not id.starts_with("h") => {
      for _ in 0..(count.to_int() else panic("not a number")) {
        @pass_for(scout)
        expect @submit("gm", "advance {id} 1")
      }
    }
    ["advance", _, count] if scouts_walk is some(id) => expect @submit("gm", "advance {id} {count}")
    [verb, name, ..] if name == scout and is_away => match verb {
      "act" => {}
      "trigger" if watches_secret => {}
      "ready" if watches_secret => expect @submit("gm", "end {scout}")
      "untrigger" => _ = @submit("gm", line)  // It may only have had those that were left out.
      else => expect @submit("gm", line)
    }
    words => {
      // However its hidden walk ends, the game master might have canceled it there.
      if scouts_walk is some(id) and ends_hidden_walk(reply, view) {
        expect @submit("gm", "cancel {id}")
      }

      if words[0] is "resolve" | "counter" and not words[1].starts_with("h") { @pass_for(scout) }
      if without_hidden(line, view, reply) is some(plain_line) { expect @submit("gm", plain_line) }
    }
  }
}

// Whether the haunted room's line took a walk past a scout that has no reaction left there, though
// it was offered one partway in the plain room, whose game master was sent `mirrored`.
fn walks_past_spent_scout(line: Str, view: [Text], mirrored: Str, scout: Str) -> Bool {
  line.starts_with("advance ")
    and view.has("hidden spent {scout}")
    and mirrored.cut_text("hidden offer ").1 is some(rest)
    and rest.contains("hidden passed ")
}

// How often a fight met each of the situations that are rare.
data Coverage { telling_reveals: Int = 0, walks_past_spent_scout: Int = 0 }

data ScoutedRooms { scout: Text, haunted: Room, plain: Room, met: Coverage = Coverage {} }

fn scouted_rooms(scout: Text) -> ScoutedRooms {
  ScoutedRooms { scout, haunted: seated_room(), plain: seated_room() }
}

// Plays the line in both rooms, and compares them. `view` is the haunted one's.
fn ScoutedRooms.play(edit self, sender: Str, line: Text, view: [Text]) {
  exact_line = @haunted.with_exact_steps(line)
  is_accepted = @haunted.submit(sender, line)
  reply = @haunted.output("gm")
  if sender != "gm" {
    expect @plain.submit(sender, line) == is_accepted
  } else if is_accepted {
    @plain.mirror(exact_line, view, reply, @scout)
  }

  expect_alike(edit @haunted, edit @plain)

  mirrored = @plain.output("gm")
  if reply.contains("error would_tell") { @met.telling_reveals += 1 }
  if walks_past_spent_scout(line, view, mirrored, @scout) { @met.walks_past_spent_scout += 1 }
}

fn play_with_scout(seed: u64, theme: Theme) -> Coverage {
  :scouting(scout) | :scouting_walks(scout) = theme else panic("that theme has no scout")
  var rng = random.new(seed), rooms = scouted_rooms(scout)
  for step in 0..250 {
    view = rooms.haunted.view()
    Sent { sender, line } = improvise.next_line(edit rng, theme, step, view)

    // The scout may show that it watched for a creature that has since come into the open.
    if watched_secret(line, view, scout) is some(name) and name is not "ghost" | "wisp" { continue }

    rooms.play(sender, line, view)
  }

  rooms.met
}

test "a revealed creature shows nothing of the other hidden ones" (seed: u64) {
  scout = each("elf", "wisp")
  _ = play_with_scout(seed, each(Theme.scouting(scout), Theme.scouting_walks(scout)))
}

test "a walk goes past a scout that spent its reaction on a hidden action" {
  var rooms = scouted_rooms("elf")
  lines = "add ghost 20 horde hidden; add orc 12 horde; add elf 1 party; assign elf ann; "
    + "place ghost 3 2; place orc 0 0; place elf 3 1; trigger elf hit when enemy any within 1; "
    + "hide elf; next; act ghost wail; react h1 elf hit; resolve h2; resolve h1; end ghost; "
    + "next; walk orc 6 0; advance 1; resolve 1"
  for line in lines.split_text("; ") { rooms.play("gm", line, rooms.haunted.view()) }
  expect rooms.met.walks_past_spent_scout == 1 and rooms.haunted.view().has("at orc 6 0")
}

test "the scout often reacts to a hidden action before it's to be revealed" {
  fights = List.filled_by(20, seed => play_with_scout(u64(seed), :scouting("elf")))
  expect fights.count(met => met.telling_reveals > 0) >= 5
}

test "some random walks go past a scout that has spent its reaction" {
  fights = List.filled_by(100, seed => play_with_scout(u64(seed), :scouting_walks("elf")))
  expect fights.any(met => met.walks_past_spent_scout > 0)
}
