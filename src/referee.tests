// Follows a fight from the lines that are sent, and checks them against the spec. It keeps
// its own account in plain words, and shares no rule with the server. Only the `record_`
// methods change the account, and they check nothing.
import ./improvise { words_of }
import ./notation { Range, Spot, Watch, gap, number, spot_at, spots_in, watch_in }
import ./report { Report }

pub data Member { name: Text, side: Text }

// An offer: does this creature react to this action?
pub data Question { id: Text, creature: Text }
pub data Declined { id: Text, kind: Text }

pub data Figure {
  score: Int,
  side: Text,
  is_hidden: Bool,
  joined_in: Int,
  controller: Text = "gm",
  square: Spot? = none,
  announced: Spot? = none,
  triggers: List<Watch> = [],
  readied: Watch? = none,
  turn_rounds: Set<Int> = Set(),
  reaction_rounds: Set<Int> = Set(),
  declined: Set<Declined> = Set(),
  // What it would have if it had never reacted to a hidden action.
  cover_readied: Watch? = none,
  cover_reaction_rounds: Set<Int> = Set(),
}

fn Figure.watches(self) -> List<Watch> {
  if @readied is some(readied) { @triggers + [readied] } else { @triggers }
}

pub data Pending {
  id: Text,
  actor: Member,
  kind: Text,
  target: Member?,
  is_suspended: Bool = false,
}

pub data Trip { walker: Text, path: Text, goals: List<Spot> }

pub data Referee {
  figures: Map<Text, Figure> = Map(),
  round: Int = 0,
  shown_round: Int = 0,      // The latest in which the players know that someone has had a turn.
  announced_round: Int = 0,  // That of the last `turn` line that the players were sent.
  turn: Text? = none,
  pending: List<Pending> = [],
  walks: Map<Text, Trip> = Map(),  // By id, including those that are over.
  offer: Question? = none,
  offered_kinds: List<Text> = [],
  action_counts: Map<Text, Int> = Map(),  // By the prefix of their ids.
}

pub fn Referee.figure(self, name: Str) -> edit Figure {
  @figures.get(name) else panic("no such creature")
}

fn Referee.member(self, name: Str) -> Member { Member { name, side: @figure(name).side } }

fn Referee.shown_round_with(self, revealed: Figure) -> Int {
  if revealed.turn_rounds.has(@round) { @round } else { @shown_round }
}

// A newcomer joins the round that `look` shows if the players have been sent no turn of it, and a
// visible creature has yet to have one.
fn Referee.lets_newcomers_in(self) -> Bool {
  @announced_round < @shown_round
    and @figures.any(
      (_, figure) => not figure.is_hidden
        and figure.joined_in < @shown_round
        and not figure.turn_rounds.has(@shown_round)
    )
}

fn Referee.innermost(self) -> Pending { @pending.last() else panic("nothing is pending") }

// ## Who is due an offer

fn fits(who: Str, subject: Member?, watcher: Member) -> Bool {
  if who == "any" { return true }
  Member { name, side } = subject else return false
  who == name
    or (who == "enemy" and side != watcher.side)
    or (who == "ally" and side == watcher.side and name != watcher.name)
}

fn Referee.square_of(self, name: Str) -> Spot? { @figure(name).square }

fn Referee.is_in_reach(self, range: Range, action: Pending, watcher: Str) -> Bool {
  :within(reach) | :leaving(reach) = range else return true
  post = @square_of(watcher) else return false
  here = @square_of(action.actor.name) else return false
  is_leaving = @next_square(action.id) is some(next) and gap(post, next) > reach
  gap(post, here) <= reach and (range is :within(_) or is_leaving)
}

fn Referee.fires(self, trigger: Watch, action: Pending, watcher: Member) -> Bool {
  action.actor.name != watcher.name
    and fits(trigger.actor, action.actor, watcher)
    and (trigger.kind == "any" or trigger.kind == action.kind)
    and fits(trigger.target, action.target, watcher)
    and @is_in_reach(trigger.range, action, watcher.name)
}

// Whether the trigger lets its creature answer the innermost action with this kind.
fn Referee.allows_reaction(self, trigger: Watch, name: Str, kind: Str) -> Bool {
  trigger.response == kind and @fires(trigger, @innermost(), @member(name))
}

// The kinds that the action sets off and the creature hasn't declined, whether or not it's spent.
fn Referee.kinds_left(self, name: Str, action: Pending) -> Set<Text> {
  figure = @figure(name)
  fired = figure.watches().filter(trigger => @fires(trigger, action, @member(name)))
  kinds = fired.map(trigger => trigger.response)
  Set.of(kinds.filter(kind => not figure.declined.has(Declined { id: action.id, kind })))
}

// Visible creatures are asked first, each group in initiative order.
fn Referee.expected_offer(self) -> Question? {
  action = try @pending.last()
  var eligible = List<Text>()
  for name, figure in @figures {
    if action.id.starts_with("h") and not figure.is_hidden { continue }
    if figure.reaction_rounds.has(@round) { continue }
    if @kinds_left(name, action).is_empty() { continue }
    eligible.push(name)
  }

  first = try eligible.min_by(name => (@figures[name].is_hidden, -@figures[name].score, name[..]))
  Question { id: action.id, creature: first }
}

// ## Walks

fn length(start: Spot, goals: [Spot]) -> Int {
  goal = goals.first() else return 0
  gap(start, goal) + length(goal, goals[1..])
}

fn closer(from: Int, to: Int) -> Int { to.clamp(from - 1, from + 1) }

// Where the action's next step would land, if it has one.
pub fn Referee.next_square(self, id: Str) -> Spot? {
  trip = try @walks.get(id)
  here = try @square_of(trip.walker)
  goal = try trip.goals.first_where(goal => goal != here)
  Spot { x: closer(here.x, goal.x), y: closer(here.y, goal.y) }
}

// ## What has to be refused

// Only a hidden creature can name another.
fn Referee.can_name(self, word: Str, is_hidden: Bool) -> Bool {
  word is "any" | "ally" | "enemy"
    or (@figures.get(word) is some(figure) and (is_hidden or not figure.is_hidden))
}

fn Referee.can_watch_for(self, trigger: Watch, is_hidden: Bool) -> Bool {
  @can_name(trigger.actor, is_hidden) and @can_name(trigger.target, is_hidden)
}

fn Referee.is_hidden_action_pending(self) -> Bool {
  @pending.any(action => action.id.starts_with("h"))
}

fn codes_that_apply(checks: List<(Str, Bool)>) -> List<Text> {
  checks.filter(((_, applies)) => applies).map(((code, _)) => "{code}")
}

fn Referee.objections_to_move(self, name: Str, figure: Figure, words: [Text]) -> List<Text> {
  is_nameable = match words {
    ["act", _, _, target] | ["react", _, _, _, target] => @can_name(target, figure.is_hidden)
    ["ready", ..] => @can_watch_for(watch_in(words[2..]), figure.is_hidden)
    else => true
  }

  is_answer = words[0] is "react" | "pass"
  is_offered = @offer == Question { id: words[1], creature: name }
    and (words[0] == "pass" or @kinds_left(name, @innermost()).has(words[3]))
  is_walk = words[0] == "walk"
  is_bad_path =
    is_walk and figure.square is some(start) and length(start, spots_in(words[2..])) is not 1..=100
  codes_that_apply([
    ("unknown_creature", not is_nameable),
    ("not_placed", is_walk and figure.square is none),
    ("bad_path", is_bad_path and @pending.is_empty()),
    ("not_offered", is_answer and not is_offered),
    ("not_its_turn", not is_answer and @turn != name),
    ("action_pending", not is_answer and not @pending.is_empty()),
  ])
}

// Whether its player could tell, once it's revealed, that it had reacted to a hidden action.
fn Referee.would_tell(self, figure: Figure) -> Bool {
  figure.readied != figure.cover_readied
    or figure.reaction_rounds.difference(figure.cover_reaction_rounds)
      .any(round => round >= @shown_round_with(figure))
}

fn Referee.objections_to_change(self, figure: Figure, words: [Text]) -> List<Text> {
  verb = words[0]
  is_acting = @pending.any(action => action.actor.name == words[1])
  is_walking = @pending.any(action => action.actor.name == words[1] and @walks.has(action.id))
  is_public = not figure.is_hidden or verb == "reveal"
  is_new_trigger = verb == "trigger" and not figure.triggers.has(watch_in(words[2..]))
  codes_that_apply([
    ("action_pending", is_acting and verb is "remove" | "hide" | "reveal"),
    ("action_pending", is_walking and verb == "place"),
    ("action_pending", is_public and @is_hidden_action_pending()),
    ("already_hidden", verb == "hide" and figure.is_hidden),
    ("not_hidden", verb == "reveal" and not figure.is_hidden),
    ("would_tell", words is ["reveal", _] and @would_tell(figure)),
    (
      "unknown_creature",
      verb == "trigger" and not @can_watch_for(watch_in(words[2..]), figure.is_hidden),
    ),
    ("too_many_triggers", is_new_trigger and figure.triggers.size == 16),
    (
      "unknown_trigger",
      verb == "untrigger" and figure.triggers.all(known => known.response != words[2]),
    ),
  ])
}

// Whether the line ends with the square of another creature that its sender knows of.
fn Referee.is_occupied(self, sender: Str, words: [Text]) -> Bool {
  ["walk" | "place", mover, ..] = words else return false
  goal = spots_in(words.last_items(2))[0]
  @figures.any(
    (name, figure) => name != mover
      and figure.square == goal
      and (sender == "gm" or not figure.is_hidden)
  )
}

// The codes that a command could fairly be refused with. If there are none, it has to be accepted.
pub fn Referee.objections(self, sender: Str, words: [Text]) -> List<Text> {
  earlier = @objections_before_occupied(sender, words)
  if earlier.is_empty() and @is_occupied(sender, words) { ["occupied"] } else { earlier }
}

fn Referee.objections_before_occupied(self, sender: Str, words: [Text]) -> List<Text> {
  match words {
    ["act" | "walk" | "ready" | "end", name, ..] | ["react" | "pass", _, name, ..] => {
      figure = @figures.get(name) else return ["unknown_creature"]
      if sender != "gm" and figure.is_hidden { return ["unknown_creature"] }
      if sender != "gm" and figure.controller != sender { return ["not_yours"] }
      @objections_to_move(name, figure, words)
    }
    _ if sender != "gm" => ["gm_only"]
    ["add", name, ..] => codes_that_apply([
      ("name_taken", @figures.has(name)),
      ("action_pending", words.size == 4 and @is_hidden_action_pending()),
    ])
    ["next"] => codes_that_apply([
      ("turn_in_progress", @turn is not none),
      ("no_creatures", @figures.all((_, figure) => figure.is_hidden)),
    ])
    ["resolve" | "cancel" | "counter", id, ..] => codes_that_apply([
      ("not_innermost", @pending.last()?.id != id),
      ("window_open", words[0] != "cancel" and @offer is not none),
      ("not_a_reaction", words[0] == "counter" and @pending.size == 1),
      ("steps_left", words[0] == "resolve" and @objections("gm", ["advance", id]).is_empty()),
    ])
    ["advance", id, ..] => copy codes_that_apply([
      ("not_innermost", @pending.last()?.id != id),
      ("window_open", @offer is not none),
      ("no_steps", @pending.last()?.id == id and @next_square(id) is none),
    ]).first_items(1)
    else => {
      figure = @figures.get(words[1]) else return codes_that_apply([
        ("unknown_creature", true),
        ("action_pending", @is_hidden_action_pending()),
      ])
      @objections_to_change(figure, words)
    }
  }
}

// ## Keeping the account

fn Referee.id_prefix(self, name: Str) -> Text {
  if @figure(name).is_hidden { "h" } else { "" }
}

// Each scene numbers its own actions from 1.
fn Referee.next_id(self, name: Str) -> Text {
  prefix = @id_prefix(name)
  "{prefix}{(@action_counts.get(prefix) else 0) + 1}"
}

// Hiding and revealing send the same lines as leaving and entering, so these go by the command.
fn Referee.record_command(edit self, words: [Text]) {
  match words {
    ["add", name, score, side, ..] => {
      joined_in = if @lets_newcomers_in() { @shown_round - 1 } else { @shown_round }
      is_hidden = words.last() == "hidden"
      @figures[name] = Figure { score: number(score), side, is_hidden, joined_in }
    }
    ["remove", name] => {
      _ = @figures.swap_remove(name)
      if @turn == name { @turn = none }
    }
    ["end" | "ready", ..] => @turn = none
    ["place", name, x, y] => {
      @figure(name).square = spot_at(x, y)
      @figure(name).announced = spot_at(x, y)
    }
    ["act", name, ..] | ["react", _, name, ..] => @action_counts.increment(@id_prefix(name))
    ["walk", walker, ..] => {
      id = @next_id(walker)
      @walks[id] = Trip { walker, path: words[2..].join(" "), goals: spots_in(words[2..]) }
      @action_counts.increment(@id_prefix(walker))
    }
    ["advance", id, ..] => @record_steps(id, number(words.get(2) else "100"))
    ["hide", name] => @figure(name).is_hidden = true
    ["reveal", name, ..] => {
      @figure(name).is_hidden = false
      @shown_round = @shown_round_with(@figure(name))
    }
    else => {}
  }
}

fn Referee.record_steps(edit self, id: Str, limit: Int) {
  for _ in 0..limit {
    if @expected_offer() is not none { return }
    next = @next_square(id) else return
    walker = @walks[id].walker
    left = replace(edit @figure(walker).square, next)
    while @walks[id].goals.first() == left { _ = @walks[id].goals.remove(0) }
  }
}

fn Referee.record_line(edit self, line: Str, verb: Str) {
  words = words_of(line)
  is_shown = not line.starts_with("hidden ")
  if words is ["suspended" | "resolved" | "canceled", id] and @walks.get(id) is some(trip) {
    edit walker = @figure(trip.walker)
    if is_shown or walker.is_hidden { walker.announced = walker.square }
  }

  match words {
    ["turn", name, _, round] => {
      if verb == "next" { @record_turn(name, number(round)) }
      if is_shown { @announced_round = number(round) }
    }
    ["assigned", name, controller] => @figure(name).controller = controller
    ["trigger", name, ..] => _ = @figure(name).triggers.push_unique(watch_in(words[2..]))
    ["untriggered", name, kind] =>
      @figure(name).triggers.retain(trigger => trigger.response != kind)
    ["readied", name, ..] => @record_readied(name, watch_in(words[2..]))
    ["dropped", name, ..] => {
      dropped = watch_in(words[2..])
      @figure(name).triggers.retain(trigger => trigger != dropped)
      if @figure(name).readied == dropped { @record_readied(name, none) }
    }
    ["declared", id, name, kind, target, "interrupting", _] => {
      @record_reaction(name, kind)
      @pending.push(Pending { id, actor: @member(name), kind, target: @member(target) })
    }
    ["declared", id, name, kind, ..] => {
      target = words.get(4).map(word => @member(word))
      @pending.push(Pending { id, actor: @member(name), kind, target })
    }
    ["suspended", _] => @pending[@pending.size - 1].is_suspended = true
    ["resumed", _] => @pending[@pending.size - 1].is_suspended = false
    ["resolved" | "canceled", _] => _ = @pending.pop()
    ["offer", id, creature, ..] => {
      @offer = Question { id, creature }
      @offered_kinds = copy words[3..]
    }
    ["withdrawn", _, _] => @offer = none
    ["passed", id, name] => {
      @offer = none
      for kind in copy @offered_kinds { @figure(name).declined.add(Declined { id, kind }) }
    }
    else => {}
  }
}

fn Referee.record_readied(edit self, name: Str, readied: Watch?) {
  @figure(name).readied = readied
  @figure(name).cover_readied = readied
}

fn Referee.record_turn(edit self, name: Str, round: Int) {
  @figure(name).turn_rounds.add(round)
  if not @figure(name).is_hidden { @shown_round = round }
  @record_readied(name, none)
  @round = round
  @turn = name
}

fn Referee.record_reaction(edit self, name: Str, kind: Str) {
  @offer = none
  uses_readied = @figure(name).readied is some(readied) and @allows_reaction(readied, name, kind)
  is_public = not @innermost().id.starts_with("h")
  round = @round
  edit figure = @figure(name)
  figure.reaction_rounds.add(round)
  if is_public { figure.cover_reaction_rounds.add(round) }
  if uses_readied {
    figure.readied = none
    if is_public { figure.cover_readied = none }
  }
}

// ## What an accepted command has to say

// The endings that a ruling has to announce, and then the action that resumes.
fn Referee.expected_settling(self, verdict: Str) -> List<Text> {
  var ids = @pending.map(action => action.id)
  ending = if verdict == "cancel" { "canceled" } else { "resolved" }
  var lines: List<Text> = ["{ending} {ids.pop() else panic("nothing is pending")}"]
  if verdict == "counter" {
    lines.push("canceled {ids.pop() else panic("nothing to counter")}")
  }

  if ids.last() is some(id) { lines.push("resumed {id}") }
  lines
}

// What a command has to say about the pending actions.
fn Referee.expected_flow(self, command: [Text]) -> List<Text> {
  match command {
    ["act", name, ..] => ["declared {@next_id(name)} {command[1..].join(" ")}"]
    ["walk", walker, ..] => ["declared {@next_id(walker)} {walker} move"]
    ["react", id, name, kind, ..] => {
      target = command.get(4) else @innermost().actor.name
      ["suspended {id}", "declared {@next_id(name)} {name} {kind} {target} interrupting {id}"]
    }
    ["resolve" | "cancel" | "counter", _] => @expected_settling(command[0])
    else => []
  }
}

fn is_flow(words: [Text]) -> Bool {
  words[0] is "declared" | "suspended" | "resumed" | "resolved" | "canceled"
}

// This goes by the account from before the command.
fn Referee.check_command(self, sender: Str, command: [Text], lines: [Text]) {
  if sender != "gm" {
    expect command[0] is "act" | "walk" | "ready" | "end" | "react" | "pass"
    moved = @figure(command[if command[0] is "react" | "pass" { 2 } else { 1 }])
    expect moved.controller == sender and not moved.is_hidden
  }

  events = lines.map(line => words_of(line))
  expect events.filter(is_flow).map(words => words.join(" ")) == @expected_flow(command)
  if command[0] is "resolve" | "counter" { expect @offer is none }
  if command[0] == "advance" { expect events is [_, ["offer" | "ruling", ..]] }
}

fn square_line(mark: Str, start: Str, square: Spot?) -> List<Text> {
  spot = square else return []
  ["{mark}{start} {spot.words()}"]
}

// A line, with any about squares that has to come just before or after it.
fn Referee.with_squares(self, line: Text) -> List<Text> {
  mark = if line.starts_with("hidden ") { "hidden " } else { "" }
  words = words_of(line)
  if words is ["entered" | "creature", name, ..] {
    return [line] + square_line(mark, "at {name}", @figure(name).announced)
  }

  trip = @walks.get(words[1]) else return [line]
  match words[0] {
    "declared" | "pending" => [line, "{mark}path {words[1]} {trip.path}"]
    "offer" | "ruling" => square_line(mark, "reached {words[1]}", @square_of(trip.walker)) + [line]
    "suspended" | "resolved" | "canceled" =>
      square_line(mark, "at {trip.walker}", @square_of(trip.walker)) + [line]
    else => [line]
  }
}

fn Referee.check_squares(self, command: [Text], lines: [Text]) {
  var expected = List<Text>()
  if command is ["place", name, x, y] {
    expected.push("{if @figure(name).is_hidden { "hidden " } else { "" }}at {name} {x} {y}")
  }

  for line in lines {
    if words_of(line)[0] is not "at" | "path" | "reached" { expected.append(@with_squares(line)) }
  }

  expect lines == expected
}

// This goes by the account from just before the line.
fn Referee.check_line(self, line: Str, verb: Str) {
  words = words_of(line)
  match words {
    ["turn", name, _, round] if verb == "next" => @check_turn(name, number(round))
    ["turn", _, _, round] => expect number(round) == @round
    ["trigger" | "readied" | "dropped", ..] =>
      expect watch_in(words[2..]).words() == words[2..].join(" ")
    ["declared", _, name, kind, _, "interrupting", id] => @check_reaction(name, kind, id)
    ["declared", ..] => expect @pending.is_empty()
    ["suspended" | "resolved", id] => expect @innermost().id == id and not @innermost().is_suspended
    ["resumed", id] => expect @innermost().id == id and @innermost().is_suspended
    ["canceled", id] => expect @innermost().id == id
    ["offer", ..] => expect @offer is none
    ["withdrawn" | "passed", id, creature] => expect @offer == Question { id, creature }
    ["ruling", id] => expect @innermost().id == id and @offer is none
    else => {}
  }
}

fn Referee.check_turn(self, name: Str, round: Int) {
  expect @pending.is_empty() and (round == @round or round == @round + 1)
  figure = @figure(name)
  for other_name, other in @figures {
    // Nobody missed the last round, and nobody who goes earlier is still waiting in this one.
    expect other.joined_in >= round - 1 or other.turn_rounds.has(round - 1)
    expect other.joined_in >= round
      or other.turn_rounds.has(round)
      or (-figure.score, name) <= (-other.score, other_name[..])
  }

  expect figure.joined_in < round and not figure.turn_rounds.has(round)
}

fn Referee.check_reaction(self, name: Str, kind: Str, id: Str) {
  expect @innermost().id == id and @innermost().is_suspended
  expect @offer == Question { id, creature: name }
  expect @figure(name).watches().any(watch => @allows_reaction(watch, name, kind))
  expect not @figure(name).reaction_rounds.has(@round)
}

// What has to hold between commands.
fn Referee.check_standing(self) {
  expect @offer == @expected_offer()
  if @offer is some(offer) {
    expect @offered_kinds.sorted() == @kinds_left(offer.creature, @innermost()).keys().sorted()
  }

  for at, action in @pending { expect action.is_suspended == (at < @pending.size - 1) }
}

// ## What each seat is told

// What `look` has to show the game master, in any order, apart from the pending actions.
fn Referee.expected_view(self) -> List<Text> {
  var lines: List<Text> = ["round {@shown_round}"]
  for name, figure in @figures {
    var own: List<Text> = ["creature {name} {figure.score} {figure.side} {figure.controller}"]
    if figure.announced is some(spot) { own.push("at {name} {spot.words()}") }
    for trigger in figure.triggers { own.push("trigger {name} {trigger.words()}") }
    if figure.readied is some(readied) { own.push("readied {name} {readied.words()}") }
    known_round = if figure.is_hidden { @round } else { @shown_round }
    if figure.reaction_rounds.any(round => round >= known_round) { own.push("spent {name}") }
    if @turn == name { own.push("turn {name} round {@round}") }
    if @offer is some(offer) and offer.creature == name {
      own.push("offer {offer.id} {name} {@offered_kinds.join(" ")}")
    }

    lines.append(own.map(line => if figure.is_hidden { "hidden {line}" } else { line }))
  }

  lines
}

fn Referee.check_view(self, view: [Text]) {
  seen = view.map(line => words_of(line))
  listed = view.filter(line => words_of(line)[0] is not "pending" | "path" | "reached" | "ruling")
  expect listed.sorted() == @expected_view().sorted()
  expect seen.filter(words => words[0] == "pending").map(words => words[1])
    == @pending.map(action => action.id)
  expect seen.first_where(words => words[0] == "ruling")?.last()
    == if @offer is none { @pending.last()?.id } else { none }
}

fn Referee.controllers(self) -> Map<Text, Text> {
  Map.of_pairs(@figures.map((name, figure) => (name, figure.controller)))
}

// What's left of a line once it names no creature that's hidden or gone.
fn Referee.without_unseen(self, line: Text) -> Text? {
  words = words_of(line)
  match words {
    ["trigger" | "readied", ..] if not @can_watch_for(watch_in(words[2..]), is_hidden: false) =>
      none
    ["pending", _, _, _, target] | ["pending", _, _, _, target, "interrupting", _]
      if not @can_name(target, is_hidden: false) => (words[..4] + words[5..]).join(" ")
    else => line
  }
}

// The part of the game master's lines that's meant for a player. An offer is withdrawn from whoever
// had the creature before the command.
fn Referee.share_of(self, player: Str, lines: [Text], had_before: Map<Text, Text>) -> List<Text> {
  // `reached` goes to the same people as the line after it.
  addressed = List.filled_by(
    lines.size,
    at => (lines[at], lines[if words_of(lines[at])[0] == "reached" { at + 1 } else { at }]),
  )
  share = addressed.filter(
    ((_, line)) => not line.starts_with("hidden ") and match words_of(line) {
      ["ruling", _] => false
      ["withdrawn", _, name] => had_before.get(name) == player
      ["trigger" | "untriggered" | "readied" | "lapsed" | "spent", name, ..]
        | ["offer" | "passed", _, name, ..] => @figures.get(name)?.controller == player
      else => true
    }
  )
  share.filter_map(((line, _)) => @without_unseen(line))
}

fn Referee.check_shares(self, report: Report, had_before: Map<Text, Text>) {
  lines = report.lines_for(:gm)
  expect report.lines_for(:player("ann")) == @share_of("ann", lines, had_before)
  expect report.lines_for(:player("bob")) == @share_of("bob", lines, had_before)
}

// ## Following a fight

pub fn Referee.follow(edit self, sender: Str, command: [Text], report: Report) {
  lines = report.lines_for(:gm)
  had_before = @controllers()
  @check_command(sender, command, lines)
  @record_command(command)
  @check_squares(command, lines)

  // An offer that moves between the scenes may be made in one before it's withdrawn in the other.
  for line in lines.sorted_by(line => words_of(line)[0] != "withdrawn") {
    @check_line(line, command[0])
    @record_line(line, command[0])
  }

  @check_standing()
  @check_shares(report, had_before)
}

pub fn Referee.check_look(self, description: Report) {
  view = description.lines_for(:gm)
  @check_view(view)
  @check_squares(["look"], view)
  @check_shares(description, @controllers())
}
