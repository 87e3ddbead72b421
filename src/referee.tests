// Follows random fights from the game master's lines alone, and checks them against the spec. It
// keeps its own account in plain words, and shares no rule with the server.
import random
import ./fight { Fight }
import ./improvise { words_of }
import ./parse
import ./words { Name, Seat }

data Figure {
  score: Int,
  side: Text,
  is_hidden: Bool,
  joined_in: Int,
  controller: Text = "gm",
  triggers: List<List<Text>> = [],  // Each is KIND when WHO KIND [WHO].
  readied: List<Text>? = none,
  turn_rounds: Set<Int> = Set(),
  reaction_rounds: Set<Int> = Set(),
  passed_on: Set<Text> = Set(),
}

data Pending {
  id: Text,
  actor: (Text, Text),
  kind: Text,
  target: (Text, Text)?,
  is_suspended: Bool = false,
}

data Referee {
  figures: Map<Text, Figure> = Map(),
  round: Int = 0,
  pending: List<Pending> = [],
  offer: (Text, Text)? = none,  // An action's id, and a creature.
  deepest: Int = 0,
}

fn Referee.figure(edit self, name: Str) -> edit Figure {
  @figures.get(name) else panic("no such creature")
}

fn Referee.with_side(self, name: Str) -> (Text, Text) {
  (name, @figures.get(name)?.side else panic("no such creature"))
}

fn Referee.innermost(self) -> Pending { @pending.last() else panic("nothing is pending") }

fn fits(who: Str, subject: (Text, Text)?, watcher: (Text, Text)) -> Bool {
  if who == "any" { return true }
  (name, side) = subject else return false
  who == name
    or (who == "enemy" and side != watcher.1)
    or (who == "ally" and side == watcher.1 and name != watcher.0)
}

fn fires(trigger: [Text], action: Pending, watcher: (Text, Text)) -> Bool {
  action.actor.0 != watcher.0
    and fits(trigger[2], action.actor, watcher)
    and (trigger[3] == "any" or trigger[3] == action.kind)
    and fits(trigger.get(4) else "any", action.target, watcher)
}

// Visible creatures are asked first, each group in initiative order.
fn Referee.expected_offer(self) -> (Text, Text)? {
  action = try @pending.last()
  var eligible = List<(Bool, Int, Text)>()
  for name, figure in @figures {
    if action.id.starts_with("h") and not figure.is_hidden { continue }
    if figure.reaction_rounds.has(@round) or figure.passed_on.has(action.id) { continue }
    is_triggered = figure.triggers.any(trigger => fires(trigger, action, (name, figure.side)))
      or (figure.readied is some(readied) and fires(readied, action, (name, figure.side)))
    if is_triggered { eligible.push((figure.is_hidden, -figure.score, name)) }
  }

  (action.id, (try eligible.min()).2)
}

fn Referee.begin_turn(edit self, name: Str, round: Int) {
  expect @pending.is_empty() and (round == @round or round == @round + 1)
  score = @figure(name).score
  for _, other in @figures {
    // Nobody missed the last round, and nobody with a higher score is still waiting in this one.
    expect other.joined_in >= round - 1 or other.turn_rounds.has(round - 1)
    expect other.joined_in >= round or other.turn_rounds.has(round) or other.score <= score
  }

  expect @figure(name).turn_rounds.add(round)
  @figure(name).readied = none
  @round = round
}

fn Referee.declare(edit self, words: [Text]) {
  is_reaction = words.has("interrupting")
  has_target = words.size == if is_reaction { 7 } else { 5 }
  (name, kind) = (words[2], words[3])
  if is_reaction {
    interrupted = @innermost()
    expect interrupted.is_suspended and words.last() == interrupted.id
    expect @offer == (interrupted.id, name)
    @offer = none

    watcher = @with_side(name)
    round = @round
    edit figure = @figure(name)
    expect figure.reaction_rounds.add(round)
    if figure.readied is some(readied)
        and readied[0] == kind
        and fires(readied, interrupted, watcher) {
      figure.readied = none
    } else {
      expect figure.triggers.any(
        trigger => trigger[0] == kind and fires(trigger, interrupted, watcher)
      )
    }
  } else {
    expect @pending.is_empty()
  }

  target = if has_target { @with_side(words[4]) } else { none }
  @pending.push(Pending { id: words[1], actor: @with_side(name), kind, target })
  @deepest = max(@deepest, @pending.size)
}

fn Referee.set_suspended(edit self, id: Str, is_suspended: Bool) {
  expect @innermost().id == id and @innermost().is_suspended != is_suspended
  @pending[@pending.size - 1].is_suspended = is_suspended
}

fn number(word: Str) -> Int { word.to_int() else panic("not a number") }

// Hiding and revealing send the same lines as leaving and entering, so these go by the command.
fn Referee.hear_command(edit self, words: [Text]) {
  match words {
    ["add", name, score, side, ..] => @figures[name] = Figure {
      score: number(score),
      side,
      is_hidden: words.size == 5,
      joined_in: @round,
    }
    ["remove", name] => _ = @figures.swap_remove(name)
    ["hide", name] => @figure(name).is_hidden = true
    ["reveal", name] => @figure(name).is_hidden = false
    ["resolve" | "counter", _] => expect @offer is none
    else => {}
  }
}

fn Referee.hear_event(edit self, words: [Text], command: Str) {
  match words {
    ["turn", name, _, round] if command == "next" => @begin_turn(name, number(round))
    ["turn", _, _, round] => expect number(round) == @round
    ["assigned", name, controller] => @figure(name).controller = controller
    ["trigger", name, ..] => @figure(name).triggers.push(copy words[2..])
    ["untriggered", name, kind] => @figure(name).triggers.retain(trigger => trigger[0] != kind)
    ["readied", name, ..] => @figure(name).readied = copy words[2..]
    ["dropped", name, ..] => {
      edit figure = @figure(name)
      figure.triggers.retain(trigger => trigger != words[2..])
      if figure.readied is some(readied) and readied == words[2..] { figure.readied = none }
    }
    ["declared", ..] => @declare(words)
    ["suspended", id] => @set_suspended(id, true)
    ["resumed", id] => @set_suspended(id, false)
    ["resolved" | "canceled", id] => {
      expect @innermost().id == id and (words[0] == "canceled" or not @innermost().is_suspended)
      _ = @pending.pop()
    }
    ["passed", id, name] => {
      expect @offer.take() == (id, name)
      @figure(name).passed_on.add(id)
    }
    ["ruling", id] => expect @innermost().id == id and @offer is none
    else => {}
  }
}

fn Referee.follow(edit self, sender: Str, command: [Text], lines: [Text]) {
  if sender != "gm" {
    expect command[0] is "act" | "ready" | "end" | "react" | "pass"
    moved = @figure(command[if command[0] is "react" | "pass" { 2 } else { 1 }])
    expect moved.controller == sender and not moved.is_hidden
  }

  @hear_command(command)
  events = lines.map(line => words_of(line))

  // An offer that moves between the scenes may be made in one before it's withdrawn in the other.
  for words in events {
    if words is ["withdrawn", id, name] { expect @offer.take() == (id, name) }
  }

  for words in events {
    if words is ["offer", id, name, ..] { expect replace(edit @offer, (id, name)) is none }
    @hear_event(words, command[0])
  }

  expect @offer == @expected_offer()
  for at, action in @pending { expect action.is_suspended == (at < @pending.size - 1) }
}

fn referee_fight(seed: u64) -> Referee {
  var rng = random.new(seed), fight = Fight(), referee = Referee {}
  for step in 0..400 {
    (sender, line) = improvise.next_line(edit rng, step, fight.describe().lines_for(:gm))
    some(:fight(command)) = parse.request(line) else panic("not a command")
    seat: Seat = if sender == "gm" {
      :gm
    } else {
      :player(Name.of(sender) else panic("not a name"))
    }

    var draft = copy fight
    report = draft.apply(seat, command) catch _ { continue }
    fight = draft
    referee.follow(sender, words_of(line), report.lines_for(:gm))
  }

  referee
}

test "turns, offers and interruptions follow the rules" (seed: u64) { _ = referee_fight(seed) }

test "random fights last several rounds and nest deeply" {
  referees = List.filled_by(20, seed => referee_fight(u64(seed)))
  expect referees.any(referee => referee.deepest >= 5)
  expect referees.count(referee => referee.round >= 3) >= 10
}
