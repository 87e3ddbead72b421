// Plays random fights of each theme before the referee, and checks that they meet the situations
// that the theme is for.
import random
import ./fight { Fight }
import ./harness { command_of, seat_of }
import ./improvise { Sent, Theme, words_of }
import ./referee { Referee }
import ./refusal { Refusal }

// Whether the creature that's offered a reaction is hidden, and whether the action is.
type Secrecy = all_visible | hidden_creature | hidden_action

fn secrecy_of(offer: Str) -> Secrecy {
  if not offer.starts_with("hidden ") { return :all_visible }
  if words_of(offer)[1].starts_with("h") { :hidden_action } else { :hidden_creature }
}

// What a fight has met.
data Coverage {
  rounds: Int = 0,
  deepest: Int = 0,              // The most actions that were pending at once.
  stops: List<Secrecy> = [],     // The offers that stopped a walk partway.
  reoffers: List<Secrecy> = [],  // The offers to a creature that had already passed on the action.
  let_in_count: Int = 0,         // The creatures added to a round that `look` already showed.
  refusals: List<Refusal> = [],
}

// Counts an accepted command and the game master's lines for it, once the referee has followed it.
fn Coverage.count(edit self, referee: Referee, command: [Text], lines: [Text]) {
  @rounds = referee.round
  @deepest = max(@deepest, referee.pending.size)
  if command is ["add", name, ..] and referee.figure(name).joined_in < referee.shown_round {
    @let_in_count += 1
  }

  for line in lines {
    ["offer", id, name, ..] = words_of(line) else continue
    if command[0] == "advance" and referee.next_square(id) is not none {
      @stops.push(secrecy_of(line))
    }

    if referee.figure(name).declined.any(declined => declined.id == id) {
      @reoffers.push(secrecy_of(line))
    }
  }
}

fn referee_fight(seed: u64, theme: Theme) -> Coverage {
  var rng = random.new(seed), fight = Fight(), referee = Referee {}, met = Coverage {}
  var view = fight.describe().lines_for(:gm)
  for step in 0..400 {
    Sent { sender, line } = improvise.next_line(edit rng, theme, step, view)
    command = words_of(line)
    objections = referee.objections(sender, command)
    var draft = copy fight
    report = draft.apply(seat_of(sender), command_of(line)) catch refusal {
      expect objections.has(refusal.name)
      met.refusals.push_unique(refusal)
      continue
    }

    expect objections == []
    fight = draft
    referee.follow(sender, command, report)
    met.count(referee, command, report.lines_for(:gm))

    description = fight.describe()
    referee.check_look(description)
    view = description.lines_for(:gm)
  }

  met
}

fn referee_fights(count: Int, theme: Theme) -> List<Coverage> {
  List.filled_by(count, seed => referee_fight(u64(seed), theme))
}

test "turns, offers and interruptions follow the rules" (seed: u64) {
  _ = referee_fight(seed, :mixed)
}

test "random fights last several rounds, nest deeply and meet most refusals" {
  fights = referee_fights(20, :mixed)
  expect fights.any(met => met.deepest >= 5)
  expect fights.count(met => met.rounds >= 3) >= 10

  // Random fights stay within the limits, and the others don't come from the fight.
  expect Refusal.all.filter(refusal => not fights.any(met => met.refusals.has(refusal)))
    == [:bad_command, :unknown_player, :too_many_players, :too_many_creatures, :too_many_triggers]
}

test "reach and walks follow the rules" (seed: u64) { _ = referee_fight(seed, :walks) }

test "random walks are often stopped partway, by visible and hidden creatures" {
  stops = referee_fights(40, :walks).flat_map(met => met.stops)
  expect stops.count(stop => stop is :all_visible) >= 20
  expect stops.count(stop => stop is :hidden_creature) >= 20
  expect stops.count(stop => stop is :hidden_action) >= 5
}

test "a pass declines just the kinds that were offered" (seed: u64) {
  _ = referee_fight(seed, :passes)
}

test "visible and hidden creatures that have passed are often offered another kind" {
  reoffers = referee_fights(30, :passes).flat_map(met => met.reoffers)
  expect reoffers.count(offer => offer is :all_visible) >= 10
  expect reoffers.count(offer => offer is :hidden_creature) >= 10
  expect reoffers.count(offer => offer is :hidden_action) >= 5
}

test "a newcomer gets a turn in a round that the players haven't seen begin" (seed: u64) {
  _ = referee_fight(seed, :ambushes)
}

test "creatures are often added just after a reveal has shown a new round" {
  expect referee_fights(20, :ambushes).count(met => met.let_in_count > 0) >= 10
}
