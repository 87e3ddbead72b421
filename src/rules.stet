// The rules of the whole fight, in the terms that the claims in fight.stet use.
part of fight

// ## How the two scenes fit together

spec fn share_no_name(open: Scene, hidden: Scene) -> Bool {
  every visible in open.creatures {
    every unseen in hidden.creatures { visible.name != unseen.name }
  }
}

// Each creature is due in the current round or the next.
spec fn keeps_pace(scene: Scene, round: Int) -> Bool {
  every creature in scene.creatures { round <= creature.next_round <= scene.round + 1 }
}

// The open scene is a round behind if only hidden creatures have had a turn in this one.
spec fn share_rounds(open: Scene, hidden: Scene) -> Bool {
  round = max(open.round, hidden.round)
  0 <= open.round
    and round <= open.round + 1
    and keeps_pace(open, round)
    and keeps_pace(hidden, round)
}

// The turn belongs to a creature of this scene, and counts as its turn for the round.
spec fn holds_turn(scene: Scene, round: Int) -> Bool {
  scene.round == round and any creature in scene.creatures {
    scene.turn == creature.name and creature.next_round == round + 1
  }
}

spec fn share_one_turn(open: Scene, hidden: Scene) -> Bool {
  round = max(open.round, hidden.round)
  (open.turn is none or hidden.turn is none)
    and (open.turn is none or holds_turn(open, round))
    and (hidden.turn is none or holds_turn(hidden, round))
}

// If the scene has actions, the outermost is one that was declared on the current turn.
spec fn starts_from_turn(scene: Scene) -> Bool {
  outermost = scene.stack.actions.first() else return true
  outermost.interrupts is none and scene.turn == outermost.deed.actor.name
}

// Hidden actions sit on top of the visible ones, and only once no visible creature is left to ask.
spec fn share_one_stack(open: Scene, hidden: Scene) -> Bool {
  round = max(open.round, hidden.round)
  (every action in open.stack.actions { action.round == round })
    and (every action in hidden.stack.actions { action.round == round })
    and starts_from_turn(open)
    and if open.stack.actions.last() is some(below)
        and hidden.stack.actions.first() is some(above) {
          above.interrupts == below.id and every creature in open.creatures {
            not creature.should_get_offer(open.cue_for(below))
          }
        } else {
          starts_from_turn(hidden)
        }
}

// ## The fight as a whole

spec fn Fight.pending(self) -> [Action] { @open.stack.actions + @hidden.stack.actions }

spec fn Fight.everyone(self) -> [Creature] { @open.creatures + @hidden.creatures }

spec fn Fight.round(self) -> Int { max(@open.round, @hidden.round) }

spec fn Fight.turn(self) -> Name? { @open.turn else @hidden.turn }

spec fn Fight.walk(self) -> Walk? { @open.walk else @hidden.walk }

// ## Turns and reactions

// Only `next` starts a turn or a round. It picks the creature that's due first, hidden or not.
spec fn keeps_turn_order(before: Fight, after: Fight, command: Command) -> Bool {
  if command is :next_turn {
    before.turn() is none
      and before.round() <= after.round() <= before.round() + 1
      and any creature in before.everyone() {
        after.turn() == creature.name
          and after.round() == creature.next_round
          and every other in before.everyone() { may_go_before(creature, other) }
      }
  } else {
    ends_turn =
      command is :play(name, :ready(_) | :end_turn) | :remove(name) and before.turn() == name
    after.round() == before.round() and after.turn() == if ends_turn { none } else { before.turn() }
  }
}

// A creature's turn and reaction are used up by taking them, and nothing else changes them.
spec fn carries_over(was: Creature, now: Creature, after: Fight, command: Command) -> Bool {
  has_begun_turn = command is :next_turn and after.turn() == was.name
  has_reacted = command is :play(name, :react(_, _, _)) and name == was.name
  now.entrant() == was.entrant()
    and now.next_round == was.next_round + if has_begun_turn { 1 } else { 0 }
    and if has_reacted {
      was.reacted_in < after.round() and now.reacted_in == after.round()
    } else {
      now.reacted_in == was.reacted_in
    }
}

// That holds in whichever scene the creature ends up, and only `remove` takes it out of both.
spec fn keeps_creatures(before: Fight, after: Fight, command: Command) -> Bool {
  every was in before.everyone() {
    command == :remove(was.name) or any now in after.everyone() {
      carries_over(was, now, after, command)
        and remembers_passes(was, now, before, command)
        and changes_only_as_commanded(was, now, after, command)
        and keeps_square(was, now, before, after, command)
    }
  }
}

// A newcomer is due in the fight's current round if the players have been sent no turn of it and a
// visible creature is still due in it. Otherwise it's due in the one after the round they know of.
spec fn first_round(fight: Fight) -> Int {
  is_in_time = fight.open.announced_round < fight.round()
    and any creature in fight.open.creatures { creature.next_round == fight.round() }
  if is_in_time { fight.round() } else { fight.open.round + 1 }
}

// Only `add` brings a creature in. It's the game master's, and has its reaction and no triggers.
spec fn admits_only_entrants(before: Fight, after: Fight, command: Command) -> Bool {
  every now in after.everyone() {
    (any was in before.everyone() { was.name == now.name })
      or (command is :add(entrant) | :add_hidden(entrant)
        and now.entrant() == entrant
        and now.controller is :gm
        and now.reactions.is_empty()
        and now.readied is none
        and now.next_round == first_round(before)
        and now.reacted_in == 0)
  }
}

// ## Interruptions

// How many of the pending actions a ruling ends.
spec fn ended_by(ruling: Ruling) -> Int {
  if ruling.verdict is :counter { 2 } else { 1 }
}

// A new action goes on top of the pending ones, and a ruling takes the innermost off.
spec fn nests_actions(before: Fight, after: Fight, command: Command) -> Bool {
  was = before.pending()
  now = after.pending()
  match command {
    :play(name, :act(_, _) | :walk(_)) => was.is_empty()
      and before.turn() == name
      and now is [action]
      and action.deed.actor.name == name
    :play(name, :react(id, _, _)) => was.last()?.id == id
      and now.size == was.size + 1
      and now[..was.size] == was
      and now[was.size].interrupts == id
      and now[was.size].deed.actor.name == name
    :rule(ruling) => was.last()?.id == ruling.id
      and was.size >= ended_by(ruling)
      and now == was[..was.size - ended_by(ruling)]
    else => now == was
  }
}

// All that a command says about the pending actions. So an action is suspended once for each
// interruption, and resumes once when that ends, unless it's countered.
spec fn expected_flow(before: Fight, after: Fight, command: Command) -> [Event] {
  innermost = after.pending().last()
  match command {
    :play(_, :act(_, _) | :walk(_)) if innermost is some(action) => [:declared(action)]
    :play(_, :react(id, _, _)) if innermost is some(action) => [:suspended(id), :declared(action)]
    :rule(ruling) => {
      ending: Event = if ruling.verdict is :cancel {
        :canceled(ruling.id, ruling.outcome)
      } else {
        :resolved(ruling.id, ruling.outcome)
      }

      countered: [Event] = if ruling.verdict is :counter
          and before.pending().last()?.interrupts is some(id) {
        [:canceled(id, "")]
      } else {
        []
      }

      resumed: [Event] = if innermost is some(action) { [:resumed(action.id)] } else { [] }
      [ending] + countered + resumed
    }
    else => []
  }
}

// ## Offers

// The innermost action, with where its actor is now.
spec fn Fight.cue(self) -> Cue? {
  if @hidden.stack.actions.last() is some(action) { return @hidden.cue_for(action) }
  @open.cue_for(try @open.stack.actions.last())
}

// Reach is judged from the actor's true square and its walk's true steps, announced or not.
pub proof fn cues_are_up_to_date(fight: Fight) {
  claim fight.cue()?.action == fight.pending().last()
  claim if fight.cue() is some(cue) {
    actors = if cue.action.id.is_hidden { fight.hidden.creatures } else { fight.open.creatures }
    every creature in actors {
      creature.name != cue.action.deed.actor.name or cue.square == creature.square
    }
  }

  claim if fight.cue() is some(cue) {
    if fight.walk() is some(walk) and walk.id == cue.action.id {
      cue.reached() is not none and cue.steps_left == walk.steps_left
    } else {
      cue.reached() is none and cue.steps_left.is_empty()
    }
  }
}

// The creatures that can see the action.
spec fn Fight.witnesses(self, action: Action) -> [Creature] {
  if action.id.is_hidden { @hidden.creatures } else { @everyone() }
}

spec fn Fight.is_offer_due(self, cue: Cue) -> Bool {
  any creature in @witnesses(cue.action) { creature.should_get_offer(cue) }
}

spec fn Fight.is_window_open(self) -> Bool { @cue() is some(cue) and @is_offer_due(cue) }

// There's one offer while any creature could react to the innermost action, and otherwise none. It
// goes to such a creature, and lists just the kinds that the action sets off and that it hasn't
// declined.
pub proof fn offers_go_to_the_eligible(fight: Fight) {
  spec standing = fight.open.offer() else fight.hidden_offer()

  claim fight.open.offer() is none or fight.hidden_offer() is none
  claim (standing is not none) == fight.is_window_open()
  claim if standing is some(offer) {
    fight.cue() is some(cue)
      and offer.id == cue.action.id
      and any creature in fight.witnesses(cue.action) {
        creature.name == offer.creature and creature.should_get_offer(cue) and every kind: Name {
          offer.kinds.has(kind) == creature.should_offer_kind(cue, kind)
        }
      }
  }
}

// Only an eligible creature reacts, and no action is resolved over the head of one.
spec fn respects_window(before: Fight, command: Command) -> Bool {
  match command {
    :play(name, :react(_, kind, _)) => before.cue() is some(cue)
      and any creature in before.witnesses(cue.action) {
        creature.name == name
          and creature.should_get_offer(cue)
          and creature.should_offer_kind(cue, kind)
      }
    :rule(ruling) => ruling.verdict is :cancel or not before.is_window_open()
    else => true
  }
}

// A pass or a timeout declines just the kinds that were on offer, for as long as the action is
// pending. Nothing else declines a kind or gives one back, so an action resumes where it stopped.
spec fn remembers_passes(was: Creature, now: Creature, before: Fight, command: Command) -> Bool {
  match command {
    :play(name, :pass(id) | :time_out(id)) if name == was.name => before.cue() is some(cue)
      and cue.action.id == id
      and every action in before.pending() { now.shows_pass(was, cue, action.id) }
    else => now.passes == was.passes
  }
}

// ## Walks

spec fn Fight.has_steps_left(self, id: ActionId) -> Bool {
  @walk() is some(walk) and walk.id == id and not walk.steps_left.is_empty()
}

spec fn steps_taken(before: Fight, after: Fight) -> Int {
  (before.walk()?.steps_left.size else 0) - (after.walk()?.steps_left.size else 0)
}

// Only `place` and the steps of its own walk move a creature.
spec fn keeps_square(
  was: Creature,
  now: Creature,
  before: Fight,
  after: Fight,
  command: Command,
) -> Bool {
  match command {
    :change(name, :place(square)) if name == was.name =>
      now.square == square and before.walk()?.walker != name
    :advance(_, _) if before.walk() is some(walk) and walk.walker == was.name =>
      now.square == walk.steps_left.get(steps_taken(before, after) - 1)
    else => now.square == was.square
  }
}

// A walk begins with all of its path's steps, and only `advance` takes any, from the front. It
// lasts as long as its action, which isn't resolved while it has some left.
spec fn keeps_to_path(before: Fight, after: Fight, command: Command) -> Bool {
  if command is :play(name, :walk(path)) {
    return after.walk() is some(walk)
      and walk.walker == name
      and walk.path == path
      and after.pending().last()?.id == walk.id
      and after.cue()?.square == walk.last_announced
      and walk.steps_left == route(walk.last_announced, path)
  }

  was = before.walk() else return after.walk() is none and command is not :advance(_, _)
  now = after.walk()
    else return after.pending().is_empty()
      and command is :rule(ruling)
      and (was.steps_left.is_empty() or ruling.verdict is not :resolve)

  now.id == was.id and now.walker == was.walker and now.path == was.path and match command {
    :advance(_, limit) => stops_in_time(before, steps_taken(before, after), limit)
      and now.steps_left == was.steps_left.last_items(now.steps_left.size)
      and now.last_announced == was.last_announced
      and after.cue() == before.cue()?.after(steps_taken(before, after))
    // A reaction tells the walker's scene where it is, unless the reaction is hidden from that
    // scene.
    :play(name, :react(id, _, _)) if id == was.id and (id.is_hidden or before.open.has(name)) =>
      now.steps_left == was.steps_left and before.cue()?.square == now.last_announced
    else => now == was
  }
}

// Nobody is due an offer on a square that the walker leaves, and it only stops short if someone is.
spec fn stops_in_time(before: Fight, count: Int, limit: Int) -> Bool {
  cue = before.cue() else return false
  most = min(limit, cue.steps_left.size)
  1 <= count <= most
    and not before.is_offer_due(cue)
    and (every earlier in 1..count { not before.is_offer_due(cue.after(earlier)) })
    and (count == most or before.is_offer_due(cue.after(count)))
}

// ## Taken squares

// The command would walk or place a creature where one of the others stands.
spec fn collides(command: Command, creatures: [Creature]) -> Bool {
  any other in creatures {
    other.square is some(taken) and match command {
      :play(name, :walk(path)) => name != other.name and path.last() == taken
      :change(name, :place(square)) => name != other.name and square == taken
      else => false
    }
  }
}

spec fn Fight.known_to(self, seat: Seat) -> [Creature] {
  if seat is :gm { @everyone() } else { @open.creatures }
}

// ## Moving on

// The game master can always do these, so the fight never needs a player in order to go on.
spec fn moves_fight_on(fight: Fight, command: Command) -> Bool {
  match command {
    :play(name, :pass(id) | :time_out(id)) =>
      fight.open.offer() is some(offer) and offer.creature == name and offer.id == id
    :play(name, :end_turn) => fight.turn() == name and fight.pending().is_empty()
    :next_turn => fight.turn() is none and not fight.open.creatures.is_empty()
    :rule(ruling) => fight.pending().last()?.id == ruling.id
      and (ruling.verdict is :cancel
        or (ruling.verdict is :resolve
          and not fight.is_window_open()
          and not fight.has_steps_left(ruling.id)))
    :advance(id, _) =>
      fight.pending().last()?.id == id and not fight.is_window_open() and fight.has_steps_left(id)
    else => false
  }
}

// ## All of the rules

spec fn follows_rules(before: Fight, after: Fight, command: Command) -> Bool {
  keeps_turn_order(before, after, command)
    and keeps_creatures(before, after, command)
    and admits_only_entrants(before, after, command)
    and nests_actions(before, after, command)
    and respects_window(before, command)
    and keeps_to_path(before, after, command)
    and reveals_no_trace(before, after, command)
}

// What carrying out a command adds to a report, before any change of offer is announced.
spec fn reports(before: Fight, after: Fight, command: Command, was: Report, now: Report) -> Bool {
  added = now.shown.last_items(max(now.shown.size - was.shown.size, 0))
  now.flow() == was.flow() + expected_flow(before, after, command)
    and now.shown == was.shown + added
    and after.open.may_send(added)
    and after.open.tracks_turns(before.open, added)
}
