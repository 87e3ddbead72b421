// A group of creatures, their turns and their actions. Each change returns the notices that it
// causes. One that fails may be half done, so its caller has to discard the scene.
part scene_rules, move_rules

import ./action { Action, ActionId, Deed, Party }
import ./command { Change, Move, Ruling }
import ./creature { Creature }
import ./cue { Cue }
import ./event { Event, Notice, flow_of, for_everyone }
import ./offer { Offer }
import ./refusal { Refusal }
import ./square { Square }
import ./stack { Stack }
import ./trigger { Reaction, Trigger }
import ./walk { Walk, route, steps_along }
import ./words { Name, Seat }

pub type Scene {
  pub readonly creatures: List<Creature> = [],  // In initiative order.
  pub readonly round: Int = 0,                  // The round of the latest turn.
  pub readonly announced_round: Int = 0,        // The round of the latest `turn` notice.
  pub readonly turn: Name? = none,
  pub readonly stack: Stack,
  pub readonly walk: Walk? = none,  // A reaction is never a walk, so this is the outermost action.
}
  claim every later in 0..@creatures.size {
    every earlier in 0..later { @creatures[earlier].score >= @creatures[later].score }
  }
  claim every later in 0..@creatures.size {
    every earlier in 0..later { @creatures[earlier].name != @creatures[later].name }
  }
  claim every action in @stack.actions {
    any creature in @creatures { creature.name == action.deed.actor.name }
  }
  claim if @walk is some(walk) {
    @stack.actions.first() is some(action)
      and action.id == walk.id
      and action.deed.actor.name == walk.walker
      and action.interrupts is none
      and any creature in @creatures {
        creature.name == walk.walker and creature.square is not none
      }
  }

// What the hidden scene can see of the open one. The open scene's own backdrop is always empty.
pub data Backdrop {
  round: Int = 0,
  parties: List<Party> = [],
  unsettled: List<ActionId> = [],
  // Hidden creatures are asked last, so that a player's offer never waits behind one of theirs.
  unopposed: Cue? = none,
}

pub fn Scene.as_backdrop(self) -> Backdrop {
  Backdrop {
    round: @round,
    parties: @creatures.map(creature => creature.party()),
    unsettled: @stack.ids(),
    unopposed: @unopposed_cue(),
  }
}

pub fn Scene.new(is_hidden: Bool) -> Scene { Scene { stack: Stack(is_hidden) } }

// ## Creatures

pub fn Scene.has(self, name: Name) -> Bool { @creatures.any(creature => creature.name == name) }

pub fn Scene.names(self) -> Set<Name> {
  claim every name: Name { result.has(name) == @has(name) }

  Set.of(@creatures.map(creature => creature.name))
}

fn Scene.position_of(self, name: Name) -> Int {
  @creatures.find_where(creature => creature.name == name) else fail Refusal.unknown_creature
}

pub fn Scene.creature(self, name: Name) -> Creature { @creatures[@position_of(name)] }

pub fn Scene.square_of(self, name: Name) -> Square? {
  (try @creatures.first_where(creature => creature.name == name)).square
}

pub fn Scene.blocks(self, mover: Name, square: Square) -> Bool {
  @creatures.any(creature => creature.square == square and creature.name != mover)
}

// A creature that comes from the other scene may be in the middle of its turn, and may have begun
// a round that this scene has yet to see.
pub fn Scene.admit(edit self, take creature: Creature, has_turn: Bool = false) -> List<Notice> {
  proved require not @has(creature.name)

  claim @may_send(result) and flow_of(result).is_empty()
  claim @creatures.has(creature) and every other in old @creatures { @creatures.has(other) }
  claim every other in @creatures { other == creature or (old @creatures).has(other) }
  claim @round == max(old @round, creature.next_round - 1)
  claim @tracks_turns(old self, result)
  claim @turn == if has_turn { some(creature.name) } else { old @turn }

  var notices: List<Notice> = [Notice { event: :entered(creature.entrant(), creature.controller) }]
  if creature.square is some(square) { notices.push(Notice { event: :at(creature.name, square) }) }
  @round = max(@round, creature.next_round - 1)
  if has_turn {
    @turn = creature.name
    @announced_round = @round
    notices.push(Notice { event: :turn(creature.name, @round) })
  }

  position = @creatures.find_where(other => creature.outranks(other)) else @creatures.size
  @creatures.insert(position, creature)
  notices
}

pub fn Scene.remove(edit self, name: Name) -> List<Notice> {
  claim if succeeds { @may_send(result) and flow_of(result).is_empty() }
  claim every other in old @creatures { other.name == name or @creatures.has(other) }
  claim if succeeds {
    (every other in @creatures { other.name != name and (old @creatures).has(other) })
      and @turn == if old @turn == name { none } else { old @turn }
  }

  at = @position_of(name)
  if @stack.has_actor(name) { fail Refusal.action_pending }
  var notices = if @turn == name { @end_turn(name) } else { [] }
  _ = @creatures.remove(at)
  notices.push(Notice { event: :left(name) })
  notices
}

pub fn Scene.change(
  edit self,
  name: Name,
  change: Change,
  backdrop: Backdrop = Backdrop {},
) -> List<Notice> {
  claim if succeeds { @may_send(result) }
  claim never fails Refusal.occupied

  at = @position_of(name)
  if change is :add_trigger(reaction) { @check_names(reaction.trigger, backdrop) }
  if change is :place(_) and @walk?.walker == name { fail Refusal.action_pending }
  edit creature = @creatures[at]
  match change {
    :assign(seat) => {
      creature.controller = seat
      [Notice { event: :assigned(name, seat) }]
    }
    :add_trigger(reaction) => {
      creature.add_trigger(reaction)
      [creature.private_notice(:trigger(name, reaction))]
    }
    :remove_triggers(kind) => {
      creature.remove_triggers(kind)
      [creature.private_notice(:untriggered(name, kind))]
    }
    :place(square) => {
      creature.square = square
      [Notice { event: :at(name, square) }]
    }
  }
}

fn Scene.party(self, name: Name, backdrop: Backdrop) -> Party {
  if backdrop.parties.first_where(party => party.name == name) is some(party) { return party }
  @creatures[@position_of(name)].party()
}

fn Scene.check_names(self, trigger: Trigger, backdrop: Backdrop) {
  for name in trigger.names() { _ = @party(name, backdrop) }
}

// ## Turns

// A new creature waits for the next round, unless no turn of this one has been announced and
// someone here is still due in it.
pub fn Scene.round_to_join(self) -> Int {
  is_in_time =
    @announced_round < @round and @creatures.any(creature => creature.next_round == @round)
  if is_in_time { @round } else { @round + 1 }
}

// The position of the creature whose turn comes next.
pub fn Scene.next_due(self) -> Int? {
  claim (result is none) == @creatures.is_empty()
  claim if result is some(at) {
    0 <= at < @creatures.size and every other in @creatures { may_go_before(@creatures[at], other) }
  }

  if @creatures.is_empty() { return none }
  var first = 0
  for at, creature in @creatures {
    if creature.is_due_before(@creatures[first]) { first = at }
  }

  first
}

pub fn Scene.begin_turn(edit self) -> List<Notice> {
  require @turn is none

  claim if succeeds { @may_send(result) }
  claim succeeds == not (old @creatures).is_empty()
  claim if succeeds {
    any at in 0..@creatures.size {
      @turn == (old @creatures)[at].name
        and @round == (old @creatures)[at].next_round
        and @creatures[at].next_round == @round + 1
        and every other in old @creatures { may_go_before((old @creatures)[at], other) }
    }
  }

  at = @next_due() else fail Refusal.no_creatures
  edit creature = @creatures[at]
  had_readied = creature.readied is not none
  @round = creature.begin_turn()
  @announced_round = @round
  @turn = creature.name
  var notices: List<Notice> = [Notice { event: :turn(creature.name, @round) }]
  if had_readied {
    notices.push(creature.private_notice(:lapsed(creature.name)))
  }

  notices
}

fn Scene.check_is_free_to_act(self, name: Name) {
  if @turn != name { fail Refusal.not_its_turn }
  if not @stack.is_empty() { fail Refusal.action_pending }
}

fn Scene.end_turn(edit self, name: Name) -> List<Notice> {
  @turn = none
  [Notice { event: :ended(name) }]
}

// ## Moves

pub fn Scene.play(
  edit self,
  seat: Seat,
  name: Name,
  move: Move,
  backdrop: Backdrop = Backdrop {},
) -> List<Notice> {
  // move_rules.stet has the rules of each move.
  claim if succeeds { follows_move(old self, self, name, move, backdrop, result) }
  claim if seat is :gm and moves_scene_on(old self, name, move, backdrop) { succeeds }

  claim if succeeds { @may_send(result) and @tracks_turns(old self, result) }
  claim if fails { self == old self }
  claim never fails Refusal.occupied

  // Only the game master and a creature's own player can make its move.
  claim if succeeds {
    any creature in old @creatures {
      creature.name == name and (seat is :gm or seat == creature.controller)
    }
  }

  // No move begins a round, takes a step or changes another creature.
  claim @round == old @round and @creatures.size == old @creatures.size
  claim every at, was in old @creatures { @creatures[at].square == was.square }
  claim every at, was in old @creatures {
    @creatures[at] == was or (was.name == name and @creatures[at].has_same_turn_and_controller(was))
  }

  at = @position_of(name)
  if not @creatures[at].obeys(seat) { fail Refusal.not_yours }
  match move {
    :act(kind, target) => {
      @check_is_free_to_act(name)
      for_everyone(@stack.declare(@deed(at, kind, target, backdrop), @round))
    }
    :walk(path) => {
      @check_is_free_to_act(name)
      for_everyone(@begin_walk(at, path))
    }
    :ready(reaction) => {
      @check_is_free_to_act(name)
      @check_names(reaction.trigger, backdrop)
      @creatures[at].ready(reaction)
      [@creatures[at].private_notice(:readied(name, reaction))] + @end_turn(name)
    }
    :end_turn => {
      @check_is_free_to_act(name)
      @end_turn(name)
    }
    :react(id, kind, target) => {
      cue = @cue_offered_to(name, id, backdrop)
      deed = @deed(at, kind, target else cue.action.deed.actor.name, backdrop)
      @creatures[at].react(cue, kind)
      for_everyone(@suspend_walk(cue) + @stack.interrupt(cue.action, deed))
    }
    :pass(id) | :time_out(id) => {
      cue = @cue_offered_to(name, id, backdrop)
      @creatures[at].pass(cue, backdrop.unsettled + @stack.ids())
      event: Event = if move is :pass(_) { :passed(id, name) } else { :timed_out(id, name) }
      [@creatures[at].private_notice(event)]
    }
  }
}

fn Scene.deed(self, at: Int, kind: Name, target: Name?, backdrop: Backdrop) -> Deed {
  actor = @creatures[at].party()
  name = target else return Deed { actor, kind, target: none }
  Deed { actor, kind, target: @party(name, backdrop) }
}

// ## Walks

fn Scene.begin_walk(edit self, at: Int, path: [Square]) -> List<Event> {
  proved require @stack.is_empty()

  claim if succeeds {
    @stack.actions is [action] and result == [:declared(action), :path(action.id, path)]
  }

  walker = @creatures[at].party()
  start = @creatures[at].square else fail Refusal.not_placed
  steps_left = steps_along(start, path)
  declared = @stack.declare(Deed { actor: walker, kind: "move", target: none }, @round)
  id = @stack.actions[0].id
  @walk = Walk { id, walker: walker.name, path, steps_left, last_announced: start }
  declared + [:path(id, path)]
}

// How many steps the walk takes until a creature here is due an offer, or else `limit`.
pub fn Scene.steps_to_offer(self, cue: Cue, limit: Int) -> Int {
  require 1 <= limit <= cue.steps_left.size

  claim 1 <= result <= limit and (result == limit or @is_offer_due(cue.after(result)))
  claim every count in 1..result { not @is_offer_due(cue.after(count)) }

  for count in 1..limit {
    later = cue.after(count)
    if @creatures.any(creature => creature.needs_offer(later)) { return count }
  }

  limit
}

// This announces nothing, since where a walk stops may tell of someone's offer.
pub fn Scene.take_steps(edit self, count: Int) {
  require @walk is some(walk) and 1 <= count <= walk.steps_left.size

  edit walk = @walk else panic("there's a walk")
  edit walker = @creatures.first_where(creature => creature.name == walk.walker)
    else panic("a walker can't leave")
  walker.square = walk.steps_left[count - 1]
  walk.steps_left.remove_range(0, count)
}

// Says where a reaction has caught a walker. A hidden reaction to a visible walk finds no walk in
// its own scene, so what `look` shows the players stays as it was.
fn Scene.suspend_walk(edit self, cue: Cue) -> List<Event> {
  square = cue.reached() else return []
  if edit @walk is some(walk) { walk.last_announced = square }
  [:at(cue.action.deed.actor.name, square)]
}

// ## Reaction windows

// The action that this scene's creatures would react to.
fn Scene.cue(self, backdrop: Backdrop) -> Cue? {
  action = @stack.innermost() else return backdrop.unopposed
  @cue_for(action)
}

pub fn Scene.cue_for(self, action: Action) -> Cue {
  square = @square_of(action.deed.actor.name)
  if @walk is some(walk) and walk.id == action.id {
    Cue { action, square, is_walk: true, steps_left: walk.steps_left }
  } else {
    Cue { action, square }
  }
}

// The offer is worked out and not stored, so it can't go stale when the game master changes
// something in the middle of a window.
pub fn Scene.offer(self, backdrop: Backdrop = Backdrop {}) -> Offer? {
  claim (result is not none)
    == (@cue(backdrop) is some(cue)
      and any creature in @creatures { creature.should_get_offer(cue) })
  claim if result is some(offer) and @cue(backdrop) is some(cue) {
    offer.id == cue.action.id and any creature in @creatures {
      creature.name == offer.creature
        and creature.controller == offer.controller
        and creature.should_get_offer(cue)
        and (every kind: Name {
          offer.kinds.has(kind) == creature.should_offer_kind(cue, kind)
        })
        and every other in @creatures {
          other.score <= creature.score or not other.should_get_offer(cue)
        }
    }
  }

  cue = try @cue(backdrop)
  creature = try @creatures.first_where(creature => creature.needs_offer(cue))
  Offer {
    id: cue.action.id,
    creature: creature.name,
    controller: creature.controller,
    kinds: creature.kinds_to_offer(cue),
    reached: cue.reached(),
  }
}

// An answer names its action, so one that comes late can't be taken for an answer about another.
fn Scene.cue_offered_to(self, name: Name, id: ActionId, backdrop: Backdrop) -> Cue {
  offer = @offer(backdrop) else fail Refusal.not_offered
  if offer.creature != name or offer.id != id { fail Refusal.not_offered }
  @cue(backdrop) else panic("an offer is about an action")
}

// The innermost action, once every creature here has had its chance to react.
pub fn Scene.unopposed_cue(self, backdrop: Backdrop = Backdrop {}) -> Cue? {
  if @offer(backdrop) is none { @cue(backdrop) } else { none }
}

// The game master may cancel an action at any time, but can't resolve it while its window is open.
pub fn Scene.rule(edit self, ruling: Ruling) -> List<Notice> {
  claim if succeeds { @may_send(result) }
  claim if succeeds { (old @stack.actions).last()?.id == ruling.id }
  claim if succeeds and ruling.verdict is not :cancel { (old @offer()) is none }

  action = @stack.innermost() else fail Refusal.not_innermost
  if action.id != ruling.id { fail Refusal.not_innermost }
  if ruling.verdict is not :cancel and @offer() is not none { fail Refusal.window_open }
  if ruling.verdict is :counter and action.interrupts is none { fail Refusal.not_a_reaction }
  if ruling.verdict is :resolve and not @cue_for(action).steps_left.is_empty() {
    fail Refusal.steps_left
  }

  var events = @stack.settle(ruling)
  if @stack.is_empty() and @walk.take() is some(walk) {
    // Nothing resumes after a walk, so its ending is the last event.
    square = @square_of(walk.walker) else panic("a walker has a square")
    events.insert(events.size - 1, :at(walk.walker, square))
  }

  for_everyone(events)
}

// ## Looking

fn Scene.announced_square(self, creature: Creature) -> Square? {
  if @walk is some(walk) and walk.walker == creature.name { return walk.last_announced }
  creature.square
}

pub fn Scene.describe(self, backdrop: Backdrop = Backdrop {}) -> List<Notice> {
  // A `reached` for the backdrop's walk goes with an offer that this scene can't work out alone.
  claim every notice in result {
    notice.event is not :withdrawn(_, _)
      and (@is_rightly_addressed(notice)
        or (notice.event is :reached(_, _) and backdrop.unopposed is not none))
  }

  claim @hides_progress(result)
  claim every notice in result { @is_described_by(notice.event) }

  round = max(@round, backdrop.round)
  var notices =
    @creatures.flat_map(creature => creature.describe(round, @announced_square(creature)))
  if @turn is some(name) { notices.push(Notice { event: :turn(name, @round) }) }
  for action in @stack.actions {
    invariant @may_send(notices) and @hides_progress(notices)

    notices.push(Notice { event: :pending(action) })
    if @walk is some(walk) and walk.id == action.id {
      notices.push(Notice { event: :path(walk.id, walk.path) })
    }
  }

  if @offer(backdrop) is some(offer) { notices.append(offer.notices()) }
  notices
}
