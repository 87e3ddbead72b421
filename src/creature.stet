// One creature, and what it has used up in the current round. creature_rules.stet has the terms
// that its claims use.
part creature_rules

import ./action { ActionId, Party }
import ./command { Change, Entrant, Move }
import ./cue { Cue }
import ./event { Event, Notice }
import ./refusal { Refusal }
import ./square { Square }
import ./trigger { Reaction, is_in_reach }
import ./words { Name, Seat }

const max_triggers = 16

// An offer that was declined. Its kinds are shared, since each command copies the whole fight.
pub data Pass { id: ActionId, kinds: Frozen<List<Name>> }

pub type Creature {
  pub readonly name: Name,
  pub readonly score: Int,
  pub readonly side: Name,
  pub controller: Seat = :gm,
  pub square: Square? = none,
  pub readonly next_round: Int,                 // The round in which it next takes a turn.
  pub readonly reactions: List<Reaction> = [],  // The game master supplies these, and they last.
  pub readonly readied: Reaction? = none,       // Lasts until it's used, or until the next turn.
  pub readonly reacted_in: Int = 0,             // The last round in which it reacted.
  pub readonly passes: List<Pass> = [],
  // Its traces: what hidden actions have cost it, which its player could notice once it's revealed.
  pub readonly reacted_to_hidden_in: Int? = none,
  pub readonly lost_readied_to_hidden: Bool = false,
}
  // Nothing gives back a turn or a reaction that has been used.
  claim every method {
    @next_round >= old @next_round and @reacted_in >= old @reacted_in
  }

pub fn Creature.new(entrant: Entrant, first_round: Int) -> Creature {
  Creature { name: entrant.name, score: entrant.score, side: entrant.side, next_round: first_round }
}

pub fn Creature.entrant(self) -> Entrant { Entrant { name: @name, score: @score, side: @side } }

pub fn Creature.party(self) -> Party { Party { name: @name, side: @side } }

// Initiative order. Names settle a tie, so two creatures' order never depends on a third.
pub fn Creature.outranks(self, other: Creature) -> Bool {
  @score > other.score or (@score == other.score and @name < other.name)
}

pub fn Creature.is_due_before(self, other: Creature) -> Bool {
  @next_round < other.next_round or (@next_round == other.next_round and @outranks(other))
}

pub fn Creature.obeys(self, seat: Seat) -> Bool { seat is :gm or seat == @controller }

// A creature's triggers and offers are no business of the other players.
pub fn Creature.private_notice(self, event: Event) -> Notice {
  Notice { event, audience: :only(@controller) }
}

pub fn Creature.describe(self, round: Int, announced_square: Square?) -> List<Notice> {
  claim every notice in result {
    if notice.event is :at(name, square) { name == @name and announced_square == square }
  }

  var notices: List<Notice> = [Notice { event: :creature(@entrant(), @controller) }]
  if announced_square is some(square) { notices.push(Notice { event: :at(@name, square) }) }
  for reaction in @reactions { notices.push(@private_notice(:trigger(@name, reaction))) }

  if @readied is some(reaction) { notices.push(@private_notice(:readied(@name, reaction))) }
  if @reacted_in > 0 and not @has_reaction_left(round) {
    notices.push(@private_notice(:spent(@name)))
  }

  notices
}

// Returns the round that the turn belongs to.
pub fn Creature.begin_turn(edit self) -> Int {
  claim result == old @next_round and @next_round == result + 1

  @readied = none
  @lost_readied_to_hidden = false
  @next_round += 1
  @next_round - 1
}

// ## Reactions

pub fn Creature.add_trigger(edit self, reaction: Reaction) {
  if @reactions.has(reaction) { return }
  if @reactions.size >= max_triggers { fail Refusal.too_many_triggers }
  @reactions.push(reaction)
}

pub fn Creature.remove_triggers(edit self, kind: Name) {
  if not @reactions.any(reaction => reaction.kind == kind) { fail Refusal.unknown_trigger }
  @reactions.retain(reaction => reaction.kind != kind)
}

// Returns the ones that it dropped, which may include its readied action.
pub fn Creature.drop_reactions(edit self, should_drop: fn(Reaction) -> Bool) -> List<Reaction> {
  var dropped = @reactions.filter(should_drop)
  @reactions.retain(reaction => not should_drop(reaction))
  if @readied is some(reaction) and should_drop(reaction) {
    dropped.push(reaction)
    @readied = none
  }

  dropped
}

pub fn Creature.ready(edit self, reaction: Reaction) { @readied = reaction }

pub fn Creature.has_reaction_left(self, round: Int) -> Bool { @reacted_in < round }

// The action sets off the reaction's trigger, whether or not the creature may still use it.
fn Creature.trigger_matches(self, reaction: Reaction, cue: Cue) -> Bool {
  claim result
    == (reaction.trigger.watches_for(cue.action.deed, @party())
      and is_in_reach(reaction.trigger.reach, cue, @square))

  reaction.trigger.matches(cue, @party(), @square)
}

// The kind of its readied action, if the action sets that off.
fn Creature.readied_for(self, cue: Cue) -> Name? {
  reaction = try @readied
  if @trigger_matches(reaction, cue) { reaction.kind } else { none }
}

pub fn Creature.has_declined(self, id: ActionId, kind: Name) -> Bool {
  @passes.any(pass => pass.id == id and pass.kinds.has(kind))
}

// The action sets the reaction off, and its kind hasn't been declined.
fn Creature.belongs_in_offer(self, reaction: Reaction, cue: Cue) -> Bool {
  @trigger_matches(reaction, cue) and not @has_declined(cue.action.id, reaction.kind)
}

// The kinds of reaction that an offer would list.
pub fn Creature.kinds_to_offer(self, cue: Cue) -> List<Name> {
  claim every kind: Name { result.has(kind) == @should_offer_kind(cue, kind) }

  var kinds = List<Name>()
  if @readied is some(readied) and @belongs_in_offer(readied, cue) { kinds.push(readied.kind) }
  for reaction in @reactions {
    if @belongs_in_offer(reaction, cue) { kinds.push_unique(reaction.kind) }
  }

  kinds
}

// It has to be asked before the action's window closes, though others may be asked first.
pub fn Creature.needs_offer(self, cue: Cue) -> Bool {
  claim result == @should_get_offer(cue)

  @has_reaction_left(cue.action.round) and not @kinds_to_offer(cue).is_empty()
}

pub fn Creature.react(edit self, cue: Cue, kind: Name) {
  claim succeeds == (old @should_get_offer(cue) and old @should_offer_kind(cue, kind))
  claim if succeeds {
    old @reacted_in < cue.action.round and @reacted_in == cue.action.round
  }

  if not @needs_offer(cue) or not @kinds_to_offer(cue).has(kind) { fail Refusal.not_offered }
  @reacted_in = cue.action.round
  if cue.action.id.is_hidden { @reacted_to_hidden_in = cue.action.round }
  if @readied_for(cue) == kind {
    @readied = none
    if cue.action.id.is_hidden { @lost_readied_to_hidden = true }
  }
}

// Whether it would lack a reaction or a readied action because of a hidden action, if it were
// revealed while the players are in `round`.
pub fn Creature.bears_trace(self, round: Int) -> Bool {
  @lost_readied_to_hidden
    or (@reacted_to_hidden_in is some(spent_in) and spent_in >= max(round, @next_round - 1))
}

// Declines the kinds that it's being offered. It forgets its passes on any action that isn't in
// `unsettled`, as those can't come up again.
pub fn Creature.pass(edit self, cue: Cue, unsettled: [ActionId]) {
  claim every id in unsettled { @shows_pass(old self, cue, id) }

  kinds = Frozen.of(@kinds_to_offer(cue))
  @passes.retain(pass => unsettled.has(pass.id))
  @passes.push(Pass { id: cue.action.id, kinds })
}
