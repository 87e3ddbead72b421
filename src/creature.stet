// One creature, and what it has used up in the current round.
import ./action { Party }
import ./command { Entrant }
import ./event { Event, Notice }
import ./refusal { Refusal }
import ./trigger { Reaction }
import ./words { Name, Seat }

const max_triggers = 16

pub type Creature {
  pub readonly name: Name,
  pub readonly score: Int,
  pub readonly side: Name,
  pub controller: Seat = :gm,
  pub readonly next_round: Int,                 // The round in which it next takes a turn.
  pub readonly reactions: List<Reaction> = [],  // The game master supplies these, and they last.
}

pub fn Creature.new(entrant: Entrant, first_round: Int) -> Creature {
  Creature { name: entrant.name, score: entrant.score, side: entrant.side, next_round: first_round }
}

pub fn Creature.entrant(self) -> Entrant { Entrant { name: @name, score: @score, side: @side } }

pub fn Creature.party(self) -> Party { Party { name: @name, side: @side } }

// Initiative order. Names settle a tie, so two creatures' order never depends on a third.
pub fn Creature.outranks(self, other: Creature) -> Bool {
  @score > other.score or (@score == other.score and @name < other.name)
}

pub fn Creature.is_due_before(self, other: Creature) -> Bool {
  @next_round < other.next_round or (@next_round == other.next_round and @outranks(other))
}

pub fn Creature.obeys(self, seat: Seat) -> Bool { seat is :gm or seat == @controller }

// A creature's triggers and offers are no business of the other players.
pub fn Creature.private_notice(self, event: Event) -> Notice {
  Notice { event, audience: :only(@controller) }
}

pub fn Creature.describe(self) -> List<Notice> {
  var notices: List<Notice> = [Notice { event: :creature(@entrant(), @controller) }]
  for reaction in @reactions { notices.push(@private_notice(:trigger(@name, reaction))) }

  notices
}

// Returns the round that the turn belongs to.
pub fn Creature.begin_turn(edit self) -> Int {
  @next_round += 1
  @next_round - 1
}

// ## Reactions

pub fn Creature.add_trigger(edit self, reaction: Reaction) {
  if @reactions.has(reaction) { return }
  if @reactions.size >= max_triggers { fail Refusal.too_many_triggers }
  @reactions.push(reaction)
}

pub fn Creature.remove_triggers(edit self, kind: Name) {
  if not @reactions.any(reaction => reaction.kind == kind) { fail Refusal.unknown_trigger }
  @reactions.retain(reaction => reaction.kind != kind)
}
