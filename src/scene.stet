// A group of creatures and their turns. Each change returns the notices that it causes. One that
// fails may be half done, so its caller has to discard the scene.
import ./command { Change, Move }
import ./creature { Creature }
import ./event { Notice }
import ./refusal { Refusal }
import ./words { Name, Seat }

pub type Scene {
  pub readonly creatures: List<Creature> = [],  // In initiative order.
  pub readonly round: Int = 0,                  // The round of the latest turn.
  pub readonly turn: Name? = none,
}

pub fn Scene.new() -> Scene { Scene {} }

// ## Creatures

pub fn Scene.has(self, name: Name) -> Bool { @creatures.any(creature => creature.name == name) }

fn Scene.position_of(self, name: Name) -> Int {
  @creatures.find_where(creature => creature.name == name) else fail Refusal.unknown_creature
}

pub fn Scene.admit(edit self, take creature: Creature) -> List<Notice> {
  notices: List<Notice> = [Notice { event: :entered(creature.entrant(), creature.controller) }]
  place = @creatures.find_where(other => creature.outranks(other)) else @creatures.size
  @creatures.insert(place, creature)
  notices
}

pub fn Scene.remove(edit self, name: Name) -> List<Notice> {
  at = @position_of(name)
  var notices = if @turn == name { @end_turn(name) } else { [] }
  _ = @creatures.remove(at)
  notices.push(Notice { event: :left(name) })
  notices
}

pub fn Scene.change(edit self, name: Name, change: Change) -> List<Notice> {
  at = @position_of(name)
  edit creature = @creatures[at]
  match change {
    :assign(seat) => {
      creature.controller = seat
      [Notice { event: :assigned(name, seat) }]
    }
  }
}

// ## Turns

// The position of the creature whose turn comes next.
pub fn Scene.next_due(self) -> Int? {
  if @creatures.is_empty() { return none }
  var first = 0
  for at, creature in @creatures {
    if creature.is_due_before(@creatures[first]) { first = at }
  }

  first
}

pub fn Scene.begin_turn(edit self) -> List<Notice> {
  if @turn is not none { fail Refusal.turn_in_progress }
  at = @next_due() else fail Refusal.no_creatures
  edit creature = @creatures[at]
  @round = creature.begin_turn()
  @turn = creature.name
  [Notice { event: :turn(creature.name, @round) }]
}

fn Scene.check_is_free_to_act(self, name: Name) {
  if @turn != name { fail Refusal.not_its_turn }
}

fn Scene.end_turn(edit self, name: Name) -> List<Notice> {
  @turn = none
  [Notice { event: :ended(name) }]
}

// ## Moves

pub fn Scene.play(edit self, seat: Seat, name: Name, move: Move) -> List<Notice> {
  at = @position_of(name)
  if not @creatures[at].obeys(seat) { fail Refusal.not_yours }
  match move {
    :end_turn => {
      @check_is_free_to_act(name)
      @end_turn(name)
    }
  }
}

// ## Looking

pub fn Scene.describe(self) -> List<Notice> {
  var notices = List<Notice>()
  for creature in @creatures {
    notices.push(Notice { event: :creature(creature.entrant(), creature.controller) })
  }

  if @turn is some(name) { notices.push(Notice { event: :turn(name, @round) }) }
  notices
}
