// What a creature is watching for, and what it would do about it.
import ./action { Deed, Party }
import ./cue { Cue }
import ./square { Distance, Square }
import ./words { Name }

// An ally is another creature on the watcher's side, and an enemy is one on any other side.
pub type Who = anyone | ally | enemy | named(Name)

// How near to the watcher the actor has to be. To be leaving, it has to be about to step further
// off.
pub type Reach = anywhere | within(Distance) | leaving(Distance)

// With no `kind`, any kind of action matches.
pub data Trigger { actor: Who, kind: Name?, target: Who, reach: Reach }

pub data Reaction { kind: Name, trigger: Trigger }

fn Who.includes(self, party: Party, watcher: Party) -> Bool {
  match self {
    :anyone => true
    :ally => party.side == watcher.side and party.name != watcher.name
    :enemy => party.side != watcher.side
    :named(name) => party.name == name
  }
}

spec fn describes(who: Who, party: Party?, watcher: Party) -> Bool {
  other = party else return who is :anyone
  who is :anyone
    or who == :named(other.name)
    or (who is :enemy and other.side != watcher.side)
    or (who is :ally and other.side == watcher.side and other != watcher)
}

pub fn Trigger.watches_for(self, deed: Deed, watcher: Party) -> Bool {
  claim result
    == (deed.actor.name != watcher.name
      and describes(@actor, deed.actor, watcher)
      and (@kind is none or @kind == deed.kind)
      and describes(@target, deed.target, watcher))

  if deed.actor.name == watcher.name or not @actor.includes(deed.actor, watcher) { return false }
  if @kind is some(kind) and kind != deed.kind { return false }
  target = deed.target else return @target is :anyone
  @target.includes(target, watcher)
}

spec fn is_near(a: Square, b: Square, distance: Int) -> Bool {
  a.x - distance <= b.x <= a.x + distance and a.y - distance <= b.y <= a.y + distance
}

pub spec fn is_in_reach(reach: Reach, cue: Cue, watcher_square: Square?) -> Bool {
  :within(distance) | :leaving(distance) = reach else return true
  watcher_square is some(post)
    and cue.square is some(here)
    and is_near(post, here, distance)
    and (reach is :within(_)
      or (cue.steps_left is [next, ..] and not is_near(post, next, distance)))
}

fn are_within(distance: Distance, a: Square?, b: Square?) -> Bool {
  a is some(from) and b is some(to) and from.distance_to(to) <= distance
}

fn Reach.covers(self, cue: Cue, watcher_square: Square?) -> Bool {
  claim result == is_in_reach(self, cue, watcher_square)

  match self {
    :anywhere => true
    :within(distance) => are_within(distance, watcher_square, cue.square)
    :leaving(distance) => are_within(distance, watcher_square, cue.square)
      and cue.steps_left.first() is some(next)
      and not are_within(distance, watcher_square, next)
  }
}

pub fn Trigger.matches(self, cue: Cue, watcher: Party, watcher_square: Square?) -> Bool {
  @reach.covers(cue, watcher_square) and @watches_for(cue.action.deed, watcher)
}

// The creatures that it mentions by name.
pub fn Trigger.names(self) -> List<Name> {
  claim every name: Name {
    result.has(name) == (@actor == :named(name) or @target == :named(name))
  }

  var names = List<Name>()
  if @actor is :named(name) { names.push(name) }
  if @target is :named(name) { names.push(name) }
  names
}

fn Who.word(self) -> Text {
  match self {
    :anyone => "any"
    :ally => "ally"
    :enemy => "enemy"
    :named(name) => name
  }
}

// The words that a client would write it in.
pub fn Reaction.words(self) -> Text {
  var text = "{@kind} when {@trigger.actor.word()} {@trigger.kind else "any"}"
  if @trigger.target is not :anyone { text.add(" {@trigger.target.word()}") }
  match @trigger.reach {
    :anywhere => {}
    :within(distance) => text.add(" within {distance}")
    :leaving(distance) => text.add(" leaving {distance}")
  }

  text
}
