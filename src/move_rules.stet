// What each move may do to a scene, which `Scene.play` claims. Its own claims have the rules that
// hold for every move.
part of scene

spec fn follows_move(
  before: Scene,
  after: Scene,
  name: Name,
  move: Move,
  backdrop: Backdrop,
  notices: [Notice],
) -> Bool {
  match move {
    :act(_, _) => follows_act(before, after, name, notices)
    :walk(path) => follows_walk(before, after, name, path, notices)
    :ready(reaction) => follows_ready(before, after, name, reaction, notices)
    :end_turn => follows_end(before, after, name, notices)
    :react(id, kind, _) => follows_reaction(before, after, name, id, kind, backdrop, notices)
    :pass(id) | :time_out(id) => follows_pass(before, after, name, id, backdrop, notices)
  }
}

// The game master can always make these, for any creature.
spec fn moves_scene_on(scene: Scene, name: Name, move: Move, backdrop: Backdrop) -> Bool {
  match move {
    :end_turn => scene.has(name) and is_free_to_act(scene, name)
    :pass(id) | :time_out(id) => is_asked(scene, name, id, backdrop)
    else => false
  }
}

// ## On a creature's turn

spec fn is_free_to_act(scene: Scene, name: Name) -> Bool {
  scene.turn == name and scene.stack.actions.is_empty()
}

// The creature's action is the only one that's pending. Its turn goes on, and no creature changes.
spec fn starts_action(before: Scene, after: Scene, name: Name, notices: [Notice]) -> Bool {
  is_free_to_act(before, name)
    and after.turn == before.turn
    and after.creatures == before.creatures
    and after.stack.actions is [action]
    and action.deed.actor.name == name
    and action.round == after.round
    and action.interrupts is none
    and flow_of(notices) == [:declared(action)]
}

spec fn follows_act(before: Scene, after: Scene, name: Name, notices: [Notice]) -> Bool {
  starts_action(before, after, name, notices) and after.walk == before.walk
}

// A walk begins on the walker's square, with all of its path's steps left.
spec fn follows_walk(
  before: Scene,
  after: Scene,
  name: Name,
  path: [Square],
  notices: [Notice],
) -> Bool {
  starts_action(before, after, name, notices)
    and after.walk is some(walk)
    and walk.walker == name
    and walk.path == path
    and after.square_of(name) == walk.last_announced
    and walk.steps_left == route(walk.last_announced, path)
}

spec fn keeps_actions(before: Scene, after: Scene, notices: [Notice]) -> Bool {
  after.stack == before.stack and after.walk == before.walk and flow_of(notices).is_empty()
}

spec fn ends_turn(before: Scene, after: Scene, name: Name, notices: [Notice]) -> Bool {
  is_free_to_act(before, name) and after.turn is none and keeps_actions(before, after, notices)
}

spec fn follows_end(before: Scene, after: Scene, name: Name, notices: [Notice]) -> Bool {
  ends_turn(before, after, name, notices) and after.creatures == before.creatures
}

spec fn follows_ready(
  before: Scene,
  after: Scene,
  name: Name,
  reaction: Reaction,
  notices: [Notice],
) -> Bool {
  ends_turn(before, after, name, notices) and every at, was in before.creatures {
    was.name != name
      or (after.creatures.get(at) is some(now) and now.has_only_readied(was, reaction))
  }
}

// ## In answer to an offer

spec fn is_asked(scene: Scene, name: Name, id: ActionId, backdrop: Backdrop) -> Bool {
  scene.offer(backdrop) is some(offer) and offer.creature == name and offer.id == id
}

spec fn follows_reaction(
  before: Scene,
  after: Scene,
  name: Name,
  id: ActionId,
  kind: Name,
  backdrop: Backdrop,
  notices: [Notice],
) -> Bool {
  cue = before.cue(backdrop) else return false

  // It has to be on offer, and uses up the creature's one reaction for the action's round.
  spends_reaction = is_asked(before, name, id, backdrop) and every at, was in before.creatures {
    was.name != name
      or (was.should_get_offer(cue)
        and was.should_offer_kind(cue, kind)
        and after.creatures.get(at) is some(now)
        and now.shows_reaction(was, id)
        and now.reacted_in == cue.action.round
        and now.passes == was.passes)
  }

  // It goes on top of the pending actions, and suspends the one that it answers.
  interrupts = after.stack.actions.last() is some(action)
    and action.deed.actor.name == name
    and action.interrupts == id
    and action.round == cue.action.round
    and after.stack.actions == before.stack.actions + [action]
    and flow_of(notices) == [:suspended(id), :declared(action)]

  // If that's a walk in this scene, it announces where the walker has got to.
  catches_walker = if before.walk is some(was) and was.id == id {
    after.walk is some(walk)
      and walk == Walk { ..was, last_announced: walk.last_announced }
      and before.square_of(was.walker) == walk.last_announced
  } else {
    after.walk == before.walk
  }

  spends_reaction and interrupts and catches_walker and after.turn == before.turn
}

// A pass or a timeout declines what was on offer, and keeps what was declined for every pending
// action. It changes nothing else, so the creature still has its reaction.
spec fn follows_pass(
  before: Scene,
  after: Scene,
  name: Name,
  id: ActionId,
  backdrop: Backdrop,
  notices: [Notice],
) -> Bool {
  cue = before.cue(backdrop) else return false
  is_asked(before, name, id, backdrop)
    and cue.action.id == id
    and after.turn == before.turn
    and keeps_actions(before, after, notices)
    and every at, was in before.creatures {
      was.name != name
        or (after.creatures.get(at) is some(now)
          and now.has_only_passed(was)
          and (every other in backdrop.unsettled { now.shows_pass(was, cue, other) })
          and every action in before.stack.actions { now.shows_pass(was, cue, action.id) })
    }
}
