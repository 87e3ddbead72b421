// A move along a path, which the game master advances and reactions can stop halfway.
import ./action { ActionId }
import ./refusal { Refusal }
import ./square { Square }
import ./words { Name }

pub const max_steps = 100

pub type StepCount = Int where 1 <= it <= max_steps

pub data Walk {
  id: ActionId,
  walker: Name,
  path: List<Square>,  // The squares that were given.
  steps_left: List<Square>,
  // `look` shows this and not the walker's square, since a stop may be for a private offer.
  last_announced: Square,
}

spec fn leg(from: Square, to: Square) -> [Square] {
  decreases from.distance_to(to)

  if from == to { [] } else { [from.step_toward(to)] + leg(from.step_toward(to), to) }
}

// The steps from the start to the path's first square, then to its second, and so on.
pub spec fn route(start: Square, path: [Square]) -> [Square] {
  goal = path.last() else return []
  earlier = path[..path.size - 1]
  route(start, earlier) + leg(earlier.last() else start, goal)
}

// Each step lands on a square next to the last.
spec fn never_jumps(start: Square, steps: [Square]) -> Bool {
  every at, step in steps {
    step.distance_to(if at == 0 { start } else { steps[at - 1] }) == 1
  }
}

// The square that each step lands on, for a walker that heads for each of the path's in turn.
pub fn steps_along(start: Square, path: [Square]) -> List<Square> {
  claim if succeeds { result == route(start, path) and 1 <= result.size <= 100 }
  claim if succeeds { never_jumps(start, result) and result.last() == path.last() }

  var steps = List<Square>(), here = start
  for at, goal in path {
    invariant steps == route(start, path[..at]) and here == (path[..at].last() else start)
    invariant never_jumps(start, steps) and here == (steps.last() else start)

    while here != goal {
      invariant steps + leg(here, goal) == route(start, path[..at + 1])
      invariant never_jumps(start, steps) and here == (steps.last() else start)

      if steps.size == max_steps { fail Refusal.bad_path }
      here = here.step_toward(goal)
      steps.push(here)
    }
  }

  if steps.is_empty() { fail Refusal.bad_path }
  steps
}
