// A move along a path, which the game master advances and reactions can stop halfway.
import ./action { ActionId }
import ./refusal { Refusal }
import ./square { Square }
import ./words { Name }

pub const max_steps = 100

pub type StepCount = Int where 1 <= it <= max_steps

pub data Walk {
  id: ActionId,
  walker: Name,
  path: List<Square>,  // The squares that were given.
  steps_left: List<Square>,
  // `look` shows this and not the walker's square, since a stop may be for a private offer.
  last_announced: Square,
}

// The square that each step lands on, for a walker that heads for each of the path's in turn.
pub fn steps_along(start: Square, path: [Square]) -> List<Square> {
  var steps = List<Square>(), here = start
  for goal in path {
    while here != goal {
      if steps.size == max_steps { fail Refusal.bad_path }
      here = here.step_toward(goal)
      steps.push(here)
    }
  }

  if steps.is_empty() { fail Refusal.bad_path }
  steps
}
