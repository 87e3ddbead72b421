// What a creature may react to: an action, and where its actor is now.
import ./action { Action }
import ./square { Square }

pub data Cue {
  action: Action,
  square: Square?,
  is_walk: Bool = false,
  steps_left: List<Square> = [],
}

// The square that the action has got to, if it's a walk.
pub fn Cue.reached(self) -> Square? {
  if @is_walk { @square } else { none }
}

// How the walk will stand after `count` more steps.
pub fn Cue.after(self, count: Int) -> Cue {
  require 1 <= count <= @steps_left.size

  Cue { ..self, square: @steps_left[count - 1], steps_left: @steps_left[count..] }
}
