// What a creature may react to: an action, and where its actor is now.
import ./action { Action }
import ./square { Square }

pub data Cue { action: Action, square: Square? }
