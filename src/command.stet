// What can be asked of a fight.
import ./action { ActionId }
import ./square { Square }
import ./trigger { Reaction }
import ./walk { StepCount }
import ./words { Name, Seat }

// What a creature does. Its player or the game master may ask for these.
pub type Move =
  | act(kind: Name, target: Name?)
  | walk(path: List<Square>)
  | ready(Reaction)
  | end_turn
  | react(ActionId, kind: Name, target: Name?)
  | pass(ActionId)
  | time_out(ActionId)  // The server passes for a player who hasn't answered.

// What the game master changes about a creature.
pub type Change = assign(Seat) | add_trigger(Reaction) | remove_triggers(kind: Name) | place(Square)

pub data Entrant { name: Name, score: Int, side: Name }

// `counter` resolves a reaction, and cancels the action that it interrupted.
pub type Verdict = resolve | cancel | counter

// The outcome is the game master's own words, and may be empty.
pub data Ruling { id: ActionId, verdict: Verdict, outcome: Text = "" }

// All but `play` are for the game master alone.
pub type Command =
  | play(Name, Move)
  | add(Entrant)
  | add_hidden(Entrant)
  | remove(Name)
  | hide(Name)
  | reveal(Name, is_forced: Bool)  // A forced one goes ahead even if it gives a secret away.
  | change(Name, Change)
  | next_turn
  | advance(ActionId, limit: StepCount)
  | rule(Ruling)

pub fn Command.answers_offer(self) -> Bool {
  self is :play(_, :react(_, _, _) | :pass(_) | :time_out(_))
}

// The creature that the command sends to a square, and that square.
pub fn Command.destination(self) -> (Name, Square)? {
  match self {
    :play(name, :walk(path)) => (name, try path.last())
    :change(name, :place(square)) => (name, square)
    else => none
  }
}
