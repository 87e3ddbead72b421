// What can be asked of a fight.
import ./words { Name, Seat }

// What a creature does. Its player or the game master may ask for these.
pub type Move = end_turn

// What the game master changes about a creature.
pub type Change = assign(Seat)

pub data Entrant { name: Name, score: Int, side: Name }

// All but `play` are for the game master alone.
pub type Command = play(Name, Move) | add(Entrant) | remove(Name) | change(Name, Change) | next_turn
