// The grid that creatures stand on.

pub type Coordinate = Int where 0 <= it <= 999
pub type Distance = Int where 0 <= it <= 999

pub data Square { x: Coordinate, y: Coordinate }

pub fn Square.words(self) -> Text { "{@x} {@y}" }

pub fn Square.distance_to(self, other: Square) -> Distance {
  max((@x - other.x).abs(), (@y - other.y).abs())
}

spec fn one_closer(from: Int, to: Int) -> Int {
  if from < to { from + 1 } else if from > to { from - 1 } else { from }
}

pub fn Square.step_toward(self, goal: Square) -> Square {
  claim result.x == one_closer(@x, goal.x) and result.y == one_closer(@y, goal.y)

  Square { x: @x + (goal.x - @x).sign(), y: @y + (goal.y - @y).sign() }
}
