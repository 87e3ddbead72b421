// The grid that creatures stand on.

pub type Coordinate = Int where 0 <= it <= 999
pub type Distance = Int where 0 <= it <= 999

pub data Square { x: Coordinate, y: Coordinate }

pub fn Square.words(self) -> Text { "{@x} {@y}" }

pub fn Square.distance_to(self, other: Square) -> Distance {
  max((@x - other.x).abs(), (@y - other.y).abs())
}

pub fn Square.step_toward(self, goal: Square) -> Square {
  Square { x: @x + (goal.x - @x).sign(), y: @y + (goal.y - @y).sign() }
}
