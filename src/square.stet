// The grid that creatures stand on.

pub type Coordinate = Int where 0 <= it <= 999

pub data Square { x: Coordinate, y: Coordinate }

pub fn Square.words(self) -> Text { "{@x} {@y}" }
