import ./square { Coordinate }

fn at(x: Coordinate, y: Coordinate) -> Square { Square { x, y } }

test "a step brings X and Y each one closer, where they differ" {
  expect steps_along(at(0, 0), [at(1, 3), at(0, 3)]) == [at(1, 1), at(1, 2), at(1, 3), at(0, 3)]
  expect steps_along(at(999, 999), [at(997, 998)]) == [at(998, 998), at(997, 998)]
}

test "a path may repeat a square, or come back to its start" {
  expect steps_along(at(0, 0), [at(0, 0), at(1, 0), at(1, 0), at(0, 0)]) == [at(1, 0), at(0, 0)]
}

test "a path has from 1 to 100 steps" {
  expect steps_along(at(0, 0), [at(100, 100), at(100, 100)]).size == 100
  expect steps_along(at(0, 0), [at(0, 0), at(0, 0)]) fails :bad_path
  expect steps_along(at(0, 0), [at(50, 0), at(0, 0), at(0, 1)]) fails :bad_path
}
