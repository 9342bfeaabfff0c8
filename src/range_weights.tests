test "a family that lacks only lesser members keeps just its weight, so that a tie stays a tie" {
  weights: List<Weight> = [0.166666667, 0.166666667, 0.166666666, 0.5]
  expect best_present(weights, [1, 1, 1, 2], [true, false, true, true])
    == [0.250000001, 0, 0.249999999, 0.5]
}

test "a copy neither thins its family nor stands in for it" {
  expect best_present([0.4, 0, 0.2, 0.4], [1, 1, 1, 2], [true, false, true, true])
    == [0.4, 0, 0.2, 0.4]
  expect best_present([0.6, 0, 0.4], [1, 1, 2], [false, true, true]) == [0, 0, 0.4]
}

test "rounding takes nobody out of a range" {
  least = Weight.units(1)
  expect best_present([0.999999997, least, least, least], [1, 1, 1, 1], [false, true, true, true])
    == [0, least, least, least]
}

test "the largest weights don't overflow" {
  expect best_present([0.999999999, 0.000000001], [1, 1], [true, false]) == [1, 0]
}
