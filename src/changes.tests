import ./samples { seasonal, small_design, steady, with_gaps }

test "a gap in a window doesn't move its change, and a long one leaves it with none" {
  future = seasonal(2, at => if at < 12 { 2_000 } else { 3_000 })
  expect of(small_design(), [steady(3)], [future]) == [[some(2), some(3)]]
  expect of(small_design(), [with_gaps(steady(3), [5])], [with_gaps(future, [0, 1, 12, 13, 14])])
    == [[some(2), none]]
}
