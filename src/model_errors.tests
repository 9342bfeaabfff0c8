import ./design { Years }
import ./samples { seasonal, small_design, steady, with_gaps }

test "a bias, even a seasonal one, isn't an error" {
  biased = seasonal(3, at => 5_000 - 700 * (at % 12))
  expect of(small_design(), [biased], [steady(3)]).all(error => error == some(0))
}

test "errors are measured from the baseline, where both sides have the month" {
  later_baseline = Design { ..small_design(), baseline: Years { first: 2001, last: 2002 } }
  warming = with_gaps(seasonal(3, at => 1_000 * (at / 12)), [1])
  found = of(later_baseline, [warming], [with_gaps(steady(3), [2])])
  expect found[..4] == [some(-1.5), none, none, some(-1.5)]
  expect found[12] == some(-0.5) and found[35] == some(0.5)
}

test "with no baseline year in common, a month's errors are measured from all the years" {
  warming = with_gaps(seasonal(4, at => 1_000 * (at / 12)), [0])
  longer = Design { ..small_design(), test_period: Years { first: 2000, last: 2003 } }
  found = of(longer, [warming], [with_gaps(steady(4), [12])])
  expect [0, 12, 24, 36].map(at => found[at]) == [none, none, some(-0.5), some(0.5)]
}

test "a block's mean skips its gaps, stays in its region and rounds halves up" {
  two = Design { ..small_design(), regions: ["arctic", "sahel"] }
  gaps: Months = List.filled(12, none)
  arctic: Months = [some(-0.001), some(-0.002)] + gaps[2..] + gaps + [some(4)] + gaps[1..]
  sahel: Months = [some(1)] + gaps[1..] + [some(2)] + gaps[1..] + gaps
  replaced = by_block(two, 2, arctic + sahel)
  expect replaced.filter_map(month => month) == [-0.001, -0.001, 4, 1.5, 1.5]
  expect replaced.map(month => month is none) == (arctic + sahel).map(month => month is none)
}

test "a bias is measured as sent, in just the years in which its month has an error" {
  model = with_gaps(seasonal(3, at => 5_000 + 1_000 * (at / 12)), [24, 2, 14])
  observed = with_gaps(steady(3), [1])
  found = biases(small_design(), [model], [observed], of(small_design(), [model], [observed]))

  // Both have March 2002, but the model has no baseline for it.
  expect found[..4] == [some(5.5), some(6.5), none, some(6)] and found.size == 12
}
