type Small = Amount where -1_000_000 <= it <= 1_000_000

fn widened(months: [Small?]) -> Months {
  months.map(month => month.map(value => Amount.units(value.units)))
}

test "a mean leaves out missing months, and counts a real zero" {
  expect mean([10, none, 20], 2) == some(15)
  expect mean([10, 0, 20], 2) == some(10)
  expect mean([10, none, none], 2) is none
  expect mean([], 1) is none
}

test "a mean lies among the months that are given" (months: List<Small?>) {
  given = widened(months).filter_map(month => month)
  average = mean(widened(months), 1)
  expect (average is none) == given.is_empty()
  if average is some(value) {
    expect given.any(other => other <= value) and given.any(other => other >= value)
  }
}

test "a constant moves a mean by just that much" (months: List<Small?>, offset: Small) {
  moved = widened(months).map(month => month.map(value => value + offset))
  expect mean(moved, 1) == mean(widened(months), 1).map(value => value + offset)
}

test "a calendar month needs half of the baseline's years to have a normal" {
  var baseline: Months = List.filled_by(36, at => some(Amount.units(1000 * at)))
  baseline[1] = none
  baseline[2] = none
  baseline[14] = none
  expect normals(baseline)[..4] == [some(12), some(19), none, some(15)]
}
