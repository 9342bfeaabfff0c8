import ./samples { seasonal, sent, small_design, steady, with_gaps }

fn two_regions() -> Design { Design { ..small_design(), regions: ["arctic", "sahel"] } }

fn arranged(design: Design, test: Series) -> Series { arrange_test(design, sent(design, test)) }

test "regions are put in the design's order, and have to match it" {
  (one, two) = (small_design(), two_regions())
  (arctic, sahel) = (steady(3), seasonal(3, _ => 40_000))
  expect arranged(two, [arctic, sahel]) == [arctic, sahel]
  expect arrange_test(two, sent(one, [arctic])) fails :missing_region(1)
  expect arrange_test(one, sent(two, [arctic, sahel])) fails :unknown_region
  expect arranged(one, [steady(each(0, 2, 4))]) fails :wrong_length(0, 36)
}

test "a test series needs 80% of its months" {
  enough = with_gaps(steady(3), [24, 25, 26, 27, 28, 29, 30])
  expect arranged(small_design(), [enough]) == [enough]
  expect arranged(small_design(), [with_gaps(enough, [31])]) fails :too_sparse(0, 29)
}

test "a design sets how many months a test series needs" {
  (percent, needed) = each((75, 27), (76, 28), (97, 35), (100, 36))
  custom = Design { ..small_design(), min_coverage_percent: percent }
  enough = with_gaps(steady(3), List.filled_by(36 - needed, at => 35 - at))
  expect arranged(custom, [enough]) == [enough]
  expect arranged(custom, [with_gaps(enough, [0])]) fails :too_sparse(0, _)
}

test "each region needs its own 80%" {
  sparse = with_gaps(steady(3), [24, 25, 26, 27, 28, 29, 30, 31])
  expect arranged(two_regions(), [steady(3), sparse]) fails :too_sparse(1, 29)
}

test "a month with no normal doesn't count toward the 80%" {
  no_winter_normals = with_gaps(steady(3), [0, 1, 2, 12, 13, 14])
  expect arranged(small_design(), [no_winter_normals]) fails :too_sparse(0, 29)
}
