// Every check that can refuse a series, each beside its spec. intake.stet runs them, and words the
// refusals.
part proofs/screening

import ./changes
import ./design { Amount, Design, Years }
import ./monthly
import ./series { Sent, Series }

// `region` and `window` are positions in the design's lists, and January is `month` 1.
pub type Misfit =
  | unknown_region
  | missing_region(region: Int)
  | wrong_length(region: Int, months: Int)
  | too_sparse(region: Int, needed: Int)
  | implausible(region: Int, year: Int, month: Int)
  | sparse_baseline(region: Int, needed: Int)
  | ends_early(region: Int)
  | sparse_month(region: Int, month: Int)
  | implausible_change(region: Int, window: Int)

// Fails unless every region is there, with a value or a null for every month of the period.
pub fn arrange(design: Design, period: Years, sent: Sent) -> Series {
  claim if succeeds {
    series.holds(design, result, sent) and series.fits(design, period, result)
  }

  if sent.any((name, _) => not design.regions.any(known => known == name)) {
    fail Misfit.unknown_region
  }

  var arranged = Series()
  for region, name in design.regions {
    readings = sent.get(name) else fail Misfit.missing_region(region)
    if readings.size != period.months() { fail Misfit.wrong_length(region, period.months()) }
    arranged.push(readings.map(reading => reading.map(value => Amount.units(value.units))))
  }

  arranged
}

// Like `arrange`, and also fails if a region has too few months left once it's on the baseline.
pub fn arrange_test(design: Design, sent: Sent) -> Series {
  claim if succeeds {
    series.holds(design, result, sent) and series.fits(design, design.test_period, result)
  }

  arranged = arrange(design, design.test_period, sent)
  needed = series.months_needed(design, design.test_period)
  for region, months in arranged {
    usable =
      monthly.anomalies(months, series.normals(design, months)).count(month => month is not none)
    if usable < needed { fail Misfit.too_sparse(region, needed) }
  }

  arranged
}

// Fails with the earliest month that's out of bounds, in the first region that has one.
pub fn check_plausible(design: Design, period: Years, values: Series) {
  claim succeeds == is_plausible(design, values)

  bounds = design.plausible else return
  for region, months in values {
    at = months.find_where(month => month is some(value) and not bounds.has(value)) else continue
    fail Misfit.implausible(region, period.first + at / 12, 1 + at % 12)
  }
}

// No value is outside the design's bounds, if it has any.
pub spec fn is_plausible(design: Design, values: Series) -> Bool {
  every months in values {
    every month in months {
      if design.plausible is some(bounds) and month is some(value) {
        bounds.min.units <= value.units <= bounds.max.units
      }
    }
  }
}

// A change is measured from the baseline months that its model has, so gaps there move it.
pub fn check_baseline(design: Design, test: Series) {
  claim succeeds == covers_baseline(design, test)

  needed = series.months_needed(design, design.baseline)
  for region, months in test {
    baseline = series.within(months, design.test_period, design.baseline)
    if baseline.filter_map(month => month).size < needed {
      fail Misfit.sparse_baseline(region, needed)
    }
  }
}

// In each region, at least the design's percentage of the baseline's months are given.
pub spec fn covers_baseline(design: Design, test: Series) -> Bool {
  start = 12 * (design.baseline.first - design.test_period.first)
  end = 12 * (design.baseline.last + 1 - design.test_period.first)
  every months in test {
    0 <= start <= end <= months.size
      and 100 * monthly.given(months[start..end]).size
        >= design.min_coverage_percent * (end - start)
  }
}

// A model isn't scored on the months that it lacks, and one that drifts is at its worst at the end.
pub fn check_last_year(test: Series) {
  claim succeeds == reaches_last_year(test)

  for region, months in test {
    if months.last_items(12).all(month => month is none) { fail Misfit.ends_early(region) }
  }
}

// Each region has a value in one of its last twelve months.
pub spec fn reaches_last_year(test: Series) -> Bool {
  every months in test {
    any at in 0..months.size { at >= months.size - 12 and months[at] is not none }
  }
}

// A calendar month with no normal would drop out of the future too, and so out of every change.
pub fn check_each_month(design: Design, test: Series) {
  require test.all(months => months.size == design.test_period.months())
  claim succeeds == covers_each_month(design, test)

  for region, months in test {
    usual = series.normals(design, months)
    for month in 0..12 {
      if usual[month] is none { fail Misfit.sparse_month(region, month + 1) }
    }
  }
}

// In each region, each calendar month is given in at least half of the baseline's years.
pub spec fn covers_each_month(design: Design, test: Series) -> Bool {
  start = 12 * (design.baseline.first - design.test_period.first)
  end = 12 * (design.baseline.last + 1 - design.test_period.first)
  every months in test {
    0 <= start <= end <= months.size and every month in 0..12 {
      2 * monthly.given(monthly.in_each_year(months[start..end], month)).size
        >= design.baseline.count()
    }
  }
}

// Bounds can't tell that a future is on another scale than its test series, but its changes can.
pub fn check_changes(design: Design, test: Series, future: Series) {
  claim succeeds == changes_are_plausible(design, test, future)

  limit = design.max_change else return
  for region, by_window in changes.of(design, test, future) {
    window =
      by_window.find_where(change => change is some(value) and value.abs() > limit) else continue
    fail Misfit.implausible_change(region, window)
  }
}

// No change is further from 0 than the design's `max_change`, if it has one.
pub spec fn changes_are_plausible(design: Design, test: Series, future: Series) -> Bool {
  limit = design.max_change else return true
  changes.of(design, test, future) returns _
    and every by_window in changes.of(design, test, future) {
      every change in by_window {
        if change is some(value) { -limit.units <= value.units <= limit.units }
      }
    }
}
