// How a model differs from the observations: its monthly errors, and its biases.
//
// Errors are measured on a common baseline, by taking out an offset for each calendar month. A bias
// is measured from the values as they were sent.
part proofs/model_errors

import ./design { Amount, BlockYears, Design }
import ./monthly { Months, Normals }
import ./series { Series }

// How a model differs from the observations on a common baseline, for one region after another.
pub fn of(design: Design, test: Series, observed: Series) -> Months {
  spec months = design.test_period.months()
  claim if series.fits(design, design.test_period, test)
      and series.fits(design, design.test_period, observed) {
    result.size == test.size * months and every region in 0..test.size {
      apart = differences(design, test[region], observed[region])
      every at in 0..months {
        result[region * months + at]?.units == anomaly(apart, offsets(design, apart), at)
      }
    }
  }

  on_common_baseline(
    design,
    List.filled_by(test.size, region => differences(design, test[region], observed[region])),
  )
}

// How one region's anomalies differ from the observed ones.
fn differences(design: Design, test: [Amount?], observed: [Amount?]) -> Months {
  claim result.size == test.size and every at in 0..test.size {
    result[at]?.units == difference(
      anomaly(test, series.normals(design, test), at),
      anomaly(observed, series.normals(design, observed), at),
    )
  }

  monthly.minus(
    monthly.anomalies(test, series.normals(design, test)),
    monthly.anomalies(observed, series.normals(design, observed)),
  )
}

// What a model's `errors` would be if it also lacked the months that another's do.
pub fn with_gaps_of(design: Design, errors: [Amount?], other: [Amount?]) -> Months {
  spec months = design.test_period.months()
  require errors.size == other.size == design.regions.size * design.test_period.months()
  claim result.size == errors.size and every region in 0..design.regions.size {
    kept = in_common(design, errors, other, region)
    every at in 0..months {
      result[region * months + at]?.units == anomaly(kept, offsets(design, kept), at)
    }
  }

  on_common_baseline(
    design,
    List.filled_by(design.regions.size, region => in_common(design, errors, other, region)),
  )
}

// One region's errors, in the months that `other` has too.
fn in_common(design: Design, errors: [Amount?], other: [Amount?], region: Int) -> Months {
  spec start = region * design.test_period.months()
  claim result.size == design.test_period.months() and every at, error in result {
    error == if other[start + at] is none { none } else { errors[start + at] }
  }

  (own, others) = (of_region(design, errors, region), of_region(design, other, region))
  List.filled_by(own.size, at => if others[at] is none { none } else { own[at] })
}

// Two series with different gaps get their normals from different years, so they'd seem to differ
// even where they agree. This gives their differences as if both normals came from the same years.
fn on_common_baseline(design: Design, apart: Series) -> Months {
  spec months = design.test_period.months()
  claim if series.fits(design, design.test_period, apart) {
    result.size == apart.size * months and every region in 0..apart.size {
      every at in 0..months {
        result[region * months + at]?.units
          == anomaly(apart[region], offsets(design, apart[region]), at)
      }
    }
  }

  apart.flat_map(region => monthly.anomalies(region, offsets(design, region)))
}

// What `on_common_baseline` takes out of one region's errors.
fn offsets(design: Design, errors: [Amount?]) -> Normals {
  spec start = 12 * (design.baseline.first - design.test_period.first)
  spec end = 12 * (design.baseline.last + 1 - design.test_period.first)
  claim result == monthly.offsets(errors, errors[start..end])

  monthly.offsets(errors, series.within(errors, design.test_period, design.baseline))
}

// Replaces each of a model's `errors` by the mean of those in its region and block of years.
pub fn by_block(design: Design, block_years: BlockYears, errors: [Amount?]) -> Months {
  spec months = design.test_period.months()
  require errors.size == design.regions.size * design.test_period.months()
  claim result.size == errors.size and every region in 0..design.regions.size {
    means = monthly.by_block(of_region(design, errors, region), 12 * block_years)
    every at in 0..months { result[region * months + at] == means[at] }
  }

  claim every at, error in errors { (result[at] is none) == (error is none) }

  regions = List.filled_by(design.regions.size, region => {
    monthly.by_block(of_region(design, errors, region), 12 * block_years)
  })

  replaced = joined(regions, design.test_period.months())
  prove every at in 0..errors.size {
    0 <= at / months < regions.size
      and at == at / months * months + at % months
      and replaced[at] == regions[at / months][at % months]
      and errors[at] == of_region(design, errors, at / months)[at % months]
  }

  replaced
}

// How far a model's values are from the observations before any baseline is taken out, for each
// region and then each calendar month. It counts just the months that have one of its `errors`.
pub fn biases(design: Design, test: Series, observed: Series, errors: [Amount?]) -> Months {
  claim result.size == 12 * test.size and every region in 0..test.size {
    apart = raw_differences(test[region], observed[region], of_region(design, errors, region))
    every month in 0..12 {
      result[12 * region + month] == monthly.by_calendar_month(apart)[month]
    }
  }

  regions = List.filled_by(test.size, region => {
    apart = raw_differences(test[region], observed[region], of_region(design, errors, region))
    monthly.by_calendar_month(apart)
  })

  joined(regions, 12)
}

fn raw_differences(test: [Amount?], observed: [Amount?], errors: [Amount?]) -> Months {
  claim result.size == test.size and every at in 0..test.size {
    result[at]?.units
      == if errors[at] is none { none } else { difference(test[at]?.units, observed[at]?.units) }
  }

  apart = monthly.minus(test, observed)
  List.filled_by(test.size, at => if errors[at] is none { none } else { apart[at] })
}

// The part of `errors` that is one region's.
fn of_region(design: Design, errors: [Amount?], region: Int) -> [Amount?] {
  claim result.size == design.test_period.months()
    and every at, error in result { error == errors[region * design.test_period.months() + at] }

  months = design.test_period.months()
  errors[region * months..(region + 1) * months]
}

// One region after another.
fn joined(regions: Series, length: Int) -> Months {
  require regions.all(region => region.size == length)
  claim result.size == regions.size * length and every region in 0..regions.size {
    every at in 0..length { result[region * length + at] == regions[region][at] }
  }

  regions.flat_map(region => region)
}

spec fn anomaly(months: [Amount?], usual: Normals, at: Int) -> Int? {
  require 0 <= at < months.size

  difference(months[at]?.units, usual[at % 12]?.units)
}

spec fn difference(left: Int?, right: Int?) -> Int? { (try left) - (try right) }
