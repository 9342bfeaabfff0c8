// Sample data that the tests share.
import ./design { Amount, Design, Years }
import ./families { Model }
import ./monthly { Months }

// One region, with three years to test on, of which two are the baseline, and two future years.
pub fn small_design() -> Design {
  Design {
    title: "Arctic warming",
    unit: "K",
    regions: ["arctic"],
    test_period: Years { first: 2000, last: 2002 },
    baseline: Years { first: 2000, last: 2001 },
    future_period: Years { first: 2050, last: 2051 },
    windows: [Years { first: 2050, last: 2050 }, Years { first: 2051, last: 2051 }],
    half_skill_error: 1,
  }
}

// Far from zero and strongly seasonal, so that a gap that's read as zero or left in a season shows.
pub fn climate(years: Int, anomaly: fn(Int) -> Int) -> Months {
  List.filled_by(12 * years, at => some(Amount.units(260_000 + 3_000 * (at % 12) + anomaly(at))))
}

pub fn with_gaps(months: Months, gaps: [Int]) -> Months {
  List.filled_by(months.size, at => if gaps.has(at) { none } else { months[at] })
}

// A model whose errors and biases are given in whole units.
pub fn errors_of(errors: [Int?], biases: [Int?] = []) -> Model {
  Model { errors: Frozen.of(amounts(errors)), biases: amounts(biases) }
}

fn amounts(values: [Int?]) -> Months {
  values.map(value => value.map(whole => Amount.units(1000 * whole)))
}
