// Sample data that the tests share.
import json
import ./design { Amount, BlockYears, Bounds, Climate, Design, Years }
import ./families { Model }
import ./monthly { Months }
import ./series { Projection, Sent, Series }

// One region, with three years to test on, of which two are the baseline, and two future years.
pub fn small_design() -> Design {
  Design {
    title: "Arctic warming",
    unit: "K",
    regions: ["arctic"],
    test_period: Years { first: 2000, last: 2002 },
    baseline: Years { first: 2000, last: 2001 },
    future_period: Years { first: 2050, last: 2051 },
    windows: [Years { first: 2050, last: 2050 }, Years { first: 2051, last: 2051 }],
    half_skill_error: 1,
  }
}

// Monthly values that are far from zero and strongly seasonal, so that a gap that's read as zero or
// left in a season shows. `anomaly` gives the thousandths to add to each month.
pub fn seasonal(years: Int, anomaly: fn(Int) -> Int) -> Months {
  List.filled_by(12 * years, at => some(Amount.units(260_000 + 3_000 * (at % 12) + anomaly(at))))
}

pub fn steady(years: Int) -> Months { seasonal(years, _ => 0) }

pub fn with_gaps(months: Months, gaps: [Int]) -> Months {
  List.filled_by(months.size, at => if gaps.has(at) { none } else { months[at] })
}

pub fn one_region(test: Months, future: Months) -> Projection {
  Projection { test: [test], future: [future] }
}

// Right in the baseline, and then off by `size`, with a sign that flips every `run` months.
pub fn wobbling(run: Int, size: Int) -> Months {
  seasonal(3, at => if at < 24 { 0 } else { 1_000 * size * (1 - 2 * (at / run % 2)) })
}

// It fits `small_design`. Those with different runs of 1, 2 or 6 months are unrelated, and are
// equally good against steady observations.
pub fn wobbler(run: Int, warming: Int) -> Projection {
  one_region(wobbling(run, 3), seasonal(2, _ => 1_000 * warming))
}

// The baseline takes out a bias, so two worlds that differ only in that have the same results.
pub fn biased(years: Int, bias: Int) -> Months { seasonal(years, at => 1_000 * bias + 10 * at) }

// Each year has one value in all of its months.
pub fn yearly(values: [Amount]) -> Months { values.flat_map(value => List.filled(12, some(value))) }

pub fn with_value(take months: Months, at: Int, value: Amount?) -> Months {
  months[at] = value
  months
}

// Twelve 0s, and then `high` and `low` by turns.
pub fn zigzag(high: Amount, low: Amount) -> Months {
  yearly([0]) + List.filled_by(12, at => some(if at % 2 == 0 { high } else { low }))
}

// README.md's first study, with its observations and its models A and B.
pub fn readme_design() -> Design {
  Design {
    ..small_design(),
    test_period: Years { first: 2000, last: 2001 },
    future_period: Years { first: 2050, last: 2050 },
    windows: [Years { first: 2050, last: 2050 }],
    plausible: Bounds { min: -50, max: 50 },
    max_change: 20,
  }
}

pub fn readme_observed() -> Series { [yearly([0, 1])] }
pub fn readme_a() -> Projection { one_region(zigzag(2, 0), with_gaps(yearly([3]), [11])) }
pub fn readme_b() -> Projection { one_region(yearly([0, 3]), yearly([6])) }

pub fn with_climate(design: Design, block_years: BlockYears) -> Design {
  Design { ..design, climate: Climate { block_years } }
}

// The regions come in the opposite of the design's order, so that it shows if their order is used.
pub fn by_region(design: Design, series: Series) -> Map<Text, Months> {
  var regions = Map<Text, Months>()
  for at, name in reverse design.regions { regions[name] = series[at] }
  regions
}

// What a route would read from a request that has this series.
pub fn sent(design: Design, series: Series) -> Sent {
  json.decode<Sent>(json.encode(by_region(design, series)))
}

// A model whose errors and biases are given in whole units.
pub fn errors_of(errors: [Int?], biases: [Int?] = []) -> Model {
  Model { errors: Frozen.of(amounts(errors)), biases: amounts(biases) }
}

fn amounts(values: [Int?]) -> Months {
  values.map(value => value.map(whole => Amount.units(1000 * whole)))
}
