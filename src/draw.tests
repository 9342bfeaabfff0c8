// Draws random studies and series for the tests.
import random
import ./design { Amount, Bounds, ChangeLimit, Climate, Correlation, Design, Reading, Years }
import ./monthly { Months }
import ./plain { Entries }
import ./series { Projection, Series }

// Every setting varies. Some models are new, some repeat an earlier one's test period, with or
// without another bias, some are more or less near one, and some share just their bias.
pub fn entries(seed: u64) -> Entries {
  var rng = random.new(seed), models = List<Projection>()
  design = any_design(edit rng)
  code_bases = List.filled_by(3, _ => any_biases(edit rng, design, 6_000))
  for count in 0..1 + rng.below(7) {
    test = match if count == 0 { 0 } else { rng.below(5) } {
      0 | 1 => {
        weather = any_test(edit rng, design)
        with_biases(weather, code_bases[rng.below(3)])
      }
      2 => models[rng.below(count)].test
      3 => {
        biases = any_biases(edit rng, design, 4_000)
        with_biases(models[rng.below(count)].test, biases)
      }
      else => {
        (relative, most) = (rng.below(count), 100 + rng.below(4_000))
        nudged(edit rng, models[relative].test, most)
      }
    }

    models.push(Projection { test, future: any_future(edit rng, design) })
  }

  observed = any_test(edit rng, design)
  Entries { design, observed, models }
}

pub fn any_design(edit rng: random.Rng) -> Design {
  (test_period, future_period) =
    (Years { first: 2000, last: 2004 }, Years { first: 2050, last: 2052 })
  Design {
    title: "Drawn",
    unit: "K",
    regions: ["south", "north", "east"].first_items(1 + rng.below(3)).map(name => Text(name)),
    test_period,
    baseline: any_part(edit rng, test_period, 2),
    future_period,
    windows: List.filled_by(1 + rng.below(3), _ => any_part(edit rng, future_period, 1)),
    half_skill_error: Amount.units(100 + rng.below(5_000)),
    family_correlation: Correlation.units(500 + rng.below(501)),
    min_coverage_percent: 75 + rng.below(26),
    plausible: if rng.below(4) == 0 { none } else { any_bounds(edit rng) },
    climate: if rng.below(2) == 0 { none } else { any_climate(edit rng) },

    // It has room for every change that `entries` draws.
    max_change: if rng.below(2) == 0 {
      none
    } else {
      ChangeLimit.units(50_000 + rng.below(50_000))
    },
  }
}

// With blocks of two years, the last is shorter.
pub fn any_climate(edit rng: random.Rng) -> Climate {
  Climate {
    block_years: 1 + rng.below(2),
    bias_correlation: Correlation.units(500 + rng.below(501)),
  }
}

// They have room for every value that `entries` draws.
fn any_bounds(edit rng: random.Rng) -> Bounds {
  Bounds {
    min: Reading.units(280_000 - rng.below(400_000)),
    max: Reading.units(326_000 + rng.below(10_000)),
  }
}

fn any_part(edit rng: random.Rng, whole: Years, least: Int) -> Years {
  count = least + rng.below(whole.count() - least + 1)
  first = whole.first + rng.below(whole.count() - count + 1)
  Years { first, last: first + count - 1 }
}

pub fn any_test(edit rng: random.Rng, design: Design) -> Series {
  whole = any_whole_test(edit rng, design)
  thinned(edit rng, design, whole)
}

// It has no gaps.
pub fn any_whole_test(edit rng: random.Rng, design: Design) -> Series {
  design.regions.map(_ => noise(edit rng, design.test_period))
}

// Gives each region gaps, but not so many that the series would be refused.
pub fn thinned(edit rng: random.Rng, design: Design, test: Series) -> Series {
  test.map(whole => {
    var months = copy whole
    for _ in 0..rng.below(16) {
      var thinner = copy months
      thinner[rng.below(months.size)] = none
      if plain.covers_test_period(design, thinner) { months = thinner }
    }

    months
  })
}

// Fills just enough gaps for a submission to be accepted. Drawn baselines are otherwise left as
// thin as those that an earlier version stored, since they still have to be weighed.
pub fn sealable(design: Design, take test: Series) -> Series {
  for edit months in test {
    for at in plain.baseline_positions(design) {
      if plain.covers_baseline(design, months) { break }
      if months[at] is none { months[at] = typical(at) }
    }

    for at in plain.baseline_positions(design) {
      if months[at] is none and not plain.covers_month(design, months, at % 12) {
        months[at] = typical(at)
      }
    }

    last = months.size - 1
    if plain.ends_early(months) { months[last] = typical(last) }
  }

  test
}

fn typical(at: Int) -> Amount { Amount.units(282_000 + 900 * (at % 12)) }

pub fn sealable_entries(seed: u64) -> Entries {
  var drawn = entries(seed)
  for edit model in drawn.models { model.test = sealable(drawn.design, model.test) }
  drawn
}

pub fn any_future(edit rng: random.Rng, design: Design) -> Series {
  design.regions.map(_ => {
    var months = noise(edit rng, design.future_period)
    for _ in 0..rng.below(10) { months[rng.below(months.size)] = none }
    months
  })
}

fn noise(edit rng: random.Rng, period: Years) -> Months {
  List.filled_by(
    period.months(),
    at => some(Amount.units(280_000 + 900 * (at % 12) + rng.below(4_000))),
  )
}

// One for each region and calendar month.
fn any_biases(edit rng: random.Rng, design: Design, most: Int) -> List<List<Amount>> {
  design.regions.map(_ => List.filled_by(12, _ => Amount.units(rng.below(most))))
}

fn with_biases(test: Series, biases: [List<Amount>]) -> Series {
  List.filled_by(test.size, region => List.filled_by(test[region].size, at => {
    test[region][at].map(value => value + biases[region][at % 12])
  }))
}

pub fn nudged(edit rng: random.Rng, test: Series, most: Int) -> Series {
  test.map(months => months.map(month => month.map(value => value + Amount.units(rng.below(most)))))
}

// Makes up to three changes, of which some are allowed.
pub fn spoiled(edit rng: random.Rng, design: Design, take series: Series) -> Series {
  bounds = design.plausible else Bounds { min: 0, max: 1 }
  (low, high) = (bounds.min.units, bounds.max.units)
  values = [low, high, low - 1, high + 1, -999_000, 0].map(units => Amount.units(units))
  for _ in 0..rng.below(4) {
    edit months = series[rng.below(series.size)]
    at = rng.below(months.size)
    match rng.below(15) {
      0 => months.truncate(months.size - 1)
      12 => for gap in months.size - 11 - rng.below(3)..months.size { months[gap] = none }
      13 | 14 => for gap in at % 12..months.size by 12 {
        if rng.below(2) == 0 { months[gap] = none }
      }
      1..=4 => for gap in at..months.size.clamp(at, at + 1 + rng.below(10)) { months[gap] = none }
      else => months[at] = values[rng.below(values.size)]
    }
  }

  series
}
