// Random studies, and a plain version of README.md's method in floats to compare their results
// with. It calls none of the code that it checks.
import random
import ./design { Amount, Bounds, ChangeLimit, Climate, Correlation, Design, Reading, Years }
import ./families { Coefficient }
import ./monthly { Months }
import ./series { Projection, Series }

pub data Entries { design: Design, observed: Series, models: List<Projection> }

// Every setting varies. Some models are new, some repeat an earlier one's test period, with or
// without another bias, some are more or less near one, and some share just their bias.
pub fn entries(seed: u64) -> Entries {
  var rng = random.new(seed), models = List<Projection>()
  design = any_design(edit rng)
  code_bases = List.filled_by(3, _ => any_biases(edit rng, design, 6_000))
  for count in 0..1 + rng.below(7) {
    test = match if count == 0 { 0 } else { rng.below(5) } {
      0 | 1 => {
        weather = any_test(edit rng, design)
        with_biases(weather, code_bases[rng.below(3)])
      }
      2 => models[rng.below(count)].test
      3 => {
        biases = any_biases(edit rng, design, 4_000)
        with_biases(models[rng.below(count)].test, biases)
      }
      else => {
        (relative, most) = (rng.below(count), 100 + rng.below(4_000))
        nudged(edit rng, models[relative].test, most)
      }
    }

    models.push(Projection { test, future: any_future(edit rng, design) })
  }

  observed = any_test(edit rng, design)
  Entries { design, observed, models }
}

pub fn any_design(edit rng: random.Rng) -> Design {
  (test_period, future_period) =
    (Years { first: 2000, last: 2004 }, Years { first: 2050, last: 2052 })
  Design {
    title: "Drawn",
    unit: "K",
    regions: ["south", "north", "east"].first_items(1 + rng.below(3)).map(name => Text(name)),
    test_period,
    baseline: any_part(edit rng, test_period, 2),
    future_period,
    windows: List.filled_by(1 + rng.below(3), _ => any_part(edit rng, future_period, 1)),
    half_skill_error: Amount.units(100 + rng.below(5_000)),
    family_correlation: Correlation.units(500 + rng.below(501)),
    min_coverage_percent: 75 + rng.below(26),
    plausible: if rng.below(4) == 0 { none } else { any_bounds(edit rng) },
    climate: if rng.below(2) == 0 { none } else { any_climate(edit rng) },

    // It has room for every change that `entries` draws.
    max_change: if rng.below(2) == 0 {
      none
    } else {
      ChangeLimit.units(50_000 + rng.below(50_000))
    },
  }
}

// With blocks of two years, the last is shorter.
pub fn any_climate(edit rng: random.Rng) -> Climate {
  Climate {
    block_years: 1 + rng.below(2),
    bias_correlation: Correlation.units(500 + rng.below(501)),
  }
}

// They have room for every value that `entries` draws.
fn any_bounds(edit rng: random.Rng) -> Bounds {
  Bounds {
    min: Reading.units(280_000 - rng.below(400_000)),
    max: Reading.units(326_000 + rng.below(10_000)),
  }
}

fn any_part(edit rng: random.Rng, whole: Years, least: Int) -> Years {
  count = least + rng.below(whole.count() - least + 1)
  first = whole.first + rng.below(whole.count() - count + 1)
  Years { first, last: first + count - 1 }
}

pub fn any_test(edit rng: random.Rng, design: Design) -> Series {
  whole = any_whole_test(edit rng, design)
  thinned(edit rng, design, whole)
}

// It has no gaps.
pub fn any_whole_test(edit rng: random.Rng, design: Design) -> Series {
  design.regions.map(_ => noise(edit rng, design.test_period))
}

// Gives each region gaps, but not so many that the series would be refused.
pub fn thinned(edit rng: random.Rng, design: Design, test: Series) -> Series {
  test.map(whole => {
    var months = copy whole
    for _ in 0..rng.below(16) {
      var thinner = copy months
      thinner[rng.below(months.size)] = none
      if covers_test_period(design, thinner) { months = thinner }
    }

    months
  })
}

// Fills just enough gaps for a submission to be accepted. Drawn baselines are otherwise left as
// thin as those that an earlier version stored, since they still have to be weighed.
pub fn sealable(design: Design, take test: Series) -> Series {
  for edit months in test {
    for at in baseline_positions(design) {
      if covers_baseline(design, months) { break }
      if months[at] is none { months[at] = typical(at) }
    }

    for at in baseline_positions(design) {
      if months[at] is none and not covers_month(design, months, at % 12) {
        months[at] = typical(at)
      }
    }

    last = months.size - 1
    if ends_early(months) { months[last] = typical(last) }
  }

  test
}

fn typical(at: Int) -> Amount { Amount.units(282_000 + 900 * (at % 12)) }

pub fn sealable_entries(seed: u64) -> Entries {
  var drawn = entries(seed)
  for edit model in drawn.models { model.test = sealable(drawn.design, model.test) }
  drawn
}

pub fn any_future(edit rng: random.Rng, design: Design) -> Series {
  design.regions.map(_ => {
    var months = noise(edit rng, design.future_period)
    for _ in 0..rng.below(10) { months[rng.below(months.size)] = none }
    months
  })
}

fn noise(edit rng: random.Rng, period: Years) -> Months {
  List.filled_by(
    period.months(),
    at => some(Amount.units(280_000 + 900 * (at % 12) + rng.below(4_000))),
  )
}

// One for each region and calendar month.
fn any_biases(edit rng: random.Rng, design: Design, most: Int) -> List<List<Amount>> {
  design.regions.map(_ => List.filled_by(12, _ => Amount.units(rng.below(most))))
}

fn with_biases(test: Series, biases: [List<Amount>]) -> Series {
  List.filled_by(test.size, region => List.filled_by(test[region].size, at => {
    test[region][at].map(value => value + biases[region][at % 12])
  }))
}

pub fn nudged(edit rng: random.Rng, test: Series, most: Int) -> Series {
  test.map(months => months.map(month => month.map(value => value + Amount.units(rng.below(most)))))
}

// From here on, amounts are in thousandths.
fn average(values: [F64]) -> F64 { values.sum() / F64(values.size) }

fn is_covered(design: Design, months: [F64?]) -> Bool {
  100 * months.count(month => month is not none) >= design.min_coverage_percent * months.size
}

pub fn covers_test_period(design: Design, test: Months) -> Bool {
  is_covered(design, anomalies(design, test, test))
}

fn baseline_positions(design: Design) -> List<Int> {
  List.filled_by(design.test_period.months(), at => at).filter(at => {
    design.baseline.first <= design.test_period.first + at / 12 <= design.baseline.last
  })
}

pub fn covers_baseline(design: Design, test: Months) -> Bool {
  is_covered(design, baseline_positions(design).map(at => test[at].map(value => F64(value.units))))
}

// January is `month` 0.
pub fn covers_month(design: Design, test: Months, month: Int) -> Bool {
  years = baseline_positions(design).filter(at => at % 12 == month)
  years.count(at => test[at] is not none) >= years.count(at => test[at] is none)
}

pub fn ends_early(test: Months) -> Bool { test.last_items(12) == List.filled(12, none) }

fn anomalies(design: Design, test: Months, months: Months) -> List<F64?> {
  List.filled_by(months.size, at => {
    var baseline = List<F64>()
    for year in design.baseline.first..=design.baseline.last {
      if test[12 * (year - design.test_period.first) + at % 12] is some(value) {
        baseline.push(F64(value.units))
      }
    }

    if 2 * baseline.size < design.baseline.count() { return none }
    F64((try months[at]).units) - (average(baseline) + 0.5).floor()
  })
}

// Takes out each calendar month's mean over the baseline, or over all years if that has none.
fn centered(design: Design, months: [F64?]) -> List<F64?> {
  List.filled_by(months.size, at => {
    value = try months[at]
    var all = List<F64>(), baseline = List<F64>()
    for year in design.test_period.first..=design.test_period.last {
      other = months[12 * (year - design.test_period.first) + at % 12] else continue
      all.push(other)
      if design.baseline.first <= year <= design.baseline.last { baseline.push(other) }
    }

    value - (average(if baseline.is_empty() { all } else { baseline }) + 0.5).floor()
  })
}

fn errors(design: Design, test: Series, observed: Series) -> List<F64?> {
  var found = List<F64?>()
  for region, months in test {
    model = anomalies(design, months, months)
    truth = anomalies(design, observed[region], observed[region])
    found += centered(design, List.filled_by(model.size, at => (try model[at]) - (try truth[at])))
  }

  found
}

// The errors that are given. With a climate, each is the mean of those in its region and block.
fn scored(design: Design, errors: [F64?]) -> List<F64> {
  climate = design.climate else return errors.filter_map(month => month)
  months = design.test_period.months()
  var blocks = Map<(Int, Int), List<F64>>()
  for at, month in errors {
    error = month else continue
    (region, year) = (at / months, at % months / 12)
    blocks.get_or_insert((region, year / climate.block_years), []).push(error)
  }

  blocks.values().flat_map(block => block.map(_ => (average(block) + 0.5).floor()))
}

// Both models' errors in the months that both have, measured from just those months.
fn paired(design: Design, left: [F64?], right: [F64?]) -> List<(F64, F64)> {
  months = design.test_period.months()
  var pairs = List<(F64, F64)>()
  for start in 0..left.size by months {
    (own, other) = (left[start..start + months], right[start..start + months])
    a = centered(design, List.filled_by(months, at => if other[at] is none {
      none
    } else {
      own[at]
    }))

    b = centered(design, List.filled_by(months, at => if own[at] is none {
      none
    } else {
      other[at]
    }))

    pairs += List.filled_by(months, at => at).filter_map(at => (try a[at], try b[at]))
  }

  pairs
}

fn correlation(pairs: [(F64, F64)]) -> F64 {
  (mean_a, mean_b) = (average(pairs.map(pair => pair.0)), average(pairs.map(pair => pair.1)))
  offsets = pairs.map(((a, b)) => (a - mean_a, b - mean_b))
  offsets.sum(((a, b)) => a * b)
    / (offsets.sum(((a, _)) => a * a) * offsets.sum(((_, b)) => b * b)).sqrt()
}

// By region and calendar month.
fn biases(test: Series, observed: Series, errors: [F64?]) -> Map<(Int, Int), F64> {
  var apart = Map<(Int, Int), List<F64>>()
  for region, months in test {
    for at, month in months {
      if errors[region * months.size + at] is none { continue }
      (some(value), some(truth)) = (month, observed[region][at]) else panic("it has an error")
      apart.get_or_insert((region, at % 12), []).push(F64(value.units - truth.units))
    }
  }

  Map.of_pairs(apart.map((key, years) => (key, (average(years) + 0.5).floor())))
}

// `a` and `b` are positions among all the models. The correlations are in thousandths too.
pub data ExpectedPair { a: Int, b: Int, by_errors: F64, by_biases: F64?, related: Bool }

pub fn is_rounded(shown: Coefficient?, exact: F64?) -> Bool {
  match (shown, exact) {
    (some(rounded), some(thousandths)) => (F64(rounded.units) - thousandths).abs() < 0.501
    (none, none) => true
    else => false
  }
}

pub fn Entries.pairs(self) -> List<ExpectedPair> {
  all_errors = @models.map(model => errors(@design, model.test, @observed))
  all_biases =
    List.filled_by(@models.size, at => biases(@models[at].test, @observed, all_errors[at]))
  var found = List<ExpectedPair>()
  for a in 0..@models.size {
    for b in a + 1..@models.size {
      if [a, b].any(at => all_errors[..at].has(all_errors[at])) { continue }
      by_errors = 1000 * correlation(paired(@design, all_errors[a], all_errors[b]))
      var related = by_errors + 1e-6 >= F64(@design.family_correlation.units)
      var by_biases: F64? = none
      if @design.climate is some(climate) {
        in_both = all_biases[a].filter_map((key, bias) => (bias, try all_biases[b].get(key)))
        thousandths = 1000 * correlation(in_both)
        related = related or thousandths + 1e-6 >= F64(climate.bias_correlation.units)
        by_biases = thousandths
      }

      found.push(ExpectedPair { a, b, by_errors, by_biases, related })
    }
  }

  found
}

// Numbers the chains of related pairs, with each copy in its original's.
pub fn chains(originals: [Int?], related: [(Int, Int)]) -> List<Int> {
  var labels = List.filled_by(originals.size, at => originals[at] else at)
  for (a, b) in related {
    (kept, dropped) = (min(labels[a], labels[b]), max(labels[a], labels[b]))
    labels = labels.map(label => if label == dropped { kept } else { label })
  }

  labels.map(label => Set.of(labels[..label]).size + 1)
}

// `share` is the model's part of its family's weight.
pub data Expected {
  error: F64,
  months_compared: Int,
  copy_of: Int?,
  family: Int,
  family_weight: F64,
  share: F64,
}

pub fn Entries.ratings(self) -> List<Expected> {
  all_errors = @models.map(model => errors(@design, model.test, @observed))
  given = all_errors.map(months => scored(@design, months))
  sizes = given.map(months => average(months.map(error => error * error)).sqrt())
  originals = List.filled_by(@models.size, at => all_errors[..at].find(all_errors[at]))
  family = chains(originals, @pairs().filter(pair => pair.related).map(pair => (pair.a, pair.b)))
  var skills = List<F64>(), best = Map<Int, F64>(), total = Map<Int, F64>()
  for at, size in sizes {
    ratio = size / F64(@design.half_skill_error.units)
    skills.push(if originals[at] is none { 1 / (1 + ratio * ratio) } else { 0 })
    best[family[at]] = max(best.get(family[at]) else 0, skills[at])
    total.get_or_insert(family[at], 0) += skills[at]
  }

  List.filled_by(@models.size, at => Expected {
    error: sizes[at],
    months_compared: given[at].size,
    copy_of: originals[at],
    family: family[at],
    family_weight: best[family[at]] / best.values().sum(),
    share: skills[at] / total[family[at]],
  })
}

// A model's mean change, or none if it has too little of the window.
pub fn Entries.change(self, model: Int, region: Int, window: Years) -> F64? {
  Projection { test, future } = @models[model]
  start = 12 * (window.first - @design.future_period.first)
  months = anomalies(@design, test[region], future[region])[start..start + window.months()]
  if not is_covered(@design, months) { return none }
  average(months.filter_map(month => month))
}
