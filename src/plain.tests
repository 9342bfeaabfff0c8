// A plain version of README.md's method, in floats, to compare a study's results with. It calls
// none of the code that it checks. Its amounts are in thousandths.
import ./design { Design, Years }
import ./families { Coefficient }
import ./monthly { Months }
import ./series { Projection, Series }

// All that goes into a study. The models are in the order of sealing.
pub data Entries { design: Design, observed: Series, models: List<Projection> }

fn average(values: [F64]) -> F64 { values.sum() / F64(values.size) }

fn is_covered(design: Design, months: [F64?]) -> Bool {
  100 * months.count(month => month is not none) >= design.min_coverage_percent * months.size
}

pub fn covers_test_period(design: Design, test: Months) -> Bool {
  is_covered(design, anomalies(design, test, test))
}

pub fn baseline_positions(design: Design) -> List<Int> {
  List.filled_by(design.test_period.months(), at => at).filter(at => {
    design.baseline.first <= design.test_period.first + at / 12 <= design.baseline.last
  })
}

pub fn covers_baseline(design: Design, test: Months) -> Bool {
  is_covered(design, baseline_positions(design).map(at => test[at].map(value => F64(value.units))))
}

// January is `month` 0.
pub fn covers_month(design: Design, test: Months, month: Int) -> Bool {
  years = baseline_positions(design).filter(at => at % 12 == month)
  years.count(at => test[at] is not none) >= years.count(at => test[at] is none)
}

pub fn ends_early(test: Months) -> Bool { test.last_items(12) == List.filled(12, none) }

fn anomalies(design: Design, test: Months, months: Months) -> List<F64?> {
  List.filled_by(months.size, at => {
    var baseline = List<F64>()
    for year in design.baseline.first..=design.baseline.last {
      if test[12 * (year - design.test_period.first) + at % 12] is some(value) {
        baseline.push(F64(value.units))
      }
    }

    if 2 * baseline.size < design.baseline.count() { return none }
    F64((try months[at]).units) - (average(baseline) + 0.5).floor()
  })
}

// Takes out each calendar month's mean over the baseline, or over all years if that has none.
fn centered(design: Design, months: [F64?]) -> List<F64?> {
  List.filled_by(months.size, at => {
    value = try months[at]
    var all = List<F64>(), baseline = List<F64>()
    for year in design.test_period.first..=design.test_period.last {
      other = months[12 * (year - design.test_period.first) + at % 12] else continue
      all.push(other)
      if design.baseline.first <= year <= design.baseline.last { baseline.push(other) }
    }

    value - (average(if baseline.is_empty() { all } else { baseline }) + 0.5).floor()
  })
}

fn errors(design: Design, test: Series, observed: Series) -> List<F64?> {
  var found = List<F64?>()
  for region, months in test {
    model = anomalies(design, months, months)
    truth = anomalies(design, observed[region], observed[region])
    found += centered(design, List.filled_by(model.size, at => (try model[at]) - (try truth[at])))
  }

  found
}

// The errors that are given. With a climate, each is the mean of those in its region and block.
fn scored(design: Design, errors: [F64?]) -> List<F64> {
  climate = design.climate else return errors.filter_map(month => month)
  months = design.test_period.months()
  var blocks = Map<(Int, Int), List<F64>>()
  for at, month in errors {
    error = month else continue
    (region, year) = (at / months, at % months / 12)
    blocks.get_or_insert((region, year / climate.block_years), []).push(error)
  }

  blocks.values().flat_map(block => block.map(_ => (average(block) + 0.5).floor()))
}

// Both models' errors in the months that both have, measured from just those months.
fn paired(design: Design, left: [F64?], right: [F64?]) -> List<(F64, F64)> {
  months = design.test_period.months()
  var pairs = List<(F64, F64)>()
  for start in 0..left.size by months {
    (own, other) = (left[start..start + months], right[start..start + months])
    a = centered(design, List.filled_by(months, at => if other[at] is none {
      none
    } else {
      own[at]
    }))

    b = centered(design, List.filled_by(months, at => if own[at] is none {
      none
    } else {
      other[at]
    }))

    pairs += List.filled_by(months, at => at).filter_map(at => (try a[at], try b[at]))
  }

  pairs
}

fn correlation(pairs: [(F64, F64)]) -> F64 {
  (mean_a, mean_b) = (average(pairs.map(pair => pair.0)), average(pairs.map(pair => pair.1)))
  offsets = pairs.map(((a, b)) => (a - mean_a, b - mean_b))
  offsets.sum(((a, b)) => a * b)
    / (offsets.sum(((a, _)) => a * a) * offsets.sum(((_, b)) => b * b)).sqrt()
}

// By region and calendar month.
fn biases(test: Series, observed: Series, errors: [F64?]) -> Map<(Int, Int), F64> {
  var apart = Map<(Int, Int), List<F64>>()
  for region, months in test {
    for at, month in months {
      if errors[region * months.size + at] is none { continue }
      (some(value), some(truth)) = (month, observed[region][at]) else panic("it has an error")
      apart.get_or_insert((region, at % 12), []).push(F64(value.units - truth.units))
    }
  }

  Map.of_pairs(apart.map((key, years) => (key, (average(years) + 0.5).floor())))
}

// `a` and `b` are positions among all the models. The correlations are in thousandths too.
pub data ExpectedPair { a: Int, b: Int, by_errors: F64, by_biases: F64?, related: Bool }

pub fn is_rounded(shown: Coefficient?, exact: F64?) -> Bool {
  match (shown, exact) {
    (some(rounded), some(thousandths)) => (F64(rounded.units) - thousandths).abs() < 0.501
    (none, none) => true
    else => false
  }
}

pub fn Entries.pairs(self) -> List<ExpectedPair> {
  all_errors = @models.map(model => errors(@design, model.test, @observed))
  all_biases =
    List.filled_by(@models.size, at => biases(@models[at].test, @observed, all_errors[at]))
  var found = List<ExpectedPair>()
  for a in 0..@models.size {
    for b in a + 1..@models.size {
      if [a, b].any(at => all_errors[..at].has(all_errors[at])) { continue }
      by_errors = 1000 * correlation(paired(@design, all_errors[a], all_errors[b]))
      var related = by_errors + 1e-6 >= F64(@design.family_correlation.units)
      var by_biases: F64? = none
      if @design.climate is some(climate) {
        in_both = all_biases[a].filter_map((key, bias) => (bias, try all_biases[b].get(key)))
        thousandths = 1000 * correlation(in_both)
        related = related or thousandths + 1e-6 >= F64(climate.bias_correlation.units)
        by_biases = thousandths
      }

      found.push(ExpectedPair { a, b, by_errors, by_biases, related })
    }
  }

  found
}

// Numbers the chains of related pairs, with each copy in its original's.
pub fn chains(originals: [Int?], related: [(Int, Int)]) -> List<Int> {
  var labels = List.filled_by(originals.size, at => originals[at] else at)
  for (a, b) in related {
    (kept, dropped) = (min(labels[a], labels[b]), max(labels[a], labels[b]))
    labels = labels.map(label => if label == dropped { kept } else { label })
  }

  labels.map(label => Set.of(labels[..label]).size + 1)
}

// `share` is the model's part of its family's weight.
pub data Expected {
  error: F64,
  months_compared: Int,
  copy_of: Int?,
  family: Int,
  family_weight: F64,
  share: F64,
}

pub fn Entries.ratings(self) -> List<Expected> {
  all_errors = @models.map(model => errors(@design, model.test, @observed))
  given = all_errors.map(months => scored(@design, months))
  sizes = given.map(months => average(months.map(error => error * error)).sqrt())
  originals = List.filled_by(@models.size, at => all_errors[..at].find(all_errors[at]))
  family = chains(originals, @pairs().filter(pair => pair.related).map(pair => (pair.a, pair.b)))
  var skills = List<F64>(), best = Map<Int, F64>(), total = Map<Int, F64>()
  for at, size in sizes {
    ratio = size / F64(@design.half_skill_error.units)
    skills.push(if originals[at] is none { 1 / (1 + ratio * ratio) } else { 0 })
    best[family[at]] = max(best.get(family[at]) else 0, skills[at])
    total.get_or_insert(family[at], 0) += skills[at]
  }

  List.filled_by(@models.size, at => Expected {
    error: sizes[at],
    months_compared: given[at].size,
    copy_of: originals[at],
    family: family[at],
    family_weight: best[family[at]] / best.values().sum(),
    share: skills[at] / total[family[at]],
  })
}

// A model's mean change, or none if it has too little of the window.
pub fn Entries.change(self, model: Int, region: Int, window: Years) -> F64? {
  Projection { test, future } = @models[model]
  start = 12 * (window.first - @design.future_period.first)
  months = anomalies(@design, test[region], future[region])[start..start + window.months()]
  if not is_covered(@design, months) { return none }
  average(months.filter_map(month => month))
}
