// Runs whole random studies, and compares them with a plain version of the method in floats.
import random
import ./design { Years }
import ./samples { small_design }

// The baseline and a window begin after their periods do, so that a wrong offset shows.
fn two_regions() -> Design {
  Design {
    ..small_design(),
    regions: ["north", "south"],
    test_period: Years { first: 2000, last: 2003 },
    baseline: Years { first: 2001, last: 2002 },
  }
}

fn noise(edit rng: random.Rng, months: Int) -> Series {
  List.filled_by(2, _ => List.filled_by(months, at => {
    if rng.below(14) == 0 {
      none
    } else {
      Amount.units(280_000 + 900 * (at % 12) + rng.below(4_000))
    }
  }))
}

fn nudged(edit rng: random.Rng, test: Series, most: Int) -> Series {
  test.map(months => months.map(month => month.map(value => value + Amount.units(rng.below(most)))))
}

data Entries { observed: Series, models: List<Projection> }

// Some models are new, some repeat an earlier one's test period, and some are more or less near
// one.
fn entries(seed: u64) -> Entries {
  var rng = random.new(seed), models = List<Projection>()
  for count in 0..1 + rng.below(7) {
    test = match if count == 0 { 0 } else { rng.below(3) } {
      0 => noise(edit rng, 48)
      1 => models[rng.below(count)].test
      else => {
        (relative, most) = (rng.below(count), 100 + rng.below(4_000))
        nudged(edit rng, models[relative].test, most)
      }
    }

    models.push(Projection { test, future: noise(edit rng, 24) })
  }

  Entries { observed: noise(edit rng, 48), models }
}

fn close(observed: Series, models: [Projection]) -> Outcome {
  design = two_regions()
  assess(design, List.filled_by(models.size, at => measure(design, observed, "{at}", models[at])))
}

fn average(values: [F64]) -> F64 { values.sum() / F64(values.size) }

fn plain_anomaly(test: Months, months: Months, at: Int) -> F64? {
  baseline = [test[12 + at % 12], test[24 + at % 12]].filter_map(month => month)
  if baseline.is_empty() { return none }
  normal = average(baseline.map(value => F64(value.units))).round()
  (F64((try months[at]).units) - normal) / 1000
}

fn plain_errors(test: Series, observed: Series) -> List<F64?> {
  List.filled_by(96, place => {
    (model, truth) = (test[place / 48], observed[place / 48])
    (try plain_anomaly(model, model, place % 48)) - (try plain_anomaly(truth, truth, place % 48))
  })
}

fn plain_correlation(left: [F64?], right: [F64?]) -> F64 {
  pairs = List.filled_by(96, at => at).filter_map(at => (try left[at], try right[at]))
  (mean_a, mean_b) = (average(pairs.map(pair => pair.0)), average(pairs.map(pair => pair.1)))
  centered = pairs.map(((a, b)) => (a - mean_a, b - mean_b))
  centered.sum(((a, b)) => a * b)
    / (centered.sum(((a, _)) => a * a) * centered.sum(((_, b)) => b * b)).sqrt()
}

// Labels each model with the first one in its family.
fn plain_families(errors: [List<F64?>]) -> List<Int> {
  var labels = List.filled_by(errors.size, at => at)
  for a in 0..errors.size {
    for b in 0..a {
      if plain_correlation(errors[a], errors[b]) < 0.9 { continue }
      (kept, dropped) = (min(labels[a], labels[b]), max(labels[a], labels[b]))
      labels = labels.map(label => if label == dropped { kept } else { label })
    }
  }

  labels
}

test "errors, families and weights match a plain version" (seed: u64) {
  Entries { observed, models } = entries(seed)
  outcome = close(observed, models)
  errors = models.map(model => plain_errors(model.test, observed))
  labels = plain_families(errors)
  squares =
    errors.map(model => average(model.filter_map(month => month.map(error => error * error))))
  skills = List.filled_by(models.size, at => {
    if errors[..at].has(errors[at]) { 0.0 } else { 1 / (1 + squares[at]) }
  })

  kin = labels.map(label => {
    List.filled_by(models.size, other => if labels[other] == label { skills[other] } else { 0.0 })
  })

  best = kin.map(family => family.max() else panic("it's in its own family"))
  all_best = List.filled_by(models.size, at => if labels[at] == at { best[at] } else { 0.0 }).sum()
  for at, model in outcome {
    family = outcome.filter(other => other.rating.family == model.rating.family)
    together = F64(family.sum(other => other.rating.weight.units))
    expect (together - 1e9 * best[at] / all_best).abs() < 1.001
    expect (F64(model.rating.weight.units) - together * skills[at] / kin[at].sum()).abs() < 1.001
    expect (F64(model.rating.error.units) - 1000 * squares[at].sqrt()).abs() < 0.501
    expect outcome.find_where(other => other.rating.family == model.rating.family)
      == some(labels[at])
  }
}

test "each range has the changes that a plain version finds" (seed: u64) {
  Entries { observed, models } = entries(seed)
  outcome = close(observed, models)
  for (region, window) in [(0, 0), (0, 1), (1, 0), (1, 1)] {
    members = range(outcome, region, window, none).members
    for at, model in models {
      given = List
        .filled_by(12, month => {
          plain_anomaly(model.test[region], model.future[region], 12 * window + month)
        })
        .filter_map(month => month)

      listed = members.first_where(member => member.submission == "{at}")
      expect (listed is not none) == (given.size >= 10 and outcome[at].rating.copy_of is none)
      if listed is some(member) {
        expect (F64(member.change.units) - 1000 * average(given)).abs() < 0.501
      }
    }
  }
}

test "other futures leave every rating as it was" (seed: u64) {
  Entries { observed, models } = entries(seed)
  var rng = random.new(~seed)
  others = models.map(model => Projection { ..model, future: noise(edit rng, 24) })
  expect close(observed, others).map(model => model.rating)
    == close(observed, models).map(model => model.rating)
}

test "a copy moves no range, even if a constant is added to it" (seed: u64, offset: i16) {
  Entries { observed, models } = entries(seed)
  original = models[Int(seed % u64(models.size))]
  test = original.test.map(
    months => months.map(month => month.map(value => value + Amount.units(offset)))
  )
  (before, after) =
    (close(observed, models), close(observed, models + [Projection { ..original, test }]))
  expect after[..models.size] == before and after[models.size].rating.weight == 0
  expect range(after, 1, 1, none) == range(before, 1, 1, none)
}
