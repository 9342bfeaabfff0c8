// Runs whole studies, and compares random ones with a plain version of the method.
import random
import ./draw { any_climate, any_design, any_future, any_whole_test, entries, nudged, thinned }
import ./plain { Entries, is_rounded }
import ./samples { seasonal, small_design, steady, with_gaps }
import ./design { Climate, Years }
import ./monthly { Months }
import ./published { Published }
import ./ranges { Member, Range }

fn close(study: Entries) -> Outcome { findings(study).outcome }

fn range(outcome: Outcome, region: Int, window: Int, left_out_family: Int?) -> Range {
  Published { outcome, rule: :best_present }.range(region, window, left_out_family)
}

fn findings(study: Entries) -> Findings {
  Entries { design, observed, models } = study
  assess(design, List.filled_by(models.size, at => measure(design, observed, "{at}", models[at])))
}

test "errors, families and weights match a plain version" (seed: u64) {
  study = entries(seed)
  ratings = close(study).map(model => model.rating)
  for at, expected in study.ratings() {
    rating = ratings[at]
    expect (F64(rating.error.units) - expected.error).abs() < 0.501
    expect rating.months_compared == expected.months_compared
    expect rating.copy_of == expected.copy_of and rating.family == expected.family

    family = ratings.filter(other => other.family == rating.family)
    together = F64(family.sum(other => other.weight.units))
    expect (together - 1e9 * expected.family_weight).abs() < 1.001
    expect (F64(rating.weight.units) - together * expected.share).abs() < 1.001
  }
}

test "the pairs match a plain version" (seed: u64) {
  study = entries(seed)
  (pairs, expected) = (findings(study).pairs, study.pairs())
  expect pairs.map(pair => (pair.a, pair.b, pair.likeness.related))
    == expected.map(pair => (pair.a, pair.b, pair.related))
  for at, pair in pairs {
    expect is_rounded(pair.likeness.error_correlation, expected[at].by_errors)
    expect is_rounded(pair.likeness.bias_correlation, expected[at].by_biases)
  }
}

test "each range has the changes that a plain version finds" (seed: u64) {
  study = entries(seed)
  outcome = close(study)
  for region in 0..study.design.regions.size {
    for window, years in study.design.windows {
      members = range(outcome, region, window, none).members
      for at, model in outcome {
        expected = study.change(at, region, years)
        listed = members.first_where(member => member.submission == "{at}")
        expect (listed is not none) == (expected is not none and model.rating.copy_of is none)
        if listed is some(member) and expected is some(change) {
          expect (F64(member.change.units) - change).abs() < 0.501
        }
      }
    }
  }
}

// It's compared with a second study, in which nobody else was sealed.
test "in each range, a family counts as its best member there would alone" (seed: u64) {
  study = entries(seed)
  outcome = close(study)
  for region in 0..study.design.regions.size {
    for window in 0..study.design.windows.size {
      members = range(outcome, region, window, none).members
      families = members.group_by(member => outcome[position(member)].rating.family).values()
      best = families.filter_map(family => {
        family.map(position).max_by(at => outcome[at].rating.weight.units)
      })

      whole = members.sum(member => member.weight.units)
      for at, alone in close(Entries { ..study, models: best.map(at => study.models[at]) }) {
        share = F64(families[at].sum(member => member.weight.units)) / F64(whole)
        expect (share - F64(alone.rating.weight.units) / 1e9).abs() < 1e-6
      }
    }
  }
}

fn position(member: Member) -> Int { member.submission.to_int() else panic("it's a position") }

test "other futures leave every rating and pair as it was" (seed: u64) {
  study = entries(seed)
  var rng = random.new(~seed)
  models =
    study.models.map(model => Projection { ..model, future: any_future(edit rng, study.design) })
  expect close(Entries { ..study, models }).map(model => model.rating)
    == close(study).map(model => model.rating)
  expect findings(Entries { ..study, models }).pairs == findings(study).pairs
}

test "a copy moves no range and is in no pair, even if a constant is added to it" (
  seed: u64,
  offset: i16,
) {
  study = entries(seed)
  count = study.models.size
  original = study.models[Int(seed % u64(count))]
  test = original.test.map(
    months => months.map(month => month.map(value => value + Amount.units(offset)))
  )
  with_copy = Entries { ..study, models: study.models + [Projection { ..original, test }] }
  expect findings(with_copy).pairs == findings(study).pairs

  (before, after) = (close(study), close(with_copy))
  expect after[..count] == before and after[count].rating.weight == 0
  for region in 0..study.design.regions.size {
    for window in 0..study.design.windows.size {
      expect range(after, region, window, none) == range(before, region, window, none)
    }
  }
}

fn ratings_in_small_study(observed: Months, tests: [Months]) -> List<Rating> {
  models = tests.map(test => Projection { test: [test], future: [steady(2)] })
  close(Entries { design: small_design(), observed: [observed], models }).map(model => model.rating)
}

test "a model that matches every observation is the best, though the observations start late" {
  exact = seasonal(3, at => 1_000 * (at / 12))

  // It's too warm in the months that weren't observed, and by 0.2 in the last year.
  off = seasonal(3, at => 1_000 * (at / 12) + if at < 6 { 1_000 } else { 200 * (at / 24) })
  ratings = ratings_in_small_study(with_gaps(exact, [0, 1, 2, 3, 4, 5]), [exact, off])
  expect ratings.map(rating => rating.error) == [0, 0.126]
  expect ratings[0].weight > ratings[1].weight
}

fn with_seasonal_bias(edit rng: random.Rng, test: Series) -> Series {
  test.map(months => {
    bias = List.filled_by(12, _ => Amount.units(rng.below(20_000) - 10_000))
    List.filled_by(months.size, at => months[at].map(value => value + bias[at % 12]))
  })
}

test "a model that's right but for a bias has no error, whichever months are missing" (seed: u64) {
  var rng = random.new(seed)
  design = any_design(edit rng)
  truth = any_whole_test(edit rng, design)
  observed = thinned(edit rng, design, truth)
  biased = with_seasonal_bias(edit rng, truth)
  model = Projection {
    test: thinned(edit rng, design, biased),
    future: any_future(edit rng, design),
  }

  expect close(Entries { design, observed, models: [model] })[0].rating.error == 0
}

// Puts other values in the months that have no observation.
fn with_other_guesses(edit rng: random.Rng, test: Series, observed: Series) -> Series {
  List.filled_by(test.size, region => List.filled_by(test[region].size, at => {
    value = try test[region][at]
    if observed[region][at] is none { Amount.units(rng.below(300_000)) } else { value }
  }))
}

test "what models say of months that weren't observed changes no rating or pair" (seed: u64) {
  study = entries(seed)
  var rng = random.new(~seed)
  models = study.models.map(model => {
    Projection { ..model, test: with_other_guesses(edit rng, model.test, study.observed) }
  })

  expect close(Entries { ..study, models }).map(model => model.rating)
    == close(study).map(model => model.rating)
  expect findings(Entries { ..study, models }).pairs == findings(study).pairs
}

test "a model that's sealed again with gaps in its baseline joins its own family" {
  rival = seasonal(3, at => if at < 24 { 0 } else { 1_000 })
  model = seasonal(3, at => [1_000, -1_000, 0][at / 12] * (1 - 2 * (at % 2)))
  again = with_gaps(model, [0, 1, 2, 3, 4, 5])
  ratings = ratings_in_small_study(steady(3), [rival, model, again])
  expect ratings.map(rating => rating.family) == [1, 2, 2]
  expect ratings[0].weight == ratings_in_small_study(steady(3), [rival, again])[0].weight
}

// Seals two whole test series, each with gaps of its own, in a study whose observations have
// others.
fn stay_together(edit rng: random.Rng, design: Design, one: Series, other: Series) -> Bool {
  truth = any_whole_test(edit rng, design)
  observed = thinned(edit rng, design, truth)
  models = [one, other].map(whole => {
    Projection { test: thinned(edit rng, design, whole), future: any_future(edit rng, design) }
  })

  close(Entries { design, observed, models }).all(model => model.rating.family == 1)
}

test "no gaps or bias part a model from itself, however strict the design" (seed: u64) {
  var rng = random.new(seed)
  design = Design { ..any_design(edit rng), family_correlation: 1 }
  model = any_whole_test(edit rng, design)
  biased = with_seasonal_bias(edit rng, model)
  expect stay_together(edit rng, design, model, biased)
}

// The two differ by at most a fortieth of what a model varies by.
test "no gaps part a model from a near copy" (seed: u64) {
  var rng = random.new(seed)
  design = Design { ..any_design(edit rng), family_correlation: 0.99 }
  model = any_whole_test(edit rng, design)
  near = nudged(edit rng, model, 100)
  expect stay_together(edit rng, design, model, near)
}

test "giving a climate never parts two models" (seed: u64) {
  study = entries(seed)
  var rng = random.new(~seed)
  before = close(Entries { ..study, design: Design { ..study.design, climate: none } })
  after =
    close(Entries { ..study, design: Design { ..study.design, climate: any_climate(edit rng) } })
  for _, family in List.filled_by(before.size, at => at).group_by(at => before[at].rating.family) {
    expect Set.of(family.map(at => after[at].rating.family)).size == 1
  }
}

// Eight regions for 40 years. Each code base has its own regional and seasonal bias, of up to 2 K.
fn code_base(edit rng: random.Rng, warming: Int) -> Series {
  List.filled_by(8, _ => {
    bias = List.filled_by(12, _ => rng.below(4_001) - 2_000)
    seasonal(40, at => bias[at % 12] + warming * at / 480)
  })
}

// Its standard deviation is 0.8 K.
fn with_weather(edit rng: random.Rng, test: Series) -> Series { nudged(edit rng, test, 2_771) }

// The observations warm by 1 K. Ten models come from one code that warms by 2, and nine from five
// others. The last model has no weather and no warming.
test "a climate finds code bases through the weather, and doesn't reward having none" {
  var rng = random.new(each(u64(1), 2, 3)), tests = List<Series>()
  for (runs, warming) in [(10, 2_000), (2, 1_000), (2, 900), (2, 1_100), (2, 800), (1, 1_200)] {
    base = code_base(edit rng, warming)
    for _ in 0..runs { tests.push(with_weather(edit rng, base)) }
  }

  tests.push(code_base(edit rng, 0))
  observed = with_weather(edit rng, List.filled(8, seasonal(40, at => 1_000 * at / 480)))
  models = tests.map(test => Projection { test, future: List.filled(8, steady(2)) })
  by_months = Design {
    ..small_design(),
    regions: List.filled_by(8, at => "region {at}"),
    test_period: Years { first: 1981, last: 2020 },
    baseline: Years { first: 1981, last: 2000 },
    half_skill_error: 0.3,
  }

  before = close(Entries { design: by_months, observed, models }).map(model => model.rating)
  expect Set.of(before.map(rating => rating.family)).size == 20
  expect before.find_max_by(rating => rating.weight.units) == some(19)
  expect before[..10].sum(rating => rating.weight) > 0.4

  by_climate = Design { ..by_months, climate: Climate { block_years: 10 } }
  after = close(Entries { design: by_climate, observed, models }).map(model => model.rating)
  expect after.map(rating => rating.family) == List.filled(10, 1) + [2, 2, 3, 3, 4, 4, 5, 5, 6, 7]
  expect after[10..19].all(rating => rating.error < after[19].error)
  expect after[..10].sum(rating => rating.weight) < 0.1
}
