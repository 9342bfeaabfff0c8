// Checks the JSON that a study publishes against the plain version. Ranges are recomputed from the
// submissions that they list, as an outsider would.
import json { Json }
import ./design { Amount, Years }
import ./families { Coefficient }
import ./plain { Entries, is_rounded }
import ./weights { Weight }

data Model {
  submission: Text,
  family: Int,
  weight: Weight,
  error: Amount,
  months_compared: Int,
  copy_of: Text?,
}

data Family { family: Int, weight: Weight, submissions: List<Text> }
data Listed { submission: Text, weight: Weight, change: Amount }
data Numbers { low: Amount, median: Amount, high: Amount, mean: Amount }

data Range {
  region: Text,
  window: Years,
  spread: Numbers?,
  shift: Numbers?,
  submissions: List<Listed>,
}

data Pair {
  a: Text,
  b: Text,
  error_correlation: Coefficient?,
  bias_correlation: Coefficient?,
  related: Bool,
}

data Pairs is Json { pairs: List<Pair> }
data Whole is Json { models: List<Model>, families: List<Family>, ranges: List<Range> }
data Without is Json { left_out: Family, ranges: List<Range> }

// `ids` has each model's submission, and `get` fetches a path under the study's.
pub fn check(study: Entries, ids: [Text], get: fn(Str) -> Text) {
  whole = json.decode<Whole>(get("/results"))
  expect whole.models.map(model => model.submission) == ids
  check_models(study, whole)
  check_pairs(study, whole.models, json.decode<Pairs>(get("/results/pairs")).pairs)
  check_ranges(study, whole.models, whole.ranges, none)
  for family in whole.families {
    without = json.decode<Without>(get("/results/without/{family.family}"))
    expect without.left_out == family
    check_ranges(study, whole.models, without.ranges, family.family)
    for at, range in without.ranges {
      expect range.shift == difference(range.spread, whole.ranges[at].spread)
    }
  }
}

fn check_models(study: Entries, whole: Whole) {
  ratings = study.ratings()
  expect whole.families.size == Set.of(ratings.map(expected => expected.family)).size
  for at, expected in ratings {
    (model, family) = (whole.models[at], whole.families[expected.family - 1])
    expect (F64(model.error.units) - expected.error).abs() < 0.501
    expect model.months_compared == expected.months_compared
    expect model.copy_of == expected.copy_of.map(original => whole.models[original].submission)
    expect model.family == expected.family and family.family == expected.family
    expect (F64(family.weight.units) - 1e9 * expected.family_weight).abs() < 1.001
    expect (F64(model.weight.units) - F64(family.weight.units) * expected.share).abs() < 1.001

    members = whole.models.filter(other => other.family == model.family)
    expect family.submissions == members.map(member => member.submission)
  }
}

fn check_pairs(study: Entries, models: [Model], pairs: [Pair]) {
  (ids, expected) = (models.map(model => model.submission), study.pairs())
  expect pairs.map(pair => (pair.a, pair.b, pair.related))
    == expected.map(pair => (ids[pair.a], ids[pair.b], pair.related))
  for at, pair in pairs {
    expect is_rounded(pair.error_correlation, expected[at].by_errors)
    expect is_rounded(pair.bias_correlation, expected[at].by_biases)
  }

  // An outsider gets the same families from just what's published.
  originals = models.map(model => ids.find(try model.copy_of))
  related = pairs.filter(pair => pair.related)
  links = related.filter_map(pair => (try ids.find(pair.a), try ids.find(pair.b)))
  expect plain.chains(originals, links) == models.map(model => model.family)
}

fn check_ranges(study: Entries, models: [Model], ranges: [Range], left_out: Int?) {
  windows = study.design.windows
  expect ranges.size == study.design.regions.size * windows.size
  for place, range in ranges {
    (region, window) = (place / windows.size, windows[place % windows.size])
    expect range.region == study.design.regions[region] and range.window == window

    taking_part = List
      .filled_by(models.size, at => at)
      .filter(at => study.change(at, region, window) is not none)
      .map(at => models[at])
    var count = 0
    for at, model in models {
      if model.weight == 0 or left_out == some(model.family) { continue }
      change = study.change(at, region, window) else continue
      listed = range.submissions[count]
      expect listed.submission == model.submission
      check_weight(listed.weight, model, models, taking_part)
      expect (F64(listed.change.units) - change).abs() < 0.501
      count += 1
    }

    expect range.submissions.size == count
    expect range.spread == numbers(range.submissions)
  }
}

// The family's part is rounded, and then the model's share of that.
fn check_weight(listed: Weight, model: Model, models: [Model], taking_part: [Model]) {
  (family, present) = (weights_of_kin(model, models), weights_of_kin(model, taking_part))
  if present == family {
    expect listed == model.weight
  } else {
    part = family.sum() * (present.max() else 0) / (family.max() else 0)
    expect (F64(listed.units) - part * F64(model.weight.units) / present.sum()).abs() < 2
  }
}

fn weights_of_kin(model: Model, among: [Model]) -> List<F64> {
  among
    .filter(other => other.family == model.family and other.weight > 0)
    .map(other => F64(other.weight.units))
}

fn numbers(listed: [Listed]) -> Numbers? {
  total = listed.sum(one => one.weight.units)
  moment = listed.sum(one => one.weight.units * one.change.units)
  Numbers {
    low: try percentile(listed, 5),
    median: try percentile(listed, 50),
    high: try percentile(listed, 95),
    mean: Amount.units(try moment.mul_div(2, total, :floor).map(twice => (twice + 1).floor_div(2))),
  }
}

fn percentile(listed: [Listed], percent: Int) -> Amount? {
  total = listed.sum(one => one.weight.units)
  listed
    .map(one => one.change)
    .filter(change => {
      100 * listed.filter(one => one.change <= change).sum(one => one.weight.units)
        >= percent * total
    })
    .min()
}

fn difference(left: Numbers?, right: Numbers?) -> Numbers? {
  (a, b) = (try left, try right)
  Numbers {
    low: a.low - b.low,
    median: a.median - b.median,
    high: a.high - b.high,
    mean: a.mean - b.mean,
  }
}
