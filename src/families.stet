// Compares each two models, and groups those that are related.
import graph
import ./design { Amount, Correlation, Design }
import ./model_errors
import ./monthly { Months }

// How a model differs from the observations. Weather is its own, but relatives share their biases.
pub data Model { errors: Frozen<Months>, biases: Months }

// A correlation as it's shown, from -1 to 1.
pub type Coefficient = Decimal(3)

pub data Likeness { error_correlation: Coefficient?, bias_correlation: Coefficient?, related: Bool }

// `a` and `b` are the models' positions.
pub data Pair { a: Int, b: Int, likeness: Likeness }

// Returns one pair for each two models, in order of `a` and then `b`.
pub fn compare_all(models: [Model], design: Design) -> List<Pair> {
  claim are_compared(result, models, design)

  positions_of_pairs(models.size).map(((a, b)) => {
    Pair { a, b, likeness: compare(models[a], models[b], design) }
  })
}

pub spec fn are_compared(pairs: [Pair], models: [Model], design: Design) -> Bool {
  (every pair in pairs { pair.compares(models, design) })
    and (every b in 0..models.size {
      every a in 0..b { has_pair(pairs, a, b) }
    })
    and are_in_order(pairs)
}

pub spec fn Pair.compares(self, models: [Model], design: Design) -> Bool {
  0 <= @a < @b < models.size
    and compare(models[@a], models[@b], design) returns _
    and @likeness == compare(models[@a], models[@b], design)
}

pub spec fn has_pair(pairs: [Pair], a: Int, b: Int) -> Bool {
  any pair in pairs { pair.a == a and pair.b == b }
}

pub spec fn are_in_order(pairs: [Pair]) -> Bool {
  every at in 1..pairs.size {
    (pairs[at - 1].a, pairs[at - 1].b) < (pairs[at].a, pairs[at].b)
  }
}

fn positions_of_pairs(count: Size) -> List<(Int, Int)> {
  claim are_pairs_before(result, count, (count, count))

  var found = List<(Int, Int)>()
  for a in 0..count {
    invariant are_pairs_before(found, count, (a, a + 1))

    for b in a + 1..count { found.push((a, b)) }
  }

  found
}

spec fn are_pairs_before(positions: [(Int, Int)], count: Int, end: (Int, Int)) -> Bool {
  (every (a, b) in positions { 0 <= a < b < count and (a, b) < end })
    and (every b in 0..count {
      every a in 0..b {
        if (a, b) < end { positions.has((a, b)) }
      }
    })
    and every at in 1..positions.size { positions[at - 1] < positions[at] }
}

// Returns the family of each of `count` models. Two are in one family if a chain of related pairs
// links them. Families are numbered from 1, in the order of their first members.
pub fn group(count: Size, pairs: [Pair]) -> List<Int> {
  require pairs.all(pair => 0 <= pair.a < pair.b < count)
  claim result.size == count and are_chains(result, pairs)

  var linked = graph.UnionFind.new()
  for at, pair in pairs {
    // Every related pair so far is linked, and nothing is linked that needn't be.
    invariant every done in pairs[..at] {
      if done.likeness.related {
        linked.smallest_in_set(done.a) == linked.smallest_in_set(done.b)
      }
    }

    invariant is_forced(linked, count, pairs)

    if pair.likeness.related { _ = linked.union(pair.a, pair.b) }
  }

  numbered(linked.labels(count))
}

// The families keep related models together, and no way of labeling them that does splits a family.
pub spec fn are_chains(family: [Int], pairs: [Pair]) -> Bool {
  keeps_related_together(family, pairs) and every labels: List<Int> {
    if labels.size == family.size and keeps_related_together(labels, pairs) {
      every a in 0..family.size {
        every b in 0..family.size {
          if family[a] == family[b] { labels[a] == labels[b] }
        }
      }
    }
  }
}

pub spec fn keeps_related_together(labels: [Int], pairs: [Pair]) -> Bool {
  every pair in pairs {
    0 <= pair.a < pair.b < labels.size
      and if pair.likeness.related { labels[pair.a] == labels[pair.b] }
  }
}

// To keep the related pairs together is to keep each two related models together.
pub proof fn pairs_stand_for_models(labels: [Int], pairs: [Pair], models: [Model], design: Design) {
  require are_compared(pairs, models, design) and labels.size == models.size
  claim keeps_related_together(labels, pairs) == every b in 0..models.size {
    every a in 0..b {
      if is_related(models[a], models[b], design) { labels[a] == labels[b] }
    }
  }
}

pub spec fn is_related(left: Model, right: Model, design: Design) -> Bool {
  compare(left, right, design) returns _ and compare(left, right, design).related
}

// It has only links that every labeling has, if that keeps related models together.
spec fn is_forced(linked: graph.UnionFind, count: Size, pairs: [Pair]) -> Bool {
  every labels: List<Int> {
    if labels.size == count and keeps_related_together(labels, pairs) {
      every a in 0..count {
        every b in 0..count {
          if linked.smallest_in_set(a) == linked.smallest_in_set(b) { labels[a] == labels[b] }
        }
      }
    }
  }
}

// Renumbers the labels from 1, in the order that they first appear.
fn numbered(labels: [Size]) -> List<Int> {
  claim result.size == labels.size
  claim every a in 0..labels.size {
    every b in 0..labels.size { (result[a] == result[b]) == (labels[a] == labels[b]) }
  }

  var seen = List<Size>()
  for label in labels { seen.push_unique(label) }
  labels.map(label => 1 + (seen.find(label) else panic("every label was seen")))
}

// Errors that never vary, as a perfect model's don't, count as alike to each other and unlike any
// others. Biases that never vary relate a model to nothing.
pub fn compare(left: Model, right: Model, design: Design) -> Likeness {
  by_errors = error_correlation(left.errors, right.errors, design)
  likeness = Likeness {
    error_correlation: by_errors.shown(),
    bias_correlation: none,
    related: by_errors is :neither_varies or by_errors.reaches(design.family_correlation),
  }

  climate = design.climate else return likeness
  by_biases = correlation(left.biases, right.biases)
  Likeness {
    ..likeness,
    bias_correlation: by_biases.shown(),
    related: likeness.related or by_biases.reaches(climate.bias_correlation),
  }
}

// A correlation isn't defined unless both sides vary.
type Pearson = defined(F64) | one_varies | neither_varies

// Rounding in the floats mustn't part a pair that's exactly at the threshold.
fn Pearson.reaches(self, threshold: Correlation) -> Bool {
  self is :defined(value) and value >= F64(threshold.units) / 1000 - 1e-9
}

fn Pearson.shown(self) -> Coefficient? {
  :defined(value) = self else return none
  Coefficient.units((1000 * value).round().to_int() else panic("a correlation is from -1 to 1"))
}

// A gap moves a model's baseline, and with it the errors in its other years. So two models are
// compared as if each had the other's gaps too. That's slow, so it's skipped if they already do.
fn error_correlation(left: [Amount?], right: [Amount?], design: Design) -> Pearson {
  if have_same_gaps(left, right) { return correlation(left, right) }
  correlation(
    model_errors.with_gaps_of(design, left, right),
    model_errors.with_gaps_of(design, right, left),
  )
}

fn have_same_gaps(left: [Amount?], right: [Amount?]) -> Bool {
  require left.size == right.size

  for at, error in left {
    if (error is none) != (right[at] is none) { return false }
  }

  true
}

// Pearson's correlation, over the months that both have.
fn correlation(left: [Amount?], right: [Amount?]) -> Pearson {
  Sums { count, a, b, aa, bb, ab } = add_up(left, right)
  spread_a = count * aa - i128(a) * a
  spread_b = count * bb - i128(b) * b
  if spread_a == 0 or spread_b == 0 {
    return if spread_a == spread_b { :neither_varies } else { :one_varies }
  }

  :defined(F64(count * ab - i128(a) * b) / (F64(spread_a) * F64(spread_b)).sqrt())
}

// All that a correlation needs of two models' errors or biases, a and b.
data Sums { count: Int = 0, a: Int = 0, b: Int = 0, aa: i128 = 0, bb: i128 = 0, ab: i128 = 0 }

fn add_up(left: [Amount?], right: [Amount?]) -> Sums {
  require left.size == right.size
  claim result.are_of(in_both(left, right, left.size))

  var sums = Sums {}
  for at in 0..left.size {
    invariant sums.are_of(in_both(left, right, at))

    a = (left[at] else continue).units
    b = (right[at] else continue).units
    sums.count += 1
    sums.a += a
    sums.b += b
    sums.aa += i128(a) * a
    sums.bb += i128(b) * b
    sums.ab += i128(a) * b
  }

  sums
}

// The months before `end` in which both sides have a value.
spec fn in_both(left: [Amount?], right: [Amount?], end: Int) -> [(Amount, Amount)] {
  require 0 <= end <= left.size and left.size == right.size

  if end == 0 { return [] }
  earlier = in_both(left, right, end - 1)
  if left[end - 1] is some(a) and right[end - 1] is some(b) { earlier + [(a, b)] } else { earlier }
}

spec fn Sums.are_of(self, pairs: [(Amount, Amount)]) -> Bool {
  @count == pairs.size
    and @a == pairs.sum(((a, _)) => a.units)
    and @b == pairs.sum(((_, b)) => b.units)
    and @aa == pairs.sum(((a, _)) => a.units * a.units)
    and @bb == pairs.sum(((_, b)) => b.units * b.units)
    and @ab == pairs.sum(((a, b)) => a.units * b.units)
}

// A month that either model lacks counts for nothing, whatever the other has there.
pub proof fn a_gap_is_skipped(left: [Amount?], right: [Amount?], gap: Size) {
  require gap < left.size and left.size == right.size
  require left[gap] is none or right[gap] is none

  claim if correlation(left, right) returns with_gap
      and correlation(left.without(gap), right.without(gap)) returns closed_up {
    identical(with_gap, closed_up)
  }

  prove every end in gap..left.size {
    in_both(left, right, end + 1) == in_both(left.without(gap), right.without(gap), end)
  }
}

// Two models that are related with no climate are related with any, whatever their biases are then.
pub proof fn a_climate_only_adds(
  design: Design,
  with_climate: Design,
  one: (Model, Model),
  other: (Model, Model),
) {
  require design.is_without_climate(with_climate)
  require one.0.errors == other.0.errors and one.1.errors == other.1.errors
  claim if compare(one.0, one.1, design) returns before
      and compare(other.0, other.1, with_climate) returns after {
    if before.related { after.related }
  }

  // Giving one model the other's gaps doesn't read the climate.
  (left, right) = (one.0.errors, one.1.errors)
  if left.size == right.size == design.regions.size * design.test_period.months() {
    model_errors.gaps_ignore_climate(design, with_climate, left, right)
    model_errors.gaps_ignore_climate(design, with_climate, right, left)  // And the other way round.
  }
}
