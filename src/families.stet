// Groups models whose errors move together.
import graph
import ./design { Amount, Design }
import ./monthly { Months }
import ./series

// Returns each model's family. Two models are in one family if their errors correlate at least as
// much as the design asks, or a chain of such pairs links them. Families are numbered from 1, in
// the order of their first members.
pub fn group(errors: [Frozen<Months>], design: Design) -> List<Int> {
  claim result.size == errors.size
  claim keeps_related_together(result, errors, design)

  // No way of labeling the models that keeps related ones together splits a family.
  claim every labels: List<Int> {
    if keeps_related_together(labels, errors, design) {
      every a in 0..errors.size {
        every b in 0..errors.size {
          if result[a] == result[b] { labels[a] == labels[b] }
        }
      }
    }
  }

  var linked = graph.UnionFind.new()
  for later in 0..errors.size {
    // Every related pair so far is linked, and nothing is linked that needn't be.
    invariant has_every_link(linked, errors[..later], design)
    invariant is_forced(linked, errors, design)

    for earlier in 0..later {
      invariant has_every_link(linked, errors[..later], design)
      invariant every a in 0..earlier {
        if is_related(errors[a], errors[later], design) {
          linked.smallest_in_set(a) == linked.smallest_in_set(later)
        }
      }

      invariant is_forced(linked, errors, design)

      if linked.find(earlier) == linked.find(later) { continue }
      if reaches(errors[earlier], errors[later], design) { _ = linked.union(earlier, later) }
    }
  }

  numbered(linked.labels(errors.size))
}

pub spec fn is_related(left: Months, right: Months, design: Design) -> Bool {
  reaches(left, right, design) returns _ and reaches(left, right, design)
}

pub spec fn keeps_related_together(
  labels: [Int],
  errors: [Frozen<Months>],
  design: Design,
) -> Bool {
  labels.size == errors.size and every b in 0..errors.size {
    every a in 0..b {
      if is_related(errors[a], errors[b], design) { labels[a] == labels[b] }
    }
  }
}

spec fn has_every_link(linked: graph.UnionFind, errors: [Frozen<Months>], design: Design) -> Bool {
  every b in 0..errors.size {
    every a in 0..b {
      if is_related(errors[a], errors[b], design) {
        linked.smallest_in_set(a) == linked.smallest_in_set(b)
      }
    }
  }
}

// It has only links that every labeling has, if that keeps related models together.
spec fn is_forced(linked: graph.UnionFind, errors: [Frozen<Months>], design: Design) -> Bool {
  every labels: List<Int> {
    if keeps_related_together(labels, errors, design) {
      every a in 0..errors.size {
        every b in 0..errors.size {
          if linked.smallest_in_set(a) == linked.smallest_in_set(b) { labels[a] == labels[b] }
        }
      }
    }
  }
}

// Renumbers the labels from 1, in the order that they first appear.
fn numbered(labels: [Size]) -> List<Int> {
  claim result.size == labels.size
  claim every a in 0..labels.size {
    every b in 0..labels.size { (result[a] == result[b]) == (labels[a] == labels[b]) }
  }

  var seen = List<Size>()
  for label in labels { seen.push_unique(label) }
  labels.map(label => 1 + (seen.find(label) else panic("every label was seen")))
}

// Rounding in the floats mustn't part a pair that's exactly at the threshold.
fn reaches(left: [Amount?], right: [Amount?], design: Design) -> Bool {
  likeness(left, right, design) >= F64(design.family_correlation.units) / 1000 - 1e-9
}

// A gap moves a model's baseline, and with it the errors in its other years. So two models are
// compared as if each had the other's gaps too. That's slow, so it's skipped if they already do.
fn likeness(left: [Amount?], right: [Amount?], design: Design) -> F64 {
  if have_same_gaps(left, right) { return correlation(left, right) }
  correlation(series.with_gaps_of(design, left, right), series.with_gaps_of(design, right, left))
}

fn have_same_gaps(left: [Amount?], right: [Amount?]) -> Bool {
  require left.size == right.size

  for at, error in left {
    if (error is none) != (right[at] is none) { return false }
  }

  true
}

// Pearson's correlation, over the months that both have. It isn't defined for errors that never
// vary, as a perfect model's don't, so those count as alike to each other and unlike any others.
fn correlation(left: [Amount?], right: [Amount?]) -> F64 {
  Sums { count, a, b, aa, bb, ab } = add_up(left, right)
  spread_a = count * aa - i128(a) * a
  spread_b = count * bb - i128(b) * b
  if spread_a == 0 or spread_b == 0 {
    return if spread_a == spread_b { 1 } else { 0 }
  }

  F64(count * ab - i128(a) * b) / (F64(spread_a) * F64(spread_b)).sqrt()
}

// All that a correlation needs of two models' errors, a and b.
data Sums { count: Int = 0, a: Int = 0, b: Int = 0, aa: i128 = 0, bb: i128 = 0, ab: i128 = 0 }

fn add_up(left: [Amount?], right: [Amount?]) -> Sums {
  require left.size == right.size
  claim result.are_of(in_both(left, right, left.size))

  var sums = Sums {}
  for at in 0..left.size {
    invariant sums.are_of(in_both(left, right, at))

    a = (left[at] else continue).units
    b = (right[at] else continue).units
    sums.count += 1
    sums.a += a
    sums.b += b
    sums.aa += i128(a) * a
    sums.bb += i128(b) * b
    sums.ab += i128(a) * b
  }

  sums
}

// The months before `end` in which both models have an error.
spec fn in_both(left: [Amount?], right: [Amount?], end: Int) -> [(Amount, Amount)] {
  require 0 <= end <= left.size and left.size == right.size

  if end == 0 { return [] }
  earlier = in_both(left, right, end - 1)
  if left[end - 1] is some(a) and right[end - 1] is some(b) { earlier + [(a, b)] } else { earlier }
}

spec fn Sums.are_of(self, pairs: [(Amount, Amount)]) -> Bool {
  @count == pairs.size
    and @a == pairs.sum(((a, _)) => a.units)
    and @b == pairs.sum(((_, b)) => b.units)
    and @aa == pairs.sum(((a, _)) => a.units * a.units)
    and @bb == pairs.sum(((_, b)) => b.units * b.units)
    and @ab == pairs.sum(((a, b)) => a.units * b.units)
}

// A month that either model lacks counts for nothing, whatever the other has there.
pub proof fn a_gap_is_skipped(left: [Amount?], right: [Amount?], gap: Size) {
  require gap < left.size and left.size == right.size
  require left[gap] is none or right[gap] is none

  claim if correlation(left, right) returns with_gap
      and correlation(left.without(gap), right.without(gap)) returns closed_up {
    identical(with_gap, closed_up)
  }

  prove every end in gap..left.size {
    in_both(left, right, end + 1) == in_both(left.without(gap), right.without(gap), end)
  }
}
