// Groups models whose errors move together.
import graph
import ./design { Amount, Correlation }
import ./monthly { Months }

// Returns each model's family. Two models are in one family if their errors correlate at least as
// much as `threshold`, or a chain of such pairs links them. Families are numbered from 1, in the
// order of their first members.
pub fn group(errors: [Frozen<Months>], threshold: Correlation) -> List<Int> {
  // Rounding in the floats mustn't part a pair that's exactly at the threshold.
  least = F64(threshold.units) / 1000 - 1e-9
  var linked = graph.UnionFind.new()
  for later in 0..errors.size {
    for earlier in 0..later {
      if linked.find(earlier) == linked.find(later) { continue }
      if correlation(errors[earlier], errors[later]) >= least { _ = linked.union(earlier, later) }
    }
  }

  var numbers = Map<Int, Int>(), families = List<Int>()
  for model in 0..errors.size {
    next = numbers.size + 1
    families.push(numbers.get_or_insert(linked.find(model), next))
  }

  families
}

// Pearson's correlation, over the months that both have. It isn't defined for errors that never
// vary, as a perfect model's don't, so those count as alike to each other and unlike any others.
fn correlation(left: [Amount?], right: [Amount?]) -> F64 {
  require left.size == right.size

  var count = 0, sum_a = 0, sum_b = 0
  var sum_aa: i128 = 0, sum_bb: i128 = 0, sum_ab: i128 = 0
  for at in 0..left.size {
    a = (left[at] else continue).units
    b = (right[at] else continue).units
    count += 1
    sum_a += a
    sum_b += b
    sum_aa += i128(a) * a
    sum_bb += i128(b) * b
    sum_ab += i128(a) * b
  }

  spread_a = count * sum_aa - i128(sum_a) * sum_a
  spread_b = count * sum_bb - i128(sum_b) * sum_b
  if spread_a == 0 or spread_b == 0 {
    return if spread_a == spread_b { 1 } else { 0 }
  }

  F64(count * sum_ab - i128(sum_a) * sum_b) / (F64(spread_a) * F64(spread_b)).sqrt()
}
