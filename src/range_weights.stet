// The rule for a family in a range. Its weight was earned by its best member, so one that lacks
// some of its members there counts as the best of the rest would alone, and they share that.
part proofs/range_weights

import ./shares
import ./weights { Weight }

// Returns the weights that a range uses, given the models' own. One with no change there gets 0.
pub fn best_present(own: [Weight], family: [Int], has_change: [Bool]) -> List<Weight> {
  require own.size == family.size == has_change.size and own.all(weight => weight >= 0)
  claim follow_range_rule(own, family, has_change, result)
  claim no_family_gains(own, family, has_change, result)

  present = only_present(own, has_change)
  thinned = thinned_families(own, present, family)
  shared = thinned.map(which => {
    share_out(of_family(own, family, which), of_family(present, family, which))
  })

  used = List.filled_by(own.size, at => {
    if thinned.find(family[at]) is some(place) { shared[place][at] } else { present[at] }
  })

  // Both claims go family by family, so this says what each family has in `used`.
  proof family_by_family(own, present, family, thinned, shared, used)
  used
}

fn only_present(own: [Weight], has_change: [Bool]) -> List<Weight> {
  require own.size == has_change.size
  claim result == with_change(own, has_change)

  List.filled_by(own.size, at => if has_change[at] { own[at] } else { 0 })
}

// The families that lack a member who has a weight.
fn thinned_families(own: [Weight], present: [Weight], family: [Int]) -> List<Int> {
  require own.size == present.size == family.size
  claim every at in 0..own.size {
    if present[at] != own[at] { result.has(family[at]) }
  }

  claim every which in result {
    any at in 0..own.size { family[at] == which and present[at] != own[at] }
  }

  lacking = List.filled_by(own.size, at => at).filter(at => present[at] != own[at])

  // The filter misses nobody, which gives the first claim.
  prove every at in 0..own.size {
    if present[at] != own[at] { lacking.has(at) }
  }

  Set.of(lacking.map(at => family[at])).keys()
}

// One family's weights in units, with 0 for every other model.
fn of_family(own: [Weight], family: [Int], which: Int) -> List<Int> {
  require own.size == family.size
  claim result == units_in(own, family, which)

  List.filled_by(own.size, at => if family[at] == which { own[at].units } else { 0 })
}

// `all` has one family's weights, and `present` has just those of the members that have a change.
fn share_out(all: [Int], present: [Int]) -> List<Weight> {
  require all.size == present.size and every at, units in present { 0 <= units <= all[at] }
  claim are_shared_out(all, present, result)
  claim is_within_best(all, present, result.map(share => share.units))

  (best, best_there) = (all.max() else 0, present.max() else 0)
  prove best == largest(all) and best_there == largest(present)  // These are the claims' terms.
  if best_there == 0 { return List.filled(present.size, Weight.units(0)) }
  part = Weight.units(all.sum() * best_there / best)
  rounded = shares.split(part, present)

  // A share that rounded to 0 gets one unit, so that rounding takes nobody out of a range.
  raised = List.filled_by(present.size, at => {
    if present[at] > 0 and rounded[at] == 0 { Weight.units(1) } else { rounded[at] }
  })

  // Raising adds at most a unit for each member to the part, which was itself rounded down.
  proof raised_by_one(rounded, raised, present)
  prove raised.map(share => share.units).sum() - present.count(units => units > 0) <= part.units
  prove part.units * best <= all.sum() * best_there
  raised
}

// Just the models that have a weight and a change have a weight in the range. A whole family's are
// their own, and any other's are shared out.
pub spec fn follow_range_rule(
  own: [Weight],
  family: [Int],
  has_change: [Bool],
  used: [Weight],
) -> Bool {
  own.size == family.size == has_change.size == used.size and every at, which in family {
    all = units_in(own, family, which)
    present = units_in(with_change(own, has_change), family, which)
    (used[at] > 0) == (own[at] > 0 and has_change[at])
      and if is_whole(own, family, has_change, which) {
        used[at] == own[at]
      } else {
        is_share(all, present, present[at], used[at].units)
      }
  }
}

pub spec fn no_family_gains(
  own: [Weight],
  family: [Int],
  has_change: [Bool],
  used: [Weight],
) -> Bool {
  own.size == family.size == has_change.size == used.size and every which in family {
    is_within_best(
      units_in(own, family, which),
      units_in(with_change(own, has_change), family, which),
      units_in(used, family, which),
    )
  }
}

// Each of the family's members that has a weight has a change.
spec fn is_whole(own: [Weight], family: [Int], has_change: [Bool], which: Int) -> Bool {
  require own.size == family.size == has_change.size

  every at, weight in own {
    if family[at] == which and weight > 0 { has_change[at] }
  }
}

spec fn with_change(own: [Weight], has_change: [Bool]) -> [Weight] {
  require own.size == has_change.size

  range_list(0, own.size).map(at => if has_change[at] { own[at] } else { 0 })
}

spec fn units_in(own: [Weight], family: [Int], which: Int) -> [Int] {
  require own.size == family.size

  range_list(0, own.size).map(at => if family[at] == which { own[at].units } else { 0 })
}

spec fn are_shared_out(all: [Int], present: [Int], shares: [Weight]) -> Bool {
  shares.size == present.size and every at, units in present {
    (shares[at] > 0) == (units > 0) and is_share(all, present, units, shares[at].units)
  }
}

// The family's part is its weight, times the largest that's present, over its largest. A member's
// share of that goes by its own weight, to within one unit.
spec fn is_share(all: [Int], present: [Int], units: Int, share: Int) -> Bool {
  if units == 0 { return share == 0 }
  if largest(all) == 0 { return false }
  part = all.sum() * largest(present) / largest(all)
  (share * present.sum() - part * units).abs() < present.sum()
}

// Together they have no more than the best that's present would alone, but for a unit each.
spec fn is_within_best(all: [Int], present: [Int], used: [Int]) -> Bool {
  (used.sum() - present.count(units => units > 0)) * largest(all) <= all.sum() * largest(present)
}

spec fn largest(units: [Int]) -> Int {
  claim result >= 0 and every each in units { each <= result }
  claim result == 0 or units.has(result)

  last = units.last() else return 0
  max(largest(units[..units.size - 1]), last)
}
