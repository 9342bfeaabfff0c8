// Divides the weight among models, given their skills and families, and again for each range.
part proofs/shares

import ./weights { Weight }

// The families divide the whole weight by the skill of their best members, and then each family's
// members divide its part by their own. Rounding each member's weight in one step would let a
// family gain by its size.
pub fn by_family(skills: [Int], family: [Int]) -> List<Weight> {
  require skills.size == family.size
  spec leaders = best_members(skills, family)
  claim result.size == skills.size
  claim result.sum(weight => weight.units) == 1_000_000_000
  claim best_members(skills, family) returns _ and split(1, leaders.map(at => skills[at])) returns _

  // A family's weight depends on nothing but the skills of the families' best members.
  claim every place, leader in leaders {
    total(result, family, family[leader]) == split(1, leaders.map(at => skills[at]))[place].units
  }

  best = best_members(skills, family)
  parts = split(1, best.map(at => skills[at]))
  var weights = List.filled(skills.size, Weight.units(0))
  for place, leader in best {
    invariant weights.sum(weight => weight.units) == parts[..place].sum(part => part.units)
    invariant every other in 0..best.size {
      total(weights, family, family[best[other]])
        == if other < place { parts[other].units } else { 0 }
    }

    spec before = weights
    shares = split_within(parts[place], skills, family, family[leader])
    weights = added(weights, shares)
    prove every other in 0..best.size {
      total(weights, family, family[best[other]])
        == total(before, family, family[best[other]]) + total(shares, family, family[best[other]])
    }
  }

  weights
}

// The units of weight that one family has.
pub spec fn total(weights: [Weight], family: [Int], which: Int) -> Int {
  range_list(0, min(weights.size, family.size))
    .sum(at => if family[at] == which { weights[at].units } else { 0 })
}

fn added(left: [Weight], right: [Weight]) -> List<Weight> {
  require left.size == right.size
  claim result.size == left.size
  claim every at in 0..left.size { result[at].units == left[at].units + right[at].units }
  claim result.sum(weight => weight.units)
    == left.sum(weight => weight.units) + right.sum(weight => weight.units)

  List.filled_by(left.size, at => left[at] + right[at])
}

fn split_within(part: Weight, skills: [Int], family: [Int], which: Int) -> List<Weight> {
  require skills.size == family.size
  claim result.size == skills.size
  claim result.sum(weight => weight.units) == part.units
  claim every at in 0..skills.size { family[at] == which or result[at] == 0 }
  claim every other: Int {
    total(result, family, other) == if other == which { part.units } else { 0 }
  }

  split(part, List.filled_by(skills.size, at => if family[at] == which { skills[at] } else { 0 }))
}

fn split(whole: Weight, skills: [Int]) -> List<Weight> {
  // In proportion to skill, to within one unit.
  claim result.size == skills.size and every at, skill in skills {
    (result[at].units * skills.sum() - whole.units * skill).abs() < skills.sum()
  }

  whole.split_by_weights(skills) else panic("every model has some skill")
}

// The weights for a range in which only some models have a change. The others get 0.
//
// A family's weight was earned by its best member, so one that lacks some of its members counts as
// the best of the rest would alone, and they share that.
pub fn in_range(weights: [Weight], family: [Int], has_change: [Bool]) -> List<Weight> {
  require weights.size == family.size == has_change.size and weights.all(weight => weight >= 0)
  claim follow_range_rule(weights, family, has_change, result)
  claim no_family_gains(weights, family, has_change, result)

  offered = List.filled_by(weights.size, at => if has_change[at] { weights[at] } else { 0 })
  prove offered == with_change(weights, has_change)
  lacking = List.filled_by(weights.size, at => at).filter(at => offered[at] != weights[at])
  thinned = Set.of(lacking.map(at => family[at])).keys()
  prove every at in 0..weights.size {
    if offered[at] != weights[at] { lacking.has(at) }
  }

  prove every at in 0..weights.size {
    if offered[at] != weights[at] { thinned.has(family[at]) }
  }

  prove every which in thinned { not is_whole(weights, family, has_change, which) }
  shares = thinned.map(which => {
    share_out(of_family(weights, family, which), of_family(offered, family, which))
  })

  used = List.filled_by(weights.size, at => {
    if thinned.find(family[at]) is some(place) { shares[place][at] } else { offered[at] }
  })

  prove every which in family {
    if not thinned.has(which) {
      units_in(offered, family, which) == units_in(weights, family, which)
        and units_in(used, family, which) == units_in(weights, family, which)
    }
  }

  prove every which in family {
    if thinned.find(which) is some(place) {
      units_in(used, family, which) == shares[place].map(share => share.units)
    }
  }

  used
}

// One family's weights in units, with 0 for every other model.
fn of_family(weights: [Weight], family: [Int], which: Int) -> List<Int> {
  require weights.size == family.size
  claim result == units_in(weights, family, which)

  List.filled_by(weights.size, at => if family[at] == which { weights[at].units } else { 0 })
}

// `all` has one family's weights, and `present` has just those of the members that have a change.
fn share_out(all: [Int], present: [Int]) -> List<Weight> {
  require all.size == present.size and every at, own in present { 0 <= own <= all[at] }
  claim are_shared_out(all, present, result)
  claim is_within_best(all, present, result.map(share => share.units))

  (best, best_present) = (all.max() else 0, present.max() else 0)
  prove best == largest(all) and best_present == largest(present)
  if best_present == 0 { return List.filled(present.size, Weight.units(0)) }
  part = Weight.units(all.sum() * best_present / best)
  shares = split(part, present)

  // A share that rounded to 0 gets one unit, so that rounding takes nobody out of a range.
  raised = List.filled_by(present.size, at => {
    if present[at] > 0 and shares[at] == 0 { Weight.units(1) } else { shares[at] }
  })

  proof raised_by_one(shares, raised, present)
  prove raised.map(share => share.units).sum() - present.count(own => own > 0) <= part.units
  prove part.units * best <= all.sum() * best_present
  raised
}

// Just the models that have a weight and a change have a weight in the range. A whole family's are
// their own, and any other's are shared out.
pub spec fn follow_range_rule(
  weights: [Weight],
  family: [Int],
  has_change: [Bool],
  used: [Weight],
) -> Bool {
  weights.size == family.size == has_change.size == used.size and every at, which in family {
    all = units_in(weights, family, which)
    present = units_in(with_change(weights, has_change), family, which)
    (used[at] > 0) == (weights[at] > 0 and has_change[at])
      and if is_whole(weights, family, has_change, which) {
        used[at] == weights[at]
      } else {
        is_share(all, present, present[at], used[at].units)
      }
  }
}

pub spec fn no_family_gains(
  weights: [Weight],
  family: [Int],
  has_change: [Bool],
  used: [Weight],
) -> Bool {
  weights.size == family.size == has_change.size == used.size and every which in family {
    is_within_best(
      units_in(weights, family, which),
      units_in(with_change(weights, has_change), family, which),
      units_in(used, family, which),
    )
  }
}

// Each of the family's members that has a weight has a change.
spec fn is_whole(weights: [Weight], family: [Int], has_change: [Bool], which: Int) -> Bool {
  require weights.size == family.size == has_change.size

  every at, weight in weights {
    if family[at] == which and weight > 0 { has_change[at] }
  }
}

spec fn with_change(weights: [Weight], has_change: [Bool]) -> [Weight] {
  require weights.size == has_change.size

  range_list(0, weights.size).map(at => if has_change[at] { weights[at] } else { 0 })
}

spec fn units_in(weights: [Weight], family: [Int], which: Int) -> [Int] {
  require weights.size == family.size

  range_list(0, weights.size).map(at => if family[at] == which { weights[at].units } else { 0 })
}

spec fn are_shared_out(all: [Int], present: [Int], shares: [Weight]) -> Bool {
  shares.size == present.size and every at, own in present {
    (shares[at] > 0) == (own > 0) and is_share(all, present, own, shares[at].units)
  }
}

// The family's part is its weight, times the largest that's present, over its largest. A member's
// share of that goes by its own weight, to within one unit.
spec fn is_share(all: [Int], present: [Int], own: Int, share: Int) -> Bool {
  if own == 0 { return share == 0 }
  if largest(all) == 0 { return false }
  part = all.sum() * largest(present) / largest(all)
  (share * present.sum() - part * own).abs() < present.sum()
}

// Together they have no more than the best that's present would alone, but for a unit each.
spec fn is_within_best(all: [Int], present: [Int], used: [Int]) -> Bool {
  (used.sum() - present.count(own => own > 0)) * largest(all) <= all.sum() * largest(present)
}

spec fn largest(units: [Int]) -> Int {
  claim result >= 0 and every each in units { each <= result }
  claim result == 0 or units.has(result)

  last = units.last() else return 0
  max(largest(units[..units.size - 1]), last)
}

// The position of each family's most skillful member, or of the first of several that tie.
pub fn best_members(skills: [Int], family: [Int]) -> List<Int> {
  require skills.size == family.size
  claim every at in result { 0 <= at < skills.size }
  claim every b in 0..result.size {
    every a in 0..b {
      result[a] < result[b] and family[result[a]] != family[result[b]]
    }
  }

  claim every at in 0..skills.size {
    any best in result { family[best] == family[at] and skills[best] >= skills[at] }
  }

  positions = List.filled_by(skills.size, at => at)
  best = positions.filter(at => best_kin(skills, family, at) == at)

  prove every at in 0..skills.size {
    if best_kin(skills, family, at) == at { best.has(at) }
  }

  prove every at in 0..skills.size { best.has(best_kin(skills, family, at)) }
  best
}

fn best_kin(skills: [Int], family: [Int], member: Int) -> Int {
  require 0 <= member < skills.size and skills.size == family.size
  claim 0 <= result < skills.size and family[result] == family[member]
  claim every at in 0..skills.size {
    if family[at] == family[member] {
      skills[at] < skills[result] or (skills[at] == skills[result] and result <= at)
    }
  }

  var best = member
  for at, skill in skills {
    if family[at] == family[member]
        and (skill > skills[best] or (skill == skills[best] and at < best)) {
      best = at
    }
  }

  best
}
