part of shares

// A family weighs exactly what its best member would if each family had only its best.
pub proof fn only_the_best_count(skills: [Int], family: [Int], best_skills: [Int], apart: [Int]) {
  require skills.size == family.size and best_skills.size == apart.size
  require every b in 0..apart.size {
    every a in 0..b { apart[a] != apart[b] }
  }

  claim if best_members(skills, family) returns best
      and best_skills == best.map(at => skills[at])
      and by_family(skills, family) returns together
      and by_family(best_skills, apart) returns alone {
    every place, leader in best {
      total(together, family, family[leader]) == alone[place].units
    }
  }

  if best_members(best_skills, apart) returns all {
    prove all == range_list(0, apart.size)
    prove all.map(at => best_skills[at]) == best_skills
  }
}

// Just the models that have a weight and a change have a weight in the range. A whole family's are
// their own, and any other's are shared out.
pub spec fn follow_range_rule(
  weights: [Weight],
  family: [Int],
  has_change: [Bool],
  used: [Weight],
) -> Bool {
  weights.size == family.size == has_change.size == used.size and every at, which in family {
    all = units_in(weights, family, which)
    present = units_in(with_change(weights, has_change), family, which)
    (used[at] > 0) == (weights[at] > 0 and has_change[at])
      and if is_whole(weights, family, has_change, which) {
        used[at] == weights[at]
      } else {
        is_share(all, present, present[at], used[at].units)
      }
  }
}

pub spec fn no_family_gains(
  weights: [Weight],
  family: [Int],
  has_change: [Bool],
  used: [Weight],
) -> Bool {
  weights.size == family.size == has_change.size == used.size and every which in family {
    is_within_best(
      units_in(weights, family, which),
      units_in(with_change(weights, has_change), family, which),
      units_in(used, family, which),
    )
  }
}

// Each of the family's members that has a weight has a change.
spec fn is_whole(weights: [Weight], family: [Int], has_change: [Bool], which: Int) -> Bool {
  require weights.size == family.size == has_change.size

  every at, weight in weights {
    if family[at] == which and weight > 0 { has_change[at] }
  }
}

spec fn with_change(weights: [Weight], has_change: [Bool]) -> [Weight] {
  require weights.size == has_change.size

  range_list(0, weights.size).map(at => if has_change[at] { weights[at] } else { 0 })
}

spec fn units_in(weights: [Weight], family: [Int], which: Int) -> [Int] {
  require weights.size == family.size

  range_list(0, weights.size).map(at => if family[at] == which { weights[at].units } else { 0 })
}

spec fn are_shared_out(all: [Int], present: [Int], shares: [Weight]) -> Bool {
  shares.size == present.size and every at, own in present {
    (shares[at] > 0) == (own > 0) and is_share(all, present, own, shares[at].units)
  }
}

// The family's part is its weight, times the largest that's present, over its largest. A member's
// share of that goes by its own weight, to within one unit.
spec fn is_share(all: [Int], present: [Int], own: Int, share: Int) -> Bool {
  if own == 0 { return share == 0 }
  if largest(all) == 0 { return false }
  part = all.sum() * largest(present) / largest(all)
  (share * present.sum() - part * own).abs() < present.sum()
}

// Together they have no more than the best that's present would alone, but for a unit each.
spec fn is_within_best(all: [Int], present: [Int], used: [Int]) -> Bool {
  (used.sum() - present.count(own => own > 0)) * largest(all) <= all.sum() * largest(present)
}

spec fn largest(units: [Int]) -> Int {
  claim result >= 0 and every each in units { each <= result }
  claim result == 0 or units.has(result)

  last = units.last() else return 0
  max(largest(units[..units.size - 1]), last)
}

proof fn raised_by_one(shares: [Weight], raised: [Weight], present: [Int]) {
  require shares.size == raised.size == present.size
  require every at, own in present {
    raised[at].units <= shares[at].units + if own > 0 { 1 } else { 0 }
  }

  claim raised.map(share => share.units).sum()
    <= shares.sum(share => share.units) + present.count(own => own > 0)

  if not shares.is_empty() {
    last = shares.size - 1
    raised_by_one(shares[..last], raised[..last], present[..last])
  }
}
