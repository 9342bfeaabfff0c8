// Divides the weight among models, given their skills and families.
part proofs/shares

import ./weights { Weight }

// The families divide the whole weight by the skill of their best members, and then each family's
// members divide its part by their own. Rounding each member's weight in one step would let a
// family gain by its size.
pub fn by_family(skills: [Int], family: [Int]) -> List<Weight> {
  require skills.size == family.size
  spec leaders = best_members(skills, family)
  claim result.size == skills.size
  claim result.sum(weight => weight.units) == 1_000_000_000
  claim best_members(skills, family) returns _ and split(1, leaders.map(at => skills[at])) returns _

  // A family's weight depends on nothing but the skills of the families' best members.
  claim every place, leader in leaders {
    total(result, family, family[leader]) == split(1, leaders.map(at => skills[at]))[place].units
  }

  best = best_members(skills, family)
  parts = split(1, best.map(at => skills[at]))
  var weights = List.filled(skills.size, Weight.units(0))
  for place, leader in best {
    invariant weights.sum(weight => weight.units) == parts[..place].sum(part => part.units)
    invariant every other in 0..best.size {
      total(weights, family, family[best[other]])
        == if other < place { parts[other].units } else { 0 }
    }

    spec before = weights
    shares = split_within(parts[place], skills, family, family[leader])
    weights = added(weights, shares)
    prove every other in 0..best.size {
      total(weights, family, family[best[other]])
        == total(before, family, family[best[other]]) + total(shares, family, family[best[other]])
    }
  }

  weights
}

// The units of weight that one family has.
pub spec fn total(weights: [Weight], family: [Int], which: Int) -> Int {
  range_list(0, min(weights.size, family.size))
    .sum(at => if family[at] == which { weights[at].units } else { 0 })
}

fn added(left: [Weight], right: [Weight]) -> List<Weight> {
  require left.size == right.size
  claim result.size == left.size
  claim every at in 0..left.size { result[at].units == left[at].units + right[at].units }
  claim result.sum(weight => weight.units)
    == left.sum(weight => weight.units) + right.sum(weight => weight.units)

  List.filled_by(left.size, at => left[at] + right[at])
}

fn split_within(part: Weight, skills: [Int], family: [Int], which: Int) -> List<Weight> {
  require skills.size == family.size
  claim result.size == skills.size
  claim result.sum(weight => weight.units) == part.units
  claim every at in 0..skills.size { family[at] == which or result[at] == 0 }
  claim every other: Int {
    total(result, family, other) == if other == which { part.units } else { 0 }
  }

  split(part, List.filled_by(skills.size, at => if family[at] == which { skills[at] } else { 0 }))
}

pub fn split(whole: Weight, skills: [Int]) -> List<Weight> {
  // In proportion to skill, to within one unit.
  claim result.size == skills.size and every at, skill in skills {
    (result[at].units * skills.sum() - whole.units * skill).abs() < skills.sum()
  }

  whole.split_by_weights(skills) else panic("every model has some skill")
}

// The position of each family's most skillful member, or of the first of several that tie.
pub fn best_members(skills: [Int], family: [Int]) -> List<Int> {
  require skills.size == family.size
  claim every at in result { 0 <= at < skills.size }
  claim every b in 0..result.size {
    every a in 0..b {
      result[a] < result[b] and family[result[a]] != family[result[b]]
    }
  }

  claim every at in 0..skills.size {
    any best in result { family[best] == family[at] and skills[best] >= skills[at] }
  }

  positions = List.filled_by(skills.size, at => at)
  best = positions.filter(at => best_kin(skills, family, at) == at)

  prove every at in 0..skills.size {
    if best_kin(skills, family, at) == at { best.has(at) }
  }

  prove every at in 0..skills.size { best.has(best_kin(skills, family, at)) }
  best
}

fn best_kin(skills: [Int], family: [Int], member: Int) -> Int {
  require 0 <= member < skills.size and skills.size == family.size
  claim 0 <= result < skills.size and family[result] == family[member]
  claim every at in 0..skills.size {
    if family[at] == family[member] {
      skills[at] < skills[result] or (skills[at] == skills[result] and result <= at)
    }
  }

  var best = member
  for at, skill in skills {
    if family[at] == family[member]
        and (skill > skills[best] or (skill == skills[best] and at < best)) {
      best = at
    }
  }

  best
}
