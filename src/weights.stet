// Each model's weight. This module is given only errors, which come from the test period.
import ./design { Amount, Design, ErrorScale }
import ./families
import ./monthly { Months }

pub type Weight = Decimal(9)

// A perfect model's skill. It's large so that rounding doesn't show in a Weight.
const full_skill = 1_000_000_000_000_000

pub data Rating {
  error: Amount,  // The root mean square, over the months compared.
  months_compared: Int,
  family: Int,
  weight: Weight,
  copy_of: Int? = none,  // The position of the first model that had just the same errors.
}

// Rates each model. They have to be in the order that they were sealed.
//
// Copies are set aside before anything is worked out, so that not even rounding can favor them. The
// first keeps the whole weight, since sharing it would reward one of two models that differ only in
// the future for submitting again.
pub fn rate(design: Design, errors: [Frozen<Months>]) -> List<Rating> {
  claim result.size == errors.size
  claim every at in 0..errors.size {
    result[at].weight
      == if errors[..at].has(errors[at]) {
        0
      } else {
        kept = without_copies(errors)
        rate_distinct(design, kept)[kept.find(errors[at]) else 0].weight
      }
  }

  distinct = without_copies(errors)
  ratings = rate_distinct(design, distinct)
  List.filled_by(errors.size, at => {
    rating = ratings[distinct.find(errors[at]) else panic("a model or its original was kept")]
    if errors[..at].find(errors[at]) is some(original) {
      Rating { ..rating, weight: 0, copy_of: original }
    } else {
      rating
    }
  })
}

fn without_copies(errors: [Frozen<Months>]) -> List<Frozen<Months>> {
  claim identical(result, firsts(errors))

  var distinct = List<Frozen<Months>>()
  for model in errors { distinct.push_unique(model) }

  distinct
}

spec fn firsts(errors: [Frozen<Months>]) -> [Frozen<Months>] {
  claim every model in errors { result.has(model) }

  last = errors.last() else return []
  earlier = firsts(errors[..errors.size - 1])
  if earlier.has(last) { earlier } else { earlier + [last] }
}

// A copy gets no weight and changes nobody else's, whatever is sealed before or after it.
pub proof fn a_copy_gains_nothing(
  design: Design,
  without: [Frozen<Months>],
  with_copy: [Frozen<Months>],
  original: Size,
  at: Size,
) {
  require original < at <= without.size
  require with_copy == without[..at] + [without[original]] + without[at..]

  claim if rate(design, with_copy) returns after { after[at].weight == 0 }
  claim if rate(design, without) returns before and rate(design, with_copy) returns after {
    every other in 0..without.size {
      after[if other < at { other } else { other + 1 }].weight == before[other].weight
    }
  }

  copy_is_dropped(without[..at], without[original], without[at..])
}

proof fn copy_is_dropped(
  earlier: [Frozen<Months>],
  model: Frozen<Months>,
  later: [Frozen<Months>],
) {
  require earlier.has(model)
  claim firsts(earlier + [model] + later) == firsts(earlier + later)

  if not later.is_empty() { copy_is_dropped(earlier, model, later[..later.size - 1]) }
}

fn rate_distinct(design: Design, errors: [Frozen<Months>]) -> List<Rating> {
  claim result.size == errors.size
  claim errors.is_empty() or result.sum(rating => rating.weight.units) == 1_000_000_000

  if errors.is_empty() { return [] }
  misses = errors.map(model => measure(model))
  family = families.group(errors, design.family_correlation)
  skills = misses.map(miss => miss.skill(design.half_skill_error))
  weights = share_out(skills, family)
  List.filled_by(errors.size, at => Rating {
    error: misses[at].root_mean_square(),
    months_compared: misses[at].months,
    family: family[at],
    weight: weights[at],
  })
}

// The families divide the whole weight by the skill of their best members, and then each family's
// members divide its part by their own. Rounding each member's weight in one step would let a
// family gain by its size.
fn share_out(skills: [Int], family: [Int]) -> List<Weight> {
  best = best_members(skills, family)
  parts = split(1, best.map(at => skills[at]))
  var weights = List.filled(skills.size, Weight.units(0))
  for place, leader in best {
    kin = List.filled_by(skills.size, at => if family[at] == family[leader] {
      skills[at]
    } else {
      0
    })

    shares = split(parts[place], kin)
    weights = List.filled_by(skills.size, at => weights[at] + shares[at])
  }

  weights
}

fn split(whole: Weight, skills: [Int]) -> List<Weight> {
  whole.split_by_weights(skills) else panic("every model has some skill")
}

// The position of each family's most skillful member, or of the first of several that tie.
fn best_members(skills: [Int], family: [Int]) -> List<Int> {
  positions = List.filled_by(skills.size, at => at)
  positions.filter(at => not positions.any(other => {
    family[other] == family[at] and (skills[other], -other) > (skills[at], -at)
  }))
}

// A model's squared errors, in millionths, added up over the months that have one.
data Miss { months: Int, squares: i128 }

fn measure(errors: [Amount?]) -> Miss {
  claim result.months == monthly.given(errors).size
  claim result.squares == monthly.given(errors).sum(error => error.units * error.units)

  var miss = Miss { months: 0, squares: 0 }
  for month in errors {
    error = month else continue
    miss.months += 1
    miss.squares += i128(error.units) * error.units
  }

  miss
}

fn Miss.root_mean_square(self) -> Amount {
  root = (F64(@squares) / F64(@months)).sqrt()
  Amount.units(root.round().to_int() else panic("coverage leaves some months to compare"))
}

// full_skill / (1 + (error / half_skill_error)²). It's rounded up, so that there's something to
// divide by even if every model is hopeless.
fn Miss.skill(self, half_skill_error: ErrorScale) -> Int {
  scale = i128(half_skill_error.units) * half_skill_error.units * @months
  skill = scale.mul_div(full_skill, scale + @squares, :ceiling)
    else panic("coverage leaves some months to compare")
  Int(skill)
}
