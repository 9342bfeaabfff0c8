// Each model's weight. This module is given only errors, which come from the test period.
part proofs/weights

import ./design { Amount, Design, ErrorScale }
import ./families
import ./monthly { Months }
import ./series
import ./shares

pub type Weight = Decimal(9)

// A perfect model's skill. It's large so that rounding seldom shows in a Weight.
const full_skill = 1_000_000_000_000_000

pub data Rating {
  error: Amount,  // The root mean square, over the months compared.
  months_compared: Int,
  family: Int,
  weight: Weight,
  copy_of: Int? = none,  // The position of the first model that had just the same errors.
}

// Rates each model. They have to be in the order that they were sealed.
//
// Copies are set aside before anything is worked out, so that not even rounding can favor them. The
// first keeps the whole weight, since sharing it would reward one of two models that differ only in
// the future for submitting again.
pub fn rate(design: Design, errors: [Frozen<Months>]) -> List<Rating> {
  claim result.size == errors.size
  claim every at in 0..errors.size {
    result[at].weight
      == if errors[..at].has(errors[at]) {
        0
      } else {
        kept = without_copies(errors)
        rate_distinct(design, kept)[kept.find(errors[at]) else 0].weight
      }
  }

  claim every at in 0..errors.size {
    kept = without_copies(errors)
    result[at].family == rate_distinct(design, kept)[kept.find(errors[at]) else 0].family
  }

  claim every at, model in errors { result[at].is_about(design, model) }

  distinct = without_copies(errors)
  ratings = rate_distinct(design, distinct)
  List.filled_by(errors.size, at => {
    rating = ratings[distinct.find(errors[at]) else panic("a model or its original was kept")]
    if errors[..at].find(errors[at]) is some(original) {
      Rating { ..rating, weight: 0, copy_of: original }
    } else {
      rating
    }
  })
}

fn without_copies(errors: [Frozen<Months>]) -> List<Frozen<Months>> {
  claim identical(result, firsts(errors))

  var distinct = List<Frozen<Months>>()
  for model in errors { distinct.push_unique(model) }

  distinct
}

spec fn firsts(errors: [Frozen<Months>]) -> [Frozen<Months>] {
  claim every model in errors { result.has(model) }

  last = errors.last() else return []
  earlier = firsts(errors[..errors.size - 1])
  if earlier.has(last) { earlier } else { earlier + [last] }
}

fn rate_distinct(design: Design, errors: [Frozen<Months>]) -> List<Rating> {
  claim result.size == errors.size
  claim errors.is_empty() or result.sum(rating => rating.weight.units) == 1_000_000_000
  claim every at, model in errors { result[at].is_about(design, model) }

  // The design's own settings decide the families and the skills.
  claim if not errors.is_empty() {
    grouped = families.group(errors.size, families.compare_all(errors, design))
    result.map(rating => rating.family) == grouped
      and result.map(rating => rating.weight)
        == shares.by_family(skills_of(design, errors), grouped)
  }

  if errors.is_empty() { return [] }
  misses = errors.map(model => measure(scored(design, model)))
  family = families.group(errors.size, families.compare_all(errors, design))
  skills = misses.map(miss => miss.skill(design.half_skill_error))
  prove skills == skills_of(design, errors)
  weights = shares.by_family(skills, family)
  List.filled_by(errors.size, at => Rating {
    error: misses[at].root_mean_square(),
    months_compared: misses[at].months,
    family: family[at],
    weight: weights[at],
  })
}

// The errors that a model's skill comes from. A block's mean has little of the weather left in it.
fn scored(design: Design, errors: Frozen<Months>) -> Frozen<Months> {
  climate = design.climate else return errors
  Frozen.of(series.by_block(design, climate.block_years, errors))
}

// The error that's published comes from just the months that have one.
spec fn Rating.is_about(self, design: Design, errors: Frozen<Months>) -> Bool {
  scored(design, errors) returns _
    and measure(scored(design, errors)) returns _
    and measure(scored(design, errors)).root_mean_square() returns _
    and @error == measure(scored(design, errors)).root_mean_square()
    and @months_compared == monthly.given(errors).size
}

// README.md's formula for each model's skill, over the months that have an error.
pub spec fn skills_of(design: Design, errors: [Frozen<Months>]) -> [Int] {
  errors.map(model => {
    given = monthly.given(scored(design, model))
    exact_skill(design.half_skill_error, given.size, given.sum(error => error.units * error.units))
  })
}

spec fn exact_skill(half_skill_error: ErrorScale, months: Int, squares: Int) -> Int {
  claim 0 <= result <= full_skill

  scale = half_skill_error.units * half_skill_error.units * months
  if scale <= 0 or squares < 0 { 0 } else { (full_skill * scale).ceil_div(scale + squares) }
}

// A model's squared errors, in millionths, added up over the months that have one.
data Miss { months: Int, squares: i128 }

fn measure(errors: [Amount?]) -> Miss {
  claim result.months == monthly.given(errors).size
  claim result.squares == monthly.given(errors).sum(error => error.units * error.units)

  var miss = Miss { months: 0, squares: 0 }
  for month in errors {
    error = month else continue
    miss.months += 1
    miss.squares += i128(error.units) * error.units
  }

  miss
}

fn Miss.root_mean_square(self) -> Amount {
  root = (F64(@squares) / F64(@months)).sqrt()
  Amount.units(root.round().to_int() else panic("coverage leaves some months to compare"))
}

// full_skill / (1 + (error / half_skill_error)²). It's rounded up, so that there's something to
// divide by even if every model is hopeless.
fn Miss.skill(self, half_skill_error: ErrorScale) -> Int {
  claim if @months >= 0 and @squares >= 0 {
    result == exact_skill(half_skill_error, @months, @squares)
  }

  scale = i128(half_skill_error.units) * half_skill_error.units * @months
  skill = scale.mul_div(full_skill, scale + @squares, :ceiling)
    else panic("coverage leaves some months to compare")
  Int(skill)
}
