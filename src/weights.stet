// Each model's weight. This module is given only errors and biases, which come from the test
// period.
part proofs/weights

import ./design { Amount, Design, ErrorScale }
import ./families { Model, Pair }
import ./model_errors
import ./monthly { Months }
import ./shares

pub type Weight = Decimal(9)

// A perfect model's skill. It's large so that rounding seldom shows in a Weight.
const full_skill = 1_000_000_000_000_000

pub data Rating {
  error: Amount,  // The root mean square, over the months compared.
  months_compared: Int,
  family: Int,
  weight: Weight,
  copy_of: Int? = none,  // The position of the first model that had just the same errors.
}

// There's a rating for each model, and a pair for each two that aren't copies.
pub data Weighing { ratings: List<Rating>, pairs: List<Pair> }

// Rates each model. They have to be in the order that they were sealed.
//
// Copies are set aside before anything is worked out, so that not even rounding can favor them. The
// first keeps the whole weight, since sharing it would reward one of two models that differ only in
// the future for submitting again.
pub fn rate(design: Design, models: [Model]) -> Weighing {
  claim result.ratings.size == models.size
  claim every at, model in models {
    rating = rate_distinct(design, firsts(models)).ratings[place_of(model, firsts(models)) else 0]
    result.ratings[at].family == rating.family
      and result.ratings[at].weight == if is_copy(models, at) { 0 } else { rating.weight }
  }

  claim every at, model in models { result.ratings[at].is_about(design, model.errors) }
  claim every at, rating in result.ratings {
    match rating.copy_of {
      some(original) => 0 <= original < at
        and not is_copy(models, original)
        and models[original].errors == models[at].errors
      none => not is_copy(models, at)
    }
  }

  claim every pair in result.pairs { pair.compares(models, design) }
  claim pairs_each_two_originals(result.ratings, result.pairs)
  claim families_are_chains(result.ratings, result.pairs)

  kept = originals(models)
  distinct = kept.map(at => models[at])
  weighing = rate_distinct(design, distinct)
  ratings = List.filled_by(models.size, at => {
    place = distinct.find_where(model => model.errors == models[at].errors)
      else panic("a model or its original was kept")
    rating = weighing.ratings[place]
    if kept[place] == at { rating } else { Rating { ..rating, weight: 0, copy_of: kept[place] } }
  })

  pairs = weighing.pairs.map(pair => Pair { ..pair, a: kept[pair.a], b: kept[pair.b] })
  proof copies_rejoin(kept, weighing, ratings, pairs)
  Weighing { ratings, pairs }
}

// There's one pair for each two models that aren't copies, in order, and no other.
pub spec fn pairs_each_two_originals(ratings: [Rating], pairs: [Pair]) -> Bool {
  families.are_in_order(pairs) and every b in 0..ratings.size {
    every a in 0..b {
      families.has_pair(pairs, a, b) == (ratings[a].copy_of is none and ratings[b].copy_of is none)
    }
  }
}

// The families keep each related pair together, and each copy with its original. No other way of
// labeling the models does that and splits a family.
pub spec fn families_are_chains(ratings: [Rating], pairs: [Pair]) -> Bool {
  keeps_kin_together(ratings.map(rating => rating.family), ratings, pairs)
    and every labels: List<Int> {
      if keeps_kin_together(labels, ratings, pairs) {
        every a in 0..ratings.size {
          every b in 0..ratings.size {
            if ratings[a].family == ratings[b].family { labels[a] == labels[b] }
          }
        }
      }
    }
}

spec fn keeps_kin_together(labels: [Int], ratings: [Rating], pairs: [Pair]) -> Bool {
  labels.size == ratings.size
    and families.keeps_related_together(labels, pairs)
    and every at, rating in ratings {
      if rating.copy_of is some(original) { 0 <= original < at and labels[at] == labels[original] }
    }
}

// The positions of the models that aren't copies. A copy may have biases of its own.
fn originals(models: [Model]) -> List<Int> {
  claim are_originals(result, models, models.size)
  claim identical(result.map(at => models[at]), firsts(models))

  var kept = List<Int>()
  for at, model in models {
    invariant are_originals(kept, models, at)
    invariant identical(kept.map(each => models[each]), firsts(models[..at]))

    if not models[..at].any(earlier => earlier.errors == model.errors) { kept.push(at) }
  }

  kept
}

// In order, they're the first model with each set of errors, among those before `end`.
spec fn are_originals(kept: [Int], models: [Model], end: Int) -> Bool {
  0 <= end <= models.size
    and (every at in kept { 0 <= at < end and not is_copy(models, at) })
    and (every b in 0..kept.size {
      every a in 0..b { kept[a] < kept[b] }
    })
    and every at in 0..end {
      any original in kept {
        original <= at and models[original].errors == models[at].errors
      }
    }
}

pub spec fn is_copy(models: [Model], at: Int) -> Bool {
  require 0 <= at < models.size

  any earlier in 0..at { models[earlier].errors == models[at].errors }
}

spec fn place_of(model: Model, among: [Model]) -> Int? {
  among.find_where(other => other.errors == model.errors)
}

spec fn firsts(models: [Model]) -> [Model] {
  claim every model in models { place_of(model, result) is not none }

  last = models.last() else return []
  earlier = firsts(models[..models.size - 1])
  if place_of(last, earlier) is none { earlier + [last] } else { earlier }
}

fn rate_distinct(design: Design, models: [Model]) -> Weighing {
  claim result.ratings.size == models.size
  claim models.is_empty() or result.ratings.sum(rating => rating.weight.units) == 1_000_000_000
  claim every at, model in models { result.ratings[at].is_about(design, model.errors) }

  // The design's own settings decide the families and the skills.
  claim if not models.is_empty() {
    grouped = families.group(models.size, result.pairs)
    result.pairs == families.compare_all(models, design)
      and result.ratings.map(rating => rating.family) == grouped
      and result.ratings.map(rating => rating.weight)
        == shares.by_family(skills_of(design, models), grouped)
  }

  if models.is_empty() { return Weighing { ratings: [], pairs: [] } }
  misses = models.map(model => measure(scored(design, model.errors)))
  pairs = families.compare_all(models, design)
  family = families.group(models.size, pairs)
  skills = misses.map(miss => miss.skill(design.half_skill_error))
  prove skills == skills_of(design, models)
  weights = shares.by_family(skills, family)
  ratings = List.filled_by(models.size, at => Rating {
    error: misses[at].root_mean_square(),
    months_compared: misses[at].months,
    family: family[at],
    weight: weights[at],
  })

  Weighing { ratings, pairs }
}

// The errors that a model's skill comes from. A block's mean has little of the weather left in it.
fn scored(design: Design, errors: Frozen<Months>) -> Frozen<Months> {
  claim match design.climate {
    some(climate) => result.value == model_errors.by_block(design, climate.block_years, errors)
    none => result == errors
  }

  claim monthly.given(result).size == monthly.given(errors).size

  climate = design.climate else return errors
  replaced = model_errors.by_block(design, climate.block_years, errors)
  proof monthly.same_gaps_leave_as_many(errors, replaced)
  Frozen.of(replaced)
}

// The error that's published comes from just the months that have one.
spec fn Rating.is_about(self, design: Design, errors: Frozen<Months>) -> Bool {
  scored(design, errors) returns _
    and measure(scored(design, errors)) returns _
    and measure(scored(design, errors)).root_mean_square() returns _
    and @error == measure(scored(design, errors)).root_mean_square()
    and @months_compared == monthly.given(errors).size
}

// README.md's formula for each model's skill, over the months that have an error.
pub spec fn skills_of(design: Design, models: [Model]) -> [Int] {
  models.map(model => {
    given = monthly.given(scored(design, model.errors))
    exact_skill(design.half_skill_error, given.size, given.sum(error => error.units * error.units))
  })
}

spec fn exact_skill(half_skill_error: ErrorScale, months: Int, squares: Int) -> Int {
  claim 0 <= result <= full_skill

  scale = half_skill_error.units * half_skill_error.units * months
  if scale <= 0 or squares < 0 { 0 } else { (full_skill * scale).ceil_div(scale + squares) }
}

// A model's squared errors, in millionths, added up over the months that have one.
data Miss { months: Int, squares: i128 }

fn measure(errors: [Amount?]) -> Miss {
  claim result.months == monthly.given(errors).size
  claim result.squares == monthly.given(errors).sum(error => error.units * error.units)

  var miss = Miss { months: 0, squares: 0 }
  for month in errors {
    error = month else continue
    miss.months += 1
    miss.squares += i128(error.units) * error.units
  }

  miss
}

fn Miss.root_mean_square(self) -> Amount {
  root = (F64(@squares) / F64(@months)).sqrt()
  Amount.units(root.round().to_int() else panic("coverage leaves some months to compare"))
}

// full_skill / (1 + (error / half_skill_error)²). It's rounded up, so that there's something to
// divide by even if every model is hopeless.
fn Miss.skill(self, half_skill_error: ErrorScale) -> Int {
  claim if @months >= 0 and @squares >= 0 {
    result == exact_skill(half_skill_error, @months, @squares)
  }

  scale = i128(half_skill_error.units) * half_skill_error.units * @months
  skill = scale.mul_div(full_skill, scale + @squares, :ceiling)
    else panic("coverage leaves some months to compare")
  Int(skill)
}
