import random
import sim
import ./design { Climate, Correlation }
import ./samples { errors_of, small_design }

fn ratings_of(design: Design, models: [Model]) -> List<Rating> { rate(design, models).ratings }

fn weights_of(models: [Model]) -> List<Weight> {
  ratings_of(small_design(), models).map(rating => rating.weight)
}

fn wave(size: Int) -> Model { errors_of([size, -size, size, -size]) }
fn step(size: Int) -> Model { errors_of([size, size, -size, -size]) }

test "unrelated models are weighed by skill" {
  // Their skills are 1/2 and 1/10.
  expect weights_of([wave(1), step(3)]) == [0.833333333, 0.166666667]
  expect weights_of([wave(1)]) == [1]
  expect weights_of([]).is_empty()
}

test "a family shares the weight that its best member would have alone" {
  // The family's skills are 1/2, 1/5 and 1/10.
  expect weights_of([wave(1), step(1), wave(2), wave(3)]) == [0.3125, 0.5, 0.125, 0.0625]
}

test "a copy is rated like its original, and has no weight" {
  ratings = ratings_of(small_design(), [step(1), wave(1), wave(1), wave(1)])
  expect ratings[1] == Rating { error: 1, months_compared: 4, family: 2, weight: 0.5 }
  expect ratings[2] == Rating { ..ratings[1], weight: 0, copy_of: 1 } and ratings[3] == ratings[2]
}

test "a missing month is neither a hit nor a miss" {
  gappy = List.filled_by(36, at => if at == 25 { none } else { some([2, -2, 2][at / 12]) })
  whole = List.filled_by(36, at => some([2, -2, 2][at / 12] * (1 - 2 * (at % 2))))
  ratings = ratings_of(small_design(), [errors_of(gappy), errors_of(whole)])
  expect ratings.map(rating => (rating.error, rating.months_compared)) == [(2, 35), (2, 36)]
  expect ratings.map(rating => rating.family) == [1, 2]
  expect ratings.map(rating => rating.weight) == [0.5, 0.5]
}

test "the weights add up to 1 even if every model is hopeless" {
  strict = Design { ..small_design(), half_skill_error: 0.001 }
  ratings = ratings_of(strict, [wave(4_000_000), wave(3_000_000), step(4_000_000)])
  expect ratings.sum(rating => rating.weight) == 1
}

// With few values, copies and near copies come up often.
type Tiny = Int where -3 <= it <= 3

fn models_of(drawn: [[Tiny; 4]]) -> List<Model> {
  drawn.map(model => errors_of(model.map(error => some(Int(error)))))
}

test "a copy changes nobody's weight" (drawn: List<[Tiny; 4]>) {
  models = models_of(drawn)
  if models.is_empty() { return }
  original = Sim.below(models.size)
  expect weights_of(models + [models[original]]) == weights_of(models) + [0]
}

fn family_weight(ratings: [Rating], family: Int) -> Weight {
  ratings.filter(rating => rating.family == family).sum(rating => rating.weight)
}

test "a family weighs what its best member would without the rest" (drawn: List<[Tiny; 4]>) {
  models = models_of(drawn)
  ratings = ratings_of(small_design(), models)
  squares = drawn.map(model => model.sum(error => error * error))
  var best = Map<Int, Int>()
  for at, rating in ratings {
    if squares[at] < squares[best.get_or_insert(rating.family, at)] { best[rating.family] = at }
  }

  leaders = best.values().sorted()
  alone = weights_of(leaders.map(at => models[at]))
  for place, at in leaders {
    expect family_weight(ratings, ratings[at].family) == alone[place]
  }
}

test "near copies gain nothing from rounding, however poor the models are" {
  size = each(1, 700, 30_000, 1_000_000)
  strict = Design { ..small_design(), half_skill_error: 0.001 }
  ratings = ratings_of(strict, [step(size)] + List.filled_by(19, at => wave(size + at)))
  expect ratings[0].weight == 0.5 and ratings[1..].sum(rating => rating.weight) == 0.5
}

// Up to 16 models with three years of errors, of any size up to the largest. They're variations on
// three patterns of errors, with gaps, and on eight of biases. Some are exact copies.
fn crowd(edit rng: random.Rng) -> List<Model> {
  patterns = List.filled_by(3, _ => List.filled_by(36, _ => rng.below(201) - 100))
  climates = List.filled_by(8, _ => List.filled_by(12, _ => rng.below(201) - 100))
  scale = 10.pow(rng.below(8))
  var models = List<Model>()
  for count in 0..1 + rng.below(16) {
    if count > 0 and rng.below(6) == 0 {
      models.push(models[rng.below(count)])
      continue
    }

    (pattern, size, blur) = (patterns[rng.below(3)], 1 + rng.below(3), 1 + rng.below(100))
    errors = Frozen.of(pattern.map(error => {
      if rng.below(12) == 0 { none } else { Amount.units(scale * (size * error + rng.below(blur))) }
    }))

    biases = climates[rng.below(8)].map(bias => some(Amount.units(bias + rng.below(blur))))
    models.push(Model { errors, biases })
  }

  models
}

test "a family weighs just the most that any one member would in its place" (seed: u64) {
  var rng = random.new(seed)
  design = Design {
    ..small_design(),
    half_skill_error: Amount.units(10.pow(rng.below(10))),
    family_correlation: Correlation.units(300 + rng.below(701)),
    climate: if rng.below(2) == 0 { none } else { Climate { block_years: 1 } },
  }

  models = crowd(edit rng)
  ratings = ratings_of(design, models)
  positions = List.filled_by(models.size, at => at)
  for family, members in positions.group_by(at => ratings[at].family) {
    alone = members.map(member => {
      kept = positions.filter(at => at == member or not members.has(at))
      ratings_of(design, kept.map(at => models[at]))[kept.count(at => at < member)].weight
    })

    expect alone.max() == some(family_weight(ratings, family))
  }
}
