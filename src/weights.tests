import sim
import ./samples { errors_of, small_design }

fn weights_of(models: [Frozen<Months>]) -> List<Weight> {
  rate(small_design(), models).map(rating => rating.weight)
}

fn wave(size: Int) -> Frozen<Months> { errors_of([size, -size, size, -size]) }
fn step(size: Int) -> Frozen<Months> { errors_of([size, size, -size, -size]) }

test "unrelated models are weighed by skill" {
  // Their skills are 1/2 and 1/10.
  expect weights_of([wave(1), step(3)]) == [0.833333333, 0.166666667]
  expect weights_of([wave(1)]) == [1]
  expect weights_of([]).is_empty()
}

test "a family shares the weight that its best member would have alone" {
  // The family's skills are 1/2, 1/5 and 1/10.
  expect weights_of([wave(1), step(1), wave(2), wave(3)]) == [0.3125, 0.5, 0.125, 0.0625]
}

test "a copy is rated like its original, and has no weight" {
  ratings = rate(small_design(), [step(1), wave(1), wave(1), wave(1)])
  expect ratings[1] == Rating { error: 1, months_compared: 4, family: 2, weight: 0.5 }
  expect ratings[2] == Rating { ..ratings[1], weight: 0, copy_of: 1 } and ratings[3] == ratings[2]
}

test "a missing month is neither a hit nor a miss" {
  ratings = rate(small_design(), [errors_of([2, none, -2, 2]), errors_of([2, 2, -2, -2])])
  expect ratings.map(rating => (rating.error, rating.months_compared)) == [(2, 3), (2, 4)]
  expect ratings.map(rating => rating.weight) == [0.5, 0.5]
}

test "the weights add up to 1 even if every model is hopeless" {
  strict = Design { ..small_design(), half_skill_error: 0.001 }
  ratings = rate(strict, [wave(4_000_000), wave(3_000_000), step(4_000_000)])
  expect ratings.sum(rating => rating.weight) == 1
}

// With few values, copies and near copies come up often.
type Tiny = Int where -3 <= it <= 3

fn models_of(drawn: [[Tiny; 4]]) -> List<Frozen<Months>> {
  drawn.map(model => errors_of(model.map(error => some(Int(error)))))
}

test "a copy changes nobody's weight" (drawn: List<[Tiny; 4]>) {
  models = models_of(drawn)
  if models.is_empty() { return }
  original = Sim.below(models.size)
  expect weights_of(models + [models[original]]) == weights_of(models) + [0]
}

test "a family weighs what its best member would without the rest" (drawn: List<[Tiny; 4]>) {
  models = models_of(drawn)
  ratings = rate(small_design(), models)
  squares = drawn.map(model => model.sum(error => error * error))
  var best = Map<Int, Int>()
  for at, rating in ratings {
    if squares[at] < squares[best.get_or_insert(rating.family, at)] { best[rating.family] = at }
  }

  alone = weights_of(best.map((_, at) => models[at]))
  for place, family in best.keys() {
    together = ratings.filter(rating => rating.family == family).sum(rating => rating.weight)

    // Each member's weight is rounded by less than one unit.
    expect (together - alone[place]).units.abs() <= models.size
  }
}
