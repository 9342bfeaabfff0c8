// What closing works out about each submission. The ranges all follow from that.
part proofs/outcome

import server/store
import ./changes
import ./design { Amount, Design }
import ./families { Model, Pair }
import ./model_errors
import ./ranges { Candidate, Member, Range }
import ./series { Projection, Series }
import ./shares
import ./weights { Rating, Weighing, Weight }

// A mean change for each region and then each window.
pub type Changes = List<List<Amount?>>

// All that's needed of one submission, so that closing can read them one at a time.
pub data Measured { submission: Text, model: Model, changes: Changes }

pub data Assessed { submission: Text, rating: Rating, changes: Changes }

// The submissions, in the order that they were sealed.
pub type Outcome = List<Assessed>

// What a range does with a family that lacks some of its members there. Either the rest keep their
// own weights, or the family counts as the best of them would alone.
pub type RangeRule = own_weights | best_present

// Ranges are worked out for each request, so a study keeps the rule that it was published under.
pub data Published { outcome: Outcome, rule: RangeRule }

pub Published is store.Row {
  version = 2
  fn upgrade(take old: Outcome) -> Published { Published { outcome: old, rule: :own_weights } }
}

// The pairs name their submissions by position in the outcome.
pub data Findings { outcome: Outcome, pairs: List<Pair> }

pub fn measure(
  design: Design,
  observed: Series,
  submission: Str,
  projection: Projection,
) -> Measured {
  // The errors and biases don't depend on the future.
  claim result.model.errors.value == model_errors.of(design, projection.test, observed)
  claim result.model.biases
    == model_errors.biases(design, projection.test, observed, result.model.errors)
  claim result.is_of(design, observed, submission, projection)

  errors = Frozen.of(model_errors.of(design, projection.test, observed))
  Measured {
    submission,
    model: Model { errors, biases: model_errors.biases(design, projection.test, observed, errors) },
    changes: changes.of(design, projection.test, projection.future),
  }
}

pub spec fn Measured.is_of(
  self,
  design: Design,
  observed: Series,
  submission: Str,
  projection: Projection,
) -> Bool {
  @submission == submission
    and model_errors.of(design, projection.test, observed) returns _
    and @model.errors.value == model_errors.of(design, projection.test, observed)
    and model_errors.biases(design, projection.test, observed, @model.errors) returns _
    and @model.biases == model_errors.biases(design, projection.test, observed, @model.errors)
    and changes.of(design, projection.test, projection.future) returns _
    and @changes == changes.of(design, projection.test, projection.future)
}

pub fn assess(design: Design, measured: [Measured]) -> Findings {
  // The weights and pairs depend on nothing but the errors and biases.
  spec weighed = weights.rate(design, measured.map(each => each.model))
  claim result.outcome.size == measured.size and result.pairs == weighed.pairs
  claim every at in 0..measured.size {
    result.outcome[at].submission == measured[at].submission
      and result.outcome[at].changes == measured[at].changes
      and result.outcome[at].rating == weighed.ratings[at]
  }

  claim weights.pairs_each_two_originals(result.outcome.map(model => model.rating), result.pairs)
  claim weights.families_are_chains(result.outcome.map(model => model.rating), result.pairs)

  Weighing { ratings, pairs } = weights.rate(design, measured.map(each => each.model))
  outcome = List.filled_by(measured.size, at => Assessed {
    submission: measured[at].submission,
    rating: ratings[at],
    changes: measured[at].changes,
  })

  Findings { outcome, pairs }
}

// `region` and `window` are positions in the design's lists.
pub fn Published.range(self, region: Int, window: Int, left_out_family: Int?) -> Range {
  claim @is_listed(result.members, region, window, left_out_family)
  claim ranges.is_spread(result.members, result.spread)

  used = @weights_in(region, window)
  candidates = List.filled_by(@outcome.size, at => Candidate {
    submission: @outcome[at].submission,
    family: @outcome[at].rating.family,
    weight: used[at],
    change: @outcome[at].changes[region][window],
  })

  proof lists_each(candidates, @outcome, used, region, window, left_out_family)
  ranges.combine(candidates, left_out_family)
}

fn Published.weights_in(self, region: Int, window: Int) -> List<Weight> {
  claim @are_used(result, region, window)

  own = @outcome.map(model => model.rating.weight)
  match @rule {
    :own_weights => own
    :best_present => shares.in_range(
      own,
      @outcome.map(model => model.rating.family),
      @outcome.map(model => model.changes[region][window] is not none),
    )
  }
}

spec fn Published.are_used(self, used: [Weight], region: Int, window: Int) -> Bool {
  own = @outcome.map(model => model.rating.weight)
  family = @outcome.map(model => model.rating.family)
  has_change = @outcome.map(model => model.change(region, window) is not none)
  match @rule {
    :own_weights => used == own
    :best_present => shares.follow_range_rule(own, family, has_change, used)
      and shares.no_family_gains(own, family, has_change, used)
  }
}

spec fn Assessed.change(self, region: Int, window: Int) -> Amount? {
  try try (try @changes.get(region)).get(window)
}

// The members are each submission that has a weight and a change for this region and window, and
// isn't left out, with the weight that it has there.
pub spec fn Published.is_listed(
  self,
  members: [Member],
  region: Int,
  window: Int,
  left_out_family: Int?,
) -> Bool {
  if not (@weights_in(region, window) returns _) { return false }
  used = @weights_in(region, window)
  used.size == @outcome.size
    and members == taking_part(@outcome, used, region, window, left_out_family)
}

spec fn taking_part(
  outcome: [Assessed],
  used: [Weight],
  region: Int,
  window: Int,
  left_out_family: Int?,
) -> [Member] {
  require used.size == outcome.size

  model = outcome.last() else return []
  last = outcome.size - 1
  earlier = taking_part(outcome[..last], used[..last], region, window, left_out_family)
  if model.rating.weight <= 0 or left_out_family == some(model.rating.family) { return earlier }
  change = model.change(region, window) else return earlier
  earlier + [Member { submission: model.submission, weight: used[last], change }]
}
