// What's saved of a weighed study, and the ranges that follow from it.
//
// `Published.range` takes the range's weights from range_weights.stet, and has ranges.stet work out
// its numbers. results.stet puts it in the reply.
part proofs/published

import server/store
import ./design { Amount }
import ./outcome { Assessed, Outcome }
import ./range_weights
import ./ranges { Candidate, Member, Range }
import ./weights { Weight }

// What a range does with a family that lacks some of its members there. Either the rest keep their
// own weights, or the family counts as the best of them would alone.
pub type RangeRule = own_weights | best_present

// Ranges are worked out for each request, so a study keeps the rule that it was published under.
pub data Published { outcome: Outcome, rule: RangeRule }

pub Published is store.Row {
  version = 2
  fn upgrade(take old: Outcome) -> Published { Published { outcome: old, rule: :own_weights } }
}

// `region` and `window` are positions in the design's lists.
pub fn Published.range(self, region: Int, window: Int, left_out_family: Int?) -> Range {
  claim @is_listed(result.members, region, window, left_out_family)
  claim ranges.is_spread(result.members, result.spread)

  used = @weights_in(region, window)
  candidates = List.filled_by(@outcome.size, at => Candidate {
    submission: @outcome[at].submission,
    family: @outcome[at].rating.family,
    weight: used[at],
    change: @outcome[at].changes[region][window],
  })

  proof lists_each(candidates, @outcome, used, region, window, left_out_family)
  ranges.combine(candidates, left_out_family)
}

// The weight that each submission has in one range.
fn Published.weights_in(self, region: Int, window: Int) -> List<Weight> {
  claim @are_used(result, region, window)

  own = @outcome.map(model => model.rating.weight)
  match @rule {
    :own_weights => own
    :best_present => range_weights.best_present(
      own,
      @outcome.map(model => model.rating.family),
      @outcome.map(model => model.changes[region][window] is not none),
    )
  }
}

// The members are each submission that has a weight and a change for this region and window, and
// isn't left out, with the weight that it has there.
pub spec fn Published.is_listed(
  self,
  members: [Member],
  region: Int,
  window: Int,
  left_out_family: Int?,
) -> Bool {
  if not (@weights_in(region, window) returns _) { return false }
  used = @weights_in(region, window)
  used.size == @outcome.size
    and members == taking_part(@outcome, used, region, window, left_out_family)
}

spec fn taking_part(
  outcome: [Assessed],
  used: [Weight],
  region: Int,
  window: Int,
  left_out_family: Int?,
) -> [Member] {
  require used.size == outcome.size

  model = outcome.last() else return []
  last = outcome.size - 1
  earlier = taking_part(outcome[..last], used[..last], region, window, left_out_family)
  if model.rating.weight <= 0 or left_out_family == some(model.rating.family) { return earlier }
  change = change_of(model, region, window) else return earlier
  earlier + [Member { submission: model.submission, weight: used[last], change }]
}

spec fn Published.are_used(self, used: [Weight], region: Int, window: Int) -> Bool {
  own = @outcome.map(model => model.rating.weight)
  family = @outcome.map(model => model.rating.family)
  has_change = @outcome.map(model => change_of(model, region, window) is not none)
  match @rule {
    :own_weights => used == own
    :best_present => range_weights.follow_range_rule(own, family, has_change, used)
      and range_weights.no_family_gains(own, family, has_change, used)
  }
}

spec fn change_of(model: Assessed, region: Int, window: Int) -> Amount? {
  try try (try model.changes.get(region)).get(window)
}
