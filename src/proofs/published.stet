part of published

// The candidates that `ranges.combine` keeps are just the submissions that take part.
proof fn lists_each(
  candidates: [Candidate],
  outcome: [Assessed],
  used: [Weight],
  region: Int,
  window: Int,
  left_out_family: Int?,
) {
  require candidates.size == outcome.size == used.size
  require every at, model in outcome {
    change = change_of(model, region, window)
    candidates[at] == Candidate {
      submission: model.submission,
      family: model.rating.family,
      weight: used[at],
      change,
    } and if change is not none { (used[at] > 0) == (model.rating.weight > 0) }
  }

  claim candidates.filter_map(candidate => candidate.member(left_out_family))
    == taking_part(outcome, used, region, window, left_out_family)

  if not outcome.is_empty() {
    last = outcome.size - 1
    lists_each(candidates[..last], outcome[..last], used[..last], region, window, left_out_family)
  }
}
