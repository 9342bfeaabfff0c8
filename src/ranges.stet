// Weighted ranges of the models' projected changes.
import json { Json }
import ./design { Amount }
import ./weights { Weight }

// What one submission offers for a region and a window. `change` is none if too much was missing.
pub data Candidate { submission: Text, family: Int, weight: Weight, change: Amount? }

// A submission that went into a range. Its weight counts relative to the others in that range.
pub data Member is Json { submission: Text, weight: Weight, change: Amount }

// The weighted 5th, 50th and 95th percentiles, and the weighted mean.
pub data Spread is Json { low: Amount, median: Amount, high: Amount, mean: Amount }

// With no members there's no spread, and not one of zeros.
pub data Range { members: List<Member>, spread: Spread? }

// `Published.range`, its one caller, claims just who is listed.
pub fn combine(candidates: [Candidate], left_out_family: Int?) -> Range {
  // Its numbers are those of the submissions that it lists.
  claim is_spread(result.members, result.spread)

  members = candidates.filter_map(candidate => candidate.member(left_out_family))
  if members.is_empty() { return Range { members, spread: none } }
  spread = Spread {
    low: percentile(members, 5),
    median: percentile(members, 50),
    high: percentile(members, 95),
    mean: mean(members),
  }

  Range { members, spread }
}

pub spec fn is_spread(members: [Member], spread: Spread?) -> Bool {
  found = spread else return members.is_empty()
  not members.is_empty()
    and is_percentile(members, 5, found.low)
    and is_percentile(members, 50, found.median)
    and is_percentile(members, 95, found.high)
    and is_mean(members, found.mean)
}

pub fn Candidate.member(self, left_out_family: Int?) -> Member? {
  if @weight <= 0 or left_out_family == some(@family) { return none }
  Member { submission: @submission, weight: @weight, change: try @change }
}

// How far each number moves from this spread to `other`.
pub fn Spread.shift_to(self, other: Spread) -> Spread {
  Spread {
    low: other.low - @low,
    median: other.median - @median,
    high: other.high - @high,
    mean: other.mean - @mean,
  }
}

// The smallest change that has at least `percent` of the weight at or below it.
fn percentile(members: [Member], percent: Int) -> Amount {
  require 0 < percent <= 100 and not members.is_empty() and members.all(member => member.weight > 0)
  claim is_percentile(members, percent, result)

  total = members.sum(member => member.weight.units)
  ascending = members.sorted_by(member => member.change.units)
  var reached = 0
  for at, member in ascending {
    invariant reached == ascending[..at].sum(each => each.weight.units)
    invariant 100 * reached < percent * total

    reached += member.weight.units
    if 100 * reached >= percent * total { return member.change }
  }

  panic("the last member reaches all of the weight")
}

spec fn is_percentile(members: [Member], percent: Int, value: Amount) -> Bool {
  total = members.sum(member => member.weight.units)
  below = members.sum(member => if member.change < value { member.weight.units } else { 0 })
  through = members.sum(member => if member.change <= value { member.weight.units } else { 0 })
  100 * below < percent * total <= 100 * through
}

fn mean(members: [Member]) -> Amount {
  require not members.is_empty() and members.all(member => member.weight > 0)
  claim is_mean(members, result)

  // The weights add up to at most 10^9 units, and a change is at most twice that, so this fits.
  moment = members.sum(member => member.weight.units * member.change.units)
  total = members.sum(member => member.weight.units)
  Amount.units((2 * moment + total).floor_div(2 * total))
}

// To the nearest thousandth.
spec fn is_mean(members: [Member], value: Amount) -> Bool {
  total = members.sum(member => member.weight.units)
  moment = members.sum(member => member.weight.units * member.change.units)
  -total <= 2 * (value.units * total - moment) <= total
}
