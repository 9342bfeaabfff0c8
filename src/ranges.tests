fn candidate(submission: Str, family: Int, weight: Weight, change: Amount?) -> Candidate {
  Candidate { submission, family, weight, change }
}

fn five() -> List<Candidate> {
  [
    candidate("hot", 1, 0.04, 9),
    candidate("warm", 2, 0.5, 3),
    candidate("copy", 2, 0, 100),
    candidate("mild", 3, 0.26, 2),
    candidate("gappy", 4, 0.2, none),
  ]
}

fn Range.listed(self) -> List<Text> { @members.map(member => member.submission) }

test "a range leaves out copies and gaps, and follows the weight of the rest" {
  range = combine(five(), none)
  expect range.listed() == ["hot", "warm", "mild"]
  expect range.spread == some(Spread { low: 2, median: 3, high: 3, mean: 2.975 })
}

test "leaving a family out moves the range" {
  (all, rest) = (combine(five(), none), combine(five(), 2))
  expect rest.listed() == ["hot", "mild"]
  expect all.spread is some(before)
    and rest.spread is some(after)
    and before.shift_to(after) == Spread { low: 0, median: -1, high: 6, mean: -0.042 }
}

test "a range with nobody in it has no numbers" {
  expect combine(five()[1..3], 2) == Range { members: [], spread: none }
  expect combine([], none).spread is none
}

test "an even split takes the lower change as its median" {
  range = combine([candidate("a", 1, 0.5, 1), candidate("b", 2, 0.5, -1)], none)
  expect range.spread == some(Spread { low: -1, median: -1, high: 1, mean: 0 })
}

test "the largest change doesn't overflow" {
  change: Amount = each(2_000_000, -2_000_000)
  expect combine([candidate("a", 1, 1, change)], none).spread?.mean == some(change)
}
