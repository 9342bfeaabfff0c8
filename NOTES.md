# Notes

## Open questions
None.

## Rules that must always hold
Each holds with a design's `climate` or without, and of the pairs as of the other results.

1. Submitting an exact copy of a model never increases that model's combined weight.
2. Weights depend only on the test period.
3. A missing month is never read as zero.
4. Every range lists exactly the submissions that went into it.
5. Nobody else sees my series. Centers don't see the observations, and the coordinator sees nothing
   of my values until the study has closed.
6. What I sealed is what's weighed. Nobody else can change or withdraw it, and once a study has
   closed, neither its inputs nor its results change.
7. A family of near copies counts for no more than its best member would alone. In a range, that means
   its best member there, to within rounding. Ranges that were published earlier stay (rule 10).
8. Where a design has bounds, no value outside them is ever stored or weighed, nor turned into a gap
   or another number.
9. A refused request changes nothing.
10. Studies that an earlier version stored still open. What was sealed in them is weighed as before,
    even if it couldn't be sealed again, and published results stay as they are.
11. The published families are exactly the chains of the published related pairs, with each copy in
    its original's family.
12. Giving `climate` never parts two models that would be one family without it.
13. `repeats` only warns, and changes no weight, family, pair or range. Its warning is true: in a
    closed study, a submission whose receipt names another has no weight.
14. Whoever can sign up under a name can be invited by it.

## Other rules
These are the ones that neither SPEC.md nor README.md gives.

### Designs and limits
- A design has up to 60 regions and 10 windows, and asks for at most 200,000 values in a submission.
  Its baseline is two years or more inside the test period, and its future comes after that period.
- A design's `plausible`, `climate` and `max_change` are each shown as null if none was given.
- `plausible` needs both ends. Each is a number that a series could hold, and `min` is below `max`.
- `climate` needs `block_years`, a whole number from 1 to half of the test period's years. Its
  `bias_correlation`, like `family_correlation`, is above 0 and at most 1, with up to three decimals.
- `max_change` is a number above 0 that a series could hold. A change is compared with it as it would
  be published, to three decimals. A copy's changes are checked too, though it goes into no range.
- A coordinator has up to 100 studies. A study has up to 100 centers and 100 submissions, of which
  one center may have 20. Copies count toward those.
- Titles, units, regions' names and models' names have up to 200 bytes.

### Members
- Accounts and studies can't be deleted, and an invitation can't be taken back.
- Centers are invited and named in public, so the method needn't withstand one that games it, as with
  noisy copies, many near copies, or blends that chain two families into one. Nothing can tell if a
  coordinator takes part through a second account.
- Reading the pairs for another model's errors counts as gaming too, and doesn't break rule 5. A center
  that seals a model with a huge error in one month can read from its pairs, after closing, roughly
  what each other model's error was in that month, and likewise for a bias. Its 20 submissions give
  some 20 such numbers for each model.
- Series stay private after closing. Outsiders can recompute the ranges, but not the weights.

### Sealing and closing
- A center can't have two submissions with one model name. To correct one, it withdraws it and seals
  again, which puts it last in the order of sealing.
- A seal is refused first for its caller (`not_invited`), then for a study that has `closed`, then for
  its name (`already_sealed`) or a quota, and only then for its series.
- A submission's last refusals are `implausible`, `sparse_baseline`, `ends_early`, `sparse_month` and
  `implausible_change`, in that order. Each is tried in every region before the next, and names the
  first region that fails it. `sparse_baseline` also gives the months needed, rounded up.
- `implausible` names the first value that's out of bounds: test before future, then regions in the
  design's order, then the earliest month. Its year has four digits.
- Observations can be replaced until closing. Closing needs them and one submission, and has no
  deadline.

### Weighing
- When two series are compared and no baseline year has a calendar month in both, all the test years
  that do stand in for that month's baseline.
- Regions count alike, month for month, whatever their area. A model has one weight for all of them.
- Errors that never vary in the months that two models share have no correlation, so their
  pair shows null. Their errors then relate the two only if that's so of both, so a pair can be
  `related` with no correlation to show for it.
- A bias comes from the values as they were sent, in just the test years in which its month has an
  error. With no such year it's missing. Two models are compared over the biases that both have. If
  either's never vary there, they have no bias correlation, and their biases don't relate them.
- A correlation is shown to the nearest thousandth, with halves going away from 0. Whether a pair is
  related is decided before that, and a correlation within a billionth of its threshold reaches it.
- Pairs are in the order of sealing, by `a` and then `b`, and `a` was sealed first. Their refusals
  are those of the results, and then 409 `no_pairs` for a study that was published before pairs were.
- Copies are found from the monthly errors, even with `climate`. A copy is in no pair, and its own
  bias relates it to nothing.
- Families are numbered in the order of first sealing.
- Means, including blocks' and biases, are rounded to three decimals, with halves going up, and
  skills up to fifteen. Weights have nine: each family's is rounded first, and then its members'
  shares of that. A model whose weight rounds to 0 goes into no range. Errors of over about 30
  million times `half_skill_error` all tie.

### Ranges
- A range treats the weights that it lists as relative to each other, so they needn't add up to 1. A
  range with no submissions has a null `spread`.
- Where a family lacks some of its members, its part of the range is rounded down to nine decimals,
  and then shared. A share that would round to 0 is 0.000000001, so that its model stays in the range.
  A copy has no weight, so it neither counts as lacking nor stands in for its original.
- Families come from the test period alone, so a submission with no future can still move a range if
  it chains two families into one.
- A study that was published before rule 7 applied to ranges lists the models' own weights in every
  range. One that had only closed by then gets today's ranges.
- A percentile is always one submission's change: the smallest with that share of the weight at or
  below it. Where equal models would split just there, the rounding of their weights decides, and
  that favors those sealed first.
