# Notes

## Open questions
- **What should a later submission get if its test period is identical to an earlier one's, but its
  future differs?** Weights may not look at the future, so it can't be told from an exact copy. If
  the two shared a weight, either could then gain by submitting itself again. So the first one sealed
  keeps the weight, and the later one gets 0, is marked as a copy and goes into no range.
- **Should the series be published after closing?** The spec doesn't list them, and they may be under
  license, so they stay private. Outsiders can recompute the ranges, but not the weights.

## Rules that must always hold
1. Submitting an exact copy of a model never increases that model's combined weight.
2. Weights depend only on the test period.
3. A missing month is never read as zero.
4. Every range lists exactly the submissions that went into it.
5. Nobody else sees my series. Centers don't see the observations, and the coordinator sees nothing
   of my values until the study has closed.
6. What I sealed is what's weighed. Nobody else can change or withdraw it, and once a study has
   closed, neither its inputs nor its results change.
7. A family of near copies counts for no more than its best member would alone.
