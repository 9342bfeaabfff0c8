# Reviews

## 2027-01-09, at ff977cd
**No bug found.**

### What I tried, on the built server
- 585 drawn studies against an exact model written for this review, with gaps, ties, copies,
  withdrawals, extreme values, odd region names, and a `climate` or none. Every refusal, receipt,
  error, weight, pair, range and shift matched. README.md's two examples give what it says.
- Odd ways to write a number, repeated keys, bad designs, paging, strangers and other centers on the
  studies' routes, and an `idempotency-key` reused by another caller or with another body.
- 16 callers sealing and withdrawing at once, against a close or a kill, 40 times. No accepted
  submission was lost or doubled.
- The largest study, with every model's gaps its own: 100 seals at once took 2 s, and the weighing
  29 s and 220 MB, after a stop and a kill in the middle of it. The same held with 512 MB of memory.
- Data files cut in half, a second server on the same data, and data behind a link. The server either
  refused to start or gave the same results.

### For the owner to decide
Each follows the method as it's written down, but could hurt a user. "The small study" is README.md's
first, with its A and B.

1. **A run that ends early can gain weight.** README.md warned only that gaps move a change. Take a
   test period of 1961–2020, a baseline of 1961–1990, observations of 0 and a `half_skill_error` of
   0.3. From 1990, one model drifts up by 0.04 K a year and another down, and their changes are 4 and
   1 K. Each gets 0.5. If the first ends in 2014, as CMIP6's historical runs do, it gets 0.593, and the
   mean goes from 2.5 to 2.778 K. Ending in 2008 gives it 0.681. A `climate` doesn't help, and only
   `months_compared` hints at it. Should models be scored on the months that they all have?
2. **Unrelated ensemble means become one family.** Their errors are mostly the observations' own
   weather. Over 8 regions and 60 years, with 0.8 K of weather in the observations, three independent
   models with 0.2 K had error correlations of 0.94. With a `climate` their bias correlations were
   under 0.05, but they still shared 0.502, while one free run with a larger error got 0.498.
   README.md doesn't warn against sending means.
3. **Repeating another center's test series gets no warning,** though the ticket asks for the earliest
   in the study. Ann sealed A, and Bob sealed A's test series with B's future. His got weight 0, and
   is in no range. This is NOTES.md's open question.
4. **Gaps can drop a season from a change.** With item 1's periods, a model lacked January and
   February in 16 of the 30 baseline years, and was accepted. Its future was complete, at 9 K in those
   months and 3 K in the rest. Its change was 3 K and not 4, and nothing in the range says so. With one
   null in its future December too, it was left out of the range, though it gave 11 of the 12 months.
5. **A future on another scale than its test series is published.** In the small study with bounds of
   -50 to 350, A had 280 added to its test series but not to its future. It kept its weight, and the
   median was -277.545 K. Nothing checks a change, and a closed study can't be corrected.
6. **With a very short baseline, a gap makes another month's error 0.** In the small study, B with
   January to April 2000 null has an error of 0.894 and not 1. If A lacks those months, B lacks May
   to August and the observations lack September to December, A and B become one family, with no
   correlation to show. Should a design need more than two years?
7. **Differing only in an unobserved month doesn't always make a copy,** though README.md and NOTES.md
   say so. Take a test period and baseline of 2000–2002, with January 2000 unobserved. One model lacks
   January 2001, and a second is the same but lacks January 2000 too, so it has no January baseline.
   They share one family's weight, 0.505 and 0.495, and neither is called a copy.

These were settled or accepted before, and still behave as described:
- In the small study, A sealed first with a null future, and again with a real one, is in no range.
- A copy with one null is a near copy, and takes weight from its kin. Beside another center's
  relative, it raised A's combined weight from 0.502 to 0.669.
- With no bounds, one -999 in the observations made three unrelated models one family.
- A submission with one huge month read another model's error in that month from the pairs, as -0.31
  where it was -0.24.
