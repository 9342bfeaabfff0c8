# Reviews

## 2027-01-09, at ccbf903
A second review of the same code, which looked where the first didn't. **One bug found.**

### Bug: a center that signs up under an email address can never be invited
**Input.** Cora coordinates an open study. Then:

    POST /join                  {"name": "ann@example.org", "password": "a long password"}
    POST /studies/:id/centers   {"name": "ann@example.org"}      (as Cora)

**Right answer.** 200, with `ann@example.org` among the study's centers. NOTES.md says that signing up
is open "under any name that's free", and README.md that the coordinator "invites a member by `name`".
Neither makes an exception for an address, which is a usual thing to sign up with.

**What it did.** Signing up gave 200 and a token. The invitation got 422 `no_such_member`, "Nobody has
signed up with that name.", which is false: she can log in and create a study, and signing up with
that name again gets 409 `taken`. Her seal then got 403 `not_invited`, so she can't take part in any
study. Restarting didn't help, nor did inviting her by her id, and no route renames an account. Her
only hint is `"unconfirmed": true` in the reply to signing up, and no route confirms one.
`Climate@Leeds` and `a@b` fare the same, while `@ann`, `Met Office` and `Météo-France` are invited.

### What else I tried, on the built server
- Accounts: 28 names, with case, accents, spaces and other scripts, each followed by an invitation.
  Logging out and then a kill, and many logins.
- Bodies that were chunked, compressed, cut short, doubled or not UTF-8, and numbers in quotes. A
  design, observations and a submission were read back and sent to another study. A submission's id
  and an `idempotency-key` were used in the wrong study. No password or refused value was logged.
- Upgrades from four earlier versions, built from 4f47c1a, b4627c3, 1a265f4 and 513c9b4, each killed
  with one study open, one being weighed and one published. The published results stayed the same,
  and the rest matched a fresh study's. Going back either worked or refused to start, and lost nothing.
- A disk that stops taking writes, by a limit on file size. Seals and a close got 507, and after a
  kill, just the accepted submissions were there.
- A flipped bit in each data file, and each one removed, with 240 submissions stored. The server
  refused to start, gave 500 for the one damaged submission, or was unharmed. No value was wrong.
- The largest study in three shapes: 8,332 test years, 60 regions with a fifth of the months missing,
  and 275 future years. The first two took 36 s each. With 400 MB of memory I closed all three at
  once, while centers listed their receipts. One weighing ran out of memory and was tried again, and
  all were published in under 80 s. Another study was published after eight kills in a row.

### For the owner to decide
These are numbered on from the first review's list, below.

8. **A near copy with no future takes its family's weight out of a range.** In the small study, seal
   A and B, and then A again with 0.001 in its last test month and a null future. A's family still
   weighs 0.615, but has only 0.444 of the range. The median goes from 2.455 to 4.5 K, though nobody
   added a projection. NOTES.md has this rule, but it would apply whenever just some of a family's
   runs reach a late window. Should the weight of one that's left out stay in its family?
9. **With a `climate` and few regions, unrelated models become families by chance.** README.md asks
   for "several regions", and its example has three. I drew 30 independent, equally good models, with
   biases of 1.5 K by region and 0.3 K by month, five times for each number of regions. Three regions
   gave 14 to 20 families, and weights that differed 5 to 8 times. Four gave 22 to 27 families, five
   gave 26 to 29, and eight gave all 30. Should README.md give a number, or a design need one?
10. **Sealing again under a used `idempotency-key` says 201 and stores nothing.** Ann sealed A with a
    key, withdrew it, and sent the same request. She got the withdrawn receipt, and her list was
    empty. NOTES.md allows that, but a client that makes its key from the file would lose a submission.
11. **Names can look just alike.** `ann` and `аnn`, with a Cyrillic first letter, are two centers, as
    are `Met Office` with one space and with two. NOTES.md relies on public names to deter gaming, and
    an invitation can't be taken back.
12. **A token can end before NOTES.md's 30 days,** since an account's 21st login ends its least
    recently used one. There's also no way to change a password, so whoever learns a center's can read
    its series for good, and withdraw them until closing.

## 2027-01-09, at ff977cd
**No bug found.**

### What I tried, on the built server
- 585 drawn studies against an exact model written for this review, with gaps, ties, copies,
  withdrawals, extreme values, odd region names, and a `climate` or none. Every refusal, receipt,
  error, weight, pair, range and shift matched. README.md's two examples give what it says.
- Odd ways to write a number, repeated keys, bad designs, paging, strangers and other centers on the
  studies' routes, and an `idempotency-key` reused by another caller or with another body.
- 16 callers sealing and withdrawing at once, against a close or a kill, 40 times. No accepted
  submission was lost or doubled.
- The largest study, with every model's gaps its own: 100 seals at once took 2 s, and the weighing
  29 s and 220 MB, after a stop and a kill in the middle of it. The same held with 512 MB of memory.
- Data files cut in half, a second server on the same data, and data behind a link. The server either
  refused to start or gave the same results.

### For the owner to decide
Each follows the method as it's written down, but could hurt a user. "The small study" is README.md's
first, with its A and B.

1. **A run that ends early can gain weight.** README.md warned only that gaps move a change. Take a
   test period of 1961–2020, a baseline of 1961–1990, observations of 0 and a `half_skill_error` of
   0.3. From 1990, one model drifts up by 0.04 K a year and another down, and their changes are 4 and
   1 K. Each gets 0.5. If the first ends in 2014, as CMIP6's historical runs do, it gets 0.593, and the
   mean goes from 2.5 to 2.778 K. Ending in 2008 gives it 0.681. A `climate` doesn't help, and only
   `months_compared` hints at it. Should models be scored on the months that they all have?
2. **Unrelated ensemble means become one family.** Their errors are mostly the observations' own
   weather. Over 8 regions and 60 years, with 0.8 K of weather in the observations, three independent
   models with 0.2 K had error correlations of 0.94. With a `climate` their bias correlations were
   under 0.05, but they still shared 0.502, while one free run with a larger error got 0.498.
   README.md doesn't warn against sending means.
3. **Repeating another center's test series gets no warning,** though the ticket asks for the earliest
   in the study. Ann sealed A, and Bob sealed A's test series with B's future. His got weight 0, and
   is in no range. This is NOTES.md's open question.
4. **Gaps can drop a season from a change.** With item 1's periods, a model lacked January and
   February in 16 of the 30 baseline years, and was accepted. Its future was complete, at 9 K in those
   months and 3 K in the rest. Its change was 3 K and not 4, and nothing in the range says so. With one
   null in its future December too, it was left out of the range, though it gave 11 of the 12 months.
5. **A future on another scale than its test series is published.** In the small study with bounds of
   -50 to 350, A had 280 added to its test series but not to its future. It kept its weight, and the
   median was -277.545 K. Nothing checks a change, and a closed study can't be corrected.
6. **With a very short baseline, a gap makes another month's error 0.** In the small study, B with
   January to April 2000 null has an error of 0.894 and not 1. If A lacks those months, B lacks May
   to August and the observations lack September to December, A and B become one family, with no
   correlation to show. Should a design need more than two years?
7. **Differing only in an unobserved month doesn't always make a copy,** though README.md and NOTES.md
   say so. Take a test period and baseline of 2000–2002, with January 2000 unobserved. One model lacks
   January 2001, and a second is the same but lacks January 2000 too, so it has no January baseline.
   They share one family's weight, 0.505 and 0.495, and neither is called a copy.

These were settled or accepted before, and still behave as described:
- In the small study, A sealed first with a null future, and again with a real one, is in no range.
- A copy with one null is a near copy, and takes weight from its kin. Beside another center's
  relative, it raised A's combined weight from 0.502 to 0.669.
- With no bounds, one -999 in the observations made three unrelated models one family.
- A submission with one huge month read another model's error in that month from the pairs, as -0.31
  where it was -0.24.
