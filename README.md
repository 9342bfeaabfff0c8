# Weighing Related Climate Models

This is an HTTP service that combines several climate models' projections into one range. Ten models
built from shared code aren't ten independent opinions, so it doesn't just average them. It gives more
weight to models that match observations which their makers haven't been shown, and it counts near
copies as one.

- A **study** is one such comparison. Its **design** fixes the regions, a past **test period**, a
  **baseline** inside that period, a future period, and the **windows** of the future to report on.
- The **coordinator** is the member who creates a study. They invite the centers, hold back the
  observations of the test period, and close the study.
- A **center** is a member who has been invited to send in models. A coordinator can't be a center of
  their own study.
- To **seal** a submission is to hand in one model's monthly values for the test period and the future.
  Nobody else can read them, and nobody can edit them. Their center can withdraw them until closing.
- A **family** is a group of models whose errors move together. It counts for no more than its best
  member would alone.

When a study closes, the service publishes each model's weight and family, a range of the projected
change for each region and window, and how those ranges shift when a family is left out.

## Starting the service

    stet build && tmp/main

It listens on `HOST` and `PORT`, which default to 127.0.0.1 and 8080. It keeps its data in the folder
`DATA`, which defaults to data/.

Anyone who can reach the service can sign up and store studies, so **whoever runs it has to limit who
can reach it.**

The largest study needs about 400 MB of memory while it's weighed. That takes under 10 seconds, or up
to a minute if every model has gaps of its own. In such a study, a center with 20 submissions takes
about 40 MB and up to a tenth of a second each time that it seals or lists its receipts.

## Running a study

With the service running, paste this into sh or bash in another terminal. It needs curl 7.82 or later,
and the names cora and ann have to be free. Cora is the coordinator, and Ann is a center.

```sh
url=${URL:-http://127.0.0.1:8080}
field() { sed "s/.*\"$1\":\"\([^\"]*\)\".*/\1/"; }
join() { curl -s $url/join --json "{\"name\":\"$1\",\"password\":\"a long password\"}" | field token; }
as() { token=$1; shift; curl -s -H "Authorization: Bearer $token" "$@"; echo; }
results() { curl -sf --retry 30 --retry-all-errors --retry-delay 1 $study/results; echo; }
cora=$(join cora)
ann=$(join ann)

# Cora fixes the design, invites Ann and hands in the observations.
study=$url/studies/$(as $cora $url/studies --json '{
  "title": "Arctic warming", "unit": "K", "regions": ["arctic"], "half_skill_error": 1,
  "plausible": {"min": -50, "max": 50}, "max_change": 20,
  "test_period": {"first": 2000, "last": 2001}, "baseline": {"first": 2000, "last": 2001},
  "future_period": {"first": 2050, "last": 2050}, "windows": [{"first": 2050, "last": 2050}]
}' | field id)
as $cora $study/centers --json '{"name": "ann"}'
as $cora -X PUT $study/observations --json '{"test": {"arctic":
  [0,0,0,0,0,0,0,0,0,0,0,0, 1,1,1,1,1,1,1,1,1,1,1,1]}}'

# Ann seals three submissions, each with a test series and a future.
seal() { as $ann $study/submissions --json \
  "{\"model\":\"$1\", \"test\":{\"arctic\":[$2]}, \"future\":{\"arctic\":[$3]}}"; }
seal A      0,0,0,0,0,0,0,0,0,0,0,0,2,0,2,0,2,0,2,0,2,0,2,0 3,3,3,3,3,3,3,3,3,3,3,null
seal A-copy 0,0,0,0,0,0,0,0,0,0,0,0,2,0,2,0,2,0,2,0,2,0,2,0 3,3,3,3,3,3,3,3,3,3,3,null
seal B      0,0,0,0,0,0,0,0,0,0,0,0,3,3,3,3,3,3,3,3,3,3,3,3 6,6,6,6,6,6,6,6,6,6,6,6

# Cora closes the study, and then anyone can read the results.
as $cora -X POST $study/close
results
curl -s $study/results/without/1; echo
```

A gets a weight of 0.615, its copy gets 0, and B gets 0.385. The range runs from 2.455 to 4.5 K, and
without A's family its median rises by 2.045.

## The method

1. **Baseline.** Each series, in each region, has its own baseline mean for each calendar month
   subtracted from it.
2. **Errors.** A model's errors are its differences from the observations, over the test months that
   both have, in all regions together. For this, both baseline means come from just the months that
   both have. Its `error` is their root mean square, and its skill is
   1 / (1 + (error / `half_skill_error`)²).
3. **Copies.** A submission with just the same monthly errors as an earlier one gets no weight, whatever
   its future.
4. **Families.** Two models are related if their monthly errors correlate by `family_correlation`
   (0.9 by default) or more. For that, they're compared as if each had the other's gaps too. Families
   are the chains of related pairs. A family is weighed by its best member's skill, and its members
   share that weight by skill. The weights add up to 1.
5. **Ranges.** A model's change is the mean of its future in a window, measured from its baseline. For
   each region and window, a range has the weighted 5th, 50th and 95th percentiles and mean of those
   changes, and lists the submissions in it. A model with under `min_coverage_percent` of the window's
   months is left out of that range. That setting is from 75 to 100, and is 80 by default.
6. **Families in a range.** Where a range has only some of a family, the family counts as the best of
   those would alone. That's its weight, times the largest weight among those, over the largest in the
   family, and they share it by their weights. A range lists the weights that it used, which are the
   models' own wherever their family is whole. The ranges without a family follow the same rule. A
   study that an earlier version published keeps the ranges that it had.

**Unrelated ensemble means can become one family,** since their errors are mostly the observations' own
weather.

## Comparing climates

**Give the design a `climate` when the models are free runs,** each with weather of its own. That
weather swamps the monthly errors, so without one, relatives look unrelated, and a model with no
weather looks best. A `climate` changes the method in two ways.

- **Skill comes from blocks of years.** The test period is cut into blocks of `block_years` from its
  first year, and the last may be shorter. For a model's `error`, each month's error is replaced by the
  mean of those in its region and block. Choose blocks that are long enough to average the weather
  out, as in `"climate": {"block_years": 10, "bias_correlation": 0.9}`.
- **Biases relate models too.** A model has a bias for each region and calendar month, which is the
  mean of its value less the observation. Two models are also related if their biases correlate by
  `bias_correlation` (0.9 by default) or more. A family's chain can have pairs of either kind.

**Biases tell relatives apart only where there are several regions, and centers send raw values,** not
anomalies or bias-corrected ones. The observations have to be raw too, or every model's bias is mostly
the climate itself, and they all look related.

**With a `climate` and few regions, unrelated models become families by chance.** Thirty unrelated
models made about twenty families with three regions, and thirty with eight.

This example goes on from the one above, in the same shell. Each value is a number for its region plus
one for its year.

```sh
series() {
  for region in x:$1 y:$2 z:$3; do
    values=$(for year in $4; do yes $((${region#*:} + year)) | head -12; done | paste -sd, -)
    echo "\"${region%:*}\":[$values]"
  done | paste -sd, -
}

study=$url/studies/$(as $cora $url/studies --json '{
  "title": "Three regions", "unit": "K", "regions": ["x", "y", "z"], "half_skill_error": 1,
  "climate": {"block_years": 2},
  "test_period": {"first": 2000, "last": 2003}, "baseline": {"first": 2000, "last": 2001},
  "future_period": {"first": 2050, "last": 2050}, "windows": [{"first": 2050, "last": 2050}]
}' | field id)
as $cora $study/centers --json '{"name": "ann"}'
as $cora -X PUT $study/observations --json "{\"test\":{$(series 0 0 0 '0 0 0 0')}}"

seal() { as $ann $study/submissions --json \
  "{\"model\":\"$1\", \"test\":{$(series $2 "$3")}, \"future\":{$(series $2 3)}}"; }
seal P '1 2 3' '1 -1 1 -1'
seal Q '1 2 4' '-1 1 2 0'
seal R '3 1 2' '0 0 1 1'

as $cora -X POST $study/close
results
curl -s $study/results/pairs; echo
```

P and Q are one family, with weights of 0.36 and 0.24, and R gets 0.4. The first pair says why:

    {"a": "…", "b": "…", "error_correlation": 0.000, "bias_correlation": 0.982, "related": true}

## Sending series

Periods are whole years. A series is a list with one entry for each month of its period, from January.
An entry is a number within ±1,000,000 with at most three decimals, or `null` if the month is missing.
A future may be all null.

### What's refused

A series that's refused gets 422 and one of these codes. The last four apply only to submissions, and
not to the observations.

| Code | Why |
|-|-|
| `unknown_region`, `missing_region` | The regions aren't those of the design. |
| `wrong_length` | A series doesn't have one entry for each month of its period. |
| `too_sparse` | A region's test series has under `min_coverage_percent` of its months. |
| `implausible` | A value is outside the design's `plausible` bounds, which allow both ends. The message names the first such value's part, region and month. |
| `sparse_baseline` | A region has under `min_coverage_percent` of the baseline's months. |
| `ends_early` | A region's test series is null throughout the test period's last year. |
| `sparse_month` | In some region, a calendar month is given in under half of the baseline's years. It would have no baseline mean, and so drop out of every change. The message names the first such month. |
| `implausible_change` | A change is further from 0 than the design's `max_change`. The message names the first such region and window, and gives no value. A window with no change isn't checked. |

Historical runs often end in 2014. If the test period goes on later, **continue such a run with its
scenario,** or it gets `ends_early`.

### What isn't caught

- A design may give `plausible` bounds, which catch a fill value such as -999. **A fill value inside
  the bounds is still read as data,** and so is one in a study that has none, so send `null` in its
  place.
- A design may give `max_change`, which catches a future on another scale than its test series, such as
  Celsius after kelvins. **Without `max_change`, nothing checks a change.**
- **The gaps that are allowed in a baseline can move a change.** A model that warms 0.02 K a year, and
  lacks the first 6 of 30 baseline years, seems to warm by 0.06 K less. A coverage of 100 rules that out.
- **With a two-year baseline, a gap there makes that month's error 0 in the other year.**
- **Gaps in a test series can raise a weight,** since a model isn't scored on the months that it lacks.
- **A future's own gaps can drop a season.** One that lacks every January and February has 83% of its
  months, and its change comes from the other ten.

### Sealing the same series twice

It's easy to seal one test series twice, by picking the wrong file or by sending one historical run
with two futures. The later submission then gets no weight, so its receipt warns of that at once. In
the first example, A-copy's `repeats` is A's id:

    {"id": "…", "center": "ann", "model": "A-copy", "sealed_at": "…", "repeats": "…"}

`repeats` is the id of your earliest submission in the study that was sealed before this one, hasn't
been withdrawn, and has the same test series, or null if there's none. Two are the same if each month
of each region has the same number in both, or is null in both. Futures and observations play no part.
It's worked out for each request, so a withdrawal can change it, and it's still shown after closing.

It only warns: the submission is accepted, counted and weighed like any other. Until the study closes,
you can withdraw it and seal the right file. If it's the later one's future that should count,
withdraw the earlier one instead.

**Null doesn't promise that a submission is no copy.** One that differs only by a bias, or in months
that weren't observed, is found only at closing. So is one that repeats another center's series, since
a warning would tell you what they had sealed. For the same reason, `repeats` is always null in the
coordinator's list.

A seal that's retried with the same `idempotency-key` header gets its first reply, with `repeats` as it
was then. So **sealing again under a used key, after a withdrawal, says 201 and stores nothing.**

## Accounts

A name may be an email address, but **an address is public and unchecked, like any name.** Anyone can
sign up under one that's free, so ask a center what it signed up as before you invite it. **Two names
can look alike,** as `ann` does with a Latin or a Cyrillic first letter.

A token lasts 30 days, but an account's 21st login ends its least recently used token early. **A
password can't be changed,** so whoever learns a center's can read its series for good.

## Routes

| Route | Who | What |
|-|-|-|
| `POST /join`, `POST /login` | anyone | Take a `name` and `password`, and return a bearer `token`. `POST /logout` ends it |
| `POST /studies` | a member | Fixes a design, with the caller as coordinator |
| `GET /studies`, `GET /studies/:id` | anyone | Designs and centers, newest first. Pass a page's `next` as `?from=` |
| `POST /studies/:id/centers` | coordinator | Invites a member by `name` |
| `PUT`, `GET /studies/:id/observations` | coordinator | The withheld `test` series |
| `POST /studies/:id/submissions` | a center | Seals a `model` with its `test` and `future` series, and returns its receipt |
| `GET /studies/:id/submissions` | coordinator, centers | Receipts, with no values. A center sees only its own, each with what it `repeats` |
| `GET`, `DELETE /studies/:id/submissions/:submission` | its center | Reads it back, or withdraws it before closing |
| `POST /studies/:id/close` | coordinator | Fixes the inputs, and starts the weighing |
| `GET /studies/:id/results` | anyone | Models, families and ranges. Until they're ready, 409 `open` or `weighing` |
| `GET /studies/:id/results/without/:family` | anyone | The ranges without that family, and each one's `shift` |
| `GET /studies/:id/results/pairs` | anyone | For each two submissions that aren't copies, their correlations and whether they're `related`. A correlation is null if there's none, as of biases in a study with no `climate` |

## What's proved, and what's tested

What's proved holds for every input, and what's only tested has been tried on some. The proofs hold for
every design, with a `climate` or without. They trust Stet's store, and don't rule out a crash. To run
them and the tests, use `stet prove --thorough` and then `stet test --thorough --scripts`.

**The steps that join the proved parts are only tested,** for all of the rules:
- A route acts for its real caller, accepts a sound request, and stores what it accepted.
- Closing weighs a study's submissions in the order of sealing, with that study's design and
  observations, and saves what it worked out.
- Requests and replies are read and written correctly as JSON.

The numbers below are those of the rules in NOTES.md.

1. **Copies.** Proved: a submission with exactly an earlier one's test series gets no weight, and
   changes nobody else's. Only tested: that it moves no range and no pair. For near copies, see rule 7.
2. **The test period.** Proved: no future series affects any error, family, weight or pair.
3. **Missing months.** Proved:
   - A null is kept as a gap. It's left out of baseline means, errors, blocks' means, biases and changes.
   - A model has a change for a window just when it has `min_coverage_percent` of the window's months.
     **A month that was sent still counts as missing if its calendar month has no baseline mean,** which
     takes half of the baseline's years. Only observations, and submissions that an earlier version
     accepted, can lack one.
   - No new submission is stored with less than that share of the baseline in any region, with no
     value in the test period's last year, or with a calendar month that has no baseline mean. So each
     month of its future that was sent counts.

   Only tested: that the correlations leave gaps out (just their sums are proved); the last step of
   working out an `error`; refusing a test series with too few months; how far the allowed gaps move
   a change; and that gaps neither give a right model an error nor part it from a near copy. **Nothing
   stops other gaps from raising a weight:** a model isn't scored on the months that it lacks, even if
   they'd be its worst.
4. **Ranges.** Proved: there's one range for each region and window. It lists exactly the submissions
   that have a weight and a change there, less any family that's left out. Its percentiles and mean
   come from just those, by the weights that it lists. Only tested: the shifts, the list of families, and
   all that the results show of a model besides its id, family and weight, such as its name and center.
5. **Secrecy.** Proved: a stored series is read only for its owner, or by the weighing. The values in
   someone else's series make no difference to what you're told when you seal, or when you ask for
   observations, submissions or receipts. Checked on every call: the weighing reads only closed
   studies. Only tested: who sees which receipts, and that the other routes tell nothing. Timing isn't
   checked. The results and pairs are proved to come from what the weighing saved, but that does tell
   something about the series (see NOTES.md).
6. **Sealing.** Proved: an accepted submission has just the values that were sent, and its errors and
   changes come from the stored values. Nothing changes a design, edits a sealed series, seals or
   withdraws for another center, or changes a closed study's inputs. Checked at every change: a
   coordinator isn't one of their own centers, and a study's results and pairs are saved once, for
   exactly its submissions, and never change.
7. **Families.** Proved, with copies set aside: a family weighs exactly what its best member would if
   only each family's best had been sealed. Skills follow the method's formula, and the weights add up
   to 1. Only tested: whether two models are related; how a family's members share its weight; and
   that a family weighs the same if it alone is cut down to its best. Nothing limits a copy that's
   blurred enough to look unrelated, or what many near copies take from the rest of their own family
   (see NOTES.md).

   Proved, of a study that this version saves: a range's weights follow the method's formula, and a
   whole family's are exactly its models' own. No family has more than the formula gives it, but for a
   billionth for each member. Only tested: that closing saves a study so that this formula applies, and
   that it gives what the best member would get if it alone had been sealed.
8. **Bounds.** Proved: no series is stored with a value outside its study's bounds, and the bounds
   refuse no other series. No submission is stored with a change past its study's `max_change`, and
   that refuses no other. Accepted observations have just the values that were sent. Only tested: which
   of several faults is reported, and which value, region, month or window a refusal names.
9. **Refusals.** Only tested: a refused series leaves the receipts and observations as they were.
10. **Old studies.** Only tested, on ten studies that five earlier versions stored.
11. **Pairs.** Proved: there's one pair for each two submissions that aren't copies, in order. The
    families are exactly the chains of the related pairs, with each copy in its original's family. The
    route shows just the saved pairs, under their submissions' ids. Only tested: a pair's correlations.
12. **Giving a climate.** Proved: with the same observations and submissions, two models that are one
    family with no `climate` are one with any. Only tested: that it finds code bases through the
    weather, on made-up runs.
13. **Repeats.** Proved: on your own receipts, `repeats` names the first of your earlier submissions
    that has the same test series and isn't withdrawn, or is null if there's none. On anyone else's
    it's null. A submission whose receipt names another gets no weight. Only tested: that a warning
    changes no result, and that a seal that's retried with the same `idempotency-key` gets its first
    reply. That reply's `repeats` may be out of date.
14. **Invitations.** Only tested, on drawn names: whoever can sign up under a name can be invited by it.

The tests compare random studies, with every setting varied, with a plain version of the method, both
directly and through the server. Logging in and out, quotas, races with closing, crashes and disk faults
are also only tested. The largest study and this page's two examples are run against the built server.
