import random
import ./changes
import ./design { ChangeLimit, Years }
import ./draw
import ./monthly { Months }
import ./plain_refusals
import ./samples { seasonal, sent, steady, with_gaps }

// Returns none if the submission is refused.
fn change_of(design: Design, test: Months, warming: [Int; 12] = [5_000; 12]) -> Int? {
  future = seasonal(design.future_period.count(), at => warming[at % 12])
  accepted = projection(design, sent(design, [test]), sent(design, [future])) catch _ {
    return none
  }

  change = changes.of(design, accepted.test, accepted.future)[0][0] else panic("it's whole")
  change.units
}

// Under steady warming, each year that's cut from an end of the baseline moves its mean by half a
// year's warming. The design says what share may be missing, and at 100% that's nothing.
test "no gap that's accepted moves a change by more than the design's coverage allows" (seed: u64) {
  var rng = random.new(seed)
  (first, years) = (1961 + rng.below(31), 10 + rng.below(21))
  design = Design {
    ..draw.any_design(edit rng),
    regions: ["arctic"],
    test_period: Years { first: 1961, last: 2020 },
    baseline: Years { first, last: first + years - 1 },
    plausible: none,
  }

  per_year = 10 + rng.below(90)
  whole = seasonal(60, at => per_year * (at / 12))
  true_change = change_of(design, whole) else panic("a whole series is accepted")
  allowed = (per_year * years * (100 - design.min_coverage_percent)).ceil_div(200)

  length = rng.below(4 * years)
  slack = 12 * years - length
  for offset in [0, rng.below(slack), slack] {
    gaps = List.filled_by(length, at => 12 * (first - 1961) + offset + at)
    change = change_of(design, with_gaps(whole, gaps)) else continue
    expect (change - true_change).abs() <= allowed + 1  // The means are rounded.
  }
}

test "no gaps that are accepted drop a season from a complete future's change" (seed: u64) {
  var rng = random.new(seed), warming = [0; 12], gaps = List<Int>()
  design = Design {
    ..draw.any_design(edit rng),
    regions: ["arctic"],
    test_period: Years { first: 1961, last: 2020 },
    baseline: Years { first: 1961, last: 1962 + rng.below(29) },
    plausible: none,
  }

  for month in 0..12 {
    warming[month] = 12 * rng.below(1_000)
    lacking = if rng.below(6) == 0 { rng.below(design.baseline.count() + 1) } else { 0 }
    gaps += List.filled_by(lacking, year => 12 * year + month)
  }

  change = change_of(design, with_gaps(steady(60), gaps), warming) else return
  expect change == warming.sum() / 12
}

fn refusal_of(design: Design, test: Series, future: Series) -> error.Error? {
  (sent_test, sent_future) = (sent(design, test), sent(design, future))
  _ = projection(design, sent_test, sent_future) catch e { return e }
  none
}

// Its test period is long, so that a series can lack a year and still have enough months. Its
// `max_change` is about what the noise gives.
test "a drawn submission is refused for just the first fault that a plain version finds" (
  seed: u64,
) {
  var rng = random.new(seed)
  design = Design {
    ..draw.any_design(edit rng),
    test_period: Years { first: 1986, last: 2009 },
    max_change: ChangeLimit.units(1 + rng.below(1_500)),
  }

  (whole, future) = (draw.any_whole_test(edit rng, design), draw.any_future(edit rng, design))
  test = draw.spoiled(edit rng, design, whole)
  (refused, expected) =
    (refusal_of(design, test, future), plain_refusals.refusal(design, test, future))
  expect refused.map(e => Text(e.client_code())) == expected.map(fault => fault.code)
  if refused is some(e) and expected is some(fault) {
    expect fault.named.all(words => e.public_message().contains(words))
  }
}
