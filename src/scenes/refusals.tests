// Series that don't fit a design or have too many gaps, and which of several faults is reported.
import json
import random
import server/scenarios { Reply, TestClient }
import ../design { Amount, Bounds, Design, Years }
import ../draw
import ../main { with_server }
import ../monthly { Months }
import ../plain_refusals
import ../samples {
  one_region, readme_a, readme_design, readme_observed, seasonal, small_design, steady, with_gaps,
  with_value, yearly,
}
import ../series { Projection, Series }
import ./stage {
  Cast, Study, close, column, create_study, expect_refusal, observations_body, observe, publish,
  seal, set_up, sign_up,
}

with scenarios

fn long_design() -> Design {
  Design {
    ..readme_design(),
    test_period: Years { first: 1961, last: 2020 },
    baseline: Years { first: 1961, last: 1990 },
    plausible: none,
    max_change: none,
  }
}

// It fits `long_design`, with sixty years of 0 but for the gaps.
fn long_run(is_gap: fn(Int) -> Bool, future: Months = yearly([3])) -> Projection {
  one_region(
    List.filled_by(720, at => if is_gap(at) { none } else { some(Amount.units(0)) }),
    future,
  )
}

// Whether a month is a January or a February in the first `years` of a run.
fn is_early_winter(at: Int, years: Int) -> Bool { at < 12 * years and at % 12 < 2 }

// It warms by 0.02 K a year, and its first `missing` months are null.
fn starting_late(design: Design, missing: Int) -> Projection {
  whole = seasonal(design.test_period.count(), at => 20 * (at / 12))
  one_region(with_gaps(whole, List.filled_by(missing, at => at)), steady(2))
}

fn stored_series(design: Design, reply: Reply, part: Str) -> Series {
  design.regions.map(name => json.decode<Months>(reply.json_at("{part}.{name}")))
}

fn try_drawn_observations(edit rng: random.Rng, cora: TestClient, study: Study) {
  (design, path) = (study.design, "{study}/observations")
  sound = draw.any_test(edit rng, design)
  test = draw.spoiled(edit rng, design, sound)
  before = cora.get(path).body
  reply = observe(cora, study, test)
  if plain_refusals.refusal(design, test, none) is some(refusal) {
    expect_refusal(reply, refusal.code, refusal.named)
    expect cora.get(path).body == before
  } else {
    expect reply.status() == 204
    expect stored_series(design, cora.get(path), "test") == test
  }
}

fn try_drawn_submission(edit rng: random.Rng, ann: TestClient, study: Study) {
  design = study.design
  (test, future) = (draw.any_test(edit rng, design), draw.any_future(edit rng, design))
  sent = Projection {
    test: draw.spoiled(edit rng, design, test),
    future: draw.spoiled(edit rng, design, future),
  }

  reply = seal(ann, study, "m", sent)
  if plain_refusals.refusal(design, sent.test, sent.future) is some(refusal) {
    expect_refusal(reply, refusal.code, refusal.named)
  } else {
    expect reply.status() == 201
    path = "{study}/submissions/{reply.text_at("id")}"
    expect stored_series(design, ann.get(path), "test") == sent.test
    expect stored_series(design, ann.get(path), "future") == sent.future
    expect ann.delete(path).status() == 204
  }

  expect ann.get("{study}/submissions").int_at("submissions.size") == 0
}

test "a series that doesn't fit the design is refused with the reason" {
  with_server(() => {
    cora = sign_up("cora")
    study = create_study(cora)
    good = observations_body(study, [steady(3)])
    for (body, code) in [
      (good.replace("arctic", "sahel"), "unknown_region"),
      (`{"test":{}}`, "missing_region"),
      (observations_body(study, [steady(2)]), "wrong_length"),
      (observations_body(study, [List.filled(36, none)]), "too_sparse"),
    ] {
      refused = cora.put("{study}/observations", body)
      expect refused.status() == 422 and refused.text_at("error") == code
    }

    for value in ["1e20", "1000000.001", "260.0001", `"NaN"`] {
      expect cora.put("{study}/observations", good.replace("260.000", value)).status() == 400
    }

    expect cora.get("{study}/observations").status() == 404
  })
}

test "a submission needs 80% of the baseline's months, and the observations don't" {
  with_server(() => {
    design = Design {
      ..small_design(),
      test_period: Years { first: 1961, last: 2020 },
      baseline: Years { first: 1961, last: 1990 },
    }

    Cast { cora, ann, study, .. } = set_up(design)
    expect seal(ann, study, "from 72", starting_late(design, 72)).status() == 201
    for missing in [73, 144] {
      refused = seal(ann, study, "later", starting_late(design, missing))
      expect_refusal(refused, "sparse_baseline", ["regions[0]", " 288 "])
    }

    expect_refusal(seal(ann, study, "later", starting_late(design, 145)), "too_sparse")
    expect column(ann.get("{study}/submissions"), "submissions", "model") == ["from 72"]
    expect observe(cora, study, starting_late(design, 144).test).status() == 204
  })
}

test "a design sets how many of the baseline's months are needed, rounded up" {
  (percent, allowed, needed) = each((80, 4, 20), (75, 6, 18))
  with_server(() => {
    test_period = Years { first: 2000, last: 2004 }
    design = Design { ..small_design(), test_period, min_coverage_percent: percent }
    Cast { ann, study, .. } = set_up(design)
    expect seal(ann, study, "m", starting_late(design, allowed)).status() == 201
    expect_refusal(
      seal(ann, study, "later", starting_late(design, allowed + 1)),
      "sparse_baseline",
      [" {needed} "],
    )
  })
}

test "a submission needs a value in the test period's last year, and the observations don't" {
  with_server(() => {
    Cast { cora, ann, study, .. } = set_up(long_design())
    for (missing, code) in [(72, "ends_early"), (12, "ends_early"), (145, "too_sparse")] {
      refused = seal(ann, study, "m", long_run(at => at >= 720 - missing))
      expect_refusal(refused, code, ["regions[0]"])
    }

    expect seal(ann, study, "m", long_run(at => at >= 720 - 11)).status() == 201
    expect observe(cora, study, long_run(at => at >= 720 - 72).test).status() == 204
  })
}

test "the region that ends early is named" {
  with_server(() => {
    design = Design { ..long_design(), regions: ["x", "y"] }
    Cast { ann, study, .. } = set_up(design)
    (x, y) = (long_run(_ => false), long_run(at => at >= 720 - 12))
    sent = Projection { test: x.test + y.test, future: x.future + y.future }
    expect_refusal(seal(ann, study, "m", sent), "ends_early", ["regions[1]"])
  })
}

test "a submission needs each calendar month in half of the baseline, and the observations don't" {
  with_server(() => {
    Cast { cora, ann, study, .. } = set_up(long_design())
    future = with_value(with_value(yearly([3]), 0, 9), 1, 9)
    refused = seal(ann, study, "m", long_run(at => is_early_winter(at, 16), future))
    expect_refusal(refused, "sparse_month", ["regions[0]", "January"])
    expect seal(ann, study, "m", long_run(at => is_early_winter(at, 15), future)).status() == 201

    expect observe(cora, study, long_run(at => is_early_winter(at, 16)).test).status() == 204
    expect publish(cora, study).json_at("ranges.0.submissions.0.change") == "4.000"
  })
}

test "a stranger is refused first, then a closed study, a used name, and only then the series" {
  with_server(() => {
    Cast { cora, ann, study, .. } = set_up(readme_design(), readme_observed())
    expect seal(ann, study, "A", readme_a()).status() == 201
    too_hot = Projection { ..readme_a(), future: [yearly([99])] }
    used = seal(ann, study, "A", too_hot)
    expect used.status() == 409 and used.text_at("error") == "already_sealed"
    expect_refusal(seal(ann, study, "Z", too_hot), "implausible")

    // It's checked though it would be a copy.
    too_far = Projection { ..readme_a(), future: [yearly([30])] }
    expect_refusal(seal(ann, study, "Z", too_far), "implausible_change")

    expect close(cora, study).status() == 202
    (late, uninvited) = (seal(ann, study, "A", too_hot), seal(sign_up("eve"), study, "A", too_hot))
    expect late.status() == 409 and late.text_at("error") == "closed"
    expect uninvited.status() == 403 and uninvited.text_at("error") == "not_invited"
  })
}

test "a submission with a fill value and a thin baseline is refused for the value" {
  with_server(() => {
    Cast { ann, study, .. } =
      set_up(Design { ..small_design(), plausible: Bounds { min: 0, max: 400 } })
    thin = with_gaps(steady(3), [0, 1, 2, 3, 4])
    for (value, code) in [(-999_000, "implausible"), (300_000, "sparse_baseline")] {
      future = with_value(steady(2), 23, Amount.units(value))
      expect_refusal(seal(ann, study, "m", one_region(thin, future)), code)
    }
  })
}

test "a thin baseline is refused first, then an early end, a sparse month and a change" {
  with_server(() => {
    Cast { ann, study, .. } = set_up(Design { ..long_design(), max_change: 20 })
    for (run, code) in [
      (long_run(at => at < 73 or at >= 708), "sparse_baseline"),
      (long_run(at => is_early_winter(at, 16) or at >= 708), "ends_early"),
      (long_run(at => is_early_winter(at, 16)), "sparse_month"),
      (long_run(_ => false), "implausible_change"),
    ] {
      expect_refusal(seal(ann, study, "m", Projection { ..run, future: [yearly([30])] }), code)
    }
  })
}

test "a drawn series is stored as it was sent, or else refused for its first fault and not stored" (
  seed: u64,
) {
  set_time_limit(120s)
  with_server(() => {
    var rng = random.new(seed)
    design = draw.any_design(edit rng)
    Cast { cora, ann, study, .. } = set_up(design)
    for _ in 0..10 {
      try_drawn_observations(edit rng, cora, study)
      try_drawn_submission(edit rng, ann, study)
    }
  })
}
