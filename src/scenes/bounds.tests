// What a design's `plausible` bounds and `max_change` refuse.
import server/scenarios
import ../design { Amount, Bounds, ChangeLimit, Design, Years }
import ../main { with_server }
import ../monthly { Months }
import ../samples {
  one_region, readme_a, readme_b, readme_design, readme_observed, small_design, with_gaps,
  with_value, yearly,
}
import ../series { Projection }
import ./stage {
  Cast, column, create_study, expect_refusal, invite, observations_body, observe, publish, seal,
  set_up,
}

with scenarios

// B's test series, with a future of eleven `usual` months and then `last_month`.
fn b_ending_in(last_month: Amount?, usual: Amount = 6) -> Projection {
  Projection { ..readme_b(), future: [with_value(yearly([usual]), 11, last_month)] }
}

// It allows values in either Celsius or kelvins.
fn wide_design(max_change: ChangeLimit?) -> Design {
  Design { ..readme_design(), plausible: Bounds { min: -50, max: 350 }, max_change }
}

fn in_kelvins(months: Months) -> Months { months.map(month => month.map(value => value + 280)) }

test "a fill value in a future is refused, and a null in its place is a gap" {
  with_server(() => {
    Cast { cora, ann, study, .. } = set_up(readme_design(), readme_observed())
    for model in ["A", "A-copy"] { _ = seal(ann, study, model, readme_a()) }
    expect_refusal(seal(ann, study, "B", b_ending_in(-999)), "implausible", [
      "future", "regions[0]", "2050-12",
    ])
    expect column(ann.get("{study}/submissions"), "submissions", "model") == ["A", "A-copy"]

    expect seal(ann, study, "B", b_ending_in(none)).status() == 201
    results = publish(cora, study)
    expect column(results, "models", "weight") == ["0.615384615", "0.000000000", "0.384615385"]
    expect results.json_at("ranges.0.spread.mean") == "3.242"
  })
}

test "a study with no bounds reads a fill value as data" {
  with_server(() => {
    unbounded = Design { ..readme_design(), plausible: none, max_change: none }
    Cast { cora, ann, study, .. } = set_up(unbounded, readme_observed())
    for model in ["A", "A-copy"] { _ = seal(ann, study, model, readme_a()) }
    expect seal(ann, study, "B", b_ending_in(-999)).status() == 201
    expect publish(cora, study).json_at("ranges.0.submissions.1.change") == "-79.250"
  })
}

test "both ends of the bounds are allowed, and nothing past them" {
  with_server(() => {
    Cast { ann, study, .. } = set_up(Design { ..readme_design(), max_change: none })
    expect_refusal(seal(ann, study, "B", b_ending_in(50.001)), "implausible")
    expect_refusal(seal(ann, study, "B", b_ending_in(-50.001)), "implausible")
    ends = one_region(yearly([-50, 50]), with_value(yearly([50]), 0, -50))
    expect seal(ann, study, "B", ends).status() == 201
  })
}

test "observations with a fill value are refused, and the earlier ones stay" {
  with_server(() => {
    Cast { cora, ann, study, .. } = set_up(readme_design(), readme_observed())
    for model in ["A", "A-copy"] { _ = seal(ann, study, model, readme_a()) }
    refused = observe(cora, study, [with_value(yearly([0, 2]), 14, -999)])
    expect_refusal(refused, "implausible", ["test", "regions[0]", "2001-03"])
    expect cora.get("{study}/observations").body == observations_body(study, readme_observed())
  })
}

test "a month before the year 1000 is named with four digits too" {
  with_server(() => {
    early = Years { first: 1, last: 2 }
    Cast { cora, study, .. } =
      set_up(Design { ..readme_design(), test_period: early, baseline: early })
    expect_refusal(observe(cora, study, [yearly([0, 99])]), "implausible", [" 0002-01"])
  })
}

test "the first implausible value is named: by part, then region, then month" {
  with_server(() => {
    future_period = Years { first: 2050, last: 2051 }
    design = Design { ..readme_design(), regions: ["b", "a"], future_period }
    Cast { ann, study, .. } = set_up(design)
    flat = yearly([0, 0])
    var sent = Projection {
      test: [with_value(with_value(flat, 17, 99), 20, 99), with_value(flat, 0, 99)],
      future: [with_value(flat, 13, 99), flat],
    }

    refused = seal(ann, study, "m", sent)
    expect_refusal(refused, "implausible", ["test", "regions[0]", "2001-06"])

    sent.test = [flat, flat]
    refused_again = seal(ann, study, "m", sent)
    expect_refusal(refused_again, "implausible", ["future", "regions[0]", "2051-02"])
  })
}

test "a future on another scale than its test series is refused, if the design has a max_change" {
  with_server(() => {
    Cast { cora, ann, study, .. } = set_up(wide_design(20))
    (test, future) = (readme_a().test[0], readme_a().future[0])
    refused = seal(ann, study, "m", one_region(in_kelvins(test), future))
    expect_refusal(refused, "implausible_change")
    expect refused.text_at("message")
      == "The change for regions[0] in windows[0] is further from 0 than max_change."
    expect ann.get("{study}/submissions").int_at("submissions.size") == 0
    expect seal(ann, study, "m", one_region(in_kelvins(test), in_kelvins(future))).status() == 201

    unlimited = create_study(cora, wide_design(none))
    _ = invite(cora, unlimited, "ann")
    expect seal(ann, unlimited, "m", one_region(in_kelvins(test), future)).status() == 201
  })
}

test "a change may be max_change either way, and a window with no change isn't checked" {
  with_server(() => {
    Cast { ann, study, .. } = set_up(wide_design(20))
    test = readme_b().test[0]
    for future in [yearly([21.501]), yearly([-18.501]), with_gaps(yearly([300]), [10, 11])] {
      expect_refusal(seal(ann, study, "m", one_region(test, future)), "implausible_change")
    }

    for at, future in [yearly([21.5]), yearly([-18.5]), with_gaps(yearly([300]), [9, 10, 11])] {
      expect seal(ann, study, "B{at}", one_region(test, future)).status() == 201
    }
  })
}

test "a change is compared with max_change as it would be published" {
  cases: List<(Amount, Amount, Amount, Text)> = [
    (21.5, 21.505, 21.506, "20.000"),
    (-18.5, -18.506, -18.507, "-20.000"),
  ]
  (usual, allowed, refused, change) = cases[each(0, 1)]
  with_server(() => {
    Cast { cora, ann, study, .. } = set_up(readme_design(), readme_observed())
    expect_refusal(seal(ann, study, "B", b_ending_in(refused, usual)), "implausible_change")
    expect seal(ann, study, "B", b_ending_in(allowed, usual)).status() == 201
    expect publish(cora, study).json_at("ranges.0.submissions.0.change") == change
  })
}

test "the first implausible change is named: by region, and then by window" {
  with_server(() => {
    design = Design { ..small_design(), regions: ["c", "b", "a"], max_change: 20 }
    Cast { ann, study, .. } = set_up(design)
    sent = Projection {
      test: List.filled(3, yearly([0, 0, 0])),
      future: [yearly([3, 3]), yearly([3, 30]), yearly([30, 30])],
    }

    refused = seal(ann, study, "m", sent)
    expect_refusal(refused, "implausible_change", ["regions[1]", "windows[1]"])
  })
}
