// The weights, families, ranges and shifts that a closed study publishes.
import json
import server/scenarios { Reply, anonymous, power_loss, start }
import ../design { Amount, Design }
import ../draw
import ../main { with_server }
import ../monthly { Months }
import ../plain { Entries }
import ../plain_results
import ../samples {
  one_region, readme_a, readme_b, readme_design, readme_observed, seasonal, small_design, steady,
  with_gaps, with_value, wobbler, wobbling, yearly, zigzag,
}
import ../series { Projection }
import ../weights { Weight }
import ./stage {
  Cast, Study, await_results, close, column, create_study, invite, observe, of_models, publish,
  seal, set_up, sign_up,
}

with scenarios

// To six decimals.
fn weights_in(reply: Reply, list: Str) -> List<Weight> {
  column(reply, list, "weight").filter_map(text => json.decode<Weight>(text).round(6, :half_even))
}

test "closing publishes weights, families, ranges and shifts" {
  with_server(() => {
    Cast { cora, ann, bo, study } = set_up(observed: [steady(3)])
    withdrawn = seal(bo, study, "B0", wobbler(6, 50)).text_at("id")
    _ = bo.delete("{study}/submissions/{withdrawn}")
    original = seal(ann, study, "A1", wobbler(1, 4)).text_at("id")
    exact = seal(bo, study, "A1 again", wobbler(1, 4)).text_at("id")

    // Its errors are twice A1's, so its skill is 1/13 to A1's 1/4.
    near = seal(ann, study, "A2", one_region(wobbling(1, 6), seasonal(2, _ => 6_000))).text_at("id")
    late_gaps = with_gaps(seasonal(2, _ => 1_000), [12, 13, 14])
    gappy = seal(bo, study, "B1", one_region(wobbling(2, 3), late_gaps)).text_at("id")
    expect anonymous().get("{study}/results").text_at("error") == "open"

    results = publish(cora, study)
    expect column(results, "models", "submission") == [original, exact, near, gappy]
    expect column(results, "models", "center") == ["ann", "bo", "ann", "bo"]
    expect column(results, "models", "model") == ["A1", "A1 again", "A2", "B1"]
    expect column(results, "models", "error") == ["1.732", "1.732", "3.464", "1.732"]
    expect column(results, "models", "copy_of") == ["null", original, "null", "null"]
    expect column(results, "models", "weight")
      == ["0.382352941", "0.000000000", "0.117647059", "0.500000000"]
    expect column(results, "families", "weight") == ["0.500000000", "0.500000000"]
    expect results.json_at("families.0.submissions") == json.encode([original, exact, near])
    expect column(results, "ranges.0.submissions", "submission") == [original, near, gappy]
    expect results.json_at("ranges.0.spread")
      == `{"low":1.000,"median":1.000,"high":6.000,"mean":2.735}`
    expect column(results, "ranges.1.submissions", "submission") == [original, near]
    expect results.json_at("ranges.1.spread")
      == `{"low":4.000,"median":4.000,"high":6.000,"mean":4.471}`
    expect not results.contains("shift")

    without = anonymous().get("{study}/results/without/1")
    expect column(without, "ranges.0.submissions", "submission") == [gappy]
    expect without.json_at("ranges.0.shift")
      == `{"low":0.000,"median":0.000,"high":-5.000,"mean":-1.735}`
    expect without.json_at("ranges.1")
      == `{"region":"arctic","window":{"first":2051,"last":2051},"spread":null,"shift":null,"submissions":[]}`
    for family in ["0", "3", "x"] {
      expect anonymous().get("{study}/results/without/{family}").status() == 404
    }

    power_loss()
    start([])
    expect anonymous().get("{study}/results").body == results.body
  })
}

test "a gap in a two-year baseline makes that month's error 0 in the other year" {
  with_server(() => {
    Cast { cora, ann, study, .. } = set_up(readme_design(), readme_observed())
    _ = seal(ann, study, "A", readme_a())
    gappy = Projection { ..readme_b(), test: [with_gaps(readme_b().test[0], [0, 1, 2, 3])] }
    _ = seal(ann, study, "B", gappy)

    results = publish(cora, study)
    expect of_models(study, "error") == ["0.500", "0.894"]
    expect of_models(study, "months_compared") == ["24", "20"]
    expect of_models(study, "weight") == ["0.590163934", "0.409836066"]
    expect column(results, "ranges.0.submissions", "change") == ["2.455", "4.000"]
  })
}

test "a copy doesn't stand in for an original that has no future" {
  with_server(() => {
    Cast { cora, ann, study, .. } = set_up(readme_design(), readme_observed())
    _ = seal(ann, study, "A", Projection { ..readme_a(), future: [List.filled(12, none)] })
    _ = seal(ann, study, "A2", readme_a())
    b = seal(ann, study, "B", readme_b()).text_at("id")

    results = publish(cora, study)
    expect of_models(study, "weight") == ["0.615384615", "0.000000000", "0.384615385"]
    expect column(results, "ranges.0.submissions", "submission") == [b]
    expect results.json_at("ranges.0.spread")
      == `{"low":4.500,"median":4.500,"high":4.500,"mean":4.500}`
    expect anonymous().get("{study}/results/without/1").json_at("ranges.0.shift")
      == `{"low":0.000,"median":0.000,"high":0.000,"mean":0.000}`

    nobody = anonymous().get("{study}/results/without/2")
    expect nobody.json_at("ranges.0.submissions") == "[]"
    expect nobody.json_at("ranges.0.spread") == "null"
      and nobody.json_at("ranges.0.shift") == "null"
  })
}

// Twelve 0s, and then these four months three times.
fn thrice(months: [Amount]) -> Months {
  yearly([0]) + List.filled_by(12, at => some(months[at % 4]))
}

test "a submission with no future moves a range if it chains two families into one" {
  has_chain = each(false, true)
  with_server(() => {
    design = Design { ..readme_design(), family_correlation: 0.7 }
    Cast { cora, ann, study, .. } = set_up(design, readme_observed())
    e = one_region(thrice([2, 2, 0, 0]), yearly([3]))
    for (model, sent) in [("A", readme_a()), ("B", readme_b()), ("E", e)] {
      _ = seal(ann, study, model, sent)
    }

    if has_chain {
      _ = seal(ann, study, "M", one_region(thrice([3, 1, 1, -1]), List.filled(12, none)))
    }

    results = publish(cora, study)
    expect column(results, "ranges.0.submissions", "submission")
      == of_models(study, "submission")[..3]
    if has_chain {
      expect of_models(study, "family") == ["1", "2", "1", "1"]
      expect weights_in(results, "ranges.0.submissions") == [0.307692, 0.384615, 0.307692]
      expect results.json_at("ranges.0.spread.mean") == "3.255"
    } else {
      expect of_models(study, "family") == ["1", "2", "3"]
      expect results.json_at("ranges.0.spread.mean") == "2.959"
    }
  })
}

test "a near copy with no future leaves the range as it was" {
  with_server(() => {
    Cast { cora, ann, study, .. } = set_up(readme_design(), readme_observed())
    a2 = Projection {
      test: [with_value(readme_a().test[0], 23, 0.001)],
      future: [List.filled(12, none)],
    }

    for (model, sent) in [("A", readme_a()), ("B", readme_b()), ("A2", a2)] {
      _ = seal(ann, study, model, sent)
    }

    results = publish(cora, study)
    expect of_models(study, "weight") == ["0.307691125", "0.384607503", "0.307701372"]
    expect results.json_at("ranges.0.spread")
      == `{"low":2.455,"median":2.455,"high":4.500,"mean":3.242}`
    expect weights_in(results, "ranges.0.submissions") == [0.615372, 0.384608]
    expect results.json_at("ranges.0.submissions.1.weight") == "0.384607503"

    power_loss()
    start([])
    expect await_results(study).body == results.body
  })
}

test "in a window that its best member lacks, a family counts as the best of the rest would" {
  with_server(() => {
    design = Design { ..small_design(), test_period: readme_design().test_period }
    Cast { cora, ann, study, .. } = set_up(design, readme_observed())
    for (model, test, future) in [
      ("A", readme_a().test[0], yearly([3]) + List.filled(12, none)),
      ("B", readme_b().test[0], yearly([6, 6])),
      ("C", zigzag(5, -3), yearly([3, 3])),
      ("D", zigzag(7, -5), yearly([4, 4])),
    ] {
      _ = seal(ann, study, model, one_region(test, future))
    }

    results = publish(cora, study)
    expect weights_in(results, "models") == [0.447552, 0.384615, 0.111888, 0.055944]
    expect of_models(study, "family") == ["1", "2", "1", "1"]
    expect column(results, "ranges.0.submissions", "weight") == of_models(study, "weight")
    expect results.json_at("ranges.0.spread.mean") == "3.325"

    late = "ranges.1.submissions"
    expect column(results, late, "submission") == of_models(study, "submission")[1..]
    expect weights_in(results, late) == [0.384615, 0.102564, 0.051282]
    expect results.json_at("ranges.1.spread.mean") == "4.024"

    without = anonymous().get("{study}/results/without/2")
    expect column(without, late, "submission") == of_models(study, "submission")[2..]
    expect column(without, late, "weight") == column(results, late, "weight")[1..]
    expect without.json_at("ranges.1.spread.mean") == "2.833"
    expect without.json_at("ranges.1.shift.mean") == "-1.191"
  })
}

// The observations are replaced and a submission is withdrawn on the way, so that it shows if
// either is weighed.
test "two drawn studies each publish what a plain version finds" (seed: u64) {
  set_time_limit(120s)
  with_server(() => {
    (cora, centers) = (sign_up("cora"), [sign_up("ann"), sign_up("bo")])
    drawn = [draw.sealable_entries(seed), draw.sealable_entries(~seed)]
    var entered = List<(Study, List<Text>)>()
    for entries in drawn {
      Entries { design, observed, models } = entries
      study = create_study(cora, design)
      for name in ["ann", "bo"] { _ = invite(cora, study, name) }
      for series in [models[0].test, observed] {
        expect observe(cora, study, series).status() == 204
      }

      perfect = Projection { ..models[0], test: draw.sealable(design, observed) }
      mistake = seal(centers[0], study, "m0", perfect).text_at("id")
      expect centers[0].delete("{study}/submissions/{mistake}").status() == 204
      receipts =
        List.filled_by(models.size, at => seal(centers[at % 2], study, "m{at}", models[at]))
      entered.push((study, receipts.map(receipt => receipt.text_at("id"))))
    }

    for (study, _) in entered { expect close(cora, study).status() == 202 }
    for at, (study, ids) in entered {
      _ = await_results(study)
      plain_results.check(drawn[at], ids, path => anonymous().get("{study}{path}").body)
    }
  })
}
