// The warning on a receipt that its test series repeats an earlier one.
import json
import random
import tasks
import server/scenarios { Reply, TestClient, power_loss, start }
import ../design { Amount, Design }
import ../main { with_server }
import ../samples {
  biased, one_region, readme_a, readme_b, readme_design, readme_observed, steady, with_gaps,
  with_value, wobbler,
}
import ../series { Projection }
import ./stage {
  Cast, Study, column, create_study, invite, observe, of_models, publish, seal, set_up,
  submission_body,
}

with scenarios

fn repeats_in(receipt: Reply) -> Text? { json.decode<Text?>(receipt.json_at("repeats")) }

fn listed_repeats(reader: TestClient, study: Study) -> List<Text> {
  column(reader.get("{study}/submissions"), "submissions", "repeats")
}

// `kind` says which of a few different test series was sealed.
data Standing { id: Text, center: Int, kind: Int }

// A plain version of `repeats`, for one center's submissions in the order of sealing.
fn expected_repeats(own: [Standing]) -> List<Text> {
  var first_of_kind = Map<Int, Text>(), expected = List<Text>()
  for sealed in own {
    expected.push(first_of_kind.get(sealed.kind) else "null")
    if not first_of_kind.has(sealed.kind) { first_of_kind[sealed.kind] = sealed.id }
  }

  expected
}

test "a receipt names the submission that it repeats, also after a restart and after closing" {
  with_server(() => {
    Cast { cora, ann, study, .. } = set_up(readme_design(), readme_observed())
    first = seal(ann, study, "A", readme_a())
    a = first.text_at("id")
    expect repeats_in(first) is none
    expect repeats_in(seal(ann, study, "A-copy", readme_a())) == some(a)
    expect repeats_in(seal(ann, study, "B", readme_b())) is none
    expect listed_repeats(ann, study) == ["null", a, "null"]

    power_loss()
    start([])
    expect listed_repeats(ann, study) == ["null", a, "null"]
    expect column(publish(cora, study), "models", "weight")
      == ["0.615384615", "0.000000000", "0.384615385"]
    expect listed_repeats(ann, study) == ["null", a, "null"]
  })
}

test "only the test series' numbers make a repeat, and a withdrawal changes which is named" {
  with_server(() => {
    Cast { cora, ann, study, .. } = set_up(readme_design())
    in_full = submission_body(study, "A3", readme_a())
    plainly = in_full.replace("A3", "A").replace(".000", "")
    expect in_full.contains("2.000,0.000") and plainly.contains("2,0")

    a = ann.post("{study}/submissions", plainly).text_at("id")
    a2 = seal(ann, study, "A2", Projection { ..readme_b(), test: readme_a().test })
    a3 = ann.post("{study}/submissions", in_full)
    c = seal(ann, study, "C", Projection { ..readme_a(), test: readme_b().test })
    expect repeats_in(a2) == some(a) and repeats_in(a3) == some(a) and repeats_in(c) is none

    expect ann.delete("{study}/submissions/{a}").status() == 204
    expect listed_repeats(ann, study) == ["null", a2.text_at("id"), "null"]
    expect repeats_in(seal(ann, study, "A", readme_a())) == some(a2.text_at("id"))
    _ = observe(cora, study, readme_observed())
    expect column(publish(cora, study), "models", "weight")
      == ["0.615384615", "0.000000000", "0.384615385", "0.000000000"]
    expect of_models(study, "model") == ["A2", "A3", "C", "A"]
  })
}

test "a thousandth tells two test series apart, and a null matches only a null" {
  with_server(() => {
    Cast { ann, study, .. } = set_up(readme_design())
    endings: List<(Text, Amount?)> = [("A", 0), ("D", 0.001), ("E", none), ("F", none)]
    receipts = endings.map(((model, last_month)) => {
      test = with_value(readme_a().test[0], 23, last_month)
      seal(ann, study, model, Projection { ..readme_a(), test: [test] })
    })

    expect receipts[..3].all(receipt => repeats_in(receipt) is none)
    expect repeats_in(receipts[3]) == some(receipts[2].text_at("id"))
  })
}

test "a copy that differs by a bias gets no warning, and is still found at closing" {
  with_server(() => {
    Cast { cora, ann, study, .. } = set_up(readme_design(), readme_observed())
    a = seal(ann, study, "A", readme_a()).text_at("id")
    warmer = readme_a().test[0].map(month => month.map(value => value + 1))
    g = seal(ann, study, "G", Projection { ..readme_a(), test: [warmer] })
    expect repeats_in(g) is none

    expect column(publish(cora, study), "models", "weight") == ["1.000000000", "0.000000000"]
    expect of_models(study, "copy_of") == ["null", a]
    expect listed_repeats(ann, study) == ["null", "null"]
  })
}

test "a repeat goes by the regions' names, and stays inside its study" {
  with_server(() => {
    design = Design { ..readme_design(), regions: ["x", "y"] }
    Cast { cora, ann, study, .. } = set_up(design)
    (a, b) = (readme_a(), readme_b())
    a_then_b = Projection { test: a.test + b.test, future: a.future + b.future }
    b_then_a = Projection { test: b.test + a.test, future: b.future + a.future }

    // `seal` sends the last region first, so this sends A's series in x and then B's in y.
    x_first = Study { ..study, design: Design { ..design, regions: ["y", "x"] } }
    m = seal(ann, x_first, "M", b_then_a).text_at("id")
    expect repeats_in(seal(ann, study, "N", a_then_b)) == some(m)
    expect repeats_in(seal(ann, study, "O", b_then_a)) is none

    second = create_study(cora, design)
    _ = invite(cora, second, "ann")
    expect repeats_in(seal(ann, Study { ..x_first, path: second.path }, "M", b_then_a)) is none
  })
}

test "a receipt names only its own center's submissions, and only to that center" {
  with_server(() => {
    Cast { cora, ann, bo, study } = set_up(observed: [steady(3)])
    anns = seal(ann, study, "A1", wobbler(1, 2)).text_at("id")
    bos = seal(bo, study, "B1", wobbler(1, 2))
    expect repeats_in(bos) is none
    expect repeats_in(seal(bo, study, "B2", wobbler(1, 2))) == some(bos.text_at("id"))
    expect repeats_in(seal(ann, study, "A2", wobbler(1, 2))) == some(anns)

    for is_closing in [false, true] {
      if is_closing {
        expect column(publish(cora, study), "models", "weight")
          == ["1.000000000", "0.000000000", "0.000000000", "0.000000000"]
      }

      expect listed_repeats(ann, study) == ["null", anns]
      expect listed_repeats(bo, study) == ["null", bos.text_at("id")]
      expect listed_repeats(cora, study) == ["null", "null", "null", "null"]
    }
  })
}

test "of repeats that are sealed at once, all but the first name the first" {
  with_server(() => {
    Cast { ann, study, .. } = set_up(observed: [steady(3)])
    receipts =
      simulate(only: [], () => tasks.map_index(3, at => seal(ann, study, "A{at}", wobbler(1, 2))))
    first = ann.get("{study}/submissions").text_at("submissions.0.id")
    for receipt in receipts {
      expect repeats_in(receipt) == if receipt.text_at("id") == first { none } else { some(first) }
    }

    expect listed_repeats(ann, study) == ["null", first, first]
  })
}

test "whatever is sealed and withdrawn, receipts match a plain version, and a repeat has no weight" (
  seed: u64,
) {
  set_time_limit(120s)
  with_server(() => {
    Cast { cora, ann, bo, study } = set_up(observed: [steady(3)])
    centers = [ann, bo]
    kinds = [steady(3), with_gaps(steady(3), [35]), biased(3, 0), biased(3, 7)]
    var rng = random.new(seed), standing = List<Standing>()
    for step in 0..16 {
      if standing.size > 1 and rng.below(3) == 0 {
        gone = standing.remove(rng.below(standing.size))
        expect centers[gone.center].delete("{study}/submissions/{gone.id}").status() == 204
      } else {
        (center, kind) = (rng.below(2), rng.below(kinds.size))
        sent = one_region(kinds[kind], biased(2, rng.below(3)))
        receipt = seal(centers[center], study, "m{step}", sent)
        standing.push(Standing { id: receipt.text_at("id"), center, kind })
        expected = expected_repeats(standing.filter(sealed => sealed.center == center))
        expect (repeats_in(receipt) else "null") == expected[expected.size - 1]
      }

      for center, reader in centers {
        expect listed_repeats(reader, study)
          == expected_repeats(standing.filter(sealed => sealed.center == center))
      }
    }

    weights = column(publish(cora, study), "models", "weight")
    for center, reader in centers {
      places = List.filled_by(standing.size, at => at).filter(at => standing[at].center == center)
      for at, named in listed_repeats(reader, study) {
        if named != "null" { expect weights[places[at]] == "0.000000000" }
      }
    }
  })
}
