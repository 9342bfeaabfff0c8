// Holding observations, and sealing, reading back and withdrawing submissions.
import tasks
import server/scenarios { anonymous }
import ../main { with_server }
import ../samples {
  one_region, readme_a, readme_design, readme_observed, steady, with_gaps, wobbler,
}
import ./stage { Cast, invite, observations_body, observe, seal, set_up, sign_up, submission_body }

with scenarios

test "only the coordinator sets and sees the observations" {
  with_server(() => {
    Cast { cora, ann, study, .. } = set_up()
    expect observe(ann, study, [steady(3)]).status() == 403
    for months in [steady(3), with_gaps(steady(3), [3])] {
      expect observe(cora, study, [months]).status() == 204
      expect cora.get("{study}/observations").body == observations_body(study, [months])
    }

    expect ann.get("{study}/observations").status() == 404
    expect anonymous().get("{study}/observations").status() == 401
  })
}

test "only its center reads or withdraws a submission, and the coordinator sees its receipt" {
  with_server(() => {
    Cast { cora, ann, bo, study } = set_up(observed: [steady(3)])
    body =
      submission_body(study, "A1", one_region(with_gaps(steady(3), [30]), List.filled(24, none)))
    eve = sign_up("eve")
    expect eve.get("{study}/submissions").status() == 403
    for other in [cora, eve] {
      expect other.post("{study}/submissions", body).status() == 403
    }

    sealed = "{study}/submissions/{ann.post("{study}/submissions", body).text_at("id")}"
    for other in [cora, bo] {
      expect other.get(sealed).status() == 404 and other.delete(sealed).status() == 404
    }

    expect ann.get(sealed).body == body
    expect cora.get("{study}/submissions").text_at("submissions.0.model") == "A1"
    expect ann.get("{study}/submissions").int_at("submissions.size") == 1
    expect bo.get("{study}/submissions").int_at("submissions.size") == 0

    expect seal(ann, study, "A1", wobbler(1, 2)).text_at("error") == "already_sealed"
    expect ann.delete(sealed).status() == 204 and ann.get(sealed).status() == 404
    expect seal(ann, study, "A1", wobbler(1, 2)).status() == 201
    short = one_region(steady(3), steady(1))
    expect seal(ann, study, "A2", short).text_at("error") == "wrong_length"
  })
}

test "a center has at most 20 submissions, and a study 100" {
  with_server(() => {
    Cast { cora, ann, study, .. } = set_up(observed: [steady(3)])
    for number in 0..5 {
      center = sign_up("center{number}")
      _ = invite(cora, study, "center{number}")
      for model in 0..20 {
        expect seal(center, study, "m{model}", wobbler(1, 2)).status() == 201
      }

      expect seal(center, study, "extra", wobbler(1, 2)).text_at("error") == "center_full"
    }

    expect seal(ann, study, "extra", wobbler(1, 2)).text_at("error") == "study_full"
  })
}

test "when a model is sent twice at once, it's sealed once" {
  with_server(() => {
    Cast { ann, study, .. } = set_up(observed: [steady(3)])
    statuses = simulate(
      only: [],
      () => tasks.map_index(2, _ => seal(ann, study, "A1", wobbler(1, 2)).status()),
    )
    expect statuses.has(201) and statuses.has(409)
  })
}

test "a seal under a used idempotency-key gets its first reply, and stores nothing" {
  with_server(() => {
    Cast { ann, study, .. } = set_up(readme_design(), readme_observed())
    with_key = ann.with_header("idempotency-key", "sealing-a")
    first = seal(with_key, study, "A", readme_a())
    again = seal(with_key, study, "A", readme_a())
    expect first.status() == 201 and again.status() == 201 and again.body == first.body
    expect ann.get("{study}/submissions").int_at("submissions.size") == 1

    expect ann.delete("{study}/submissions/{first.text_at("id")}").status() == 204
    third = seal(with_key, study, "A", readme_a())
    expect third.status() == 201 and third.body == first.body
    expect ann.get("{study}/submissions").int_at("submissions.size") == 0
  })
}
