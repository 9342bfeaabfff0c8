// Closing a study, also in races and with faults.
import tasks
import server/scenarios { anonymous, power_loss, start, wait }
import ../main { with_server }
import ../samples { steady, wobbler, wobbling }
import ./stage {
  Cast, await_results, close, column, create_study, invite, observe, pairs_of, publish, seal,
  set_up,
}

with scenarios

test "a study closes once it has observations and a submission, and then takes no changes" {
  with_server(() => {
    Cast { cora, ann, bo, study } = set_up(observed: [steady(3)])
    expect close(cora, create_study(cora)).text_at("error") == "no_observations"
    expect close(cora, study).text_at("error") == "no_submissions"
    id = seal(ann, study, "A1", wobbler(1, 2)).text_at("id")
    expect close(ann, study).status() == 403
    expect anonymous().get(study.path).json_at("closed_at") == "null"
    expect close(cora, study).status() == 202
    expect anonymous().get(study.path).json_at("closed_at") != "null"

    for late in [
      seal(bo, study, "B1", wobbler(2, 3)),
      ann.delete("{study}/submissions/{id}"),
      observe(cora, study, [wobbling(1, 3)]),
      invite(cora, study, "bo"),
      close(cora, study),
    ] {
      expect late.status() == 409 and late.text_at("error") == "closed"
    }

    expect cora.get("{study}/submissions/{id}").status() == 404
    expect ann.get("{study}/observations").status() == 404
  })
}

// Ids decide which is the original, so they have to keep the order of sealing.
test "the first one sealed keeps its weight, however the copies arrive" {
  with_server(() => {
    Cast { cora, ann, bo, study } = set_up(observed: [steady(3)])
    original = seal(ann, study, "A1", wobbler(1, 2)).text_at("id")
    power_loss()
    start([])
    _ = seal(bo, study, "B1", wobbler(2, 3))
    copies = tasks.map_index(36, at => {
      center = if at % 2 == 0 { ann } else { bo }
      seal(center, study, "copy {at}", wobbler(1, 2 + at % 3)).status()
    })

    expect copies.all(status => status == 201)
    results = publish(cora, study)
    expect column(results, "models", "copy_of") == ["null", "null"] + List.filled(36, original)
    expect column(results, "ranges.0.submissions", "weight") == ["0.500000000", "0.500000000"]
    expect column(results, "ranges.0.submissions", "change") == ["2.000", "3.000"]
  })
}

test "a seal or a withdrawal that races with closing counts just if it was accepted" {
  with_server(() => {
    Cast { cora, ann, bo, study } = set_up(observed: [steady(3)])
    _ = seal(ann, study, "stays", wobbler(1, 2))
    leaving = seal(ann, study, "leaving", wobbler(6, 2)).text_at("id")
    replies = simulate(only: [], () => tasks.map_index(3, at => match at {
      0 => close(cora, study)
      1 => seal(bo, study, "arriving", wobbler(2, 3))
      else => ann.delete("{study}/submissions/{leaving}")
    }))

    models = column(await_results(study), "models", "model")
    expect replies[1].status() == if models.has("arriving") { 201 } else { 409 }
    expect replies[2].status() == if models.has("leaving") { 409 } else { 204 }
  })
}

// This runs many times, with a crash, a power loss, a full disk or a failed sync at each step.
test "whatever fails, an accepted submission is weighed and a closed study is published" {
  set_time_limit(5m)
  with_server(() => {
    Cast { cora, ann, bo, study } = set_up(observed: [steady(3)])
    _ = seal(ann, study, "A1", wobbler(1, 2))
    (sealed, closed) = simulate(() => {
      replies = (seal(bo, study, "B1", wobbler(2, 3)), close(cora, study))
      wait(1s)  // so that the weighing meets faults too
      replies
    })

    if closed.end is not :status(202) { _ = close(cora, study) }
    models = column(await_results(study), "models", "model")
    expect models == column(cora.get("{study}/submissions"), "submissions", "model")
    expect pairs_of(study).size == models.size - 1
    if sealed.end is :status(201) { expect models == ["A1", "B1"] }
  })
}
