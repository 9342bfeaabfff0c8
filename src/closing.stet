// Closing a study. The request only fixes its inputs, and a job then weighs them, since a large
// study takes longer than other writers should wait.
import cores
import error
import tasks
import server/http { Accepted, Reply, Request, Response, SignedIn }
import server/jobs
import server/saved_state { Tx }
import server/store
import server/verbs { Verbs }
import ./access
import ./outcome { Findings, Measured }
import ./published { Published }
import ./series { Series }
import ./state { database, State }
import ./studies

data Weighings {}
Weighings is jobs.Queue { name = "weighings" }

// One at a time, since the largest study's errors take some 320 MB.
const weighing = jobs.Options {
  max_concurrent: 1,
  give_up: :not_ever,
  try_timeout: 10m,
  limits: tasks.Limits { cpu: :total(5m) },
}

pub fn add_routes(edit router: http.Router<Text>) {
  router.write("POST /studies/:id/close", close)
  router.background(() => Weighings {}.run(database, :exact, weigh, publish, weighing))
}

fn close(caller: SignedIn<Text>, request: Request, id: Str) -> Response {
  database.write(request, caller, (state, tx) => {
    var study = access.study_to_manage(state, tx, id)
    study.check_open()
    if not state.observations.has(id) {
      fail error.conflict("The study has no observations.", code: "no_observations")
    }

    if state.receipts.count_under(id) == 0 {
      fail error.conflict("The study has no submissions.", code: "no_submissions")
    }

    study.closed_at = tx.now
    state.studies.put(id, study)
    Weighings {}.add(edit tx, tx.user_id, id)
    Accepted(studies.view(id, study)).respond()
  })
}

fn weigh(job: jobs.Job<Text>) -> Findings {
  (id, saved) = (job.value, database.state())
  design = access.study(saved, id).design
  observed = store.read_state(copy saved, state => access.unseal_observations(state, id))
  var measured = List<Measured>()
  for (_, submission) in saved.receipts.all().under(id).keys() {
    measured.push(store.read_state(copy saved, state => measure(state, id, submission, observed)))
  }

  cores.compute(() => outcome.assess(design, measured))
    else fail error.new(503, "the weighing was interrupted")
}

fn measure(state: State, id: Str, submission: Str, observed: Series) -> Measured {
  // What was sealed is what's measured, by its own study's design.
  claim if succeeds {
    state.studies.row(id) is some(study)
      and access.contents(state.projections.row((id, submission))) is some(projection)
      and result.is_of(study.design, observed, submission, projection)
  }

  design = access.study(state, id).design
  outcome.measure(design, observed, submission, access.unseal_projection(state, id, submission))
}

fn publish(edit state: State, edit _tx: Tx, id: Text, findings: Findings) {
  state.outcomes.insert(id, Published { outcome: findings.outcome, rule: :best_present })
  state.pairs.insert(id, findings.pairs)
}
