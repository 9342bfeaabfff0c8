// The routes for the observations that a study's coordinator holds back.
import error
import json { Json }
import server/http { Request, Response, SignedIn }
import server/private_rows { Private }
import server/verbs { Verbs }
import ./access
import ./intake
import ./series { Sent }
import ./state { database, State }

pub fn add_routes(edit router: http.Router<Text>) {
  router.with(intake.large_body, group => group.write("PUT /studies/:id/observations", hold))
  router.read("GET /studies/:id/observations", show)
}

pub data Observations is Json { test: Sent }

// Replacing them is harmless, since the coordinator can't see how any model would do.
fn hold(caller: SignedIn<Text>, request: Request, id: Str, sent: Observations) -> Response {
  database.write(request, caller, (state, tx) => {
    study = access.study_to_manage(state, tx, id)
    study.check_open()
    state.observations.put(id, Private(tx.user_id, intake.observations(study.design, sent.test)))
    http.empty(204)
  })
}

fn show(caller: SignedIn<Text>, request: Request, id: Str) -> Observations {
  database.read(request, state => read_back(state, caller, id))
}

pub fn read_back(state: State, caller: SignedIn<Text>, id: Str) -> Observations {
  design = access.study(state, id).design
  stored = error.found(state.observations.get(id))
  Observations { test: series.as_sent(design, access.read_own(caller, stored)) }
}
