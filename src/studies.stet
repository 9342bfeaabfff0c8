// The routes for setting up a study and looking it up.
import error
import json { Json }
import server/http { Created, Reply, Request, Response, SignedIn }
import server/verbs { Verbs }
import ./design { Design }
import ./state { database, max_studies_per_coordinator, Party, Study }

pub fn add_routes(edit router: http.Router<Text>) { router.write("POST /studies", create) }

data StudyView is Json { id: Text, coordinator: Text, design: Design }

fn view(id: Str, study: Study) -> StudyView {
  StudyView { id, coordinator: study.coordinator.name, design: study.design }
}

fn create(caller: SignedIn<Text>, request: Request, design: Design) -> Response {
  database.write(request, caller, (state, tx) => {
    if state.studies.count_by(it => it.coordinator, tx.user_id) >= max_studies_per_coordinator {
      fail error.conflict("You have too many studies.", code: "too_many_studies")
    }

    member = tx.members.get(tx.user_id) else panic("a signed-in member has an account")
    study = Study { coordinator: Party { id: tx.user_id, name: member.name }, design }
    id = tx.new_id()
    state.studies.insert(id, study)
    Created(view(id, study)).respond()
  })
}
