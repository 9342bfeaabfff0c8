// The routes for setting up a study and looking it up.
import error
import json { Json }
import server/http { Anyone, Created, Reply, Request, Response, SignedIn }
import server/verbs { Verbs }
import ./access
import ./design { Design, Label }
import ./state { database, max_centers_per_study, max_studies_per_coordinator, Party, Study }

pub fn add_routes(edit router: http.Router<Text>) {
  router.write("POST /studies", create)
  router.read("GET /studies", list)
  router.read("GET /studies/:id", show)
  router.write("POST /studies/:id/centers", invite)
}

pub data StudyView {
  id: Text,
  coordinator: Text,
  centers: List<Text>,
  closed_at: Moment?,
  design: Design,
}

pub StudyView is Json { writes_null = true }

pub fn view(id: Str, study: Study) -> StudyView {
  StudyView {
    id,
    coordinator: study.coordinator.name,
    centers: study.centers.map(center => center.name),
    closed_at: study.closed_at,
    design: study.design,
  }
}

fn create(caller: SignedIn<Text>, request: Request, design: Design) -> Response {
  database.write(request, caller, (state, tx) => {
    if state.studies.count_by(it => it.coordinator, tx.user_id) >= max_studies_per_coordinator {
      fail error.conflict("You have too many studies.", code: "too_many_studies")
    }

    member = tx.members.get(tx.user_id) else panic("a signed-in member has an account")
    study = Study { coordinator: Party { id: tx.user_id, name: member.name }, design }
    id = tx.new_id()
    state.studies.insert(id, study)
    Created(view(id, study)).respond()
  })
}

data Cursor is http.Query { from: Text = "" }
data StudyPage { studies: List<StudyView>, next: Text? }
StudyPage is Json { writes_null = true }

fn list(_: Anyone, request: Request, cursor: Cursor) -> StudyPage {
  database.read(request, state => {
    page = state.studies.all().reversed().page(cursor.from, 50, (id, study) => view(id, study))
    StudyPage { studies: page.items, next: page.next }
  })
}

fn show(_: Anyone, request: Request, id: Str) -> StudyView {
  database.read(request, state => view(id, access.study(state, id)))
}

data Invitation is Json { name: Label }

// Inviting a center again changes nothing.
fn invite(caller: SignedIn<Text>, request: Request, id: Str, invitation: Invitation) -> Response {
  database.write(request, caller, (state, tx) => {
    var study = access.study_to_manage(state, tx, id)
    study.check_open()

    // An email address is only a name here. Nothing confirms one, so `by_name` would never find it.
    member = tx.members.any_by_name(invitation.name)
      else fail error.new(422, "Nobody has signed up with that name.", code: "no_such_member")
    if member.id == study.coordinator.id {
      fail error.new(422, "The coordinator knows the observations.", code: "coordinator_as_center")
    }

    if not study.has_center(member.id) {
      if study.centers.size >= max_centers_per_study {
        fail error.conflict("The study has too many centers.", code: "too_many_centers")
      }

      study.centers.push(Party { id: member.id, name: member.name })
      state.studies.put(id, study)
    }

    http.json_of(200, view(id, study))
  })
}
