// The helpers that the scenes share. A scene runs the real server on a simulated network, disk and
// clock, and each other file in this folder has one subject's.
import json
import server/scenarios { Reply, TestClient, anonymous, as_user, becomes_true }
import ../design { Design }
import ../samples { by_region, small_design }
import ../series { Projection, Series }

pub fn credentials(name: Str) -> Text {
  json.object().put("name", name).put("password", "{name} password").finish()
}

pub fn sign_up(name: Str) -> TestClient {
  as_user(name).with_login(anonymous().post("/join", credentials(name)))
}

pub fn log_in(name: Str) -> TestClient {
  as_user(name).with_login(anonymous().post("/login", credentials(name)))
}

// It's shown as its path, as in "{study}/results".
pub data Study { path: Text, design: Design }

pub Study is Shown {
  fn text(self) -> Text { @path }
}

pub fn create_study(coordinator: TestClient, design: Design = small_design()) -> Study {
  id = coordinator.post("/studies", json.encode(design)).text_at("id")
  Study { path: "/studies/{id}", design }
}

pub data Cast { cora: TestClient, ann: TestClient, bo: TestClient, study: Study }

// Cora has invited Ann and Bo to a new study, and holds the observations if any are given.
pub fn set_up(design: Design = small_design(), observed: Series? = none) -> Cast {
  (cora, ann, bo) = (sign_up("cora"), sign_up("ann"), sign_up("bo"))
  study = create_study(cora, design)
  for name in ["ann", "bo"] { expect invite(cora, study, name).status() == 200 }
  if observed is some(series) { expect observe(cora, study, series).status() == 204 }
  Cast { cora, ann, bo, study }
}

pub fn invite(coordinator: TestClient, study: Study, name: Str) -> Reply {
  coordinator.post("{study}/centers", json.object().put("name", name).finish())
}

pub fn observations_body(study: Study, observed: Series) -> Text {
  json.object().put("test", by_region(study.design, observed)).finish()
}

pub fn observe(coordinator: TestClient, study: Study, observed: Series) -> Reply {
  coordinator.put("{study}/observations", observations_body(study, observed))
}

pub fn submission_body(study: Study, model: Str, sent: Projection) -> Text {
  json.object()
    .put("model", model)
    .put("test", by_region(study.design, sent.test))
    .put("future", by_region(study.design, sent.future))
    .finish()
}

pub fn seal(center: TestClient, study: Study, model: Str, sent: Projection) -> Reply {
  center.post("{study}/submissions", submission_body(study, model, sent))
}

pub fn close(coordinator: TestClient, study: Study) -> Reply {
  coordinator.post("{study}/close", "")
}

pub fn await_results(study: Study) -> Reply {
  expect becomes_true(15m, () => anonymous().get("{study}/results").status() == 200)
  anonymous().get("{study}/results")
}

// Closes the study, and returns its results.
pub fn publish(coordinator: TestClient, study: Study) -> Reply {
  expect close(coordinator, study).status() == 202
  await_results(study)
}

// One field of each item in a list.
pub fn column(reply: Reply, list: Str, field: Str) -> List<Text> {
  List.filled_by(
    reply.int_at("{list}.size"),
    at => reply.json_at("{list}.{at}.{field}").replace(`"`, ""),
  )
}

// One field of each published model.
pub fn of_models(study: Study, field: Str) -> List<Text> {
  column(anonymous().get("{study}/results"), "models", field)
}

// Each pair as a line, with the models' names for their ids.
pub fn pairs_of(study: Study) -> List<Text> {
  reply = anonymous().get("{study}/results/pairs")
  var lines = List.filled_by(reply.int_at("pairs.size"), at => {
    fields = ["a", "b", "error_correlation", "bias_correlation", "related"]
    fields.map(field => reply.json_at("pairs.{at}.{field}")).join(" ")
  })

  names = of_models(study, "model")
  for at, id in of_models(study, "submission") {
    for edit line in lines { line = line.replace(json.quote(id), names[at]) }
  }

  lines
}

// `named` is what the message has to mention.
pub fn expect_refusal(reply: Reply, code: Str, named: [Text] = []) {
  expect reply.status() == 422
  expect reply.text_at("error") == code
  for words in named { expect reply.text_at("message").contains(words) }
}
