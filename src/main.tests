// These tests run the real server on a simulated network, disk and clock.
import json
import tasks
import server/access_test { Customer }
import server/request_search
import server/scenarios {
  Reply, TestClient, anonymous, as_user, becomes_true, power_loss, start, wait,
}
import ./design { Amount, BlockYears, Bounds, ChangeLimit, Climate, Correlation, Design, Years }
import ./draw
import ./monthly { Months }
import ./plain { Entries }
import ./plain_results
import ./series { Projection, Series }
import ./samples {
  by_region, seasonal, small_design, steady, with_climate, with_gaps, with_value, wobbling, yearly,
  zigzag,
}
import ./weights { Weight }

pub fn with_server(scenario: fn()) { scenarios.run(main, scenario) }

fn credentials(name: Str) -> Text {
  json.object().put("name", name).put("password", "{name} password").finish()
}

fn sign_up(name: Str) -> TestClient {
  as_user(name).with_login(anonymous().post("/join", credentials(name)))
}

fn log_in(name: Str) -> TestClient {
  as_user(name).with_login(anonymous().post("/login", credentials(name)))
}

// Returns the new study's path.
fn create_study(coordinator: TestClient, design: Design = small_design()) -> Text {
  "/studies/{coordinator.post("/studies", json.encode(design)).text_at("id")}"
}

fn invite(coordinator: TestClient, study: Str, name: Str) -> Reply {
  coordinator.post("{study}/centers", json.object().put("name", name).finish())
}

fn arctic(months: Months) -> Map<Text, Months> { Map.of_pairs([("arctic", months)]) }

fn observations_body(months: Months) -> Text { json.object().put("test", arctic(months)).finish() }

fn observe(coordinator: TestClient, study: Str, months: Months) -> Reply {
  coordinator.put("{study}/observations", observations_body(months))
}

data Cast { cora: TestClient, ann: TestClient, bo: TestClient, study: Text }

// Cora has invited Ann and Bo, and holds steady observations.
fn ready_study() -> Cast {
  (cora, ann, bo) = (sign_up("cora"), sign_up("ann"), sign_up("bo"))
  study = create_study(cora)
  for name in ["ann", "bo"] { _ = invite(cora, study, name) }
  _ = observe(cora, study, steady(3))
  Cast { cora, ann, bo, study }
}

fn submission_body(model: Str, test: Months, future: Months) -> Text {
  json.object().put("model", model).put("test", arctic(test)).put("future", arctic(future)).finish()
}

// Models with different runs of 1, 2 or 6 months are unrelated, and are equally good.
fn seal(center: TestClient, study: Str, model: Str, run: Int, warming: Int) -> Reply {
  body = submission_body(model, wobbling(run, 3), seasonal(2, _ => 1_000 * warming))
  center.post("{study}/submissions", body)
}

fn close(coordinator: TestClient, study: Str) -> Reply { coordinator.post("{study}/close", "") }

test "a study closes once it has observations and a submission, and then takes no changes"
    with scenarios {
  with_server(() => {
    Cast { cora, ann, bo, study } = ready_study()
    expect close(cora, create_study(cora)).text_at("error") == "no_observations"
    expect close(cora, study).text_at("error") == "no_submissions"
    id = seal(ann, study, "A1", 1, 2).text_at("id")
    expect close(ann, study).status() == 403
    expect anonymous().get(study).json_at("closed_at") == "null"
    expect close(cora, study).status() == 202
    expect anonymous().get(study).json_at("closed_at") != "null"

    for late in [
      seal(bo, study, "B1", 2, 3),
      ann.delete("{study}/submissions/{id}"),
      observe(cora, study, wobbling(1, 3)),
      invite(cora, study, "bo"),
      close(cora, study),
    ] {
      expect late.status() == 409 and late.text_at("error") == "closed"
    }

    expect cora.get("{study}/submissions/{id}").status() == 404
    expect ann.get("{study}/observations").status() == 404
  })
}

fn await_results(study: Str) -> Reply {
  expect becomes_true(15m, () => anonymous().get("{study}/results").status() == 200)
  anonymous().get("{study}/results")
}

// One field of each item in a list.
fn column(reply: Reply, list: Str, field: Str) -> List<Text> {
  List.filled_by(
    reply.int_at("{list}.size"),
    at => reply.json_at("{list}.{at}.{field}").replace(`"`, ""),
  )
}

test "closing publishes weights, families, ranges and shifts" with scenarios {
  with_server(() => {
    Cast { cora, ann, bo, study } = ready_study()
    withdrawn = seal(bo, study, "B0", 6, 50).text_at("id")
    _ = bo.delete("{study}/submissions/{withdrawn}")
    original = seal(ann, study, "A1", 1, 4).text_at("id")
    exact = seal(bo, study, "A1 again", 1, 4).text_at("id")

    // Its errors are twice A1's, so its skill is 1/13 to A1's 1/4.
    near_body = submission_body("A2", wobbling(1, 6), seasonal(2, _ => 6_000))
    near = ann.post("{study}/submissions", near_body).text_at("id")
    gappy_body =
      submission_body("B1", wobbling(2, 3), with_gaps(seasonal(2, _ => 1_000), [12, 13, 14]))
    gappy = bo.post("{study}/submissions", gappy_body).text_at("id")
    expect anonymous().get("{study}/results").text_at("error") == "open"
    _ = close(cora, study)

    results = await_results(study)
    expect column(results, "models", "submission") == [original, exact, near, gappy]
    expect column(results, "models", "center") == ["ann", "bo", "ann", "bo"]
    expect column(results, "models", "model") == ["A1", "A1 again", "A2", "B1"]
    expect column(results, "models", "error") == ["1.732", "1.732", "3.464", "1.732"]
    expect column(results, "models", "copy_of") == ["null", original, "null", "null"]
    expect column(results, "models", "weight")
      == ["0.382352941", "0.000000000", "0.117647059", "0.500000000"]
    expect column(results, "families", "weight") == ["0.500000000", "0.500000000"]
    expect results.json_at("families.0.submissions") == json.encode([original, exact, near])
    expect column(results, "ranges.0.submissions", "submission") == [original, near, gappy]
    expect results.json_at("ranges.0.spread")
      == `{"low":1.000,"median":1.000,"high":6.000,"mean":2.735}`
    expect column(results, "ranges.1.submissions", "submission") == [original, near]
    expect results.json_at("ranges.1.spread")
      == `{"low":4.000,"median":4.000,"high":6.000,"mean":4.471}`
    expect not results.contains("shift")

    without = anonymous().get("{study}/results/without/1")
    expect column(without, "ranges.0.submissions", "submission") == [gappy]
    expect without.json_at("ranges.0.shift")
      == `{"low":0.000,"median":0.000,"high":-5.000,"mean":-1.735}`
    expect without.json_at("ranges.1")
      == `{"region":"arctic","window":{"first":2051,"last":2051},"spread":null,"shift":null,"submissions":[]}`
    for family in ["0", "3", "x"] {
      expect anonymous().get("{study}/results/without/{family}").status() == 404
    }

    power_loss()
    start([])
    expect anonymous().get("{study}/results").body == results.body
  })
}

fn seal_projection(
  center: TestClient,
  study: Str,
  design: Design,
  model: Str,
  sent: Projection,
) -> Reply {
  body = json.object()
    .put("model", model)
    .put("test", by_region(design, sent.test))
    .put("future", by_region(design, sent.future))
  center.post("{study}/submissions", body.finish())
}

// Returns the study's path and its submissions' ids. The observations are replaced and a submission
// is withdrawn on the way, so that it shows if either is weighed.
fn enter(cora: TestClient, centers: [TestClient], drawn: Entries) -> (Text, List<Text>) {
  Entries { design, observed, models } = drawn
  study = "/studies/{cora.post("/studies", json.encode(design)).text_at("id")}"
  for name in ["ann", "bo"] { _ = invite(cora, study, name) }
  for series in [models[0].test, observed] {
    body = json.object().put("test", by_region(design, series)).finish()
    expect cora.put("{study}/observations", body).status() == 204
  }

  perfect = Projection { ..models[0], test: draw.sealable(design, observed) }
  mistake = seal_projection(centers[0], study, design, "m0", perfect).text_at("id")
  expect centers[0].delete("{study}/submissions/{mistake}").status() == 204
  (
    study,
    List.filled_by(
      models.size,
      at => seal_projection(centers[at % 2], study, design, "m{at}", models[at]).text_at("id"),
    ),
  )
}

test "two drawn studies each publish what a plain version finds" (seed: u64) with scenarios {
  set_time_limit(120s)
  with_server(() => {
    (cora, centers) = (sign_up("cora"), [sign_up("ann"), sign_up("bo")])
    drawn = [draw.sealable_entries(seed), draw.sealable_entries(~seed)]
    entered = drawn.map(entries => enter(cora, centers, entries))
    for (study, _) in entered { expect close(cora, study).status() == 202 }
    for at, (study, ids) in entered {
      _ = await_results(study)
      plain_results.check(drawn[at], ids, path => anonymous().get("{study}{path}").body)
    }
  })
}

// README.md's study.
fn bounded_design() -> Design {
  Design {
    ..small_design(),
    test_period: Years { first: 2000, last: 2001 },
    future_period: Years { first: 2050, last: 2050 },
    windows: [Years { first: 2050, last: 2050 }],
    plausible: Bounds { min: -50, max: 50 },
  }
}

// Cora has invited Ann, and holds no observations.
fn empty_study(design: Design) -> (TestClient, TestClient, Text) {
  (cora, ann) = (sign_up("cora"), sign_up("ann"))
  study = create_study(cora, design)
  _ = invite(cora, study, "ann")
  (cora, ann, study)
}

// README.md's A and B.
fn series_a() -> Projection {
  test = yearly([0]) + List.filled_by(12, at => some(Amount.units(2_000 * (1 - at % 2))))
  Projection { test: [test], future: [with_gaps(yearly([3]), [11])] }
}

fn series_b() -> Projection { Projection { test: [yearly([0, 3])], future: [yearly([6])] } }

fn seal_arctic(center: TestClient, study: Str, model: Str, sent: Projection) -> Reply {
  seal_projection(center, study, bounded_design(), model, sent)
}

test "a near copy with no future leaves the range as it was" with scenarios {
  with_server(() => {
    (cora, ann, study) = empty_study(bounded_design())
    _ = observe(cora, study, yearly([0, 1]))
    a2 = Projection {
      test: [with_value(series_a().test[0], 23, 0.001)],
      future: [List.filled(12, none)],
    }

    for (model, sent) in [("A", series_a()), ("B", series_b()), ("A2", a2)] {
      _ = seal_arctic(ann, study, model, sent)
    }

    expect weights_at_closing(cora, study) == ["0.307691125", "0.384607503", "0.307701372"]
    results = await_results(study)
    expect results.json_at("ranges.0.spread")
      == `{"low":2.455,"median":2.455,"high":4.500,"mean":3.242}`
    expect weights_in(results, "ranges.0.submissions") == [0.615372, 0.384608]
    expect results.json_at("ranges.0.submissions.1.weight") == "0.384607503"

    power_loss()
    start([])
    expect await_results(study).body == results.body
  })
}

// To six decimals.
fn weights_in(reply: Reply, list: Str) -> List<Weight> {
  column(reply, list, "weight").filter_map(text => json.decode<Weight>(text).round(6, :half_even))
}

test "in a window that its best member lacks, a family counts as the best of the rest would"
    with scenarios {
  with_server(() => {
    design = Design { ..small_design(), test_period: bounded_design().test_period }
    (cora, ann, study) = empty_study(design)
    _ = observe(cora, study, yearly([0, 1]))
    for (model, test, future) in [
      ("A", zigzag(2, 0), yearly([3]) + List.filled(12, none)),
      ("B", yearly([0, 3]), yearly([6, 6])),
      ("C", zigzag(5, -3), yearly([3, 3])),
      ("D", zigzag(7, -5), yearly([4, 4])),
    ] {
      _ = ann.post("{study}/submissions", submission_body(model, test, future))
    }

    own = weights_at_closing(cora, study)
    results = await_results(study)
    expect weights_in(results, "models") == [0.447552, 0.384615, 0.111888, 0.055944]
    expect of_models(study, "family") == ["1", "2", "1", "1"]
    expect column(results, "ranges.0.submissions", "weight") == own
    expect results.json_at("ranges.0.spread.mean") == "3.325"

    late = "ranges.1.submissions"
    expect column(results, late, "submission") == of_models(study, "submission")[1..]
    expect weights_in(results, late) == [0.384615, 0.102564, 0.051282]
    expect results.json_at("ranges.1.spread.mean") == "4.024"

    without = anonymous().get("{study}/results/without/2")
    expect column(without, late, "submission") == of_models(study, "submission")[2..]
    expect column(without, late, "weight") == column(results, late, "weight")[1..]
    expect without.json_at("ranges.1.spread.mean") == "2.833"
    expect without.json_at("ranges.1.shift.mean") == "-1.191"
  })
}

fn weights_at_closing(cora: TestClient, study: Str) -> List<Text> {
  expect close(cora, study).status() == 202
  column(await_results(study), "models", "weight")
}

// Ids decide which is the original, so they have to keep the order of sealing.
test "the first one sealed keeps its weight, however the copies arrive" with scenarios {
  with_server(() => {
    Cast { cora, ann, bo, study } = ready_study()
    original = seal(ann, study, "A1", 1, 2).text_at("id")
    power_loss()
    start([])
    _ = seal(bo, study, "B1", 2, 3)
    copies = tasks.map_index(36, at => {
      seal(if at % 2 == 0 { ann } else { bo }, study, "copy {at}", 1, 2 + at % 3).status()
    })

    expect copies.all(status => status == 201) and close(cora, study).status() == 202
    results = await_results(study)
    expect column(results, "models", "copy_of") == ["null", "null"] + List.filled(36, original)
    expect column(results, "ranges.0.submissions", "weight") == ["0.500000000", "0.500000000"]
    expect column(results, "ranges.0.submissions", "change") == ["2.000", "3.000"]
  })
}

test "a seal or a withdrawal that races with closing counts just if it was accepted"
    with scenarios {
  with_server(() => {
    Cast { cora, ann, bo, study } = ready_study()
    _ = seal(ann, study, "stays", 1, 2)
    leaving = seal(ann, study, "leaving", 6, 2).text_at("id")
    replies = simulate(only: [], () => tasks.map_index(3, at => match at {
      0 => close(cora, study)
      1 => seal(bo, study, "arriving", 2, 3)
      else => ann.delete("{study}/submissions/{leaving}")
    }))

    models = column(await_results(study), "models", "model")
    expect replies[1].status() == if models.has("arriving") { 201 } else { 409 }
    expect replies[2].status() == if models.has("leaving") { 409 } else { 204 }
  })
}

// This runs many times, with a crash, a power loss, a full disk or a failed sync at each step.
test "whatever fails, an accepted submission is weighed and a closed study is published"
    with scenarios {
  set_time_limit(5m)
  with_server(() => {
    Cast { cora, ann, bo, study } = ready_study()
    _ = seal(ann, study, "A1", 1, 2)
    (sealed, closed) = simulate(() => {
      replies = (seal(bo, study, "B1", 2, 3), close(cora, study))
      wait(1s)  // so that the weighing meets faults too
      replies
    })

    if closed.end is not :status(202) { _ = close(cora, study) }
    models = column(await_results(study), "models", "model")
    expect models == column(cora.get("{study}/submissions"), "submissions", "model")
    expect pairs_of(study).size == models.size - 1
    if sealed.end is :status(201) { expect models == ["A1", "B1"] }
  })
}

fn set_up_customer(name: Str) -> Customer {
  (coordinator, spare, center) = (sign_up(name), log_in(name), sign_up("{name}-lab"))
  design = with_climate(Design { ..small_design(), regions: ["north", "south"] }, 1)
  test = Map.of_pairs([("north", steady(3)), ("south", steady(3))])
  future = Map.of_pairs([("north", seasonal(2, _ => 1_000)), ("south", steady(2))])
  body = json.object().put("model", "{name}-1").put("test", test).put("future", future).finish()

  // One study stays open, and one is published.
  for closes in [false, true] {
    study = "/studies/{coordinator.post("/studies", json.encode(design)).text_at("id")}"
    _ = invite(coordinator, study, "{name}-lab")
    _ = coordinator.put("{study}/observations", json.object().put("test", test).finish())
    _ = center.post("{study}/submissions", body)
    if closes {
      _ = close(coordinator, study)
      _ = await_results(study)
      _ = coordinator.get("{study}/results/without/1")
      _ = coordinator.get("{study}/results/pairs")
    }
  }

  Customer {
    people: [coordinator, center],
    leavers: [(spare, spare.new_request("POST", "/logout", ""))],
  }
}

// This finds each route by itself, and fails if one customer can see or change another's data.
test "each route keeps customers apart" with scenarios {
  set_time_limit(5m)
  access_test.run(with_server, set_up_customer, [
    // Designs and results are public, and any member can be invited.
    :shared("GET /studies"),
    :shared("GET /studies/:id"),
    :shared("GET /studies/:id/results/*"),
    :shared_input("POST /studies/:id/centers", "name"),
  ])
}

// This sends thousands of generated requests, and fails if one breaks a rule in state.stet, causes
// a panic or gets a 500.
test "no sequence of requests breaks a rule" (seed: request_search.Seed) with scenarios {
  set_time_limit(120s)
  request_search.run(with_server, seed, set_up_customer)
}

// One field of each published model.
fn of_models(study: Str, field: Str) -> List<Text> {
  column(anonymous().get("{study}/results"), "models", field)
}

// Each pair as a line, with the models' names for their ids.
fn pairs_of(study: Str) -> List<Text> {
  reply = anonymous().get("{study}/results/pairs")
  var lines = List.filled_by(reply.int_at("pairs.size"), at => {
    fields = ["a", "b", "error_correlation", "bias_correlation", "related"]
    fields.map(field => reply.json_at("pairs.{at}.{field}")).join(" ")
  })

  names = of_models(study, "model")
  for at, id in of_models(study, "submission") {
    for edit line in lines { line = line.replace(json.quote(id), names[at]) }
  }

  lines
}
