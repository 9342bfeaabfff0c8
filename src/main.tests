// These tests run the real server on a simulated network, disk and clock.
import json
import server/access_test { Customer }
import server/request_search
import server/scenarios { Reply, TestClient, anonymous, as_user }
import ./design { Design }
import ./monthly { Months }
import ./samples { climate, small_design, with_gaps }

fn with_server(scenario: fn()) { scenarios.run(main, scenario) }

fn sign_up(name: Str) -> TestClient {
  as_user(name).with_login(anonymous().post("/join", "name={name}&password={name}+password", :form))
}

fn log_in(name: Str) -> TestClient {
  as_user(name)
    .with_login(anonymous().post("/login", "name={name}&password={name}+password", :form))
}

// Returns the new study's path.
fn create_study(coordinator: TestClient) -> Text {
  "/studies/{coordinator.post("/studies", json.encode(small_design())).text_at("id")}"
}

fn invite(coordinator: TestClient, study: Str, name: Str) -> Reply {
  coordinator.post("{study}/centers", json.object().put("name", name).finish())
}

fn arctic(months: Months) -> Map<Text, Months> { Map.of_pairs([("arctic", months)]) }

fn observations_body(months: Months) -> Text { json.object().put("test", arctic(months)).finish() }

fn steady() -> Months { climate(3, _ => 0) }

fn observe(coordinator: TestClient, study: Str, months: Months) -> Reply {
  coordinator.put("{study}/observations", observations_body(months))
}

test "a design that makes no sense is refused with the reason" with scenarios {
  with_server(() => {
    cora = sign_up("cora")
    good = json.encode(small_design())
    expect anonymous().post("/studies", good).status() == 401
    expect cora.post("/studies", good).text_at("coordinator") == "cora"

    for (part, replacement, reason) in [
      (`["arctic"]`, `["arctic","arctic"]`, "a region twice"),
      (`"first":2000,"last":2002`, `"first":2003,"last":2002`, "end before it begins"),
      (`"first":2000,"last":2001`, `"first":1999,"last":2001`, "baseline inside"),
      (`"first":2000,"last":2001`, `"first":2001,"last":2001`, "at least two years"),
      (`"first":2050,"last":2051`, `"first":2002,"last":2051`, "after the test period"),
      (`"first":2051,"last":2051`, `"first":2051,"last":2052`, "windows inside"),
      (`"half_skill_error":1.000`, `"half_skill_error":0`, "half_skill_error"),
    ] {
      refused = cora.post("/studies", good.replace(part, replacement))
      expect refused.status() == 400 and refused.contains(reason)
    }

    huge =
      good.replace(`["arctic"]`, `["a","b","c"]`).replace(`2050,"last":2051`, `2050,"last":9999`)
    expect cora.post("/studies", huge).contains("at most 200,000 values")
  })
}

test "a coordinator has at most 100 studies" with scenarios {
  with_server(() => {
    cora = sign_up("cora")
    for _ in 0..100 { _ = create_study(cora) }
    expect cora.post("/studies", json.encode(small_design())).status() == 409
    _ = create_study(sign_up("ann"))
  })
}

test "anyone can look studies up, newest first" with scenarios {
  with_server(() => {
    cora = sign_up("cora")
    oldest = create_study(cora)
    for _ in 0..50 { _ = create_study(cora) }
    expect anonymous().get(oldest).json_at("design") == json.encode(small_design())
    expect anonymous().get("/studies/unknown").status() == 404

    first = anonymous().get("/studies")
    second = anonymous().get("/studies?from={first.text_at("next")}")
    expect first.int_at("studies.size") == 50 and second.json_at("next") == "null"
    expect oldest == "/studies/{second.text_at("studies.0.id")}"
  })
}

test "only the coordinator invites centers, and can't be one" with scenarios {
  with_server(() => {
    (cora, ann) = (sign_up("cora"), sign_up("ann"))
    study = create_study(cora)
    expect invite(ann, study, "ann").status() == 403
    expect invite(cora, study, "nobody").text_at("error") == "no_such_member"
    expect invite(cora, study, "cora").text_at("error") == "coordinator_as_center"
    for name in ["ann", "ANN"] {
      expect invite(cora, study, name).json_at("centers") == `["ann"]`
    }
  })
}

test "only the coordinator sets and sees the observations" with scenarios {
  with_server(() => {
    (cora, ann) = (sign_up("cora"), sign_up("ann"))
    study = create_study(cora)
    _ = invite(cora, study, "ann")
    expect observe(ann, study, steady()).status() == 403
    for months in [steady(), with_gaps(steady(), [3])] {
      expect observe(cora, study, months).status() == 204
      expect cora.get("{study}/observations").body == observations_body(months)
    }

    expect ann.get("{study}/observations").status() == 404
    expect anonymous().get("{study}/observations").status() == 401
  })
}

test "a series that doesn't fit the design is refused with the reason" with scenarios {
  with_server(() => {
    cora = sign_up("cora")
    study = create_study(cora)
    good = observations_body(steady())
    for (body, code) in [
      (good.replace("arctic", "sahel"), "unknown_region"),
      (`{"test":{}}`, "missing_region"),
      (observations_body(climate(2, _ => 0)), "wrong_length"),
      (observations_body(List.filled(36, none)), "too_sparse"),
    ] {
      refused = cora.put("{study}/observations", body)
      expect refused.status() == 422 and refused.text_at("error") == code
    }

    for value in ["1e20", "1000000.001", "260.0001", `"NaN"`] {
      expect cora.put("{study}/observations", good.replace("260.000", value)).status() == 400
    }

    expect cora.get("{study}/observations").status() == 404
  })
}

fn set_up_customer(name: Str) -> Customer {
  (coordinator, spare) = (sign_up(name), log_in(name))
  center = sign_up("{name}-lab")
  study = create_study(coordinator)
  _ = invite(coordinator, study, "{name}-lab")
  _ = observe(coordinator, study, steady())
  _ = coordinator.post("/studies", json.encode(Design {
    ..small_design(),
    regions: ["north", "south"],
  }))

  Customer {
    people: [coordinator, center],
    leavers: [(spare, spare.new_request("POST", "/logout", ""))],
  }
}

// This finds each route by itself, and fails if one customer can see or change another's data.
test "each route keeps customers apart" with scenarios {
  set_time_limit(5m)
  access_test.run(with_server, set_up_customer, [
    // Designs are public, and any member can be invited.
    :shared("GET /studies"),
    :shared("GET /studies/:id"),
    :shared_input("POST /studies/:id/centers", "name"),
  ])
}

// This sends thousands of generated requests, and fails if one breaks a rule in state.stet, causes
// a panic or gets a 500.
test "no sequence of requests breaks a rule" (seed: request_search.Seed) with scenarios {
  request_search.run(with_server, seed, set_up_customer)
}
