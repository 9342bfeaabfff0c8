// The tests that search all of the routes. The scenes on each subject are in src/scenes.
import server/access_test { Customer }
import server/request_search
import server/scenarios
import ./design { Design }
import ./samples { seasonal, small_design, steady, with_climate }
import ./series { Projection }
import ./scenes/stage { create_study, invite, log_in, observe, publish, seal, sign_up }

pub fn with_server(scenario: fn()) { scenarios.run(main, scenario) }

fn set_up_customer(name: Str) -> Customer {
  (coordinator, spare, center) = (sign_up(name), log_in(name), sign_up("{name}-lab"))
  design = with_climate(Design { ..small_design(), regions: ["north", "south"] }, 1)
  sent = Projection { test: [steady(3), steady(3)], future: [seasonal(2, _ => 1_000), steady(2)] }

  // One study stays open, and one is published.
  for closes in [false, true] {
    study = create_study(coordinator, design)
    _ = invite(coordinator, study, "{name}-lab")
    _ = observe(coordinator, study, sent.test)
    _ = seal(center, study, "{name}-1", sent)
    if closes {
      _ = publish(coordinator, study)
      _ = coordinator.get("{study}/results/without/1")
      _ = coordinator.get("{study}/results/pairs")
    }
  }

  Customer {
    people: [coordinator, center],
    leavers: [(spare, spare.new_request("POST", "/logout", ""))],
  }
}

// This finds each route by itself, and fails if one customer can see or change another's data.
test "each route keeps customers apart" with scenarios {
  set_time_limit(5m)
  access_test.run(with_server, set_up_customer, [
    // Designs and results are public, and any member can be invited.
    :shared("GET /studies"),
    :shared("GET /studies/:id"),
    :shared("GET /studies/:id/results/*"),
    :shared_input("POST /studies/:id/centers", "name"),
  ])
}

// This sends thousands of generated requests, and fails if one breaks a rule in state.stet, causes
// a panic or gets a 500.
test "no sequence of requests breaks a rule" (seed: request_search.Seed) with scenarios {
  set_time_limit(120s)
  request_search.run(with_server, seed, set_up_customer)
}
