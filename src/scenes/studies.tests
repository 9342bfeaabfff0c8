// Fixing a design, and looking studies up.
import json
import server/scenarios { anonymous }
import ../design { Design, Years }
import ../main { with_server }
import ../samples { small_design }
import ./stage { create_study, sign_up }

with scenarios

test "a design that makes no sense is refused with the reason" {
  with_server(() => {
    cora = sign_up("cora")
    good = json.encode(small_design())
    expect anonymous().post("/studies", good).status() == 401
    expect cora.post("/studies", good).text_at("coordinator") == "cora"

    for (part, replacement, reason) in [
      (`["arctic"]`, `["arctic","arctic"]`, "a region twice"),
      (`"first":2000,"last":2002`, `"first":2003,"last":2002`, "end before it begins"),
      (`"first":2000,"last":2001`, `"first":1999,"last":2001`, "baseline inside"),
      (`"first":2000,"last":2001`, `"first":2001,"last":2001`, "at least two years"),
      (`"first":2050,"last":2051`, `"first":2002,"last":2051`, "after the test period"),
      (`"first":2051,"last":2051`, `"first":2051,"last":2052`, "windows inside"),
      (`"half_skill_error":1.000`, `"half_skill_error":0`, "half_skill_error"),
    ] {
      refused = cora.post("/studies", good.replace(part, replacement))
      expect refused.status() == 400 and refused.contains(reason)
    }

    huge =
      good.replace(`["arctic"]`, `["a","b","c"]`).replace(`2050,"last":2051`, `2050,"last":9999`)
    expect cora.post("/studies", huge).contains("at most 200,000 values")
  })
}

test "a design may give plausible bounds, with both ends and in order" {
  with_server(() => {
    cora = sign_up("cora")
    good = json.encode(small_design())
    for (given, shown) in [
      ("", `null`),
      (`,"plausible":null`, `null`),
      (`,"plausible":{"min":-50,"max":50}`, `{"min":-50.000,"max":50.000}`),
      (`,"plausible":{"min":-1000000,"max":1000000}`, `{"min":-1000000.000,"max":1000000.000}`),
    ] {
      id = cora.post("/studies", good.replace(`,"plausible":null`, given)).text_at("id")
      expect anonymous().get("/studies/{id}").json_at("design.plausible") == shown
    }

    for bounds in [
      `{"min":5,"max":5}`,
      `{"min":6,"max":5}`,
      `{"min":5}`,
      `{"max":5}`,
      `{"min":null,"max":5}`,
      `{"min":0,"max":1000000.001}`,
      `{"min":0.0001,"max":5}`,
    ] {
      refused = cora.post("/studies", good.replace(`"plausible":null`, `"plausible":` + bounds))
      expect refused.status() == 400 and refused.contains("plausible")
    }
  })
}

test "a design may give a climate, with blocks of at most half its test period" {
  test_period = Years { first: 2000, last: each(2003, 2004) }
  with_server(() => {
    cora = sign_up("cora")
    good = json.encode(Design { ..small_design(), test_period })
    for (given, shown) in [
      ("", `null`),
      (`,"climate":null`, `null`),
      (`,"climate":{"block_years":2}`, `{"block_years":2,"bias_correlation":0.900}`),
      (
        `,"climate":{"block_years":1,"bias_correlation":1}`,
        `{"block_years":1,"bias_correlation":1.000}`,
      ),
    ] {
      id = cora.post("/studies", good.replace(`,"climate":null`, given)).text_at("id")
      expect anonymous().get("/studies/{id}").json_at("design.climate") == shown
    }

    for (given, named) in [
      (`{}`, "block_years"),
      (`{"block_years":0}`, "block_years"),
      (`{"block_years":3}`, "block_years"),
      (`{"block_years":1.5}`, "block_years"),
      (`{"block_years":9223372036854775807}`, "block_years"),
      (`{"block_years":2,"bias_correlation":0}`, "bias_correlation"),
      (`{"block_years":2,"bias_correlation":1.001}`, "bias_correlation"),
      (`{"block_years":2,"bias_correlation":0.9001}`, "bias_correlation"),
      (`{"block_years":2,"bias_correlation":null}`, "bias_correlation"),
      (`{"block_years":2,"weather":1}`, "climate"),
      (`true`, "climate"),
    ] {
      refused = cora.post("/studies", good.replace(`"climate":null`, `"climate":` + given))
      expect refused.status() == 400 and refused.contains(named)
    }
  })
}

test "a design may give a max_change above 0 that a series could hold" {
  with_server(() => {
    cora = sign_up("cora")
    good = json.encode(small_design())
    for (given, shown) in [
      ("", "null"),
      (`,"max_change":null`, "null"),
      (`,"max_change":20`, "20.000"),
      (`,"max_change":0.001`, "0.001"),
      (`,"max_change":1000000`, "1000000.000"),
    ] {
      id = cora.post("/studies", good.replace(`,"max_change":null`, given)).text_at("id")
      expect anonymous().get("/studies/{id}").json_at("design.max_change") == shown
    }

    for given in ["0", "-1", "0.0001", "1000000.001", "true"] {
      refused = cora.post("/studies", good.replace(`"max_change":null`, `"max_change":` + given))
      expect refused.status() == 400 and refused.contains("max_change")
    }
  })
}

test "a coordinator has at most 100 studies" {
  with_server(() => {
    cora = sign_up("cora")
    for _ in 0..100 { _ = create_study(cora) }
    expect cora.post("/studies", json.encode(small_design())).status() == 409
    _ = create_study(sign_up("ann"))
  })
}

test "anyone can look studies up, newest first" {
  with_server(() => {
    cora = sign_up("cora")
    oldest = create_study(cora).path
    for _ in 0..50 { _ = create_study(cora) }
    expect anonymous().get(oldest).json_at("design") == json.encode(small_design())
    expect anonymous().get("/studies/unknown").status() == 404

    first = anonymous().get("/studies")
    second = anonymous().get("/studies?from={first.text_at("next")}")
    expect first.int_at("studies.size") == 50 and second.json_at("next") == "null"
    expect oldest == "/studies/{second.text_at("studies.0.id")}"
  })
}
