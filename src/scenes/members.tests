// Accounts, and inviting their members as centers.
import json
import random
import server/scenarios { anonymous, wait }
import ../main { with_server }
import ../samples { readme_design, readme_observed, steady, wobbler }
import ./stage {
  Cast, create_study, credentials, expect_refusal, invite, log_in, seal, set_up, sign_up,
}

with scenarios

test "logging out ends just that token, and a wrong password gets none" {
  with_server(() => {
    Cast { ann, study, .. } = set_up(readme_design(), readme_observed())
    second = log_in("ann")
    expect second.get("{study}/submissions").status() == 200
    _ = second.post("/logout", "")
    expect second.get("{study}/submissions").status() == 401
    expect ann.get("{study}/submissions").status() == 200
    expect anonymous().post("/login", `{"name":"ann","password":"not her password"}`).status()
      == 401
  })
}

test "only the coordinator invites centers, and can't be one" {
  with_server(() => {
    (cora, ann) = (sign_up("cora"), sign_up("ann"))
    study = create_study(cora)
    expect invite(ann, study, "ann").status() == 403
    expect invite(cora, study, "nobody").text_at("error") == "no_such_member"
    expect invite(cora, study, "cora").text_at("error") == "coordinator_as_center"
    for name in ["ann", "ANN"] {
      expect invite(cora, study, name).json_at("centers") == `["ann"]`
    }
  })
}

test "an email address is invited like any other name" {
  with_server(() => {
    cora = sign_up("cora@example.org")
    study = create_study(cora)
    for name in ["ann@example.org", "a@b"] {
      center = sign_up(name)
      expect invite(cora, study, name).status() == 200
      expect seal(center, study, "A1", wobbler(1, 2)).text_at("center") == name
    }

    again = invite(cora, study, "ANN@example.org")
    expect again.status() == 200 and again.json_at("centers") == `["ann@example.org","a@b"]`
    expect_refusal(invite(cora, study, "nobody@example.org"), "no_such_member")
    expect_refusal(invite(cora, study, "cora@example.org"), "coordinator_as_center")
  })
}

test "whoever can sign up under a name can be invited by it" (seed: u64) {
  with_server(() => {
    cora = sign_up("cora")
    study = create_study(cora)
    pieces = [
      "ann",
      "B",
      "7",
      "@",
      "@example.org",
      ".",
      "+",
      "/",
      " ",
      "%40",
      `"`,
      "é",
      "İ",
      "気象庁",
    ]
    var rng = random.new(seed), joined = List<Text>()
    for _ in 0..20 {
      name = List.filled_by(1 + rng.below(8), _ => pieces[rng.below(pieces.size)]).join("")
      if anonymous().post("/join", credentials(name)).status() != 200 { continue }
      joined.push(name)
      expect invite(cora, study, name).status() == 200
      expect log_in(name).get("{study}/submissions").status() == 200
    }

    expect json.decode<List<Text>>(anonymous().get(study.path).json_at("centers")) == joined
  })
}

test "a study has at most 100 centers" {
  set_time_limit(120s)
  with_server(() => {
    Cast { cora, study, .. } = set_up(observed: [steady(3)])
    for number in 3..=101 {
      wait(10m)  // Sign-ups from one address are rate limited.
      _ = sign_up("center{number}")
      expect invite(cora, study, "center{number}").status() == if number <= 100 { 200 } else { 409 }
    }
  })
}
