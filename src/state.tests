// These tests break each rule in `State.rules` on purpose. The routes never do, so nothing else
// would notice if a rule were weakened or removed.
import ./design { Amount }
import ./families { Likeness }
import ./outcome { Assessed }
import ./samples { small_design }
import ./weights { Rating }

fn party(name: Str) -> Party { Party { id: name, name } }

// Cora coordinates the study "s".
fn open_study() -> State {
  var state = State {}
  state.studies.insert("s", Study { coordinator: party("cora"), design: small_design() })
  state
}

fn is_allowed(before: State, user_id: Str, make_edit: fn(edit State)) -> Bool {
  var after = copy before, tx = saved_state.fake_tx(user_id, Moment.epoch())
  make_edit(edit after)
  saved_state.run_rules(before, after, edit tx)
  tx.broken_rule is none
}

fn State.edit_study(edit self, change: fn(edit Study)) { expect @studies.update("s", change) }

fn State.invite(edit self, name: Str) { @edit_study(study => study.centers.push(party(name))) }

test "a study keeps the coordinator and design that it began with" {
  study = Study { coordinator: party("ann"), design: small_design() }
  expect is_allowed(open_study(), "ann", state => state.studies.insert("t", study))
  expect not is_allowed(open_study(), "bo", state => state.studies.insert("t", study))
  expect not is_allowed(open_study(), "ann", state => state.studies.put("s", study))
  expect not is_allowed(open_study(), "cora", state => state.studies.remove("s"))
  expect not is_allowed(open_study(), "cora", state => {
    state.edit_study(own => own.design.half_skill_error = 2)
  })
}

test "only its coordinator changes a study, and can't be one of its centers" {
  expect is_allowed(open_study(), "cora", state => state.invite("bo"))
  expect not is_allowed(open_study(), "bo", state => state.invite("bo"))
  expect not is_allowed(open_study(), "cora", state => state.invite("cora"))
}

fn State.hold(edit self, study: Str, owner: Str) {
  @observations.put(study, Private(owner, Series()))
}

test "only a study's coordinator holds its observations" {
  expect is_allowed(open_study(), "cora", state => state.hold("s", "cora"))
  expect not is_allowed(open_study(), "bo", state => state.hold("s", each("bo", "cora")))
  expect not is_allowed(open_study(), "cora", state => state.hold("s", "bo"))
  expect not is_allowed(open_study(), "cora", state => state.hold("unknown", "cora"))
}

fn State.seal(edit self, submission: Str, center: Str) {
  receipt = Receipt { center: party(center), model: "m", sealed_at: Moment.epoch() }
  @receipts.put(("s", submission), receipt)
  @projections.put(("s", submission), Private(center, Projection { test: [], future: [] }))
}

fn State.withdraw(edit self, submission: Str) {
  @receipts.remove(("s", submission))
  @projections.remove(("s", submission))
}

// Ann and Bo are centers, and Ann has sealed "1".
fn study_with_submission() -> State {
  var state = open_study()
  for center in ["ann", "bo"] { state.invite(center) }
  state.seal("1", "ann")
  state
}

test "a center seals and withdraws only its own submissions" {
  before = study_with_submission()
  expect is_allowed(before, "bo", state => state.seal("2", "bo"))
  expect not is_allowed(before, "bo", state => state.seal("2", "ann"))
  expect not is_allowed(before, "cora", state => state.seal("2", "cora"))
  expect is_allowed(before, "ann", state => state.withdraw("1"))
  expect not is_allowed(before, each("bo", "cora"), state => state.withdraw("1"))
}

test "a projection comes and goes with its receipt, and is never edited" {
  before = study_with_submission()
  edited = Private("ann", Projection { test: [[1]], future: [] })
  expect not is_allowed(
    before,
    "ann",
    state => state.projections.put(("s", each("1", "2")), edited),
  )
  expect not is_allowed(before, "ann", state => state.projections.remove(("s", "1")))
  expect not is_allowed(before, "ann", state => state.receipts.remove(("s", "1")))
}

fn closed_study() -> State {
  var state = study_with_submission()
  state.edit_study(study => study.closed_at = Moment.epoch())
  state
}

test "a closed study's inputs never change" {
  before = closed_study()
  expect not is_allowed(before, "bo", state => state.seal("2", "bo"))
  expect not is_allowed(before, "ann", state => state.withdraw("1"))
  expect not is_allowed(before, "cora", state => state.hold("s", "cora"))
  expect not is_allowed(before, "cora", state => state.edit_study(study => study.closed_at = none))
}

fn State.publish(edit self, submissions: [Text], error: Amount = 1) {
  rating = Rating { error, months_compared: 36, family: 1, weight: 1 }
  outcome = submissions.map(submission => Assessed { submission, rating, changes: [] })
  @outcomes.put("s", Published { outcome, rule: :best_present })
  if not @pairs.has("s") { @pairs.insert("s", []) }
}

test "an outcome is saved once, and has just its closed study's submissions" {
  expect is_allowed(closed_study(), "", state => state.publish(["1"]))
  expect not is_allowed(study_with_submission(), "", state => state.publish(["1"]))
  expect not is_allowed(closed_study(), "", state => state.publish([]))
  expect not is_allowed(closed_study(), "", state => state.publish(["1", "2"]))

  var published = closed_study()
  published.publish(["1"])
  expect not is_allowed(published, "", state => state.publish(["1"], error: 2))
  expect not is_allowed(published, "", state => state.outcomes.remove("s"))
}

test "a study's pairs are saved with its outcome, and never change" {
  expect not is_allowed(closed_study(), "", state => state.pairs.put("s", []))
  expect not is_allowed(closed_study(), "", state => {
    state.publish(["1"])
    state.pairs.remove("s")
  })

  var published = closed_study()
  published.publish(["1"])
  likeness = Likeness { error_correlation: 1, bias_correlation: none, related: true }
  expect not is_allowed(published, "", state => state.pairs.put("s", [
    Pair { a: 0, b: 1, likeness },
  ]))
  expect not is_allowed(published, "", state => state.pairs.remove("s"))

  // An earlier version published it.
  published.pairs.remove("s")
  expect not is_allowed(published, "", state => state.pairs.put("s", []))
}
