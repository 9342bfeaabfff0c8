// Who may do what. Handlers don't test the caller themselves.
//
// Anyone may see a study's design and centers. Only its coordinator may manage it. A series can be
// read only by whoever sent it, and by the weighing once the study has closed.
import error
import server/http { SignedIn }
import server/private_rows { Private }
import server/saved_state { Tx }
import server/store
import ./repeats { SealedTest }
import ./series { Projection, Series }
import ./state { Party, Receipt, State, Study }

pub fn study(state: State, id: Str) -> Study { error.found(state.studies.get(id)) }

// Returns a study that this change's caller coordinates.
pub fn study_to_manage(state: State, tx: Tx, id: Str) -> Study {
  found = study(state, id)
  if found.coordinator.id != tx.user_id {
    fail error.forbidden("Only the study's coordinator may do that.", code: "not_coordinator")
  }

  found
}

// Returns this change's caller as one of the study's centers.
pub fn center(of: Study, tx: Tx) -> Party {
  invited = of.centers.first_where(party => party.id == tx.user_id) else fail not_invited()
  invited
}

fn not_invited() -> error.Error {
  error.forbidden("You haven't been invited to this study.", code: "not_invited")
}

// The coordinator sees every receipt, to know when to close. A center sees only its own.
pub fn receipts(state: State, caller: SignedIn<Text>, id: Str) -> List<(Text, Receipt)> {
  found = study(state, id)
  is_coordinator = found.coordinator.id == caller.id
  if not is_coordinator and not found.has_center(caller.id) { fail not_invited() }
  state.receipts.all().under(id).to_list().filter_map((((_, submission), receipt)) => {
    if is_coordinator or receipt.center.id == caller.id { (submission, receipt) } else { none }
  })
}

// The caller's test series in a study, in the order of sealing. Repeats are looked for in just
// these, even after closing, since a match with someone else's would tell the caller about that
// series.
pub fn own_tests(state: State, caller: SignedIn<Text>, id: Str) -> List<SealedTest> {
  claim if succeeds {
    sealed_by(state.receipts, caller.id, id) returns _
      and result.map(sealed => sealed.submission) == sealed_by(state.receipts, caller.id, id)
      and every sealed in result {
        has_sealed(state, caller.id, id, sealed.submission, sealed.test)
          and state.projections.row((id, sealed.submission))?.owner == some(caller.id)
      }
  }

  sealed_by(state.receipts, caller.id, id).map(submission => {
    stored = state.projections.get((id, submission)) else panic("a receipt has a projection")
    projection = read_own(caller, stored) catch _ { panic("its center owns a projection") }
    SealedTest { submission, test: projection.test }
  })
}

// Returns the ids of a member's submissions. They sort in the order of sealing.
fn sealed_by(receipts: store.Table<(Text, Text), Receipt>, member_id: Str, id: Str) -> List<Text> {
  claim every submission in result { receipts.row((id, submission))?.center.id == some(member_id) }
  claim every submission: Text {
    if receipts.row((id, submission))?.center.id == some(member_id) { result.has(submission) }
  }

  claim every b in 0..result.size {
    every a in 0..b { result[a] < result[b] }
  }

  rows = receipts.all().under(id).to_list()

  // The rows are just this study's receipts, which gives the first two claims.
  prove every (key, _) in rows { key.0 == id }
  prove every submission: Text {
    if receipts.row((id, submission)) is some(receipt) {
      any row in rows { row.0.1 == submission and row.1 == receipt }
    }
  }

  // They're in the order of their keys, and so of their submissions' ids, which gives the third.
  prove every b in 0..rows.size {
    every a in 0..b { rows[a].0 < rows[b].0 }
  }

  prove every b in 0..rows.size {
    every a in 0..b { rows[a].0.1 < rows[b].0.1 }
  }

  rows.filter(((_, receipt)) => receipt.center.id == member_id).map(((key, _)) => key.1)
}

// The member sealed this submission with this test series, and hasn't withdrawn it.
pub spec fn has_sealed(
  state: State,
  member_id: Str,
  id: Str,
  submission: Str,
  test: Series,
) -> Bool {
  state.receipts.row((id, submission)) is some(receipt)
    and receipt.center.id == member_id
    and contents(state.projections.row((id, submission))) is some(projection)
    and projection.test == test
}

pub fn check_sealed_by_caller(state: State, tx: Tx, id: Str, submission: Str) {
  if error.found(state.receipts.get((id, submission))).center.id != tx.user_id {
    fail error.not_found()
  }
}

// Someone else's row gets 404, as if it didn't exist.
pub fn read_own<T: Copy + Owned>(caller: SignedIn<Text>, stored: Private<T>) -> T {
  claim succeeds == (stored.owner == caller.id)

  row = stored.read(private_rows.read_as(caller.id)) else fail error.not_found()
  row
}

pub fn unseal_observations(state: State, id: Str) -> Series {
  claim state.is_closed(id) and contents(state.observations.row(id)) == some(result)

  if not state.is_closed(id) { panic("only a closed study is weighed") }
  stored = state.observations.get(id) else panic("a closed study has observations")
  observed = stored.read(private_rows.read_as(stored.owner)) else panic("that's its owner")
  observed
}

pub fn unseal_projection(state: State, id: Str, submission: Str) -> Projection {
  claim state.is_closed(id) and contents(state.projections.row((id, submission))) == some(result)

  if not state.is_closed(id) { panic("only a closed study is weighed") }
  stored = state.projections.get((id, submission)) else panic("a receipt has a projection")
  projection = stored.read(private_rows.read_as(stored.owner)) else panic("that's its owner")
  projection
}

// For claims, which may look inside any row. main.stet keeps code from calling it.
pub fn contents<T: Copy + Owned>(stored: Private<T>?) -> T? {
  row = try stored
  try row.read(private_rows.read_as(row.owner))
}
