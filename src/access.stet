// Who may do what. Handlers don't test the caller themselves.
//
// Anyone may see a study's design and centers. Only its coordinator may manage it. A series can be
// read only by whoever sent it.
import error
import server/http { SignedIn }
import server/private_rows { Private }
import server/saved_state { Tx }
import ./state { State, Study }

pub fn study(state: State, id: Str) -> Study { error.found(state.studies.get(id)) }

// Returns a study that this change's caller coordinates.
pub fn study_to_manage(state: State, tx: Tx, id: Str) -> Study {
  found = study(state, id)
  if found.coordinator.id != tx.user_id {
    fail error.forbidden("Only the study's coordinator may do that.", code: "not_coordinator")
  }

  found
}

// Someone else's row gets 404, as if it didn't exist.
pub fn read_own<T: Copy + Owned>(caller: SignedIn<Text>, stored: Private<T>) -> T {
  claim succeeds == (stored.owner == caller.id)

  row = stored.read(private_rows.read_as(caller.id)) else fail error.not_found()
  row
}
