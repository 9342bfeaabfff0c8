// Who may do what. Handlers don't test the caller themselves.
//
// Anyone may see a study's design and centers. Only its coordinator may manage it.
import error
import server/saved_state { Tx }
import ./state { State, Study }

pub fn study(state: State, id: Str) -> Study { error.found(state.studies.get(id)) }

// Returns a study that this change's caller coordinates.
pub fn study_to_manage(state: State, tx: Tx, id: Str) -> Study {
  found = study(state, id)
  if found.coordinator.id != tx.user_id {
    fail error.forbidden("Only the study's coordinator may do that.", code: "not_coordinator")
  }

  found
}
