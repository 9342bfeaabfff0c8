// Proves that the values in someone else's series make no difference to what a member is told.
// Nothing calls this code.
import error
import server/http { SignedIn }
import server/private_rows { Private }
import server/saved_state { Tx }
import ./observations
import ./series { Projection, Series }
import ./state { Receipt, State }
import ./submissions { Submission }
import ./results

// Other values for one stored series.
pub type Swap =
  | observed(study: Text, other: Series)
  | sealed(study: Text, submission: Text, other: Projection)

// Leaves the member's own series as they are.
fn swap_hidden(edit state: State, member_id: Str, swap: Swap) {
  match swap {
    :observed(study, other) => if state.observations.get(study) is some(row)
        and row.owner != member_id {
      state.observations.put(study, Private(row.owner, other))
    }
    :sealed(study, submission, other) => if state.projections.get((study, submission)) is some(row)
        and row.owner != member_id {
      state.projections.put((study, submission), Private(row.owner, other))
    }
  }
}

type Answer<T> = replied(T) | refused(error.Error)

fn answer<T>(reply: fn() -> T fails error.Error) -> Answer<T> {
  :replied(reply() catch refusal { return :refused(refusal) })
}

pub fn observations_tell_nothing(
  edit state: State,
  swap: Swap,
  caller: SignedIn<Text>,
  id: Str,
) -> ProofOnly<Bool> fails nothing {
  claim result

  before = answer(() => observations.read_back(state, caller, id))
  swap_hidden(edit state, caller.id, swap)
  after = answer(() => observations.read_back(state, caller, id))
  proof_only(identical(before, after))
}

pub fn a_submission_tells_nothing(
  edit state: State,
  swap: Swap,
  caller: SignedIn<Text>,
  id: Str,
  submission: Str,
) -> ProofOnly<Bool> fails nothing {
  claim result

  before = answer(() => submissions.read_back(state, caller, id, submission))
  swap_hidden(edit state, caller.id, swap)
  after = answer(() => submissions.read_back(state, caller, id, submission))
  proof_only(identical(before, after))
}

pub fn receipts_tell_nothing(
  edit state: State,
  swap: Swap,
  caller: SignedIn<Text>,
  id: Str,
) -> ProofOnly<Bool> fails nothing {
  claim result

  before = answer(() => submissions.receipt_list(state, caller, id))
  swap_hidden(edit state, caller.id, swap)
  after = answer(() => submissions.receipt_list(state, caller, id))
  proof_only(identical(before, after))
}

pub fn sealing_tells_nothing(
  edit state: State,
  swap: Swap,
  tx: Tx,
  id: Str,
  sent: Submission,
) -> ProofOnly<Bool> fails nothing {
  claim result

  before = answer(() => submissions.accept(state, tx, id, sent))
  swap_hidden(edit state, tx.user_id, swap)
  after = answer(() => submissions.accept(state, tx, id, sent))
  proof_only(identical(before, after))
}

pub fn a_new_receipt_tells_nothing(
  edit state: State,
  swap: Swap,
  caller: SignedIn<Text>,
  id: Str,
  submission: Str,
  receipt: Receipt,
) -> ProofOnly<Bool> fails nothing {
  claim result

  before = answer(() => submissions.new_receipt(state, caller, id, submission, receipt))
  swap_hidden(edit state, caller.id, swap)
  after = answer(() => submissions.new_receipt(state, caller, id, submission, receipt))
  proof_only(identical(before, after))
}

// Results come from the saved outcome, which only a closed study has, and never from the series.
pub fn results_tell_no_more(
  edit state: State,
  swap: Swap,
  caller: SignedIn<Text>,
  id: Str,
) -> ProofOnly<Bool> fails nothing {
  claim result

  before = answer(() => results.of_study(state, id))
  swap_hidden(edit state, caller.id, swap)
  after = answer(() => results.of_study(state, id))
  proof_only(identical(before, after))
}

pub fn shifts_tell_no_more(
  edit state: State,
  swap: Swap,
  caller: SignedIn<Text>,
  id: Str,
  family: Int,
) -> ProofOnly<Bool> fails nothing {
  claim result

  before = answer(() => results.without_family(state, id, family))
  swap_hidden(edit state, caller.id, swap)
  after = answer(() => results.without_family(state, id, family))
  proof_only(identical(before, after))
}

pub fn pairs_tell_no_more(
  edit state: State,
  swap: Swap,
  caller: SignedIn<Text>,
  id: Str,
) -> ProofOnly<Bool> fails nothing {
  claim result

  before = answer(() => results.pair_list(state, id))
  swap_hidden(edit state, caller.id, swap)
  after = answer(() => results.pair_list(state, id))
  proof_only(identical(before, after))
}
