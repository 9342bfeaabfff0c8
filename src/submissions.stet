// The routes for sealing a model's projection, reading it back and withdrawing it.
part proofs/submissions

import error
import json { Json }
import server/http { Created, Reply, Request, Response, SignedIn }
import server/private_rows { Private }
import server/saved_state { Tx }
import server/verbs { Verbs }
import ./access
import ./design { Design, Label }
import ./intake
import ./outcome { Measured }
import ./repeats { SealedTest }
import ./series { Projection, Sent, Series }
import ./state { database, max_submissions_per_center, max_submissions_per_study, Receipt, State }

pub fn add_routes(edit router: http.Router<Text>) {
  router.with(intake.large_body, group => group.write("POST /studies/:id/submissions", seal))
  router.read("GET /studies/:id/submissions", list)
  router.read("GET /studies/:id/submissions/:submission", show)
  router.write("DELETE /studies/:id/submissions/:submission", withdraw)
}

pub data Submission is Json { model: Label, test: Sent, future: Sent }
pub data ReceiptView { id: Text, center: Text, model: Text, sealed_at: Moment, repeats: Text? }
pub ReceiptView is Json { writes_null = true }
pub data ReceiptList is Json { submissions: List<ReceiptView> }

fn view(id: Str, receipt: Receipt, own: [SealedTest]) -> ReceiptView {
  ReceiptView {
    id,
    center: receipt.center.name,
    model: receipt.model,
    sealed_at: receipt.sealed_at,
    repeats: repeats.original_of(id, own),
  }
}

// A copy is accepted like any other, since refusing it would tell the sender what's been sealed.
fn seal(caller: SignedIn<Text>, request: Request, id: Str, sent: Submission) -> Response {
  database.write(request, caller, (state, tx) => {
    (receipt, projection) = accept(state, tx, id, sent)
    submission = tx.new_id()
    state.receipts.insert((id, submission), receipt)
    state.projections.insert((id, submission), Private(tx.user_id, projection))
    Created(new_receipt(state, caller, id, submission, receipt)).respond()
  })
}

// The reply to sealing, once the submission is in `state`.
pub fn new_receipt(
  state: State,
  caller: SignedIn<Text>,
  id: Str,
  submission: Str,
  receipt: Receipt,
) -> ReceiptView {
  claim if succeeds {
    result.id == submission and result.warns_rightly(state, caller.id, id)
  }

  view(submission, receipt, access.own_tests(state, caller, id))
}

// Returns what to store for a submission, or fails with the reason that it's refused.
pub fn accept(state: State, tx: Tx, id: Str, sent: Submission) -> (Receipt, Projection) {
  claim if succeeds {
    state.studies.row(id) is some(study)
      and series.holds(study.design, result.1.test, sent.test)
      and series.holds(study.design, result.1.future, sent.future)
  }

  study = access.study(state, id)
  receipt = Receipt { center: access.center(study, tx), model: sent.model, sealed_at: tx.now }
  study.check_open()
  check_room(state.receipts.all().under(id).values(), receipt)
  (receipt, intake.projection(study.design, sent.test, sent.future))
}

fn check_room(sealed: [Receipt], new: Receipt) {
  own = sealed.filter(receipt => receipt.center.id == new.center.id)
  if own.any(receipt => receipt.model == new.model) {
    fail error.conflict("You've sealed that model. Withdraw it first.", code: "already_sealed")
  }

  if own.size >= max_submissions_per_center {
    fail error.conflict("You have too many submissions in this study.", code: "center_full")
  }

  if sealed.size >= max_submissions_per_study {
    fail error.conflict("The study has too many submissions.", code: "study_full")
  }
}

fn list(caller: SignedIn<Text>, request: Request, id: Str) -> ReceiptList {
  database.read(request, state => receipt_list(state, caller, id))
}

pub fn receipt_list(state: State, caller: SignedIn<Text>, id: Str) -> ReceiptList {
  claim if succeeds {
    every shown in result.submissions { shown.warns_rightly(state, caller.id, id) }
  }

  receipts = access.receipts(state, caller, id)
  own = access.own_tests(state, caller, id)
  ReceiptList {
    submissions: receipts.map(((submission, receipt)) => view(submission, receipt, own)),
  }
}

// The receipt names the reader's earliest submission with its test series, unless that's itself.
spec fn ReceiptView.warns_rightly(self, state: State, reader: Str, id: Str) -> Bool {
  (if @repeats is some(named) { is_repeat(state, reader, id, named, @id) })
    and every earlier: Text {
      if is_repeat(state, reader, id, earlier, @id) { @repeats is some(named) and named <= earlier }
    }
}

// The member sealed both with one test series, in this order, and has withdrawn neither.
spec fn is_repeat(state: State, member_id: Str, id: Str, earlier: Str, later: Str) -> Bool {
  earlier < later
    and access.contents(state.projections.row((id, later))) is some(sealed)
    and access.has_sealed(state, member_id, id, later, sealed.test)
    and access.has_sealed(state, member_id, id, earlier, sealed.test)
}

fn show(caller: SignedIn<Text>, request: Request, id: Str, submission: Str) -> Submission {
  database.read(request, state => read_back(state, caller, id, submission))
}

pub fn read_back(state: State, caller: SignedIn<Text>, id: Str, submission: Str) -> Submission {
  projection = access.read_own(caller, error.found(state.projections.get((id, submission))))
  receipt = state.receipts.get((id, submission)) else panic("a projection has a receipt")
  design = access.study(state, id).design
  Submission {
    model: receipt.model,
    test: series.as_sent(design, projection.test),
    future: series.as_sent(design, projection.future),
  }
}

fn withdraw(caller: SignedIn<Text>, request: Request, id: Str, submission: Str) -> Response {
  database.write(request, caller, (state, tx) => {
    access.check_sealed_by_caller(state, tx, id, submission)
    access.study(state, id).check_open()
    state.receipts.remove((id, submission))
    state.projections.remove((id, submission))
    http.empty(204)
  })
}
