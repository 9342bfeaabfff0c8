// Proves that a receipt's warning is borne out at closing.
part of submissions

// `measured` is what closing makes of the study's stored submissions, in the order of their ids.
spec fn is_whole_study(state: State, id: Str, sealed: [Projection], measured: [Measured]) -> Bool {
  measured.size == sealed.size
    and (every at, model in measured {
      access.contents(state.projections.row((id, model.submission))) == some(sealed[at])
    })
    and (every b in 0..measured.size {
      every a in 0..b { measured[a].submission < measured[b].submission }
    })
    and every submission: Text {
      if state.receipts.row((id, submission)) is not none {
        any model in measured { model.submission == submission }
      }
    }
}

// A submission whose receipt names another gets no weight, whatever the observations.
pub proof fn a_repeat_has_no_weight(
  state: State,
  reader: Str,
  id: Str,
  shown: ReceiptView,
  design: Design,
  observed: Series,
  sealed: [Projection],
  measured: [Measured],
) {
  require shown.warns_rightly(state, reader, id) and shown.repeats is not none
  require is_whole_study(state, id, sealed, measured)
  require outcome.are_measured(design, observed, sealed, measured)

  claim if outcome.assess(design, measured) returns findings {
    every model in findings.outcome {
      if model.submission == shown.id { model.rating.weight == 0 }
    }
  }

  if measured.find_where(model => some(model.submission) == shown.repeats) is some(original)
      and measured.find_where(model => model.submission == shown.id) is some(repeat) {
    outcome.a_copy_gains_nothing(design, observed, sealed, measured, original, repeat)
  }
}
