// Proofs that compare two studies, given the series that were sealed in each.
part of outcome

// `measured` is what closing makes of these submissions. closing.stet proves that it is.
pub spec fn are_measured(
  design: Design,
  observed: Series,
  sealed: [Projection],
  measured: [Measured],
) -> Bool {
  measured.size == sealed.size
    and every at, model in measured { model.is_of(design, observed, model.submission, sealed[at]) }
}

// Two studies with the same test series have the same ratings and pairs, whatever their futures,
// and whoever sealed them.
pub proof fn only_the_test_period_counts(
  design: Design,
  observed: Series,
  sealed: [Projection],
  measured: [Measured],
  other_sealed: [Projection],
  other_measured: [Measured],
) {
  require are_measured(design, observed, sealed, measured)
  require are_measured(design, observed, other_sealed, other_measured)
  require sealed.map(model => model.test) == other_sealed.map(model => model.test)

  claim if assess(design, measured) returns one and assess(design, other_measured) returns other {
    one.outcome.map(model => model.rating) == other.outcome.map(model => model.rating)
      and one.pairs == other.pairs
  }

  prove measured.map(each => each.model) == other_measured.map(each => each.model)
}

// A submission with an earlier one's test series gets no weight, and the others keep theirs,
// whatever is sealed before or after it.
pub proof fn a_copy_gains_nothing(
  design: Design,
  observed: Series,
  sealed: [Projection],
  measured: [Measured],
  original: Size,
  repeat: Size,
) {
  require are_measured(design, observed, sealed, measured)
  require original < repeat < sealed.size and sealed[repeat].test == sealed[original].test

  claim if assess(design, measured) returns with_copy {
    with_copy.outcome[repeat].rating.weight == 0
  }

  claim if assess(design, measured) returns with_copy
      and assess(design, measured.without(repeat)) returns without {
    with_copy.outcome.without(repeat).map(model => model.rating.weight)
      == without.outcome.map(model => model.rating.weight)
  }

  all = measured.map(each => each.model)
  rest = measured.without(repeat).map(each => each.model)
  prove all == rest[..repeat] + [all[repeat]] + rest[repeat..]
  weights.a_copy_gains_nothing(design, rest, all, original, repeat)
}

// Two submissions that are one family in a study with no climate still are if it's given one.
pub proof fn a_climate_parts_nobody(
  design: Design,
  with_climate: Design,
  observed: Series,
  sealed: [Projection],
  measured: [Measured],
  other_measured: [Measured],
) {
  require design.is_without_climate(with_climate)
  require series.fits(design, design.test_period, observed)
  require every model in sealed { series.fits(design, design.test_period, model.test) }
  require are_measured(design, observed, sealed, measured)
  require are_measured(with_climate, observed, sealed, other_measured)

  claim if assess(design, measured) returns before
      and assess(with_climate, other_measured) returns after {
    every a in 0..sealed.size {
      every b in 0..sealed.size {
        if before.outcome[a].rating.family == before.outcome[b].rating.family {
          after.outcome[a].rating.family == after.outcome[b].rating.family
        }
      }
    }
  }

  prove every at, model in sealed {
    measured[at].model.errors == other_measured[at].model.errors
  } by {
    model_errors.errors_ignore_climate(design, with_climate, model.test, observed)
  }

  weights.a_climate_parts_nobody(
    design,
    with_climate,
    measured.map(each => each.model),
    other_measured.map(each => each.model),
  )
}
