// Proofs that a design's climate changes no model's monthly errors.
part of model_errors

pub proof fn errors_ignore_climate(design: Design, other: Design, test: Series, observed: Series) {
  require design.is_without_climate(other)
  require series.fits(design, design.test_period, test)
    and series.fits(design, design.test_period, observed)
  claim if of(design, test, observed) returns one and of(other, test, observed) returns two {
    one == two
  }
}

pub proof fn gaps_ignore_climate(design: Design, other: Design, left: [Amount?], right: [Amount?]) {
  require design.is_without_climate(other)
  require left.size == right.size == design.regions.size * design.test_period.months()
  claim if with_gaps_of(design, left, right) returns one
      and with_gaps_of(other, left, right) returns two {
    one == two
  }
}
