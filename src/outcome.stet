// What closing works out about each submission.
part proofs/outcome

import ./changes
import ./design { Amount, Design }
import ./families { Model, Pair }
import ./model_errors
import ./series { Projection, Series }
import ./weights { Rating, Weighing }

// A mean change for each region and then each window.
pub type Changes = List<List<Amount?>>

// All that's needed of one submission, so that closing can read them one at a time.
pub data Measured { submission: Text, model: Model, changes: Changes }

pub data Assessed { submission: Text, rating: Rating, changes: Changes }

// The submissions, in the order that they were sealed.
pub type Outcome = List<Assessed>

// The pairs name their submissions by position in the outcome.
pub data Findings { outcome: Outcome, pairs: List<Pair> }

pub fn measure(
  design: Design,
  observed: Series,
  submission: Str,
  projection: Projection,
) -> Measured {
  claim result.is_of(design, observed, submission, projection)

  errors = Frozen.of(model_errors.of(design, projection.test, observed))
  Measured {
    submission,
    model: Model { errors, biases: model_errors.biases(design, projection.test, observed, errors) },
    changes: changes.of(design, projection.test, projection.future),
  }
}

// The errors and biases come from the test series alone. Only the changes depend on the future.
pub spec fn Measured.is_of(
  self,
  design: Design,
  observed: Series,
  submission: Str,
  projection: Projection,
) -> Bool {
  @submission == submission
    and model_errors.of(design, projection.test, observed) returns _
    and @model.errors.value == model_errors.of(design, projection.test, observed)
    and model_errors.biases(design, projection.test, observed, @model.errors) returns _
    and @model.biases == model_errors.biases(design, projection.test, observed, @model.errors)
    and changes.of(design, projection.test, projection.future) returns _
    and @changes == changes.of(design, projection.test, projection.future)
}

pub fn assess(design: Design, measured: [Measured]) -> Findings {
  // The weights and pairs depend on nothing but the errors and biases.
  spec weighed = weights.rate(design, measured.map(each => each.model))
  claim result.outcome.size == measured.size and result.pairs == weighed.pairs
  claim every at in 0..measured.size {
    result.outcome[at].submission == measured[at].submission
      and result.outcome[at].changes == measured[at].changes
      and result.outcome[at].rating == weighed.ratings[at]
  }

  claim weights.pairs_each_two_originals(result.outcome.map(model => model.rating), result.pairs)
  claim weights.families_are_chains(result.outcome.map(model => model.rating), result.pairs)

  Weighing { ratings, pairs } = weights.rate(design, measured.map(each => each.model))
  outcome = List.filled_by(measured.size, at => Assessed {
    submission: measured[at].submission,
    rating: ratings[at],
    changes: measured[at].changes,
  })

  Findings { outcome, pairs }
}
