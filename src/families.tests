import ./design { Climate, Correlation }
import ./samples { errors_of, small_design }

fn with_threshold(family_correlation: Correlation) -> Design {
  Design { ..small_design(), family_correlation }
}

fn families_of(models: [Model], design: Design) -> List<Int> {
  group(models.size, compare_all(models, design))
}

// Errors that are 0 through the baseline, and then these, and then missing.
fn after_baseline(values: [Int?]) -> Model {
  errors_of(List.filled(24, some(0)) + values + List.filled(12 - values.size, none))
}

test "errors that move together make a family, whatever their size" {
  (wave, larger) = (errors_of([1, -1, 1, -1]), errors_of([30, -31, 29, -30]))
  (opposite, unrelated) = (errors_of([-1, 1, -1, 1]), errors_of([1, 1, -1, -1]))
  expect families_of([unrelated, wave, opposite, larger], with_threshold(0.9)) == [1, 2, 3, 2]
  expect families_of([], with_threshold(0.9)).is_empty()
}

test "a chain of near copies is one family, in any order" {
  // Each end correlates 0.707 with the middle, and not at all with the other.
  (left, right) = (errors_of([1, -1, 1, -1]), errors_of([1, 1, -1, -1]))
  middle = errors_of([2, 0, 0, -2])
  expect families_of([left, right, middle], with_threshold(0.707)) == [1, 1, 1]
  expect families_of([middle, left, right], with_threshold(0.707)) == [1, 1, 1]
  expect families_of([left, right, middle], with_threshold(0.708)) == [1, 2, 3]
}

test "a gap doesn't hide a near copy" {
  // If the gap were read as zero, these would correlate 0.
  (whole, with_gap) = (after_baseline([1, -1, 2, -2, 90]), after_baseline([1, -1, 2, -2, none]))
  expect families_of([whole, with_gap], with_threshold(1)) == [1, 1]
}

test "perfect models are related only to each other" {
  (perfect, with_gap) = (after_baseline([0, 0, 0, 0]), after_baseline([0, none, 0, 0]))
  expect families_of([perfect, after_baseline([1, -1, 1, -1]), with_gap], with_threshold(0.001))
    == [1, 2, 1]
}

test "the largest errors don't overflow" {
  extreme = errors_of(List.filled_by(200_000, at => some(4_000_000 * (1 - 2 * (at % 2)))))
  expect families_of([extreme, extreme], with_threshold(1)) == [1, 1]
}

test "each two models are compared once, even if a chain already links them" {
  (left, right) = (errors_of([1, -1, 1, -1]), errors_of([-1, -1, 1, 1]))
  pairs = compare_all([errors_of([0, -2, 2, 0]), left, right, left], with_threshold(0.7))
  expect pairs.map(pair => (pair.a, pair.b)) == [(0, 1), (0, 2), (0, 3), (1, 2), (1, 3), (2, 3)]
  expect pairs.filter_map(pair => pair.likeness.error_correlation) == [0.707, 0.707, 0.707, 0, 1, 0]
  expect pairs.map(pair => pair.likeness.related) == [true, true, true, false, true, false]
}

test "errors that never vary show no correlation, even where that relates them" {
  (flat, wave) = (errors_of([2, 2, 2, 2]), errors_of([1, -1, 1, -1]))
  pairs = compare_all([flat, wave, errors_of([0, 0, 0, 0])], with_threshold(0.001))
  expect pairs.all(pair => pair.likeness.error_correlation is none)
  expect pairs.map(pair => pair.likeness.related) == [false, true, false]
}

// Compares two models that have these biases, and unrelated errors.
fn by_biases(left: [Int?], right: [Int?], bias_correlation: Correlation) -> (Coefficient?, Bool) {
  design = Design { ..small_design(), climate: Climate { block_years: 1, bias_correlation } }
  found = compare(errors_of([1, -1, 1, -1], left), errors_of([1, 1, -1, -1], right), design)
  (found.bias_correlation, found.related)
}

test "biases relate two models from just the threshold, over those that both have" {
  (left, right): (List<Int?>, List<Int?>) = ([1, 2, 3, none, 90], [1, 3, 2, 90, none])
  expect by_biases(left, right, 0.5) == (some(0.5), true)
  expect by_biases(left, right, 0.501) == (some(0.5), false)
  expect by_biases([1, 2, 4], [10, 30, 70], 1) == (some(1), true)
}

test "biases that never vary where both have one have no correlation, and relate nothing" {
  expect by_biases([5, 5, 5], [1, 2, 3], 0.001) == (none, false)
  expect by_biases([5, 5, 5], [5, 5, 5], 0.001) == (none, false)
  expect by_biases([5, 5, 9], [1, 2, none], 0.001) == (none, false)
}
