// Proofs that neither a copy nor a family of near copies gains any weight.
part of weights

// A copy gets no weight and changes nobody else's weight or family, whatever is sealed before or
// after it.
pub proof fn a_copy_gains_nothing(
  design: Design,
  without: [Frozen<Months>],
  with_copy: [Frozen<Months>],
  original: Size,
  at: Size,
) {
  require original < at <= without.size
  require with_copy == without[..at] + [without[original]] + without[at..]

  claim if rate(design, with_copy) returns after { after[at].weight == 0 }
  claim if rate(design, without) returns before and rate(design, with_copy) returns after {
    every other in 0..without.size {
      moved = after[if other < at { other } else { other + 1 }]
      moved.weight == before[other].weight and moved.family == before[other].family
    }
  }

  copy_is_dropped(without[..at], without[original], without[at..])
}

// Each family weighs exactly what its best member would if only the families' best had been sealed.
// This is for models that aren't copies, and the lemma above covers the rest.
pub proof fn a_family_gains_nothing(
  design: Design,
  errors: [Frozen<Months>],
  only_best: [Frozen<Months>],
) {
  require not errors.is_empty() and has_no_copies(errors)

  claim if rate(design, errors) returns together
      and shares.best_members(
        skills_of(design, errors),
        together.map(rating => rating.family),
      ) returns best
      and only_best == best.map(at => errors[at])
      and rate(design, only_best) returns alone {
    every place, leader in best {
      shares.total(
        together.map(rating => rating.weight),
        together.map(rating => rating.family),
        together[leader].family,
      ) == alone[place].weight.units
    }
  }

  if rate(design, errors) returns together
      and shares.best_members(
        skills_of(design, errors),
        together.map(rating => rating.family),
      ) returns best
      and only_best == best.map(at => errors[at])
      and rate(design, only_best) returns alone {
    rated_without_copies(design, errors)
    rated_without_copies(design, only_best)
    family = together.map(rating => rating.family)
    apart = alone.map(rating => rating.family)
    labels = best.map(at => family[at])
    prove families.keeps_related_together(labels, families.compare_all(only_best, design))
    prove every b in 0..apart.size {
      every a in 0..b { apart[a] != apart[b] }
    }

    prove skills_of(design, only_best) == best.map(at => skills_of(design, errors)[at])
    shares.only_the_best_count(
      skills_of(design, errors),
      family,
      skills_of(design, only_best),
      apart,
    )
  }
}

spec fn has_no_copies(errors: [Frozen<Months>]) -> Bool {
  every b in 0..errors.size {
    every a in 0..b { errors[a] != errors[b] }
  }
}

proof fn rated_without_copies(design: Design, errors: [Frozen<Months>]) {
  require not errors.is_empty() and has_no_copies(errors)
  claim if rate(design, errors) returns ratings {
    family = families.group(errors.size, families.compare_all(errors, design))
    ratings.map(rating => rating.family) == family
      and ratings.map(rating => rating.weight)
        == shares.by_family(skills_of(design, errors), family)
  }

  prove every end in 0..errors.size + 1 { firsts(errors[..end]) == errors[..end] }
  prove firsts(errors) == errors
  prove every at in 0..errors.size {
    errors.find(errors[at]) == some(at) and not errors[..at].has(errors[at])
  }
}

proof fn copy_is_dropped(
  earlier: [Frozen<Months>],
  model: Frozen<Months>,
  later: [Frozen<Months>],
) {
  require earlier.has(model)
  claim firsts(earlier + [model] + later) == firsts(earlier + later)

  if not later.is_empty() { copy_is_dropped(earlier, model, later[..later.size - 1]) }
}
