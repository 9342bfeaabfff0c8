// Proofs that neither a copy nor a family of near copies gains any weight, and about who is in one.
part of weights

// A copy gets no weight and changes nobody else's weight or family, whatever its biases, and
// whatever is sealed before or after it.
pub proof fn a_copy_gains_nothing(
  design: Design,
  without: [Model],
  with_copy: [Model],
  original: Size,
  at: Size,
) {
  require original < at <= without.size and with_copy.size == without.size + 1
  require with_copy == without[..at] + [with_copy[at]] + without[at..]
  require with_copy[at].errors == without[original].errors

  claim if rate(design, with_copy) returns after { after.ratings[at].weight == 0 }
  claim if rate(design, without) returns before and rate(design, with_copy) returns after {
    every other in 0..without.size {
      moved = after.ratings[if other < at { other } else { other + 1 }]
      moved.weight == before.ratings[other].weight and moved.family == before.ratings[other].family
    }
  }

  copy_is_dropped(without[..at], with_copy[at], without[at..])
}

// Each family weighs exactly what its best member would if only the families' best had been sealed.
// This is for models that aren't copies, and the lemma above covers the rest.
pub proof fn a_family_gains_nothing(design: Design, models: [Model], only_best: [Model]) {
  require not models.is_empty() and has_no_copies(models)

  claim if rate(design, models) returns together
      and shares.best_members(
        skills_of(design, models),
        together.ratings.map(rating => rating.family),
      ) returns best
      and only_best == best.map(at => models[at])
      and rate(design, only_best) returns alone {
    every place, leader in best {
      shares.total(
        together.ratings.map(rating => rating.weight),
        together.ratings.map(rating => rating.family),
        together.ratings[leader].family,
      ) == alone.ratings[place].weight.units
    }
  }

  if rate(design, models) returns together
      and shares.best_members(
        skills_of(design, models),
        together.ratings.map(rating => rating.family),
      ) returns best
      and only_best == best.map(at => models[at])
      and rate(design, only_best) returns alone {
    rated_without_copies(design, models)
    rated_without_copies(design, only_best)
    family = together.ratings.map(rating => rating.family)
    apart = alone.ratings.map(rating => rating.family)
    labels = best.map(at => family[at])
    families.pairs_stand_for_models(family, families.compare_all(models, design), models, design)
    prove every b in 0..best.size {
      every a in 0..b { not families.is_related(only_best[a], only_best[b], design) }
    }

    prove families.keeps_related_together(labels, families.compare_all(only_best, design))
    prove every b in 0..apart.size {
      every a in 0..b { apart[a] != apart[b] }
    }

    prove skills_of(design, only_best) == best.map(at => skills_of(design, models)[at])
    shares.only_the_best_count(
      skills_of(design, models),
      family,
      skills_of(design, only_best),
      apart,
    )
  }
}

spec fn has_no_copies(models: [Model]) -> Bool {
  every b in 0..models.size {
    every a in 0..b { models[a].errors != models[b].errors }
  }
}

proof fn rated_without_copies(design: Design, models: [Model]) {
  require not models.is_empty() and has_no_copies(models)
  claim if rate(design, models) returns weighing {
    family = families.group(models.size, families.compare_all(models, design))
    families.compare_all(models, design) returns _
      and families.group(models.size, families.compare_all(models, design)) returns _
      and weighing.ratings.map(rating => rating.family) == family
      and weighing.ratings.map(rating => rating.weight)
        == shares.by_family(skills_of(design, models), family)
  }

  prove every end in 0..models.size + 1 { firsts(models[..end]) == models[..end] }
  prove firsts(models) == models
  prove every at in 0..models.size {
    place_of(models[at], models) == some(at) and not is_copy(models, at)
  }
}

proof fn copy_is_dropped(earlier: [Model], model: Model, later: [Model]) {
  require place_of(model, earlier) is not none
  claim firsts(earlier + [model] + later) == firsts(earlier + later)

  if not later.is_empty() { copy_is_dropped(earlier, model, later[..later.size - 1]) }
}

// The pairs and families of the models that were kept are those of all, once the copies are back.
proof fn copies_rejoin(kept: [Int], distinct: Weighing, ratings: [Rating], pairs: [Pair]) {
  require distinct.ratings.size == kept.size and pairs.size == distinct.pairs.size
  require every place, at in kept {
    0 <= at < ratings.size
      and ratings[at].copy_of is none
      and ratings[at].family == distinct.ratings[place].family
  }

  require every b in 0..kept.size {
    every a in 0..b {
      kept[a] < kept[b] and families.has_pair(distinct.pairs, a, b)
    }
  }

  require every at, rating in ratings {
    kept.has(rating.copy_of else at)
      and if rating.copy_of is some(original) {
        0 <= original < at and rating.family == ratings[original].family
      }
  }

  require families.are_in_order(distinct.pairs) and every at, pair in distinct.pairs {
    0 <= pair.a < pair.b < kept.size
      and pairs[at] == Pair { ..pair, a: kept[pair.a], b: kept[pair.b] }
  }

  require families.are_chains(distinct.ratings.map(rating => rating.family), distinct.pairs)
  claim pairs_each_two_originals(ratings, pairs)
  claim families_are_chains(ratings, pairs)

  prove every labels: List<Int> {
    if keeps_kin_together(labels, ratings, pairs) {
      families.keeps_related_together(kept.map(at => labels[at]), distinct.pairs)
    }
  }
}

// Whatever their biases, models that are one family with no climate are one with any.
pub proof fn a_climate_parts_nobody(
  design: Design,
  with_climate: Design,
  models: [Model],
  others: [Model],
) {
  require design.is_without_climate(with_climate)
  require models.size == others.size
    and every at, model in models { model.errors == others[at].errors }

  claim if rate(design, models) returns before and rate(with_climate, others) returns after {
    every a in 0..models.size {
      every b in 0..models.size {
        if before.ratings[a].family == before.ratings[b].family {
          after.ratings[a].family == after.ratings[b].family
        }
      }
    }
  }

  if rate(design, models) returns before and rate(with_climate, others) returns after {
    labels = after.ratings.map(rating => rating.family)
    prove every at in 0..models.size { before.ratings[at].copy_of == after.ratings[at].copy_of }
    prove every pair in before.pairs { families.has_pair(after.pairs, pair.a, pair.b) }

    prove every pair in before.pairs {
      if pair.likeness.related { labels[pair.a] == labels[pair.b] }
    } by {
      families.a_climate_only_adds(
        design,
        with_climate,
        (models[pair.a], models[pair.b]),
        (others[pair.a], others[pair.b]),
      )
    }

    prove keeps_kin_together(labels, before.ratings, before.pairs)
  }
}
