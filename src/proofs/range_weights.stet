part of range_weights

// A whole family has its own weights in the range, and a thinned one has what was shared out to it.
proof fn family_by_family(
  own: [Weight],
  present: [Weight],
  family: [Int],
  thinned: [Int],
  shared: [List<Weight>],
  used: [Weight],
) {
  require own.size == present.size == family.size == used.size and shared.size == thinned.size
  require every place, weights in shared {
    weights.size == own.size
      and every at, weight in weights { family[at] == thinned[place] or weight == 0 }
  }

  require every at, which in family {
    match thinned.find(which) {
      some(place) => used[at] == shared[place][at]
      none => used[at] == own[at] and present[at] == own[at]
    }
  }

  claim every which in family {
    if not thinned.has(which) {
      units_in(present, family, which) == units_in(own, family, which)
        and units_in(used, family, which) == units_in(own, family, which)
    }
  }

  claim every which in family {
    if thinned.find(which) is some(place) {
      units_in(used, family, which) == shared[place].map(share => share.units)
    }
  }
}

// Raising some of the shares by a unit adds at most a unit for each member.
proof fn raised_by_one(rounded: [Weight], raised: [Weight], present: [Int]) {
  require rounded.size == raised.size == present.size
  require every at, units in present {
    raised[at].units <= rounded[at].units + if units > 0 { 1 } else { 0 }
  }

  claim raised.map(share => share.units).sum()
    <= rounded.sum(share => share.units) + present.count(units => units > 0)

  if not rounded.is_empty() {
    last = rounded.size - 1
    raised_by_one(rounded[..last], raised[..last], present[..last])
  }
}
