// Why a group or a set of pairs that's named twice only has to be protected once. It takes a proof
// because floats that are equal needn't be identical, as 0 and -0 aren't.

part of targets

proof fn equal_groups_are_alike(a: Group, b: Group) {
  require a == b

  claim have_same_members(b, a)
  claim every before: List<Particle> {
    every after: List<Particle> {
      if protects_group(a, before, after) { protects_group(b, before, after) }
    }
  }

  prove every before: Particle {
    every after: Particle {
      margins.keeps_cuts(a.cuts, before, after) == margins.keeps_cuts(b.cuts, before, after)
    }
  } by {
    equal_cuts_are_alike(a.cuts, b.cuts, before, after)
  }
}

proof fn equal_cuts_are_alike(a: [Cut], b: [Cut], before: Particle, after: Particle) {
  require a == b

  claim margins.keeps_cuts(a, before, after) == margins.keeps_cuts(b, before, after)

  prove every k in 0..a.size {
    margins.keeps_margin(a[k], before, after) == margins.keeps_margin(b[k], before, after)
  } by {
    equal_margins_are_alike(a[k], b[k], before, after)
  }

  prove every k in 0..a.size {
    margins.clearly_gives(false, a[k], before) == margins.clearly_gives(false, b[k], before)
      and margins.keeps_cut(a[k], before, after) == margins.keeps_cut(b[k], before, after)
  }
}

proof fn equal_margins_are_alike(a: Cut, b: Cut, before: Particle, after: Particle) {
  require a == b

  claim margins.keeps_margin(a, before, after) == margins.keeps_margin(b, before, after)

  prove identical(four_vector_margin(a), four_vector_margin(b))
  prove (a.distance(before) < four_vector_margin(a)) == (b.distance(before) < four_vector_margin(a))
  prove (a.distance(after) < four_vector_margin(a)) == (b.distance(after) < four_vector_margin(a))
}

proof fn repeated_pairs_are_protected(
  targets: Targets,
  pairs: Pairs,
  before: [Particle],
  after: [Particle],
) {
  claim if targets.are_met(before, after)
      and (pairs.cuts.size == 0 or any target in targets.pairs { target.pairs == pairs }) {
    protects_pairs(pairs, none, before, after)
  }

  if targets.are_met(before, after)
      and targets.pairs.first_where(each => each.pairs == pairs) is some(target) {
    equal_pairs_are_alike(target.pairs, target.tolerance, pairs, before, after)
  }
}

proof fn equal_pairs_are_alike(
  a: Pairs,
  tolerance: Tolerance?,
  b: Pairs,
  before: [Particle],
  after: [Particle],
) {
  require a == b, protects_pairs(a, tolerance, before, after)

  claim protects_pairs(b, none, before, after)

  equal_groups_are_alike(a.first, b.first)
  equal_groups_are_alike(a.second, b.second)

  prove every was: Two {
    every now: Two {
      margins.keeps_pair_cuts(a.cuts, was, now, a.rest_masses())
        == margins.keeps_pair_cuts(b.cuts, was, now, b.rest_masses())
    }
  } by {
    equal_pair_cuts_are_alike(a.cuts, a.rest_masses(), b.cuts, b.rest_masses(), was, now)
  }
}

proof fn equal_pair_cuts_are_alike(
  a: [PairCut],
  a_masses: RestMasses,
  b: [PairCut],
  b_masses: RestMasses,
  before: Two,
  after: Two,
) {
  require a == b, a_masses == b_masses

  claim margins.keeps_pair_cuts(a, before, after, a_masses)
    == margins.keeps_pair_cuts(b, before, after, b_masses)

  prove every k in 0..a.size {
    margins.pair_clearly_gives(false, a[k], before, a_masses)
        == margins.pair_clearly_gives(false, b[k], before, b_masses)
      and margins.keeps_pair_cut(a[k], before, after, a_masses)
        == margins.keeps_pair_cut(b[k], before, after, b_masses)
  } by {
    equal_pair_cut_is_alike(a[k], a_masses, b[k], b_masses, before)
    equal_pair_cut_is_alike(a[k], a_masses, b[k], b_masses, after)
  }
}

proof fn equal_pair_cut_is_alike(
  a: PairCut,
  a_masses: RestMasses,
  b: PairCut,
  b_masses: RestMasses,
  pair: Two,
) {
  require a == b, a_masses == b_masses

  claim every answer: Bool {
    margins.pair_clearly_gives(answer, a, pair, a_masses)
      == margins.pair_clearly_gives(answer, b, pair, b_masses)
  }

  (x, y) = (kinematics.track_of(pair.0), kinematics.track_of(pair.1))
  prove identical(a_masses.0 * a_masses.0, b_masses.0 * b_masses.0)
  prove identical(a_masses.1 * a_masses.1, b_masses.1 * b_masses.1)
  prove identical(a.quantity.measure(x, y, a_masses), b.quantity.measure(x, y, b_masses))
}
