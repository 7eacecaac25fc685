// What it means for rounding to be safe near a threshold, in words for claims. Either a quantity is
// clearly on the same side before and after, or all that it's calculated from is unchanged.

import ./close_calls { Measurement, four_vector_margin }
import ./decays { DecayCut }
import ./kinematics { DecayQuantity, RestMasses, Total, track_of }
import ./particle { Particle }
import ./plan { Tolerance }
import ./selection { Comparison, Cut, PairCut }

// Whether the comparison gives this answer for everything within the measurement's margin.
internal spec fn is_clearly(
  answer: Bool,
  measured: Measurement,
  comparison: Comparison,
  threshold: F64,
) -> Bool {
  opaque

  claim if result { comparison.holds(measured.value, threshold) == answer }

  (low, high) = (measured.value - measured.margin, measured.value + measured.margin)
  low <= high
    and comparison.holds(low, threshold) == answer
    and comparison.holds(high, threshold) == answer
}

internal spec fn clearly_gives(answer: Bool, cut: Cut, particle: Particle) -> Bool {
  opaque

  claim if result { cut.passes(particle) == answer }

  is_clearly(answer, cut.quantity.measure(particle), cut.comparison, cut.threshold)
}

internal spec fn has_exact_inputs(cut: Cut, before: Particle, after: Particle) -> Bool {
  opaque

  claim if result { cut.passes(before) == cut.passes(after) }

  (not cut.quantity.depends_on(:pt) or identical(before.pt, after.pt))
    and (not cut.quantity.depends_on(:eta) or identical(before.eta, after.eta))
    and (not cut.quantity.depends_on(:phi) or identical(before.phi, after.phi))
}

// Rounding brings no value within the cut's four-vector margin, unless the original was there.
internal spec fn keeps_margin(cut: Cut, before: Particle, after: Particle) -> Bool {
  opaque
  if cut.distance(after) < four_vector_margin(cut) {
    cut.distance(before) < four_vector_margin(cut)
  }
}

internal spec fn keeps_cut(cut: Cut, before: Particle, after: Particle) -> Bool {
  keeps_side = (clearly_gives(true, cut, before) and clearly_gives(true, cut, after))
    or (clearly_gives(false, cut, before) and clearly_gives(false, cut, after))
  (keeps_side and keeps_margin(cut, before, after)) or has_exact_inputs(cut, before, after)
}

// Once a particle is safely out by one cut, the others don't matter.
internal spec fn keeps_cuts(cuts: [Cut], before: Particle, after: Particle) -> Bool {
  opaque

  claim if result {
    (every cut in cuts { cut.passes(before) }) == every cut in cuts { cut.passes(after) }
  }

  (every cut in cuts { keeps_cut(cut, before, after) }) or any cut in cuts {
    clearly_gives(false, cut, before) and keeps_cut(cut, before, after)
  }
}

// These say the same of a pair.
internal type Two = (Particle, Particle)

internal spec fn pair_passes(cut: PairCut, pair: Two, masses: RestMasses) -> Bool {
  opaque
  cut.passes(track_of(pair.0), track_of(pair.1), masses)
}

internal spec fn pair_clearly_gives(
  answer: Bool,
  cut: PairCut,
  pair: Two,
  masses: RestMasses,
) -> Bool {
  opaque

  claim if result { pair_passes(cut, pair, masses) == answer }

  measured = cut.quantity.measure(track_of(pair.0), track_of(pair.1), masses)
  is_clearly(answer, measured, cut.comparison, cut.threshold)
}

internal spec fn has_exact_pair_inputs(cut: PairCut, before: Particle, after: Particle) -> Bool {
  (not cut.quantity.depends_on(:pt) or identical(before.pt, after.pt))
    and (not cut.quantity.depends_on(:eta) or identical(before.eta, after.eta))
    and (not cut.quantity.depends_on(:phi) or identical(before.phi, after.phi))
}

internal spec fn keeps_pair_cut(cut: PairCut, before: Two, after: Two, masses: RestMasses) -> Bool {
  opaque

  claim if result {
    pair_passes(cut, before, masses) == pair_passes(cut, after, masses)
  } by {
    cases cut.quantity
  }

  (pair_clearly_gives(true, cut, before, masses) and pair_clearly_gives(true, cut, after, masses))
    or (pair_clearly_gives(false, cut, before, masses)
      and pair_clearly_gives(false, cut, after, masses))
    or (has_exact_pair_inputs(cut, before.0, after.0)
      and has_exact_pair_inputs(cut, before.1, after.1))
}

internal spec fn keeps_pair_cuts(
  cuts: [PairCut],
  before: Two,
  after: Two,
  masses: RestMasses,
) -> Bool {
  opaque

  claim if result {
    pair_passes_all(cuts, before, masses) == pair_passes_all(cuts, after, masses)
  }

  (every cut in cuts { keeps_pair_cut(cut, before, after, masses) }) or any cut in cuts {
    pair_clearly_gives(false, cut, before, masses) and keeps_pair_cut(cut, before, after, masses)
  }
}

internal spec fn pair_passes_all(cuts: [PairCut], pair: Two, masses: RestMasses) -> Bool {
  every cut in cuts { pair_passes(cut, pair, masses) }
}

internal spec fn mass_of(pair: Two, masses: RestMasses) -> F64 {
  opaque
  kinematics.pair_mass(track_of(pair.0), track_of(pair.1), masses).value
}

// And these of several particles, each with its rest mass.
internal type Several = [(Particle, F64)]

internal spec fn total_of(several: Several) -> Total {
  (particle, rest_mass) = several.last() else return Total {}
  total_of(several[..several.size - 1]).plus(track_of(particle), rest_mass)
}

internal spec fn combined_mass(several: Several) -> F64 {
  opaque
  DecayQuantity.mass.measure(total_of(several)).value
}

internal spec fn decay_passes(cut: DecayCut, several: Several) -> Bool {
  opaque
  cut.passes(total_of(several))
}

internal spec fn decay_passes_all(cuts: [DecayCut], several: Several) -> Bool {
  every cut in cuts { decay_passes(cut, several) }
}

internal spec fn decay_clearly_gives(answer: Bool, cut: DecayCut, several: Several) -> Bool {
  opaque

  claim if result { decay_passes(cut, several) == answer }

  is_clearly(answer, cut.quantity.measure(total_of(several)), cut.comparison, cut.threshold)
}

internal spec fn has_exact_decay_inputs(
  quantity: DecayQuantity,
  before: Several,
  after: Several,
) -> Bool {
  before.size == after.size and every k, (was, rest_mass) in before {
    identical(rest_mass, after[k].1)
      and identical(was.pt, after[k].0.pt)
      and identical(was.phi, after[k].0.phi)
      and (quantity == :pt or identical(was.eta, after[k].0.eta))
  }
}

internal proof fn exact_inputs_measure_alike(
  quantity: DecayQuantity,
  before: Several,
  after: Several,
) {
  require has_exact_decay_inputs(quantity, before, after)

  claim identical(quantity.measure(total_of(before)), quantity.measure(total_of(after)))

  exact_inputs_add_up_alike(quantity, before, after)
}

proof fn exact_inputs_add_up_alike(quantity: DecayQuantity, before: Several, after: Several) {
  spec was = total_of(before)
  spec now = total_of(after)

  require has_exact_decay_inputs(quantity, before, after)

  claim identical(was.px, now.px)
    and identical(was.py, now.py)
    and identical(was.spread, now.spread)
  claim quantity == :pt or identical(was, now)

  if before.size > 0 {
    exact_inputs_add_up_alike(quantity, before[..before.size - 1], after[..after.size - 1])
  }
}

internal spec fn keeps_decay_cut(cut: DecayCut, before: Several, after: Several) -> Bool {
  opaque

  claim if result { decay_passes(cut, before) == decay_passes(cut, after) } by {
    if has_exact_decay_inputs(cut.quantity, before, after) {
      exact_inputs_measure_alike(cut.quantity, before, after)
    }
  }

  (decay_clearly_gives(true, cut, before) and decay_clearly_gives(true, cut, after))
    or (decay_clearly_gives(false, cut, before) and decay_clearly_gives(false, cut, after))
    or has_exact_decay_inputs(cut.quantity, before, after)
}

internal spec fn keeps_decay_cuts(cuts: [DecayCut], before: Several, after: Several) -> Bool {
  opaque

  claim if result {
    decay_passes_all(cuts, before) == decay_passes_all(cuts, after)
  }

  (every cut in cuts { keeps_decay_cut(cut, before, after) }) or any cut in cuts {
    decay_clearly_gives(false, cut, before) and keeps_decay_cut(cut, before, after)
  }
}

// A mass that overflowed has no tolerance, so it has to be unchanged.
internal spec fn is_within(tolerance: Tolerance, before: F64, after: F64) -> Bool {
  opaque
  identical(before, after)
    or (before.is_finite()
      and (after - before).abs() <= tolerance.absolute + tolerance.relative * before)
}
