// What it means for rounding to be safe near a threshold, in words for claims. Either a quantity is
// clearly on the same side before and after, or all that it's calculated from is unchanged.

import ./kinematics { Measurement, RestMasses, Track }
import ./particle { Field, Particle }
import ./selection { Comparison, Cut, PairCut }

// Whether the comparison gives this answer for everything within the measurement's noise.
internal spec fn is_clearly(
  answer: Bool,
  measured: Measurement,
  comparison: Comparison,
  threshold: F64,
) -> Bool {
  (low, high) = (measured.value - measured.noise, measured.value + measured.noise)
  low <= high
    and comparison.holds(low, threshold) == answer
    and comparison.holds(high, threshold) == answer
}

internal spec fn clearly_gives(answer: Bool, cut: Cut, particle: Particle) -> Bool {
  opaque

  claim if result { cut.passes(particle) == answer }

  is_clearly(answer, cut.quantity.measure(particle), cut.comparison, cut.threshold)
}

internal spec fn has_exact_inputs(cut: Cut, before: Particle, after: Particle) -> Bool {
  opaque

  claim if result { cut.passes(before) == cut.passes(after) }

  (not cut.quantity.depends_on(:pt) or identical(before.pt, after.pt))
    and (not cut.quantity.depends_on(:eta) or identical(before.eta, after.eta))
    and (not cut.quantity.depends_on(:phi) or identical(before.phi, after.phi))
}

internal spec fn keeps_cut(cut: Cut, before: Particle, after: Particle) -> Bool {
  (clearly_gives(true, cut, before) and clearly_gives(true, cut, after))
    or (clearly_gives(false, cut, before) and clearly_gives(false, cut, after))
    or has_exact_inputs(cut, before, after)
}

// Once a particle is safely out by one cut, the others don't matter.
internal spec fn keeps_cuts(cuts: [Cut], before: Particle, after: Particle) -> Bool {
  opaque
  (every cut in cuts { keeps_cut(cut, before, after) }) or any cut in cuts {
    clearly_gives(false, cut, before) and keeps_cut(cut, before, after)
  }
}
