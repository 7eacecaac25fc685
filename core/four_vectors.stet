// What an analysis that keeps px, py and pz could make of a cut.
//
// It works out pt, eta and phi again, and their last digits then depend on the other values. So a
// value that's on its threshold is too close to call, though its stored value gives a plain answer.

import ./kinematics { PairQuantity, Track }
import ./particle { Field, Particle }
import ./selection { Cut }
import ./thresholds { Verdict, verdict }

// Whose close calls count. The packer only falls back on `stored_values` for an event that `as_f32`
// would otherwise refuse.
internal type Formulas = four_vectors | stored_values

// Whether the analysis's version of a quantity depends on a field. Each starts from px and py.
internal inline fn reads(field: Field, depends_on_eta: Bool) -> Bool {
  field != :eta or depends_on_eta
}

// Whether the squares of px and py keep their digits.
inline fn is_squarable(pt: F64) -> Bool { 1e-150 < pt < 1e150 }

internal inline fn Formulas.judge(self, cut: Cut, particle: Particle) -> Verdict {
  claim result == :too_close
    or result == verdict(cut.quantity.measure(particle), cut.comparison, cut.threshold)

  stored = verdict(cut.quantity.measure(particle), cut.comparison, cut.threshold)
  if self == :stored_values { return stored }
  if is_squarable(particle.pt) {
    return if cut.distance(particle) < cut.margin() { :too_close } else { stored }
  }

  if particle.pt != 0.0 { return :too_close }

  // Along the beam, eta comes out as NaN, which misses every cut, and phi as 0 or pi.
  match cut.quantity {
    :pt | :momentum => stored
    :eta | :abs_eta => stored.both(:too_close)
    :phi => :too_close
  }
}

// The same for a cut on a pair, given the verdict by its stored values, which already has a margin.
internal inline fn Formulas.judge_pair(
  self,
  stored: Verdict,
  quantity: PairQuantity,
  a: Track,
  b: Track,
) -> Verdict {
  claim result == :too_close or result == stored

  if self == :stored_values or not quantity.is_angle() { return stored }
  (across_a, across_b) = (a.px.abs() + a.py.abs(), b.px.abs() + b.py.abs())
  if is_squarable(across_a) and is_squarable(across_b) { return stored }
  is_along_beam = across_a == 0.0 or across_b == 0.0
  if quantity == :delta_r and is_along_beam { stored.both(:too_close) } else { :too_close }
}
