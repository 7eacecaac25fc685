// Close calls, and what the packer does about them.
//
// The package works out a cut by its own formulas, and the user's analysis by others, whose last
// digits differ. A cut is a close call if those digits could change its answer, which is when the
// quantity is within a margin of the threshold. There are two margins:
// - A quantity that's calculated from the stored values, such as a mass, has its `Measurement`'s.
// - An analysis that keeps four-vectors works out even pt, eta and phi again, from px, py and pz.
//   So a cut on one particle also has a `four_vector_margin`.
//
// The packer can't know which way the analysis will call it, so it allows for both:
// 1. It stores exactly all that the quantity is worked out from, so that every formula gives what
//    it did before. `refine_for_cut` does that for the first margin, and `hold` for the second.
// 2. It protects whatever may pass, as it does what passes. So a pair that's a close call has its
//    mass kept, and a decay is searched with a `lenient` Leaning.
// 3. If a close call decides whether one of the user's functions is reached, it doesn't ask that
//    function, and stores the whole event exactly. `calls.record_all` finds that out.
//
// With `as_f32`, storing a value exactly gets the event refused unless it's an F32. That mustn't
// happen for a close call that only four-vectors have. So `hold` leaves such values alone, and if
// steps 2 and 3 need one, `Allocator.allocate` starts again with Formulas of `stored_values`.

import ./allocation { Allocation }
import ./kinematics { PairQuantity, RestMasses, Track }
import ./layout { fits_f32 }
import ./margins { is_clearly }
import ./particle { Particle }
import ./selection { Comparison, Cut, PairCut, Pairs }

// About 450 times the precision of an F64. The usual formulas for a quantity agree far better than
// this, relative to the largest number that they handle.
internal const formula_error = 1e-13

// A calculated value. Another formula for it gives an answer within `margin` of `value`.
internal data Measurement { value: F64, margin: F64 }

// A value that's worked out again from px, py and pz moves by far less than this, near the cut's
// threshold.
internal inline fn four_vector_margin(cut: Cut) -> F64 {
  if not cut.threshold.is_finite() { return 0.0 }
  formula_error * (cut.threshold.abs() + if cut.quantity is :pt | :momentum { 0.0 } else { 1.0 })
}

// What every formula makes of a test, or `too_close` for a close call.
internal type Verdict = passes | misses | too_close

internal inline fn verdict(
  measured: Measurement,
  comparison: Comparison,
  threshold: F64,
) -> Verdict {
  claim (result == :passes) == is_clearly(true, measured, comparison, threshold)
  claim (result == :misses) == is_clearly(false, measured, comparison, threshold)

  low = measured.value - measured.margin
  high = measured.value + measured.margin
  passes = comparison.holds(low, threshold)

  // The first test is for a calculation that overflowed.
  if not (low <= high) or passes != comparison.holds(high, threshold) { return :too_close }
  if passes { :passes } else { :misses }
}

internal inline fn Verdict.is_kept_by(self, after: Verdict) -> Bool {
  self != :too_close and self == after
}

// The verdict on passing two tests.
internal inline fn Verdict.both(self, other: Verdict) -> Verdict {
  if self == :passes or other == :misses { other } else { self }
}

internal table Verdict.opposite(self) -> Verdict {
  :passes    => :misses
  :misses    => :passes
  :too_close => :too_close
}

// Whether some formula could give this answer.
internal spec fn Verdict.allows(self, answer: Bool) -> Bool {
  self == :too_close or (self == :passes) == answer
}

// Whose close calls count: those of any analysis, or just of one that reads the stored values.
internal type Formulas = four_vectors | stored_values

// How a search for candidates treats a close call. It follows the package's own formulas, or else
// passes every close call that these Formulas have, or misses them all.
internal type Leaning = as_calculated | lenient(Formulas) | strict(Formulas)

internal fn Leaning.accepts(self, verdict: Verdict) -> Bool {
  verdict == :passes or (verdict == :too_close and self is :lenient(_))
}

// Whether the squares of px and py keep their digits.
inline fn is_squarable(pt: F64) -> Bool { 1e-150 < pt < 1e150 }

internal inline fn Formulas.judge(self, cut: Cut, particle: Particle) -> Verdict {
  claim result == :too_close
    or result == verdict(cut.quantity.measure(particle), cut.comparison, cut.threshold)

  stored = verdict(cut.quantity.measure(particle), cut.comparison, cut.threshold)
  if self == :stored_values { return stored }
  if is_squarable(particle.pt) {
    return if cut.distance(particle) < four_vector_margin(cut) { :too_close } else { stored }
  }

  if particle.pt != 0.0 { return :too_close }

  // Along the beam, eta comes out as NaN, which misses every cut, and phi as 0 or pi.
  match cut.quantity {
    :pt | :momentum => stored
    :eta | :abs_eta => stored.both(:too_close)
    :phi => :too_close
  }
}

// The verdict on passing all the cuts.
internal inline fn Formulas.judge_all(self, cuts: [Cut], particle: Particle) -> Verdict {
  claim result.allows(every cut in cuts { cut.passes(particle) })

  var all = Verdict.passes
  for cut in cuts {
    judged = @judge(cut, particle)
    if judged == :misses { return :misses }
    all = all.both(judged)
  }

  all
}

// The same for a cut on a pair, given the verdict by its stored values, which already has a margin.
internal inline fn Formulas.judge_pair(
  self,
  stored: Verdict,
  quantity: PairQuantity,
  a: Track,
  b: Track,
) -> Verdict {
  claim result == :too_close or result == stored

  if self == :stored_values or not quantity.is_angle() { return stored }
  (across_a, across_b) = (a.px.abs() + a.py.abs(), b.px.abs() + b.py.abs())
  if is_squarable(across_a) and is_squarable(across_b) { return stored }
  is_along_beam = across_a == 0.0 or across_b == 0.0
  if quantity == :delta_r and is_along_beam { stored.both(:too_close) } else { :too_close }
}

inline fn Formulas.judge_pair_cut(
  self,
  cut: PairCut,
  a: Track,
  b: Track,
  masses: RestMasses,
) -> Verdict {
  stored = verdict(cut.quantity.measure(a, b, masses), cut.comparison, cut.threshold)
  @judge_pair(stored, cut.quantity, a, b)
}

// The verdict on passing all of a pair's own cuts.
internal inline fn Formulas.judge_pair_cuts(self, pairs: Pairs, a: Track, b: Track) -> Verdict {
  claim result.allows(every cut in pairs.cuts { cut.passes(a, b, pairs.rest_masses()) })

  var all = Verdict.passes
  for cut in pairs.cuts {
    all = all.both(@judge_pair_cut(cut, a, b, pairs.rest_masses()))
    if all == :misses { break }
  }

  all
}

// Whether rounding keeps a particle out of a cut's four-vector margin. An original that's inside
// may not be an F32 that can be held, and then it's at least brought no nearer.
internal inline fn Formulas.keeps_distance(
  self,
  cut: Cut,
  original: Particle,
  decoded: Particle,
) -> Bool {
  claim if result { margins.keeps_margin(cut, original, decoded) }

  (before, after) = (cut.distance(original), cut.distance(decoded))
  if not (after < four_vector_margin(cut)) { return true }
  before < four_vector_margin(cut) and (after >= before or self == :stored_values)
}

// Holds a particle for each cut that four-vectors could call either way, unless it misses another.
//
// This and `hold_pair` go by four-vectors whatever the allocation's Formulas are. Holding never
// gets an event refused, so the second attempt still keeps each close call that F32s can.
internal inline fn hold_particle(edit allocation: Allocation, at: Int, cuts: [Cut]) {
  proved require allocation.has(at)

  claim never panics
  claim allocation.follows(old allocation)

  original = allocation.draft.entries[at].original
  for cut in cuts {
    if Formulas.four_vectors.judge(cut, original) == :too_close
        and Formulas.four_vectors.judge_all(cuts, original) != :misses {
      hold(edit allocation, [at], cut.quantity.depends_on(:eta))
    }
  }
}

// The same for a pair's cuts on angles. Its mass and pt need nothing more than their own inputs.
internal fn hold_pair(
  edit allocation: Allocation,
  first: Int,
  second: Int,
  pairs: Pairs,
  a: Track,
  b: Track,
) {
  proved require allocation.has(first), allocation.has(second)

  claim never panics
  claim allocation.follows(old allocation)

  masses = pairs.rest_masses()

  // Folding these two tests into the loop makes a cut on an angle about 15% slower, as the compiler
  // then works out every pair's mass in advance.
  if not pairs.cuts.any(cut => is_close_angle(cut, a, b, masses)) { return }
  if Formulas.four_vectors.judge_pair_cuts(pairs, a, b) == :misses { return }
  for cut in pairs.cuts {
    if is_close_angle(cut, a, b, masses) {
      hold(edit allocation, [first, second], cut.quantity.depends_on(:eta))
    }
  }
}

// Whether four-vectors could call a cut on an angle either way.
inline fn is_close_angle(cut: PairCut, a: Track, b: Track, masses: RestMasses) -> Bool {
  cut.quantity.is_angle() and Formulas.four_vectors.judge_pair_cut(cut, a, b, masses) == :too_close
}

// Stores exactly all that four-vectors work a quantity out from, unless that would get the event
// refused. Every quantity starts from px and py, and so reads both pt and phi.
fn hold(edit allocation: Allocation, positions: [Int], reads_eta: Bool) {
  proved require every at in positions { allocation.has(at) }

  claim never panics
  claim allocation.follows(old allocation)

  are_f32s = positions.all(at => {
    Particle { pt, eta, phi, .. } = allocation.draft.entries[at].original
    fits_f32(pt) and fits_f32(phi) and (fits_f32(eta) or not reads_eta)
  })

  if are_f32s or not allocation.draft.as_f32 {
    allocation.make_exact(positions, field => field != :eta or reads_eta)
  }
}
