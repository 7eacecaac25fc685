// Keeps particles and pairs on their own side of each cut.

import ./allocation { Allocation }
import ./kinematics { Measurement, PairQuantity, Track }
import ./particle { Field, Particle }
import ./selection { Comparison, Cut, PairCut, Pairs }

// A value is `too_close` if another formula for it could give the other answer.
type Verdict = passes | misses | too_close

inline fn verdict(measured: Measurement, comparison: Comparison, threshold: F64) -> Verdict {
  low = measured.value - measured.noise
  high = measured.value + measured.noise
  passes = comparison.holds(low, threshold)

  // The first test is for a calculation that overflowed.
  if not (low <= high) or passes != comparison.holds(high, threshold) { return :too_close }
  if passes { :passes } else { :misses }
}

// Whether a particle passes all the cuts by some formula. The user's may be that one, so a particle
// or a pair that's too close to call gets the same protection as one that passes.
internal inline fn may_pass(particle: Particle, cuts: [Cut]) -> Bool {
  cuts.all(cut => verdict(cut.quantity.measure(particle), cut.comparison, cut.threshold) != :misses)
}

// Adds bits to a particle until it passes all the cuts just if the original does.
internal inline fn protect_cuts(edit allocation: Allocation, at: Int, cuts: [Cut]) {
  original = allocation.draft.entries[at].original
  loop {
    decoded = allocation.draft.entries[at].decoded
    standing = standing_of(
      cuts,
      cut => (
        verdict(cut.quantity.measure(original), cut.comparison, cut.threshold),
        verdict(cut.quantity.measure(decoded), cut.comparison, cut.threshold),
      ),
      cut => allocation.are_exact([at], field => cut.quantity.depends_on(field)),
    )

    :at_risk(index) = standing else return
    Cut { quantity, comparison, threshold } = cuts[index]
    measured = quantity.measure(original)
    refine_for_cut(
      edit allocation,
      [at],
      verdict(measured, comparison, threshold),
      field => quantity.depends_on(field),
      (_, trial) => quantity.measure(trial).value - measured.value,
    )
  }
}

// Does the same for the particles at two positions, and returns whether they may pass all the cuts.
internal inline fn protect_pair_cuts(
  edit allocation: Allocation,
  first: Int,
  second: Int,
  pairs: Pairs,
) -> Bool {
  if pairs.cuts.is_empty() { return true }
  rest_masses = pairs.rest_masses()
  a = allocation.original_track(first)
  b = allocation.original_track(second)
  loop {
    decoded_a = allocation.decoded_track(first)
    decoded_b = allocation.decoded_track(second)

    // A window is two cuts on one quantity, which is only worked out once.
    var known: PairQuantity? = none, before = unmeasured, after = unmeasured
    standing = standing_of(
      pairs.cuts,
      cut => {
        if known != cut.quantity {
          known = cut.quantity
          before = cut.quantity.measure(a, b, rest_masses)
          after = cut.quantity.measure(decoded_a, decoded_b, rest_masses)
        }

        (
          verdict(before, cut.comparison, cut.threshold),
          verdict(after, cut.comparison, cut.threshold),
        )
      },
      cut => allocation.are_exact([first, second], field => cut.quantity.depends_on(field)),
    )

    :at_risk(index) = standing else return standing == :safely_in
    PairCut { quantity, comparison, threshold } = pairs.cuts[index]
    measured = quantity.measure(a, b, rest_masses)
    refine_for_cut(
      edit allocation,
      [first, second],
      verdict(measured, comparison, threshold),
      field => quantity.depends_on(field),
      (at, trial) => {
        (trial_a, trial_b) = if at == first { (Track.of(trial), b) } else { (a, Track.of(trial)) }
        quantity.measure(trial_a, trial_b, rest_masses).value - measured.value
      },
    )
  }
}

const unmeasured = Measurement { value: 0.0, noise: 0.0 }

// `at_risk` has the index of a cut that needs more bits.
type Standing = safely_in | safely_out | at_risk(Int)

// What passes every cut has to go on passing each of them, but what misses only has to go on
// missing one. `verdicts` gives a cut's verdicts before and after rounding.
inline fn standing_of<C>(
  cuts: [C],
  verdicts: fn(C) -> (Verdict, Verdict),
  is_exact: fn(C) -> Bool,
) -> Standing {
  var missed: Int? = none, other: Int? = none
  for index, cut in cuts {
    (before, after) = verdicts(cut)
    is_safe = (before != :too_close and before == after) or is_exact(cut)
    if before == :misses {
      if is_safe { return :safely_out }
      missed = missed else index
    } else if not is_safe {
      other = other else index
    }
  }

  if (missed else other) is some(index) { :at_risk(index) } else { :safely_in }
}

// Gives a bit to the input whose rounding moves the cut's quantity most. `shift` says how far it
// moves if the particle at a position is replaced. At least one input has to be inexact.
fn refine_for_cut(
  edit allocation: Allocation,
  positions: [Int],
  original: Verdict,
  inputs: fn(Field) -> Bool,
  shift: fn(Int, Particle) -> F64,
) {
  if original == :too_close {
    allocation.make_exact(positions, inputs)
    return
  }

  var chosen: (Int, Field)? = none, largest = 0.0
  for at in positions {
    entry = allocation.draft.entries[at]
    for field in Field.all {
      if not inputs(field) or entry.is_exact(field) { continue }
      var trial = copy entry.original
      trial.set(field, entry.decoded.get(field))
      effect = shift(at, trial).abs()
      if chosen is none or effect > largest { (chosen, largest) = ((at, field), effect) }
    }
  }

  (at, field) = chosen else panic("a cut whose inputs are all exact isn't at risk")
  allocation.refine(at, field, 1)
}
