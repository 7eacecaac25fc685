// Keeps particles and pairs on their own side of each cut.

import ./allocation { Allocation }
import ./draft { Entry }
import ./kinematics { Measurement, PairQuantity, Quantity, Track }
import ./particle { Field, Particle }
import ./selection { Comparison, Cut, PairCut, Pairs }

// A value is `too_close` if another formula for it could give the other answer.
type Verdict = passes | misses | too_close

inline fn verdict(measured: Measurement, comparison: Comparison, threshold: F64) -> Verdict {
  low = measured.value - measured.noise
  high = measured.value + measured.noise
  passes = comparison.holds(low, threshold)

  // The first test is for a calculation that overflowed.
  if not (low <= high) or passes != comparison.holds(high, threshold) { return :too_close }
  if passes { :passes } else { :misses }
}

// Whether a particle passes all the cuts by some formula. The user's may be that one, so a particle
// or a pair that's too close to call gets the same protection as one that passes.
internal inline fn may_pass(particle: Particle, cuts: [Cut]) -> Bool {
  cuts.all(cut => verdict(cut.quantity.measure(particle), cut.comparison, cut.threshold) != :misses)
}

// Adds bits to a particle until it passes all the cuts just if the original does.
internal inline fn protect_cuts(edit allocation: Allocation, at: Int, cuts: [Cut]) {
  proved require allocation.has(at)

  claim never panics
  claim terminates
  claim allocation.follows(old allocation)

  original = allocation.draft.entries[at].original
  loop {
    invariant allocation.follows(old allocation)
    decreases allocation.draft.steps_left()

    :at_risk(index) = particle_standing(allocation, at, cuts) else return
    Cut { quantity, comparison, threshold } = cuts[index]
    measured = quantity.measure(original)
    refine_for_cut(
      edit allocation,
      [at],
      verdict(measured, comparison, threshold),
      field => quantity.depends_on(field),
      (_, trial) => quantity.measure(trial).value - measured.value,
    )
  }
}

// Does the same for the particles at two positions, and returns whether they may pass all the cuts.
internal inline fn protect_pair_cuts(
  edit allocation: Allocation,
  first: Int,
  second: Int,
  pairs: Pairs,
) -> Bool {
  proved require allocation.has(first), allocation.has(second)

  claim never panics
  claim terminates
  claim allocation.follows(old allocation)

  if pairs.cuts.is_empty() { return true }
  rest_masses = pairs.rest_masses()
  a = allocation.original_track(first)
  b = allocation.original_track(second)
  loop {
    invariant allocation.follows(old allocation)
    decreases allocation.draft.steps_left()

    decoded = (allocation.decoded_track(first), allocation.decoded_track(second))
    standing = pair_standing(allocation, first, second, pairs, (a, b), decoded)
    :at_risk(index) = standing else return standing == :safely_in
    PairCut { quantity, comparison, threshold } = pairs.cuts[index]
    measured = quantity.measure(a, b, rest_masses)
    refine_for_cut(
      edit allocation,
      [first, second],
      verdict(measured, comparison, threshold),
      field => quantity.depends_on(field),
      (at, trial) => {
        (trial_a, trial_b) = if at == first { (Track.of(trial), b) } else { (a, Track.of(trial)) }
        quantity.measure(trial_a, trial_b, rest_masses).value - measured.value
      },
    )
  }
}

const unmeasured = Measurement { value: 0.0, noise: 0.0 }

// `at_risk` has the index of a cut that needs more bits.
type Standing = safely_in | safely_out | at_risk(Int)

spec fn is_exact_for(quantity: Quantity, entry: Entry) -> Bool {
  entry.has_exact(quantity.depends_on(:pt), quantity.depends_on(:eta), quantity.depends_on(:phi))
}

spec fn are_exact_for(quantity: PairQuantity, a: Entry, b: Entry) -> Bool {
  (pt, eta, phi) = (quantity.depends_on(:pt), quantity.depends_on(:eta), quantity.depends_on(:phi))
  a.has_exact(pt, eta, phi) and b.has_exact(pt, eta, phi)
}

inline fn particle_standing(allocation: Allocation, at: Int, cuts: [Cut]) -> Standing {
  proved require allocation.has(at)

  claim never panics
  claim if result is :at_risk(index) {
    0 <= index < cuts.size and not is_exact_for(cuts[index].quantity, allocation.draft.entries[at])
  }

  entry = allocation.draft.entries[at]
  standing_of(
    cuts,
    cut => (
      verdict(cut.quantity.measure(entry.original), cut.comparison, cut.threshold),
      verdict(cut.quantity.measure(entry.decoded), cut.comparison, cut.threshold),
    ),
    cut => allocation.are_exact([at], field => cut.quantity.depends_on(field)),
  )
}

inline fn pair_standing(
  allocation: Allocation,
  first: Int,
  second: Int,
  pairs: Pairs,
  original: (Track, Track),
  decoded: (Track, Track),
) -> Standing {
  proved require allocation.has(first), allocation.has(second)

  claim never panics
  claim if result is :at_risk(index) {
    0 <= index < pairs.cuts.size
      and not are_exact_for(
        pairs.cuts[index].quantity,
        allocation.draft.entries[first],
        allocation.draft.entries[second],
      )
  }

  // A window is two cuts on one quantity, which is only worked out once.
  var known: PairQuantity? = none, before = unmeasured, after = unmeasured
  standing_of(
    pairs.cuts,
    cut => {
      if known != cut.quantity {
        known = cut.quantity
        before = cut.quantity.measure(original.0, original.1, pairs.rest_masses())
        after = cut.quantity.measure(decoded.0, decoded.1, pairs.rest_masses())
      }

      (
        verdict(before, cut.comparison, cut.threshold),
        verdict(after, cut.comparison, cut.threshold),
      )
    },
    cut => allocation.are_exact([first, second], field => cut.quantity.depends_on(field)),
  )
}

// What passes every cut has to go on passing each of them, but what misses only has to go on
// missing one. `verdicts` gives a cut's verdicts before and after rounding.
inline fn standing_of<C>(
  cuts: [C],
  verdicts: fn(C) -> (Verdict, Verdict),
  is_exact: fn(C) -> Bool,
) -> Standing {
  var missed: Int? = none, other: Int? = none
  for index, cut in cuts {
    (before, after) = verdicts(cut)
    is_safe = (before != :too_close and before == after) or is_exact(cut)
    if before == :misses {
      if is_safe { return :safely_out }
      missed = missed else index
    } else if not is_safe {
      other = other else index
    }
  }

  if (missed else other) is some(index) { :at_risk(index) } else { :safely_in }
}

// Gives a bit to the input whose rounding moves the cut's quantity most. `shift` says how far it
// moves if the particle at a position is replaced. At least one input has to be inexact.
fn refine_for_cut(
  edit allocation: Allocation,
  positions: [Int],
  original: Verdict,
  inputs: fn(Field) -> Bool,
  shift: fn(Int, Particle) -> F64,
) {
  proved require every at in positions { allocation.has(at) }
  proved require any at in positions {
    not allocation.draft.entries[at].has_exact(inputs(:pt), inputs(:eta), inputs(:phi))
  }

  claim never panics
  claim allocation.follows(old allocation)
  claim allocation.draft.steps_left() < (old allocation).draft.steps_left()

  if original == :too_close {
    allocation.make_exact(positions, inputs)
    return
  }

  var chosen: (Int, Field)? = none, largest = 0.0
  for _done, at in positions {
    invariant if chosen is some((position, field)) {
      allocation.has(position) and not allocation.draft.entries[position].is_exact(field)
    } else {
      every each in positions[.._done] {
        allocation.draft.entries[each].has_exact(inputs(:pt), inputs(:eta), inputs(:phi))
      }
    }

    entry = allocation.draft.entries[at]
    for field in Field.all {
      if not inputs(field) or entry.is_exact(field) { continue }
      var trial = copy entry.original
      trial.set(field, entry.decoded.get(field))
      effect = shift(at, trial).abs()
      if chosen is none or effect > largest { (chosen, largest) = ((at, field), effect) }
    }
  }

  (at, field) = chosen else panic("a cut whose inputs are all exact isn't at risk")
  allocation.refine(at, field, 1)
}
