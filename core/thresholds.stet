// Keeps particles, pairs and candidates on their own side of each cut.
//
// `refine_until_safe` does the work for all three, once it's told how to work out their quantities.

import ./allocation { Allocation, Placed }
import ./close_calls { Measurement, Verdict, verdict }
import ./combinations { Daughter, is_inside }
import ./decays { DecayCut }
import ./kinematics { Track }
import ./margins {
  decay_passes_all, keeps_cuts, keeps_decay_cut, keeps_decay_cuts, keeps_pair_cuts, pair_passes_all,
  total_of,
}
import ./particle { Field, Particle }
import ./selection { Cut, PairCut, Pairs }

// Adds bits to a particle until it passes all the cuts just if the original does.
internal inline fn protect_cuts(edit allocation: Allocation, at: Int, cuts: [Cut]) {
  proved require allocation.has(at)

  claim never panics
  claim terminates
  claim allocation.follows(old allocation)
  claim keeps_cuts(
    cuts,
    allocation.draft.entries[at].original,
    allocation.draft.entries[at].decoded,
  )

  close_calls.hold_particle(edit allocation, at, cuts)
  (original, formulas) = (allocation.draft.entries[at].original, allocation.formulas)
  _ = refine_until_safe(
    edit allocation,
    [at],
    cuts,
    original,
    decode: (current, _) => current.draft.entries[at].decoded,
    with_trial: (_, _, _, trial) => trial,
    measure: (cut, particle) => cut.quantity.measure(particle),
    judge: (cut, _) => formulas.judge(cut, original),
    keeps_distance: (cut, decoded) => formulas.keeps_distance(cut, original, decoded),
  )
}

// The same for the particles at two positions. It returns whether they may pass all the cuts.
internal inline fn protect_pair_cuts(
  edit allocation: Allocation,
  first: Int,
  second: Int,
  pairs: Pairs,
) -> Bool {
  proved require allocation.has(first), allocation.has(second)

  claim never panics
  claim terminates
  claim allocation.follows(old allocation)
  claim keeps_pair_cuts(
    pairs.cuts,
    allocation.original_pair(first, second),
    allocation.decoded_pair(first, second),
    pairs.rest_masses(),
  )
  claim result
    or not pair_passes_all(pairs.cuts, allocation.original_pair(first, second), pairs.rest_masses())

  if pairs.cuts.is_empty() { return true }
  (masses, formulas) = (pairs.rest_masses(), allocation.formulas)
  a = allocation.original_track(first)
  b = allocation.original_track(second)
  if pairs.cuts.any(cut => cut.quantity.is_angle()) {
    close_calls.hold_pair(edit allocation, first, second, pairs, a, b)
  }

  refine_until_safe(
    edit allocation,
    [first, second],
    pairs.cuts,
    (a, b),
    decode: (current, two) => (current.decoded_track(two[0]), current.decoded_track(two[1])),
    with_trial: (_, _, at, trial) => if at == first {
      (Track.of(trial), b)
    } else {
      (a, Track.of(trial))
    },
    measure: (cut, tracks) => cut.quantity.measure(tracks.0, tracks.1, masses),
    judge: (cut, stored) => formulas.judge_pair(stored, cut.quantity, a, b),
    keeps_distance: (_, _) => true,
  )
}

// The same again, for the daughters of a way of filling a decay.
internal fn protect_decay_cuts(
  edit allocation: Allocation,
  daughters: [Daughter],
  cuts: [DecayCut],
) -> Bool {
  proved require is_inside(daughters, allocation.draft.entries.size)

  claim never panics
  claim terminates
  claim allocation.follows(old allocation)
  claim keeps_decay_cuts(cuts, allocation.originals(daughters), allocation.copies(daughters))
  claim result or not decay_passes_all(cuts, allocation.originals(daughters))

  if cuts.is_empty() { return true }
  original = allocation.original_total(daughters)
  may_pass = refine_until_safe(
    edit allocation,
    daughters,
    cuts,
    original,
    decode: (current, all) => current.decoded_total(all),
    with_trial: (current, all, at, trial) => current.trial_total(all, at, trial),
    measure: (cut, total) => cut.quantity.measure(total),
    judge: (_, stored) => stored,
    keeps_distance: (_, _) => true,
  )
  proof safe_decay_cuts_are_kept(allocation, daughters)
  may_pass
}

// What the three kinds of cut have in common.
trait AnyCut {
  verdict_on(self, measured: Measurement) -> Verdict
  depends_on(self, field: Field) -> Bool
  has_quantity_of(self, other: Self) -> Bool
}

Cut is AnyCut {
  inline fn verdict_on(self, measured: Measurement) -> Verdict {
    verdict(measured, @comparison, @threshold)
  }

  inline fn depends_on(self, field: Field) -> Bool { @quantity.depends_on(field) }
  inline fn has_quantity_of(self, other: Cut) -> Bool { @quantity == other.quantity }
}

PairCut is AnyCut {
  inline fn verdict_on(self, measured: Measurement) -> Verdict {
    verdict(measured, @comparison, @threshold)
  }

  inline fn depends_on(self, field: Field) -> Bool { @quantity.depends_on(field) }
  inline fn has_quantity_of(self, other: PairCut) -> Bool { @quantity == other.quantity }
}

DecayCut is AnyCut {
  inline fn verdict_on(self, measured: Measurement) -> Verdict {
    verdict(measured, @comparison, @threshold)
  }

  inline fn depends_on(self, field: Field) -> Bool { @quantity.depends_on(field) }
  inline fn has_quantity_of(self, other: DecayCut) -> Bool { @quantity == other.quantity }
}

// Adds bits to the particles until no cut is at risk, and returns whether they may pass all the
// cuts. `Values` are what `measure` works a cut's quantity out from:
// - `original` has those of the originals, and `decode` gets those of the draft.
// - `with_trial` gets the originals' again, with another particle at one position.
// Those two are passed the particles, since a proof knows nothing of what a closure has captured.
//
// `judge` turns the verdict by the stored values into the allocation's Formulas' own, and
// `keeps_distance` says whether the decoded values respect the four-vector margin.
inline fn refine_until_safe<P: Placed, C: AnyCut, Values>(
  edit allocation: Allocation,
  particles: [P],
  cuts: [C],
  original: Values,
  decode: fn(edit Allocation, [P]) -> Values,
  with_trial: fn(edit Allocation, [P], Int, Particle) -> Values,
  measure: pure fn(C, Values) -> Measurement,
  judge: pure fn(C, Verdict) -> Verdict,
  keeps_distance: pure fn(C, Values) -> Bool,
) -> Bool {
  proved require allocation.has_all(particles)

  loop {
    invariant allocation.follows(old allocation)
    decreases allocation.draft.steps_left()

    decoded = decode(edit allocation, particles)
    standing = find_standing(
      allocation,
      particles,
      cuts,
      cut => (measure(cut, original), measure(cut, decoded)),
      judge,
      cut => keeps_distance(cut, decoded),
    )
    :at_risk(index) = standing else return standing == :safely_in
    cut = cuts[index]
    measured = measure(cut, original)
    refine_for_cut(
      edit allocation,
      particles,
      cut.verdict_on(measured),
      field => cut.depends_on(field),
      (current, all, at, trial) => measure(cut, with_trial(edit current, all, at, trial)).value
        - measured.value,
    )
  }
}

// `at_risk` has the index of a cut that needs more bits.
type Standing = safely_in | safely_out | at_risk(Int)

const unmeasured = Measurement { value: 0.0, margin: 0.0 }

spec fn stores_inputs_exactly(
  allocation: Allocation,
  particles: [any Placed],
  cut: any AnyCut,
) -> Bool {
  allocation.has_all(particles) and every each in particles {
    allocation.draft.entries[each.position()].has_exact(
      cut.depends_on(:pt),
      cut.depends_on(:eta),
      cut.depends_on(:phi),
    )
  }
}

// A cut is safe if it clearly gives the same answer after rounding, or else its inputs are exact.
spec fn is_safe(
  allocation: Allocation,
  particles: [any Placed],
  cut: any AnyCut,
  measured: (Measurement, Measurement),
  keeps_distance: Bool,
) -> Bool {
  (cut.verdict_on(measured.0).is_kept_by(cut.verdict_on(measured.1)) and keeps_distance)
    or stores_inputs_exactly(allocation, particles, cut)
}

// What passes every cut has to go on passing each of them, but what misses only has to go on
// missing one. So of the cuts at risk, this prefers the first that the original misses.
inline fn find_standing<C: AnyCut>(
  allocation: Allocation,
  particles: [any Placed],
  cuts: [C],
  measure_both: pure fn(C) -> (Measurement, Measurement),
  judge: pure fn(C, Verdict) -> Verdict,
  keeps_distance: pure fn(C) -> Bool,
) -> Standing {
  proved require allocation.has_all(particles)

  claim never panics
  claim if result is :at_risk(index) {
    0 <= index < cuts.size and not stores_inputs_exactly(allocation, particles, cuts[index])
  }

  claim if result == :safely_in {
    every cut in cuts {
      is_safe(allocation, particles, cut, measure_both(cut), keeps_distance(cut))
    }
  }

  claim if result == :safely_out {
    any cut in cuts {
      cut.verdict_on(measure_both(cut).0) == :misses
        and is_safe(allocation, particles, cut, measure_both(cut), keeps_distance(cut))
    }
  }

  var measured = (unmeasured, unmeasured), missed: Int? = none, other: Int? = none
  for index, cut in cuts {
    invariant index == 0 or identical(measured, measure_both(cuts[index - 1]))
    invariant if (missed else other) is some(k) {
      0 <= k < index and not stores_inputs_exactly(allocation, particles, cuts[k])
    } else {
      every each in cuts[..index] {
        is_safe(allocation, particles, each, measure_both(each), keeps_distance(each))
      }
    }

    // A window is two cuts on one quantity, which is only worked out once.
    if index == 0 or not cut.has_quantity_of(cuts[index - 1]) { measured = measure_both(cut) }
    (before, after) = (cut.verdict_on(measured.0), cut.verdict_on(measured.1))
    misses = before == :misses and judge(cut, before) == :misses
    if (before.is_kept_by(after) and keeps_distance(cut))
        or allocation.are_exact(particles, field => cut.depends_on(field)) {
      if misses { return :safely_out }
    } else if misses {
      missed = missed else index
    } else {
      other = other else index
    }
  }

  if (missed else other) is some(index) { :at_risk(index) } else { :safely_in }
}

// A narrowed value's effect, which puts it after every code, even one that has none. A mass's model
// lets those two tie, and making either rule the other's would change which events are refused.
const last_resort = -1.0

// Gives a bit to the input whose rounding moves the cut's quantity most, or makes them all exact if
// the original is a close call. `shift` says how far the quantity moves if the particle at a
// position is replaced. At least one input has to be inexact.
fn refine_for_cut<P: Placed>(
  edit allocation: Allocation,
  particles: [P],
  original: Verdict,
  inputs: fn(Field) -> Bool,
  shift: fn(edit Allocation, [P], Int, Particle) -> F64,
) {
  proved require allocation.has_all(particles)
  proved require any each in particles {
    not allocation.draft.entries[each.position()].has_exact(inputs(:pt), inputs(:eta), inputs(:phi))
  }

  claim never panics
  claim allocation.follows(old allocation)
  claim allocation.draft.steps_left() < (old allocation).draft.steps_left()

  if original == :too_close {
    allocation.make_exact(particles, inputs)
    return
  }

  var chosen: (Int, Field)? = none, largest = 0.0
  for _done, particle in particles {
    invariant if chosen is some((position, field)) {
      allocation.has(position) and not allocation.draft.entries[position].is_exact(field)
    } else {
      every each in particles[.._done] {
        allocation.draft.entries[each.position()].has_exact(inputs(:pt), inputs(:eta), inputs(:phi))
      }
    }

    at = particle.position()
    entry = allocation.draft.entries[at]
    for field in Field.all {
      if not inputs(field) { continue }
      effect = match entry.storage(field) {
        :coded(_) => {
          var trial = copy entry.original
          trial.set(field, entry.decoded.get(field))
          shift(edit allocation, particles, at, trial).abs()
        }
        :narrowed => last_resort
        :exact => continue
      }

      if chosen is none or effect > largest { (chosen, largest) = ((at, field), effect) }
    }
  }

  (at, field) = chosen else panic("a cut whose inputs are all exact isn't at risk")
  allocation.refine(at, field, 1)
}

proof fn safe_decay_cuts_are_kept(allocation: Allocation, daughters: [Daughter]) {
  spec was = allocation.originals(daughters)
  spec now = allocation.copies(daughters)

  claim every cut: DecayCut {
    measured = (cut.quantity.measure(total_of(was)), cut.quantity.measure(total_of(now)))
    if is_safe(allocation, daughters, cut, measured, true) { keeps_decay_cut(cut, was, now) }
  } by {
    if stores_inputs_exactly(allocation, daughters, cut) {
      prove allocation.has_exact_for(cut.quantity, daughters)
    }
  }
}
