// Keeps particles, pairs and candidates on their own side of each cut.

import ./allocation { Allocation }
import ./close_calls { Measurement, Verdict, verdict }
import ./combinations { Daughter, is_inside, positions_of }
import ./decays { DecayCut }
import ./draft { Entry }
import ./kinematics { PairQuantity, Quantity, RestMasses, Total, Track, is_track_of }
import ./margins {
  clearly_gives, decay_clearly_gives, decay_passes_all, keeps_decay_cut, keeps_decay_cuts, total_of,
  keeps_cut, keeps_pair_cut, pair_clearly_gives, pair_passes_all,
}
import ./particle { Field, Particle }
import ./selection { Cut, PairCut, Pairs }

internal spec fn keeps_cuts(cuts: [Cut], entry: Entry) -> Bool {
  margins.keeps_cuts(cuts, entry.original, entry.decoded)
}

internal spec fn keeps_pair_cuts(pairs: Pairs, a: Entry, b: Entry) -> Bool {
  margins.keeps_pair_cuts(
    pairs.cuts,
    (a.original, b.original),
    (a.decoded, b.decoded),
    pairs.rest_masses(),
  )
}

internal spec fn passes_pair_cuts(pairs: Pairs, a: Entry, b: Entry) -> Bool {
  pair_passes_all(pairs.cuts, (a.original, b.original), pairs.rest_masses())
}

// Adds bits to a particle until it passes all the cuts just if the original does.
internal inline fn protect_cuts(edit allocation: Allocation, at: Int, cuts: [Cut]) {
  proved require allocation.has(at)

  claim never panics
  claim terminates
  claim allocation.follows(old allocation)
  claim keeps_cuts(cuts, allocation.draft.entries[at])

  original = allocation.draft.entries[at].original
  close_calls.hold_particle(edit allocation, at, cuts)
  loop {
    invariant allocation.follows(old allocation)
    decreases allocation.draft.steps_left()

    :at_risk(index) = particle_standing(allocation, at, cuts) else return
    Cut { quantity, comparison, threshold } = cuts[index]
    measured = quantity.measure(original)
    refine_for_cut(
      edit allocation,
      [at],
      verdict(measured, comparison, threshold),
      field => quantity.depends_on(field),
      (_, trial) => quantity.measure(trial).value - measured.value,
    )
  }
}

// Does what `protect_cuts` does for the particles at two positions, and returns whether they may
// pass all the cuts.
internal inline fn protect_pair_cuts(
  edit allocation: Allocation,
  first: Int,
  second: Int,
  pairs: Pairs,
) -> Bool {
  proved require allocation.has(first), allocation.has(second)

  claim never panics
  claim terminates
  claim allocation.follows(old allocation)
  claim keeps_pair_cuts(pairs, allocation.draft.entries[first], allocation.draft.entries[second])
  claim result
    or not passes_pair_cuts(
      pairs,
      allocation.draft.entries[first],
      allocation.draft.entries[second],
    )

  if pairs.cuts.is_empty() { return true }
  rest_masses = pairs.rest_masses()
  a = allocation.original_track(first)
  b = allocation.original_track(second)
  if pairs.cuts.any(cut => cut.quantity.is_angle()) {
    close_calls.hold_pair(edit allocation, first, second, pairs, a, b)
  }

  loop {
    decreases allocation.draft.steps_left()

    decoded = (allocation.decoded_track(first), allocation.decoded_track(second))
    standing = pair_standing(allocation, first, second, pairs, (a, b), decoded)
    :at_risk(index) = standing else return standing == :safely_in
    PairCut { quantity, comparison, threshold } = pairs.cuts[index]
    measured = quantity.measure(a, b, rest_masses)
    refine_for_cut(
      edit allocation,
      [first, second],
      verdict(measured, comparison, threshold),
      field => quantity.depends_on(field),
      (at, trial) => {
        (trial_a, trial_b) = if at == first { (Track.of(trial), b) } else { (a, Track.of(trial)) }
        quantity.measure(trial_a, trial_b, rest_masses).value - measured.value
      },
    )
  }
}

// The same again, for the daughters of a way of filling a decay.
internal fn protect_decay_cuts(
  edit allocation: Allocation,
  daughters: [Daughter],
  cuts: [DecayCut],
) -> Bool {
  proved require is_inside(daughters, allocation.draft.entries.size)

  claim never panics
  claim terminates
  claim allocation.follows(old allocation)
  claim keeps_decay_cuts(cuts, allocation.originals(daughters), allocation.copies(daughters))
  claim result or not decay_passes_all(cuts, allocation.originals(daughters))

  if cuts.is_empty() { return true }
  original = allocation.original_total(daughters)
  loop {
    invariant allocation.follows(old allocation)
    decreases allocation.draft.steps_left()

    decoded = allocation.decoded_total(daughters)
    standing = decay_standing(allocation, daughters, cuts, original, decoded)
    :at_risk(index) = standing else return standing == :safely_in
    DecayCut { quantity, comparison, threshold } = cuts[index]
    measured = quantity.measure(original)
    tracks = daughters.map(daughter => (daughter, allocation.original_track(daughter.at)))
    refine_for_cut(
      edit allocation,
      positions_of(daughters),
      verdict(measured, comparison, threshold),
      field => quantity.depends_on(field),
      (at, trial) => {
        var total = Total {}
        for (daughter, track) in tracks {
          total = total.plus(
            if daughter.at == at { Track.of(trial) } else { track },
            daughter.rest_mass(),
          )
        }

        quantity.measure(total).value - measured.value
      },
    )
  }
}

const unmeasured = Measurement { value: 0.0, margin: 0.0 }

// `at_risk` has the index of a cut that needs more bits.
type Standing = safely_in | safely_out | at_risk(Int)

spec fn is_exact_for(quantity: Quantity, entry: Entry) -> Bool {
  entry.has_exact(quantity.depends_on(:pt), quantity.depends_on(:eta), quantity.depends_on(:phi))
}

spec fn are_exact_for(quantity: PairQuantity, a: Entry, b: Entry) -> Bool {
  (pt, eta, phi) = (quantity.depends_on(:pt), quantity.depends_on(:eta), quantity.depends_on(:phi))
  a.has_exact(pt, eta, phi) and b.has_exact(pt, eta, phi)
}

inline fn particle_standing(allocation: Allocation, at: Int, cuts: [Cut]) -> Standing {
  proved require allocation.has(at)

  claim never panics
  claim if result is :at_risk(index) {
    0 <= index < cuts.size and not is_exact_for(cuts[index].quantity, allocation.draft.entries[at])
  }

  claim result is :at_risk(_) or keeps_cuts(cuts, allocation.draft.entries[at])

  entry = allocation.draft.entries[at]
  var risks = Risks {}
  for index, cut in cuts {
    invariant if risks.first() is some(k) {
      0 <= k < index and not is_exact_for(cuts[k].quantity, entry)
    }

    invariant if risks.first() is none {
      every k in 0..index { keeps_cut(cuts[k], entry.original, entry.decoded) }
    }

    before = verdict(cut.quantity.measure(entry.original), cut.comparison, cut.threshold)
    after = verdict(cut.quantity.measure(entry.decoded), cut.comparison, cut.threshold)
    judged = allocation.formulas.judge(cut, entry.original)
    if (before.is_kept_by(after)
          and allocation.formulas.keeps_distance(cut, entry.original, entry.decoded))
        or allocation.are_exact([at], field => cut.quantity.depends_on(field)) {
      if judged == :misses { return :safely_out }
    } else {
      risks.add(index, judged)
    }
  }

  risks.standing()
}

inline fn pair_standing(
  allocation: Allocation,
  first: Int,
  second: Int,
  pairs: Pairs,
  original: (Track, Track),
  decoded: (Track, Track),
) -> Standing {
  spec a = allocation.draft.entries[first]
  spec b = allocation.draft.entries[second]

  proved require allocation.has(first), allocation.has(second)
  proved require is_track_of(original.0, a.original), is_track_of(original.1, b.original)
  proved require is_track_of(decoded.0, a.decoded), is_track_of(decoded.1, b.decoded)

  claim never panics
  claim if result is :at_risk(index) {
    0 <= index < pairs.cuts.size
      and not are_exact_for(
        pairs.cuts[index].quantity,
        allocation.draft.entries[first],
        allocation.draft.entries[second],
      )
  }

  claim result is :at_risk(_) or keeps_pair_cuts(pairs, a, b)
  claim if result == :safely_out { not passes_pair_cuts(pairs, a, b) }

  masses = pairs.rest_masses()
  spec was = (allocation.draft.entries[first].original, allocation.draft.entries[second].original)
  spec now = (allocation.draft.entries[first].decoded, allocation.draft.entries[second].decoded)

  // A window is two cuts on one quantity, which is only worked out once.
  var known: PairQuantity? = none, measured = (unmeasured, unmeasured), risks = Risks {}
  for index, cut in pairs.cuts {
    invariant if known is some(quantity) {
      identical(measured, measure_both(quantity, original, decoded, masses))
    }

    if known != cut.quantity {
      known = cut.quantity
      measured = measure_both(cut.quantity, original, decoded, masses)
    }

    before = verdict(measured.0, cut.comparison, cut.threshold)
    after = verdict(measured.1, cut.comparison, cut.threshold)
    prove (before == :misses) == pair_clearly_gives(false, cut, was, masses)
    prove (after == :misses) == pair_clearly_gives(false, cut, now, masses)
    prove (after == :passes) == pair_clearly_gives(true, cut, now, masses)
    judged = allocation.formulas.judge_pair(before, cut.quantity, original.0, original.1)
    if before.is_kept_by(after)
        or allocation.are_exact([first, second], field => cut.quantity.depends_on(field)) {
      prove allocation.draft.entries[first].is_sound(allocation.draft.coarse_bits)
      prove allocation.draft.entries[second].is_sound(allocation.draft.coarse_bits)
      prove keeps_pair_cut(cut, was, now, masses)
      if judged == :misses { return :safely_out }
    } else {
      risks.add(index, judged)
    }
  }

  risks.standing()
}

inline fn measure_both(
  quantity: PairQuantity,
  original: (Track, Track),
  decoded: (Track, Track),
  masses: RestMasses,
) -> (Measurement, Measurement) {
  (quantity.measure(original.0, original.1, masses), quantity.measure(decoded.0, decoded.1, masses))
}

fn decay_standing(
  allocation: Allocation,
  daughters: [Daughter],
  cuts: [DecayCut],
  original: Total,
  decoded: Total,
) -> Standing {
  spec was = allocation.originals(daughters)
  spec now = allocation.copies(daughters)

  proved require is_inside(daughters, allocation.draft.entries.size)
  proved require identical(original, total_of(was)), identical(decoded, total_of(now))

  claim never panics
  claim if result is :at_risk(index) {
    0 <= index < cuts.size and not allocation.has_exact_for(cuts[index].quantity, daughters)
  }

  claim result is :at_risk(_) or keeps_decay_cuts(cuts, was, now)
  claim if result == :safely_out { not decay_passes_all(cuts, was) }

  var risks = Risks {}
  for index, cut in cuts {
    invariant if risks.first() is some(k) {
      0 <= k < index and not allocation.has_exact_for(cuts[k].quantity, daughters)
    }

    invariant if risks.first() is none {
      every k in 0..index { keeps_decay_cut(cuts[k], was, now) }
    }

    before = verdict(cut.quantity.measure(original), cut.comparison, cut.threshold)
    after = verdict(cut.quantity.measure(decoded), cut.comparison, cut.threshold)
    prove (before == :misses) == decay_clearly_gives(false, cut, was)
    prove (before == :passes) == decay_clearly_gives(true, cut, was)
    prove (after == :misses) == decay_clearly_gives(false, cut, now)
    prove (after == :passes) == decay_clearly_gives(true, cut, now)
    if before.is_kept_by(after)
        or allocation.are_exact(positions_of(daughters), field => cut.quantity.depends_on(field)) {
      prove keeps_decay_cut(cut, was, now)
      if before == :misses { return :safely_out }
    } else {
      risks.add(index, before)
    }
  }

  risks.standing()
}

// The first cut at risk that the original misses, and the first that it doesn't. What passes every
// cut has to go on passing each of them, but what misses only has to go on missing one.
type Risks { missed: Int? = none, other: Int? = none }

inline fn Risks.add(edit self, index: Int, original: Verdict) {
  if original == :misses { @missed = @missed else index } else { @other = @other else index }
}

inline fn Risks.first(self) -> Int? { @missed else @other }

inline fn Risks.standing(self) -> Standing {
  if @first() is some(index) { :at_risk(index) } else { :safely_in }
}

// Gives a bit to the input whose rounding moves the cut's quantity most. `shift` says how far it
// moves if the particle at a position is replaced. At least one input has to be inexact.
fn refine_for_cut(
  edit allocation: Allocation,
  positions: [Int],
  original: Verdict,
  inputs: fn(Field) -> Bool,
  shift: fn(Int, Particle) -> F64,
) {
  proved require every at in positions { allocation.has(at) }
  proved require any at in positions {
    not allocation.draft.entries[at].has_exact(inputs(:pt), inputs(:eta), inputs(:phi))
  }

  claim never panics
  claim allocation.follows(old allocation)
  claim allocation.draft.steps_left() < (old allocation).draft.steps_left()

  if original == :too_close {
    allocation.make_exact(positions, inputs)
    return
  }

  var chosen: (Int, Field)? = none, largest = 0.0
  for _done, at in positions {
    invariant if chosen is some((position, field)) {
      allocation.has(position) and not allocation.draft.entries[position].is_exact(field)
    } else {
      every each in positions[.._done] {
        allocation.draft.entries[each].has_exact(inputs(:pt), inputs(:eta), inputs(:phi))
      }
    }

    entry = allocation.draft.entries[at]
    for field in Field.all {
      if not inputs(field) or entry.is_exact(field) { continue }
      var trial = copy entry.original
      trial.set(field, entry.decoded.get(field))

      // A bit for a narrowed value gets the event refused, so it's the last to be chosen.
      effect = if entry.is_coded(field) { shift(at, trial).abs() } else { -1.0 }
      if chosen is none or effect > largest { (chosen, largest) = ((at, field), effect) }
    }
  }

  (at, field) = chosen else panic("a cut whose inputs are all exact isn't at risk")
  allocation.refine(at, field, 1)
}
