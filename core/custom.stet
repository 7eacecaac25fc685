// Keeps the answer of a selection that's a function of the user's.

import ./allocation { Allocation }
import ./particle { Field, Particle }

// Nothing is known about the function, so this starts from the original event, and rounds one value
// after another. If one changes the answer, it gets bits until the answer is back, which at the
// latest is when it's exact. `trial` is working space.
internal fn protect_answer(
  edit allocation: Allocation,
  accepts: fn([Particle]) -> Bool,
  answer: Bool,
  edit trial: List<Particle>,
) {
  proved require accepts(allocation.draft.original()) == answer

  claim allocation.follows(old allocation)
  claim allocation.has_changed or accepts(allocation.draft.decoded()) == answer

  trial.clear()
  for entry in allocation.draft.entries { trial.push(entry.decoded) }
  prove identical(trial, allocation.draft.decoded())
  if accepts(trial) == answer { return }

  for at, entry in allocation.draft.entries { trial[at] = entry.original }
  spec entries = allocation.draft.entries
  for at in 0..trial.size {
    invariant allocation.has_changed or every i, entry in entries {
      identical(trial[i], if i < at { entry.decoded } else { entry.original })
    }

    round_particle(edit allocation, at, accepts, answer, edit trial)
  }
}

inline fn round_particle(
  edit allocation: Allocation,
  at: Int,
  accepts: fn([Particle]) -> Bool,
  answer: Bool,
  edit trial: [Particle],
) {
  proved require allocation.has(at), trial.size == allocation.draft.entries.size
  proved require allocation.has_changed
    or (accepts(trial) == answer and identical(trial[at], allocation.draft.entries[at].original))

  claim allocation.follows(old allocation)
  claim allocation.has_changed
    or (accepts(trial) == answer
      and identical(trial, (old trial).with_item_at(at, allocation.draft.entries[at].decoded)))

  prove allocation.draft.entries[at].is_sound(allocation.draft.coarse_bits)
  round_value(edit allocation, at, :pt, accepts, answer, edit trial)
  round_value(edit allocation, at, :eta, accepts, answer, edit trial)
  round_value(edit allocation, at, :phi, accepts, answer, edit trial)
}

inline fn round_value(
  edit allocation: Allocation,
  at: Int,
  field: Field,
  accepts: fn([Particle]) -> Bool,
  answer: Bool,
  edit trial: [Particle],
) {
  proved require allocation.has(at), trial.size == allocation.draft.entries.size
  proved require allocation.has_changed
    or (accepts(trial) == answer
      and identical(trial[at].get(field), allocation.draft.entries[at].original.get(field)))

  claim allocation.follows(old allocation)
  claim allocation.has_changed
    or identical(
      trial,
      (old trial).with_item_at(
        at,
        with_value((old trial)[at], field, allocation.draft.entries[at].decoded.get(field)),
      ),
    )
  claim allocation.has_changed or accepts(trial) == answer

  loop {
    invariant allocation.follows(old allocation)
    invariant allocation.has_changed or identical(trial, old trial)
    decreases allocation.draft.steps_left()

    entry = allocation.draft.entries[at]
    trial[at].set(field, entry.decoded.get(field))
    prove if entry.is_exact(field) and not allocation.has_changed { identical(trial, old trial) }
    if entry.is_exact(field) or accepts(trial) == answer { return }
    allocation.refine(at, field, 1)
  }
}

spec fn with_value(particle: Particle, field: Field, value: F64) -> Particle {
  var changed = particle
  changed.set(field, value)
  changed
}
