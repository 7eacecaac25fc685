// Keeps the answer of a selection that's a function of the user's.

import ./allocation { Allocation }
import ./particle { Field, Particle }

// Nothing is known about the function, so this starts from the original event, and rounds one value
// after another. If one changes the answer, it gets bits until the answer is back, which at the
// latest is when it's exact. `trial` is working space.
internal fn protect_answer(
  edit allocation: Allocation,
  accepts: fn([Particle]) -> Bool,
  answer: Bool,
  edit trial: List<Particle>,
) {
  claim allocation.follows(old allocation)

  trial.clear()
  for entry in allocation.draft.entries { trial.push(entry.decoded) }
  if accepts(trial) == answer { return }

  for at, entry in allocation.draft.entries { trial[at] = entry.original }
  for at in 0..trial.size {
    invariant allocation.follows(old allocation)

    for field in Field.all {
      invariant allocation.follows(old allocation)

      round_value(edit allocation, at, field, accepts, answer, edit trial)
    }
  }
}

inline fn round_value(
  edit allocation: Allocation,
  at: Int,
  field: Field,
  accepts: fn([Particle]) -> Bool,
  answer: Bool,
  edit trial: [Particle],
) {
  proved require allocation.has(at), trial.size == allocation.draft.entries.size

  claim allocation.follows(old allocation)

  loop {
    invariant allocation.follows(old allocation)
    decreases allocation.draft.steps_left()

    entry = allocation.draft.entries[at]
    trial[at].set(field, entry.decoded.get(field))
    if entry.is_exact(field) or accepts(trial) == answer { return }
    allocation.refine(at, field, 1)
  }
}
