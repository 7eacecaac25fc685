// Keeps the answer of a selection that's a function of the user's.

import ./allocation { Allocation }
import ./particle { Field, Particle }

// Nothing is known about the function, so this starts from the original event, and rounds one value
// after another. If one changes the answer, it gets bits until the answer is back, which at the
// latest is when it's exact. `trial` is working space.
internal fn protect_answer(
  edit allocation: Allocation,
  accepts: fn([Particle]) -> Bool,
  answer: Bool,
  edit trial: List<Particle>,
) {
  trial.clear()
  for entry in allocation.draft.entries { trial.push(entry.decoded) }
  if accepts(trial) == answer { return }

  for at, entry in allocation.draft.entries { trial[at] = entry.original }
  for at in 0..trial.size {
    for field in Field.all {
      loop {
        entry = allocation.draft.entries[at]
        trial[at].set(field, entry.decoded.get(field))
        if entry.is_exact(field) or accepts(trial) == answer { break }
        allocation.refine(at, field, 1)
      }
    }
  }
}
