// Keeps the answers of the user's functions in a selection.

import ./allocation { Allocation }
import ./calls as calling { Call, Watch, are_repeated, give_answers, keeps_places, keeps_ways }
import ./particle { Field, Particle }
import ./promises { keeps_answers }
import ./selection { Condition }

// Nothing is known about the functions, so this starts from the original event, and rounds one
// value after another. If one changes an answer, a group, a pair or a candidate, it gets bits until
// that's back, which at the latest is when it's exact. If it's in doubt whether a function is
// reached, nothing is rounded. `calls` and `trial` are working space.
internal fn protect_answers(
  edit allocation: Allocation,
  condition: Condition,
  event: [Particle],
  edit calls: List<Call>,
  edit trial: List<Particle>,
) {
  proved require identical(allocation.draft.original(), event)

  claim allocation.follows(old allocation)
  claim allocation.has_changed or keeps_answers(condition, event, allocation.draft.decoded())

  // Until a round adds nothing, the draft may lack a member, a pair or a candidate that a function
  // relies on.
  if allocation.has_changed { return }

  if not calling.record_all(condition, event, allocation.formulas, edit calls) {
    make_all_exact(edit allocation)
    proof promises.unchanged_event_keeps_answers(condition, event)
    return
  }

  trial.clear()
  for entry in allocation.draft.entries { trial.push(entry.decoded) }
  prove identical(trial, allocation.draft.decoded())
  if are_repeated(calls, trial) { return }

  var watches = List<Watch>()
  calling.watch_condition(condition, event, edit watches)
  for at, entry in allocation.draft.entries { trial[at] = entry.original }
  spec entries = allocation.draft.entries
  for at in 0..trial.size {
    // The prover can find this by itself, but only slowly.
    invariant calling.fit(watches, event.size)
    invariant allocation.has_changed or every i, entry in entries {
      identical(trial[i], if i < at { entry.decoded } else { entry.original })
    }

    round_particle(edit allocation, at, condition, edit watches, event, calls, edit trial)
  }
}

// This keeps the answer of a function that mustn't be asked, whichever values it reads.
fn make_all_exact(edit allocation: Allocation) {
  claim allocation.follows(old allocation)
  claim allocation.has_changed or identical(allocation.draft.decoded(), allocation.draft.original())

  allocation.make_exact(List.filled_by(allocation.draft.entries.size, at => at), _ => true)
}

inline fn round_particle(
  edit allocation: Allocation,
  at: Int,
  condition: Condition,
  edit watches: [Watch],
  event: [Particle],
  calls: [Call],
  edit trial: [Particle],
) {
  proved require allocation.has(at), trial.size == event.size == allocation.draft.entries.size
  proved require calling.fit(watches, event.size)
  proved require allocation.has_changed
    or (give_answers(calls, trial) and identical(trial[at], allocation.draft.entries[at].original))

  claim allocation.follows(old allocation) and identical(watches, old watches)
  claim allocation.has_changed
    or (give_answers(calls, trial)
      and identical(trial, (old trial).with_item_at(at, allocation.draft.entries[at].decoded)))

  round_value(edit allocation, at, :pt, condition, edit watches, event, calls, edit trial)
  round_value(edit allocation, at, :eta, condition, edit watches, event, calls, edit trial)
  round_value(edit allocation, at, :phi, condition, edit watches, event, calls, edit trial)
}

inline fn round_value(
  edit allocation: Allocation,
  at: Int,
  field: Field,
  condition: Condition,
  edit watches: [Watch],
  event: [Particle],
  calls: [Call],
  edit trial: [Particle],
) {
  proved require allocation.has(at), trial.size == event.size == allocation.draft.entries.size
  proved require calling.fit(watches, event.size)
  proved require allocation.has_changed
    or (give_answers(calls, trial)
      and identical(trial[at].get(field), allocation.draft.entries[at].original.get(field)))

  claim allocation.follows(old allocation) and identical(watches, old watches)
  claim allocation.has_changed
    or identical(
      trial,
      (old trial).with_item_at(
        at,
        with_value((old trial)[at], field, allocation.draft.entries[at].decoded.get(field)),
      ),
    )
  claim allocation.has_changed or give_answers(calls, trial)

  loop {
    invariant allocation.follows(old allocation)
    invariant allocation.has_changed or identical(trial, old trial)
    decreases allocation.draft.steps_left()

    entry = allocation.draft.entries[at]
    trial[at].set(field, entry.decoded.get(field))
    prove if entry.is_exact(field) and not allocation.has_changed { identical(trial, old trial) }
    if entry.is_exact(field) { return }
    if keeps_places(condition, event, trial, at)
        and keeps_ways(edit watches, event, trial, at)
        and are_repeated(calls, trial) {
      return
    }

    allocation.refine(at, field, 1)
  }
}

spec fn with_value(particle: Particle, field: Field, value: F64) -> Particle {
  var changed = particle
  changed.set(field, value)
  changed
}
