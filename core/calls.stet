// Which of the user's functions a selection calls, and which copies of an event they can be given.
//
// A function may rely on the parts of its selection that come before it, as when it reads two muons
// that those have counted. So it mustn't see an event on which the selection wouldn't call it.

import ./kinematics { Track }
import ./particle { Particle }
import ./promises { is_settled_before, keeps_answers }
import ./selection { Condition, Pairs }

// A function, and what it says of the original event.
internal data Call { accepts: fn([Particle]) -> Bool, answer: Bool }

internal spec fn give_answers(calls: [Call], event: [Particle]) -> Bool {
  every call in calls { call.accepts(event) == call.answer }
}

// This stops at the first answer that differs, since the later functions may rely on it.
internal fn are_repeated(calls: [Call], trial: [Particle]) -> Bool {
  claim result == give_answers(calls, trial)

  calls.all(call => call.accepts(trial) == call.answer)
}

internal fn has_function(condition: Condition) -> Bool {
  claim every before: List<Particle> {
    every after: List<Particle> { result or keeps_answers(condition, before, after) }
  }

  match condition {
    :particles(_, _) | :pairs(_, _) => false
    :custom(_) => true
    :all_of(parts) | :any_of(parts) | :none_of(parts) => parts.any(part => has_function(part))
  }
}

// Returns the condition's answer, and adds the calls that it made, in order.
internal fn record(condition: Condition, event: [Particle], edit calls: List<Call>) -> Bool {
  claim result == condition.is_met_by(event)
  claim if give_answers(old calls, event) { give_answers(calls, event) }
  claim every after: List<Particle> {
    if give_answers(calls, after) {
      give_answers(old calls, after) and keeps_answers(condition, event, after)
    }
  }

  match condition {
    :particles(_, _) | :pairs(_, _) => condition.holds(event)
    :custom(accepts) => {
      answer = accepts(event)
      calls.push(Call { accepts, answer })
      answer
    }
    :all_of(parts) => not record_until(false, parts, event, edit calls)
    :any_of(parts) => record_until(true, parts, event, edit calls)
    :none_of(parts) => not record_until(true, parts, event, edit calls)
  }
}

// Returns whether a part gave the decisive answer, and stops there if so.
fn record_until(
  decisive: Bool,
  parts: [Condition],
  event: [Particle],
  edit calls: List<Call>,
) -> Bool {
  claim result == is_settled_before(parts.size, decisive, parts, event)
  claim if give_answers(old calls, event) { give_answers(calls, event) }
  claim every after: List<Particle> {
    if give_answers(calls, after) {
      give_answers(old calls, after) and every k, part in parts {
        is_settled_before(k, decisive, parts, event) or keeps_answers(part, event, after)
      }
    }
  }

  for part in parts {
    if record(part, event, edit calls) == decisive { return true }
  }

  false
}

// Whether the particle at a position is in the same groups and pairs of the condition in `trial` as
// in `event`. Counting them all afresh for each trial would take the cube of the event's size.
internal fn keeps_places(
  condition: Condition,
  event: [Particle],
  trial: [Particle],
  at: Int,
) -> Bool {
  proved require 0 <= at < event.size, trial.size == event.size

  match condition {
    :particles(_, group) => group.has(event[at]) == group.has(trial[at])
    :pairs(_, pairs) => keeps_partners(pairs, event, trial, at)
    :custom(_) => true
    :all_of(parts) | :any_of(parts) | :none_of(parts) =>
      parts.all(part => keeps_places(part, event, trial, at))
  }
}

fn keeps_partners(pairs: Pairs, event: [Particle], trial: [Particle], at: Int) -> Bool {
  proved require 0 <= at < event.size, trial.size == event.size

  (was, now) = (event[at], trial[at])
  if pairs.first.has(was) != pairs.first.has(now)
      or pairs.second.has(was) != pairs.second.has(now) {
    return false
  }

  for other in 0..event.size {
    if other == at { continue }
    if are_paired(pairs, was, event[other]) != are_paired(pairs, now, trial[other])
        or are_paired(pairs, event[other], was) != are_paired(pairs, trial[other], now) {
      return false
    }
  }

  true
}

fn are_paired(pairs: Pairs, a: Particle, b: Particle) -> Bool {
  pairs.first.has(a)
    and pairs.second.has(b)
    and pairs.signs.allow(a.charge, b.charge)
    and (pairs.cuts.is_empty() or pairs.passes_cuts(Track.of(a), Track.of(b)))
}
