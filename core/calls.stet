// Which of the user's functions a selection calls, and which copies of an event they can be given.
//
// A function may rely on the parts of its selection that come before it, as when it reads two muons
// that those have counted. So it mustn't see an event on which the selection wouldn't call it.
// After a close call, the user's own formulas may reach a function that the package's don't, or the
// other way round.

import ./close_calls { Formulas, Verdict }
import ./combinations { Search, Slot, are_inside, lists_in, twins_in }
import ./counts
import ./decays { Decay, tracks_of }
import ./kinematics { Track }
import ./particle { Particle }
import ./promises { is_settled_before, keeps_answers }
import ./selection { Condition, Pairs }

// A function, and what it says of the original event.
internal data Call { accepts: fn([Particle]) -> Bool, answer: Bool }

internal spec fn give_answers(calls: [Call], event: [Particle]) -> Bool {
  every call in calls { call.accepts(event) == call.answer }
}

// This stops at the first answer that differs, since the later functions may rely on it.
internal fn are_repeated(calls: [Call], trial: [Particle]) -> Bool {
  claim result == give_answers(calls, trial)

  calls.all(call => call.accepts(trial) == call.answer)
}

internal fn has_function(condition: Condition) -> Bool {
  claim every before: List<Particle> {
    every after: List<Particle> { result or keeps_answers(condition, before, after) }
  }

  match condition {
    :particles(_, _) | :pairs(_, _) | :candidates(_, _) => false
    :custom(_) => true
    :all_of(parts) | :any_of(parts) | :none_of(parts) => parts.any(part => has_function(part))
  }
}

// Replaces `calls` with those that the selection makes. It returns false if some formula could make
// another, which the packer mustn't.
internal fn record_all(
  condition: Condition,
  event: [Particle],
  formulas: Formulas,
  edit calls: List<Call>,
) -> Bool {
  claim if result { give_answers(calls, event) }
  claim every after: List<Particle> {
    if result and give_answers(calls, after) { keeps_answers(condition, event, after) }
  }

  if record_afresh(condition, event, Walk { formulas }, edit calls) { return true }

  // A close call that only four-vectors have can't lead them to another function, if the stored
  // values reach every one that there is.
  every_function = Walk { formulas: :stored_values, may_skip_functions: false }
  formulas == :four_vectors and record_afresh(condition, event, every_function, edit calls)
}

// How `record` goes through a selection: whose close calls count, and whether a part that settles
// its list's answer may leave functions unreached.
data Walk { formulas: Formulas, may_skip_functions: Bool = true }

inline fn record_afresh(
  condition: Condition,
  event: [Particle],
  walk: Walk,
  edit calls: List<Call>,
) -> Bool {
  calls.clear()
  record(condition, event, walk, true, edit calls) is not none
}

// Returns the condition's verdict, and adds the calls that it made, in order. It's none if a close
// call decides whether a function is reached, and then that function isn't called, or if it skips
// one that the walk needs. `is_certain` says whether the selection gets as far as this condition
// by every formula.
fn record(
  condition: Condition,
  event: [Particle],
  walk: Walk,
  is_certain: Bool,
  edit calls: List<Call>,
) -> Verdict? {
  claim if result is some(verdict) { verdict.allows(condition.is_met_by(event)) }
  claim if give_answers(old calls, event) { give_answers(calls, event) }
  claim every after: List<Particle> {
    if result is not none and give_answers(calls, after) {
      give_answers(old calls, after) and keeps_answers(condition, event, after)
    }
  }

  match condition {
    :particles(least, group) => counts.has_particles(least, group, event, walk.formulas)
    :pairs(least, pairs) => counts.has_pairs(least, pairs, event, walk.formulas)
    :candidates(least, decay) => decay.has_candidates(least, event, walk.formulas)
    :custom(accepts) => {
      if not is_certain { return none }
      answer = accepts(event)
      calls.push(Call { accepts, answer })
      if answer { :passes } else { :misses }
    }
    :all_of(parts) => record_until(false, parts, event, walk, is_certain, edit calls)?.opposite()
    :any_of(parts) => record_until(true, parts, event, walk, is_certain, edit calls)
    :none_of(parts) => record_until(true, parts, event, walk, is_certain, edit calls)?.opposite()
  }
}

// The verdict is on whether a part gives the decisive answer. This stops at one that clearly does.
fn record_until(
  decisive: Bool,
  parts: [Condition],
  event: [Particle],
  walk: Walk,
  is_certain: Bool,
  edit calls: List<Call>,
) -> Verdict? {
  claim if result is some(verdict) {
    verdict.allows(is_settled_before(parts.size, decisive, parts, event))
  }

  claim if give_answers(old calls, event) { give_answers(calls, event) }
  claim every after: List<Particle> {
    if result is not none and give_answers(calls, after) {
      give_answers(old calls, after) and every k, part in parts {
        is_settled_before(k, decisive, parts, event) or keeps_answers(part, event, after)
      }
    }
  }

  var has_close_call = false
  for k, part in parts {
    verdict = try record(part, event, walk, is_certain and not has_close_call, edit calls)
    if verdict == :too_close {
      has_close_call = true
    } else if (verdict == :passes) == decisive {
      if not walk.may_skip_functions and parts[k + 1..].any(has_function) { return none }
      return :passes
    }
  }

  if has_close_call { :too_close } else { :misses }
}

// Whether the particle at a position is in the same groups and pairs of the condition in `trial` as
// in `event`. Counting them all afresh for each trial would take the cube of the event's size.
internal fn keeps_places(
  condition: Condition,
  event: [Particle],
  trial: [Particle],
  at: Int,
) -> Bool {
  proved require 0 <= at < event.size, trial.size == event.size

  match condition {
    :particles(_, group) => group.has(event[at]) == group.has(trial[at])
    :pairs(_, pairs) => keeps_partners(pairs, event, trial, at)
    :candidates(_, decay) => keeps_parts(decay, event, trial, at)
    :custom(_) => true
    :all_of(parts) | :any_of(parts) | :none_of(parts) =>
      parts.all(part => keeps_places(part, event, trial, at))
  }
}

// The decay's own cuts, and those of the decays inside it, are left to `keeps_ways`.
fn keeps_parts(decay: Decay, event: [Particle], trial: [Particle], at: Int) -> Bool {
  proved require 0 <= at < event.size, trial.size == event.size

  decay.parts.all(part => match part {
    :group(group) => group.has(event[at]) == group.has(trial[at])
    :pairs(pairs) => keeps_partners(pairs, event, trial, at)
    :decay(inner) => keeps_parts(inner, event, trial, at)
  })
}

fn keeps_partners(pairs: Pairs, event: [Particle], trial: [Particle], at: Int) -> Bool {
  proved require 0 <= at < event.size, trial.size == event.size

  (was, now) = (event[at], trial[at])
  if pairs.first.has(was) != pairs.first.has(now)
      or pairs.second.has(was) != pairs.second.has(now) {
    return false
  }

  for other in 0..event.size {
    if other == at { continue }
    if are_paired(pairs, was, event[other]) != are_paired(pairs, now, trial[other])
        or are_paired(pairs, event[other], was) != are_paired(pairs, trial[other], now) {
      return false
    }
  }

  true
}

fn are_paired(pairs: Pairs, a: Particle, b: Particle) -> Bool {
  pairs.first.has(a)
    and pairs.second.has(b)
    and pairs.signs.allow(a.charge, b.charge)
    and (pairs.cuts.is_empty() or pairs.passes_cuts(Track.of(a), Track.of(b)))
}

// A decay that has cuts of its own, and the ways of filling its parts in the original event.
internal data Watch { decay: Decay, slots: List<Slot> }

internal spec fn fit(watches: [Watch], size: Int) -> Bool {
  opaque
  every watch in watches {
    every slot in watch.slots { are_inside(slot.ways, size) }
  }
}

// Adds a watch for each such decay in the condition, at any level.
internal fn watch_condition(condition: Condition, event: [Particle], edit watches: List<Watch>) {
  proved require fit(watches, event.size)

  claim fit(watches, event.size)

  match condition {
    :particles(_, _) | :pairs(_, _) | :custom(_) => {}
    :candidates(_, decay) => watch_decay(decay, event, edit watches)
    :all_of(parts) | :any_of(parts) | :none_of(parts) => {
      for part in parts { watch_condition(part, event, edit watches) }
    }
  }
}

fn watch_decay(decay: Decay, event: [Particle], edit watches: List<Watch>) {
  proved require fit(watches, event.size)

  claim fit(watches, event.size)

  for part in decay.parts {
    if part is :decay(inner) { watch_decay(inner, event, edit watches) }
  }

  if decay.cuts.is_empty() { return }
  watches.push(Watch { decay, slots: decay.find_slots(event, tracks_of(event), :as_calculated) })
}

// Whether each way that uses the particle at a position passes its decay's own cuts in `trial` just
// if it does in `event`.
internal inline fn keeps_ways(
  edit watches: [Watch],
  event: [Particle],
  trial: [Particle],
  at: Int,
) -> Bool {
  proved require fit(watches, event.size), trial.size == event.size

  claim identical(watches, old watches)

  for edit watch in watches {
    if not watch.keeps_ways(event, trial, at) { return false }
  }

  true
}

fn Watch.keeps_ways(edit self, event: [Particle], trial: [Particle], at: Int) -> Bool {
  proved require trial.size == event.size,
    every slot in @slots { are_inside(slot.ways, event.size) }

  claim identical(self, old self)

  for k in 0..@slots.size {
    with_particle = @slots[k].ways.filter(way => way.any(daughter => daughter.at == at))
    if with_particle.is_empty() { continue }

    // The slot is narrowed in place and then put back, to save copying the others.
    all = replace(edit @slots[k].ways, with_particle)
    is_kept = passes_alike(@decay, @slots, event, trial)
    @slots[k].ways = all
    if not is_kept { return false }
  }

  true
}

fn passes_alike(decay: Decay, slots: [Slot], event: [Particle], trial: [Particle]) -> Bool {
  proved require trial.size == event.size, every slot in slots { are_inside(slot.ways, event.size) }

  claim never panics
  claim terminates

  (before, after) = (tracks_of(event), tracks_of(trial))
  proof combinations.combinations_are_inside(lists_in(slots), twins_in(slots), event.size)
  var search = Search(slots)
  while search.advance() {
    invariant are_inside(search.remaining(), event.size)
    decreases search.remaining().size

    way = search.way
    if decay.allows_charge(way, event)
        and decay.passes_cuts(way, before, event, :as_calculated)
          != decay.passes_cuts(way, after, trial, :as_calculated) {
      return false
    }
  }

  true
}
