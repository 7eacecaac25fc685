// Decides how many bits each value gets.
//
// Every value starts coarse. Each target then looks at what a reader would really get, and adds
// bits until it's satisfied. A finer code can happen to lie further from the original, and so upset
// a target that was satisfied before, so this goes round until a whole round adds nothing. That
// has to come, since bits are never taken away and exact values satisfy every target.

part proofs/allocator

import ./allocation { Allocation, Grant }
import ./calls { Call }
import ./candidates { has_charge, in_order, particles_of }
import ./close_calls { Formulas }
import ./combinations { Daughter, Search, Slot, Ways, is_inside, lists_in, twins_in }
import ./custom
import ./decays
import ./draft { max_steps }
import ./margins
import ./masses
import ./membership { are_complete, are_in_range, are_positions, find_members, has_members }
import ./particle { Particle }
import ./plan { Plan }
import ./promises {
  keeps_answers, protects_decay, protects_group, protects_pair, protects_pairs, protects_several,
}
import ./targets { DecayTarget, PairTarget, Targets, have_same_members }
import ./thresholds

internal type Allocator {
  internal readonly allocation: Allocation,
  internal readonly targets: Targets,

  // For each group, the positions of its members in the original event.
  members: List<List<Int>>,

  // The index of a group, and the position of a particle that rounding could move in or out of it.
  borderline: List<(Int, Int)> = [],

  // For each decay, the ways of filling its parts in the original event.
  slots: List<List<Slot>> = [],

  // Working space for trying the user's functions.
  calls: List<Call> = [],
  trial: List<Particle> = [],
}
  claim @targets.is_valid() and @members.size == @targets.groups.size
  claim @allocation.cause_count == @targets.reasons.size
    and @allocation.draft.coarse_bits == @targets.coarse_bits

internal fn Allocator.new(plan: Plan) -> Allocator {
  targets = Targets.of(plan)
  members = List.filled(targets.groups.size, List<Int>())
  Allocator {
    allocation: Allocation(plan.coarse_bits, plan.as_f32, proof_only(targets.reasons.size)),
    targets,
    members,
  }
}

// Returns the position of a particle that needs more than 32 bits, if the plan's `as_f32` refuses
// the event.
internal inline fn Allocator.allocate(edit self, event: [Particle]) -> Int? {
  proved require every particle in event { particle.is_valid() }

  claim never panics except ["deep recursion"]
  claim terminates
  claim identical(@allocation.draft.original(), event)
  claim @targets.are_met(event, @allocation.draft.decoded())
  claim (result is none) == @allocation.draft.is_readable()
  claim if result is some(at) { 0 <= at < event.size and not event[at].is_f32s() }

  @attempt(event, :four_vectors)
  if not @allocation.draft.as_f32 or @allocation.draft.find_wider_than_f32() is none { return none }

  // No event is refused for a close call that only four-vectors have. See close_calls.stet.
  @attempt(event, :stored_values)
  @allocation.draft.find_wider_than_f32()
}

fn Allocator.attempt(edit self, event: [Particle], formulas: Formulas) {
  proved require every particle in event { particle.is_valid() }

  claim never panics except ["deep recursion"]
  claim terminates
  claim identical(@allocation.draft.original(), event)
  claim @targets.are_met(event, @allocation.draft.decoded())

  @allocation.start(event, formulas)
  find_members(@targets.groups, @allocation.draft, formulas, edit @members, edit @borderline)
  if not @targets.decays.is_empty() { @slots = find_slots(@targets.decays, event, formulas) }
  settle(edit @allocation, @targets, @members, @borderline, @slots, event, edit @calls, edit @trial)
}

internal inline fn Allocator.hand_over(edit self, edit grants: List<Grant>) {
  claim identical(grants, old @allocation.grants)

  @allocation.hand_over(edit grants)
}

// This is lenient, since the user's formulas may pass any close call.
fn find_slots(targets: [DecayTarget], event: [Particle], formulas: Formulas) -> List<List<Slot>> {
  claim are_slots_for(result, targets, event)

  tracks = decays.tracks_of(event)
  targets.map(target => target.decay.find_slots(event, tracks, :lenient(formulas)))
}

spec fn are_slots_for(slots: [List<Slot>], targets: [DecayTarget], event: [Particle]) -> Bool {
  every index, target in targets {
    index < slots.size and target.decay.is_covered_by(slots[index], event)
  }
}

spec fn keeps_all_answers(targets: Targets, before: [Particle], after: [Particle]) -> Bool {
  every target in targets.customs { keeps_answers(target.condition, before, after) }
}

inline fn settle(
  edit allocation: Allocation,
  targets: Targets,
  members: [List<Int>],
  borderline: [(Int, Int)],
  slots: [List<Slot>],
  event: [Particle],
  edit calls: List<Call>,
  edit trial: List<Particle>,
) {
  proved require targets.is_valid(), allocation.cause_count == targets.reasons.size
  proved require members.size == targets.groups.size
  proved require identical(allocation.draft.original(), event)
  proved require are_in_range(members, borderline, allocation.draft.entries.size)
  proved require are_complete(
    members,
    borderline,
    targets.groups,
    allocation.draft.original(),
    allocation.draft.coarse_bits,
    allocation.draft.entries.size,
  )
  proved require are_slots_for(slots, targets.decays, event)
  proved require allocation.round == 0, allocation.has_changed
  proved require every at in 0..allocation.draft.entries.size { not allocation.is_still(at, 0) }

  claim never panics except ["deep recursion"]
  claim terminates
  claim identical(allocation.draft.original(), (old allocation).draft.original())
  claim targets.are_met(allocation.draft.original(), allocation.draft.decoded())

  // Masses come first, since the bits that they need usually settle the cuts too.
  loop {
    invariant allocation.round + allocation.rounds_left()
      <= 3 * max_steps * allocation.draft.entries.size + 1

    // After a round, only a particle that moved in it can be unprotected.
    invariant all_pairs_are_settled(targets, allocation, 0)
      and cuts_are_settled(targets, borderline, allocation, 0)

    // The same goes for each way of filling a decay.
    invariant all_decays_are_settled(targets, allocation, 0)

    // A function of the user's may read any particle, so its answer is only known if none moved.
    invariant allocation.has_changed
      or keeps_all_answers(targets, event, allocation.draft.decoded())
    decreases allocation.rounds_left()

    spec ended = allocation
    has_more = allocation.next_round()
    proof round_carries_over(targets, borderline, ended, allocation)
    if not has_more {
      proof stillness_meets_targets(targets, members, borderline, allocation)
      return
    }

    spec started = allocation
    protect_all_pairs(edit allocation, targets, members)
    spec after_pairs = allocation
    proof decays_stay_settled(started, allocation, 1)
    protect_all_decays(edit allocation, targets, slots, event)
    spec after_decays = allocation
    protect_borderline(edit allocation, targets, borderline)
    spec after_cuts = allocation
    proof all_stay_settled(targets, borderline, after_pairs, allocation, 0)
    protect_all_answers(edit allocation, targets, event, edit calls, edit trial)
    proof all_stay_settled(targets, borderline, after_cuts, allocation, 0)
    proof decays_stay_settled(after_decays, allocation, 0)
  }
}

inline fn protect_borderline(
  edit allocation: Allocation,
  targets: Targets,
  borderline: [(Int, Int)],
) {
  proved require targets.is_valid(), allocation.cause_count == targets.reasons.size
  proved require every (index, at) in borderline {
    0 <= index < targets.groups.size and allocation.has(at)
  }

  proved require cuts_are_settled(targets, borderline, allocation, 1)

  claim never panics
  claim allocation.follows(old allocation) and cuts_are_settled(targets, borderline, allocation, 0)

  for _done, (index, at) in borderline {
    invariant every k, each in borderline {
      cut_is_settled(targets, each.0, each.1, allocation, if k < _done { 0 } else { 1 })
    }

    if not allocation.needs_check(at) { continue }
    allocation.put_down_to(targets.groups[index].cause)
    thresholds.protect_cuts(edit allocation, at, targets.groups[index].group.cuts)
  }
}

inline fn protect_all_answers(
  edit allocation: Allocation,
  targets: Targets,
  event: [Particle],
  edit calls: List<Call>,
  edit trial: List<Particle>,
) {
  proved require targets.is_valid(), allocation.cause_count == targets.reasons.size
  proved require identical(allocation.draft.original(), event)

  claim allocation.follows(old allocation)
  claim allocation.has_changed or keeps_all_answers(targets, event, allocation.draft.decoded())

  for target in targets.customs {
    allocation.put_down_to(target.cause)
    custom.protect_answers(edit allocation, target.condition, event, edit calls, edit trial)
  }
}

inline fn protect_all_decays(
  edit allocation: Allocation,
  targets: Targets,
  slots: [List<Slot>],
  event: [Particle],
) {
  proved require targets.is_valid(), allocation.cause_count == targets.reasons.size
  proved require identical(allocation.draft.original(), event),
    are_slots_for(slots, targets.decays, event)
  proved require all_decays_are_settled(targets, allocation, 1)

  claim never panics
  claim allocation.follows(old allocation) and all_decays_are_settled(targets, allocation, 0)

  for index, target in targets.decays {
    invariant allocation.follows(old allocation) and all_decays_are_settled(targets, allocation, 1)

    spec before = allocation
    allocation.put_down_to(target.cause)
    proof decays_stay_settled(before, allocation, 1)
    protect_decay(edit allocation, target, slots[index], event)
    proof decays_stay_settled(before, allocation, 0)
    proof decays_stay_settled(before, allocation, 1)
  }
}

fn protect_decay(
  edit allocation: Allocation,
  target: DecayTarget,
  slots: [Slot],
  event: [Particle],
) {
  proved require identical(allocation.draft.original(), event),
    target.decay.is_covered_by(slots, event)
  proved require decay_is_settled(target, allocation, 1)

  claim never panics
  claim terminates
  claim allocation.follows(old allocation) and decay_is_settled(target, allocation, 0)

  spec all = combinations.combinations(lists_in(slots), twins_in(slots))
  spec tried = candidates.tried(target.decay, event)
  spec var done: Ways = []
  var search = Search(slots)
  while search.advance() {
    invariant done + search.remaining() == all
    invariant allocation.follows(old allocation) and decay_is_settled(target, allocation, 1)
    invariant every way in done {
      if tried.has(way) { way_is_settled(target, way, allocation, 0) }
    }

    decreases search.remaining().size

    spec before = allocation
    spec done = done + [search.way]
    protect_way(edit allocation, target, search.way, event)
    proof decays_stay_settled(before, allocation, 0)
    proof decays_stay_settled(before, allocation, 1)
  }
}

inline fn protect_way(
  edit allocation: Allocation,
  target: DecayTarget,
  way: [Daughter],
  event: [Particle],
) {
  proved require identical(allocation.draft.original(), event), is_inside(way, event.size)

  claim never panics
  claim allocation.follows(old allocation)
  claim if way_is_settled(target, way, old allocation, 1) {
    way_is_settled(target, way, allocation, 0)
  }

  if not way.any(daughter => allocation.needs_check(daughter.at)) { return }
  if not target.decay.allows_charge(way, event) { return }

  daughters = way.sorted()
  prove daughters == in_order(way)
  passes = thresholds.protect_decay_cuts(edit allocation, daughters, target.decay.cuts)
  if passes and target.tolerance is some(tolerance) {
    spec after_cuts = allocation
    masses.protect_decay_mass(edit allocation, daughters, tolerance)
    proof still_way_is_unmoved(way, after_cuts, 0, allocation, 0)
  }
}

inline fn protect_all_pairs(edit allocation: Allocation, targets: Targets, members: [List<Int>]) {
  proved require targets.is_valid(), allocation.cause_count == targets.reasons.size
  proved require members.size == targets.groups.size
  proved require every list in members { are_positions(list, allocation.draft.entries.size) }
  proved require every index, each in targets.groups {
    has_members(
      members[index],
      each.group,
      allocation.draft.original(),
      allocation.draft.entries.size,
    )
  }

  proved require all_pairs_are_settled(targets, allocation, 1)

  claim never panics
  claim allocation.follows(old allocation) and all_pairs_are_settled(targets, allocation, 0)

  for target in targets.pairs {
    invariant allocation.follows(old allocation)
    invariant all_pairs_are_settled(targets, allocation, 1)

    spec before = allocation
    allocation.put_down_to(target.cause)
    proof pairs_stay_settled(before, allocation, 1)
    prove target.has_groups_in(targets.groups)
    protect_pairs(edit allocation, target, members[target.first], members[target.second])
    proof pairs_stay_settled(before, allocation, 0)
    proof pairs_stay_settled(before, allocation, 1)
  }
}

// Without `simd` here and `inline` on `Allocation.refine`, pairs take about a tenth longer.
simd fn protect_pairs(
  edit allocation: Allocation,
  target: PairTarget,
  firsts: [Int],
  seconds: [Int],
) {
  proved require are_positions(firsts, allocation.draft.entries.size),
    are_positions(seconds, allocation.draft.entries.size)
  proved require has_members(
    firsts,
    target.pairs.first,
    allocation.draft.original(),
    allocation.draft.entries.size,
  )
  proved require has_members(
    seconds,
    target.pairs.second,
    allocation.draft.original(),
    allocation.draft.entries.size,
  )
  proved require target.first != target.second or (firsts == seconds and is_symmetric(target))
  proved require pairs_are_settled(target, allocation, 1)

  claim never panics
  claim allocation.follows(old allocation) and pairs_are_settled(target, allocation, 0)

  for i, first in firsts {
    // Within one group, a pair is the same either way round.
    start = if target.first == target.second { i + 1 } else { 0 }
    spec before = allocation
    protect_partners(edit allocation, target, first, seconds[start..])
    proof {
      pairs_stay_settled(before, allocation, 0)
      pairs_stay_settled(before, allocation, 1)
      partners_are_listed(target, allocation.draft.original(), seconds, first, start)
      prove partners_are_settled(target, first, allocation, 0)
    }
  }

  proof members_are_enough(target, firsts, allocation)
}

inline fn protect_partners(
  edit allocation: Allocation,
  target: PairTarget,
  first: Int,
  seconds: [Int],
) {
  proved require allocation.has(first), every second in seconds { allocation.has(second) }
  proved require pairs_are_settled(target, allocation, 1)

  claim never panics
  claim allocation.follows(old allocation)
  claim every second in seconds { pair_is_settled(target, first, second, allocation, 0) }

  for _done, second in seconds {
    invariant allocation.follows(old allocation) and pairs_are_settled(target, allocation, 1)
    invariant every k in 0.._done { pair_is_settled(target, first, seconds[k], allocation, 0) }

    spec before = allocation
    protect_pair(edit allocation, target, first, second)
    proof pairs_stay_settled(before, allocation, 1)
  }
}

inline fn protect_pair(edit allocation: Allocation, target: PairTarget, first: Int, second: Int) {
  proved require allocation.has(first), allocation.has(second)
  proved require pair_is_settled(target, first, second, allocation, 1)

  claim never panics
  claim allocation.follows(old allocation) and pair_is_settled(target, first, second, allocation, 0)

  if first == second or not (allocation.needs_check(first) or allocation.needs_check(second)) {
    return
  }

  entries = allocation.draft.entries
  if not target.pairs.signs.allow(entries[first].original.charge, entries[second].original.charge) {
    return
  }

  passes = thresholds.protect_pair_cuts(edit allocation, first, second, target.pairs)
  if passes and target.tolerance is some(tolerance) {
    masses.protect_mass(edit allocation, first, second, target.pairs.rest_masses(), tolerance)
  }
}
