// Decides how many bits each value gets.
//
// Every value starts coarse. Each target then looks at what a reader would really get, and adds
// bits until it's satisfied. A finer code can happen to lie further from the original, and so upset
// a target that was satisfied before, so this goes round until a whole round adds nothing. That
// has to come, since bits are never taken away and exact values satisfy every target.

import ./allocation { Allocation }
import ./custom
import ./masses
import ./particle { Particle }
import ./plan { Plan }
import ./targets { GroupTarget, PairTarget, Targets }
import ./thresholds

internal type Allocator {
  internal readonly allocation: Allocation,
  internal readonly targets: Targets,

  // For each group, the positions of its members in the original event.
  members: List<List<Int>>,

  // For each of the user's functions, what it says of the original event.
  answers: List<Bool> = [],
  trial: List<Particle> = [],
}

internal fn Allocator.new(plan: Plan) -> Allocator {
  targets = Targets.of(plan)
  members = List.filled(targets.groups.size, List<Int>())
  Allocator { allocation: Allocation(plan.coarse_bits), targets, members }
}

internal fn Allocator.allocate(edit self, event: [Particle]) {
  @allocation.start(event)
  for index, target in @targets.groups { find_members(target, @allocation, edit @members[index]) }
  @answers.clear()
  for target in @targets.customs { @answers.push(target.accepts(event)) }

  // Masses come first, since the bits that they need usually settle the cuts too.
  while @allocation.next_round() {
    for target in @targets.pairs { protect_pairs(target, @members, edit @allocation) }
    for target in @targets.groups { protect_group(target, edit @allocation) }
    for index, target in @targets.customs {
      @allocation.cause = target.cause
      custom.protect_answer(edit @allocation, target.accepts, @answers[index], edit @trial)
    }
  }
}

fn find_members(target: GroupTarget, allocation: Allocation, edit members: List<Int>) {
  members.clear()
  for at, entry in allocation.draft.entries {
    if target.allows(entry.species, entry.original)
        and thresholds.may_pass(entry.original, target.group.cuts) {
      members.push(at)
    }
  }
}

fn protect_pairs(target: PairTarget, members: [List<Int>], edit allocation: Allocation) {
  allocation.cause = target.cause
  for i, first in members[target.first] {
    // Within one group, a pair is the same either way round.
    start = if target.first == target.second { i + 1 } else { 0 }
    charge = allocation.draft.entries[first].original.charge
    for second in members[target.second][start..] {
      if first == second or not (allocation.needs_check(first) or allocation.needs_check(second)) {
        continue
      }

      if not target.pairs.signs.allow(charge, allocation.draft.entries[second].original.charge) {
        continue
      }

      passes = thresholds.protect_pair_cuts(edit allocation, first, second, target.pairs)
      if passes and target.tolerance is some(tolerance) {
        masses.protect_mass(edit allocation, first, second, target.pairs.rest_masses(), tolerance)
      }
    }
  }
}

fn protect_group(target: GroupTarget, edit allocation: Allocation) {
  if target.group.cuts.is_empty() { return }
  allocation.cause = target.cause
  for at in 0..allocation.draft.entries.size {
    entry = allocation.draft.entries[at]
    if target.allows(entry.species, entry.original) and allocation.needs_check(at) {
      thresholds.protect_cuts(edit allocation, at, target.group.cuts)
    }
  }
}
