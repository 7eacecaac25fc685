// Decides how many bits each value gets.
//
// Every value starts coarse. Each target then looks at what a reader would really get, and adds
// bits until it's satisfied. A finer code can happen to lie further from the original, and so upset
// a target that was satisfied before, so this goes round until a whole round adds nothing. That
// has to come, since bits are never taken away and exact values satisfy every target.

import ./allocation { Allocation }
import ./custom
import ./masses
import ./particle { Particle }
import ./plan { Plan }
import ./screening { block_size }
import ./targets { PairTarget, Targets }
import ./thresholds

internal type Allocator {
  internal readonly allocation: Allocation,
  internal readonly targets: Targets,

  // For each group, the positions of its members in the original event.
  members: List<List<Int>>,

  // The index of a group, and the position of a particle that rounding could move in or out of it.
  borderline: List<(Int, Int)> = [],

  // For each of the user's functions, what it says of the original event.
  answers: List<Bool> = [],
  trial: List<Particle> = [],
}

internal fn Allocator.new(plan: Plan) -> Allocator {
  targets = Targets.of(plan)
  members = List.filled(targets.groups.size, List<Int>())
  Allocator { allocation: Allocation(plan.coarse_bits), targets, members }
}

internal fn Allocator.allocate(edit self, event: [Particle]) {
  proved require every particle in event { particle.is_valid() }

  @allocation.start(event)
  @find_members()
  @answers.clear()
  for target in @targets.customs { @answers.push(target.accepts(event)) }

  // Masses come first, since the bits that they need usually settle the cuts too.
  while @allocation.next_round() {
    for target in @targets.pairs { protect_pairs(target, @members, edit @allocation) }
    for (index, at) in @borderline {
      if not @allocation.needs_check(at) { continue }
      @allocation.cause = @targets.groups[index].cause
      thresholds.protect_cuts(edit @allocation, at, @targets.groups[index].group.cuts)
    }

    for index, target in @targets.customs {
      @allocation.cause = target.cause
      custom.protect_answer(edit @allocation, target.accepts, @answers[index], edit @trial)
    }
  }
}

fn Allocator.find_members(edit self) {
  for edit members in @members { members.clear() }
  @borderline.clear()
  entries = @allocation.draft.entries
  for start in 0..entries.size by block_size {
    block = entries[start..min(start + block_size, entries.size)]
    masks = screening.species_masks(block)
    for index, target in @targets.groups {
      (safe, doubtful) = target.screen.sort(block, masks)
      var left = safe | doubtful
      while left != 0 {
        i = left.trailing_zeros()
        left &= left - 1
        if (doubtful >> i) & 1 == 1 {
          particle = block[i].original
          if not target.group.allows(particle.kind, particle.charge) { continue }
          @borderline.push((index, start + i))
          if not thresholds.may_pass(particle, target.group.cuts) { continue }
        }

        @members[index].push(start + i)
      }
    }
  }
}

fn protect_pairs(target: PairTarget, members: [List<Int>], edit allocation: Allocation) {
  allocation.cause = target.cause
  for i, first in members[target.first] {
    // Within one group, a pair is the same either way round.
    start = if target.first == target.second { i + 1 } else { 0 }
    charge = allocation.draft.entries[first].original.charge
    for second in members[target.second][start..] {
      if first == second or not (allocation.needs_check(first) or allocation.needs_check(second)) {
        continue
      }

      if not target.pairs.signs.allow(charge, allocation.draft.entries[second].original.charge) {
        continue
      }

      passes = thresholds.protect_pair_cuts(edit allocation, first, second, target.pairs)
      if passes and target.tolerance is some(tolerance) {
        masses.protect_mass(edit allocation, first, second, target.pairs.rest_masses(), tolerance)
      }
    }
  }
}
