// Why a round only has to look at the particles that have moved.
//
// A pair, a way or a particle is settled if it's protected, or else has moved lately and so will be
// looked at again. With a `lag` of 0, lately means in this round, and with 1, in the last one too.
// Each round starts with everything settled at a lag of 1, and ends with it settled at a lag of 0.

part of allocator

spec fn pair_is_settled(
  target: PairTarget,
  first: Int,
  second: Int,
  allocation: Allocation,
  lag: Int,
) -> Bool {
  opaque
  if allocation.has(first)
      and allocation.has(second)
      and allocation.is_still(first, lag)
      and allocation.is_still(second, lag)
      and target.pairs.could_pair(allocation.draft.original(), first, second) {
    (a, b) = (allocation.draft.entries[first], allocation.draft.entries[second])
    protects_pair(target.pairs, target.tolerance, (a.original, b.original), (a.decoded, b.decoded))
  }
}

spec fn partners_are_settled(
  target: PairTarget,
  first: Int,
  allocation: Allocation,
  lag: Int,
) -> Bool {
  opaque
  every second in 0..allocation.draft.entries.size {
    pair_is_settled(target, first, second, allocation, lag)
  }
}

spec fn pairs_are_settled(target: PairTarget, allocation: Allocation, lag: Int) -> Bool {
  opaque
  every first in 0..allocation.draft.entries.size {
    partners_are_settled(target, first, allocation, lag)
  }
}

spec fn all_pairs_are_settled(targets: Targets, allocation: Allocation, lag: Int) -> Bool {
  every target in targets.pairs { pairs_are_settled(target, allocation, lag) }
}

spec fn way_is_settled(
  target: DecayTarget,
  way: [Daughter],
  allocation: Allocation,
  lag: Int,
) -> Bool {
  opaque
  (before, after) = (allocation.draft.original(), allocation.draft.decoded())
  if way.size > 0
      and (every daughter in way { allocation.is_still(daughter.at, lag) })
      and has_charge(target.decay, way, before) {
    protects_several(
      target.decay.cuts,
      target.tolerance,
      particles_of(way, before),
      particles_of(way, after),
    )
  }
}

spec fn decay_is_settled(target: DecayTarget, allocation: Allocation, lag: Int) -> Bool {
  opaque
  every way in candidates.tried(target.decay, allocation.draft.original()) {
    way_is_settled(target, way, allocation, lag)
  }
}

spec fn all_decays_are_settled(targets: Targets, allocation: Allocation, lag: Int) -> Bool {
  every target in targets.decays { decay_is_settled(target, allocation, lag) }
}

// `index` is a group's.
spec fn cut_is_settled(
  targets: Targets,
  index: Int,
  at: Int,
  allocation: Allocation,
  lag: Int,
) -> Bool {
  if 0 <= index < targets.groups.size and allocation.has(at) and allocation.is_still(at, lag) {
    entry = allocation.draft.entries[at]
    margins.keeps_cuts(targets.groups[index].group.cuts, entry.original, entry.decoded)
  }
}

spec fn cuts_are_settled(
  targets: Targets,
  borderline: [(Int, Int)],
  allocation: Allocation,
  lag: Int,
) -> Bool {
  opaque
  every (index, at) in borderline { cut_is_settled(targets, index, at, allocation, lag) }
}

proof fn pairs_stay_settled(before: Allocation, after: Allocation, lag: Int) {
  require after.follows(before), lag >= 0

  claim pairs_carry_over(before, lag, after, lag)
}

spec fn pairs_carry_over(before: Allocation, lag_before: Int, after: Allocation, lag: Int) -> Bool {
  each_pair = every target: PairTarget {
    every first: Int {
      every second: Int {
        if pair_is_settled(target, first, second, before, lag_before) {
          pair_is_settled(target, first, second, after, lag)
        }
      }
    }
  }

  each_first = every target: PairTarget {
    every first: Int {
      if partners_are_settled(target, first, before, lag_before) {
        partners_are_settled(target, first, after, lag)
      }
    }
  }

  each_pair and each_first and every target: PairTarget {
    if pairs_are_settled(target, before, lag_before) { pairs_are_settled(target, after, lag) }
  }
}

proof fn same_pairs_are_settled(before: Allocation, lag_before: Int, after: Allocation, lag: Int) {
  require identical(before.draft.original(), after.draft.original()),
    before.draft.entries.size == after.draft.entries.size
  require every at, entry in after.draft.entries {
    if after.is_still(at, lag) {
      before.is_still(at, lag_before) and identical(entry, before.draft.entries[at])
    }
  }

  claim pairs_carry_over(before, lag_before, after, lag)
}

proof fn decays_stay_settled(before: Allocation, after: Allocation, lag: Int) {
  require after.follows(before), lag >= 0

  claim decays_carry_over(before, lag, after, lag)

  same_decays_are_settled(before, lag, after, lag)
}

spec fn decays_carry_over(
  before: Allocation,
  lag_before: Int,
  after: Allocation,
  lag: Int,
) -> Bool {
  each_way = every target: DecayTarget {
    every way in candidates.tried(target.decay, after.draft.original()) {
      if way_is_settled(target, way, before, lag_before) { way_is_settled(target, way, after, lag) }
    }
  }

  each_way and every target: DecayTarget {
    if decay_is_settled(target, before, lag_before) { decay_is_settled(target, after, lag) }
  }
}

spec fn has_stayed(before: Allocation, lag_before: Int, after: Allocation, lag: Int) -> Bool {
  identical(before.draft.original(), after.draft.original())
    and before.draft.entries.size == after.draft.entries.size
    and every at, entry in after.draft.entries {
      if after.is_still(at, lag) {
        before.is_still(at, lag_before) and identical(entry, before.draft.entries[at])
      }
    }
}

proof fn same_decays_are_settled(before: Allocation, lag_before: Int, after: Allocation, lag: Int) {
  require has_stayed(before, lag_before, after, lag)

  claim decays_carry_over(before, lag_before, after, lag)

  prove every target: DecayTarget {
    every way in candidates.tried(target.decay, after.draft.original()) {
      if way_is_settled(target, way, before, lag_before) { way_is_settled(target, way, after, lag) }
    }
  } by {
    same_way_is_settled(target, way, before, lag_before, after, lag)
  }
}

proof fn same_way_is_settled(
  target: DecayTarget,
  way: [Daughter],
  before: Allocation,
  lag_before: Int,
  after: Allocation,
  lag: Int,
) {
  require has_stayed(before, lag_before, after, lag),
    way_is_settled(target, way, before, lag_before)

  claim way_is_settled(target, way, after, lag)

  still_way_is_unmoved(way, before, lag_before, after, lag)
}

proof fn still_way_is_unmoved(
  way: [Daughter],
  before: Allocation,
  lag_before: Int,
  after: Allocation,
  lag: Int,
) {
  require has_stayed(before, lag_before, after, lag)

  claim if every daughter in way { after.is_still(daughter.at, lag) } {
    identical(before.copies(in_order(way)), after.copies(in_order(way)))
  }
}

proof fn all_stay_settled(
  targets: Targets,
  borderline: [(Int, Int)],
  before: Allocation,
  after: Allocation,
  lag: Int,
) {
  require after.follows(before), lag >= 0

  claim if all_pairs_are_settled(targets, before, lag) {
    all_pairs_are_settled(targets, after, lag)
  }

  claim if cuts_are_settled(targets, borderline, before, lag) {
    cuts_are_settled(targets, borderline, after, lag)
  }

  pairs_stay_settled(before, after, lag)
}

proof fn round_carries_over(
  targets: Targets,
  borderline: [(Int, Int)],
  ended: Allocation,
  started: Allocation,
) {
  require identical(ended.draft, started.draft)
  require every at in 0..ended.draft.entries.size {
    started.is_still(at, 1) == ended.is_still(at, 0)
  }

  require all_pairs_are_settled(targets, ended, 0), cuts_are_settled(targets, borderline, ended, 0)
  require all_decays_are_settled(targets, ended, 0)

  claim all_pairs_are_settled(targets, started, 1)
    and cuts_are_settled(targets, borderline, started, 1)
  claim all_decays_are_settled(targets, started, 1)

  same_pairs_are_settled(ended, 0, started, 1)
}

proof fn stillness_meets_targets(
  targets: Targets,
  members: [List<Int>],
  borderline: [(Int, Int)],
  allocation: Allocation,
) {
  spec draft = allocation.draft

  require every at in 0..draft.entries.size { allocation.is_still(at, 1) }
  require all_pairs_are_settled(targets, allocation, 1),
    cuts_are_settled(targets, borderline, allocation, 1)
  require all_decays_are_settled(targets, allocation, 1)
  require are_complete(
    members,
    borderline,
    targets.groups,
    draft.original(),
    draft.coarse_bits,
    draft.entries.size,
  )

  claim every target in targets.groups {
    protects_group(target.group, draft.original(), draft.decoded())
  }

  claim every target in targets.pairs {
    protects_pairs(target.pairs, target.tolerance, draft.original(), draft.decoded())
  } by {
    still_pairs_are_protected(target, allocation)
  }

  claim every target in targets.decays {
    protects_decay(target.decay, target.tolerance, draft.original(), draft.decoded())
  } by {
    still_decay_is_protected(target, allocation)
  }
}

proof fn still_decay_is_protected(target: DecayTarget, allocation: Allocation) {
  spec draft = allocation.draft

  require decay_is_settled(target, allocation, 1),
    every at in 0..draft.entries.size { allocation.is_still(at, 1) }

  claim protects_decay(target.decay, target.tolerance, draft.original(), draft.decoded())

  candidates.tried_are_inside(target.decay, draft.original())
}

proof fn still_pairs_are_protected(target: PairTarget, allocation: Allocation) {
  spec draft = allocation.draft

  require pairs_are_settled(target, allocation, 1),
    every at in 0..draft.entries.size { allocation.is_still(at, 1) }

  claim protects_pairs(target.pairs, target.tolerance, draft.original(), draft.decoded())

  prove every i in 0..allocation.draft.entries.size {
    every j in 0..allocation.draft.entries.size {
      if target.pairs.could_pair(allocation.draft.original(), i, j) {
        pair_is_settled(target, i, j, allocation, 1)
      }
    }
  }
}

spec fn is_symmetric(target: PairTarget) -> Bool {
  (first, second) = (target.pairs.first, target.pairs.second)
  first.rest_mass == second.rest_mass and have_same_members(first, second)
}

proof fn partners_are_listed(
  target: PairTarget,
  event: [Particle],
  seconds: [Int],
  first: Int,
  start: Int,
) {
  require are_positions(seconds, event.size),
    has_members(seconds, target.pairs.second, event, event.size)
  require 0 <= start <= seconds.size,
    start == 0 or (is_symmetric(target) and seconds[start - 1] == first)

  claim every second in 0..event.size {
    if target.pairs.could_pair(event, first, second) { seconds[start..].has(second) }
  }
}

proof fn members_are_enough(target: PairTarget, firsts: [Int], allocation: Allocation) {
  require has_members(
    firsts,
    target.pairs.first,
    allocation.draft.original(),
    allocation.draft.entries.size,
  )
  require every first in firsts { partners_are_settled(target, first, allocation, 0) }

  claim pairs_are_settled(target, allocation, 0)
}
