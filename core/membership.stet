// Finds which particles are in each group, and which are near enough to its cuts to need watching.

import ./bit_sets
import ./close_calls { Formulas }
import ./draft { Draft }
import ./layout { CoarseBits }
import ./particle { Particle }
import ./screening { BinMasks, block_size }
import ./selection { Group }
import ./targets { GroupTarget }

// Whether these are rising positions, all before `end`.
internal spec fn are_positions(list: [Int], end: Int) -> Bool {
  (every at in list { 0 <= at < end }) and every j in 0..list.size {
    every i in 0..j { list[i] < list[j] }
  }
}

internal spec fn are_in_range(members: [List<Int>], borderline: [(Int, Int)], size: Int) -> Bool {
  (every list in members { are_positions(list, size) })
    and every (index, at) in borderline { 0 <= index < members.size and 0 <= at < size }
}

// Whether the list has each member of the group that comes before `end`.
internal spec fn has_members(list: [Int], group: Group, event: [Particle], end: Int) -> Bool {
  every at, particle in event {
    if at < end and group.includes(particle) { list.has(at) }
  }
}

// The same, for the particles that could cross one of its cuts. `index` is the group's.
internal spec fn has_borderline(
  list: [(Int, Int)],
  index: Int,
  group: Group,
  event: [Particle],
  coarse_bits: CoarseBits,
  end: Int,
) -> Bool {
  every at, particle in event {
    at >= end or list.has((index, at)) or screening.never_crosses(group, particle, coarse_bits)
  }
}

internal spec fn are_complete(
  members: [List<Int>],
  borderline: [(Int, Int)],
  groups: [GroupTarget],
  event: [Particle],
  coarse_bits: CoarseBits,
  end: Int,
) -> Bool {
  members.size == groups.size and every index, target in groups {
    has_members(members[index], target.group, event, end)
      and has_borderline(borderline, index, target.group, event, coarse_bits, end)
  }
}

// Fills in the Allocator's lists of the same names.
internal fn find_members(
  groups: [GroupTarget],
  draft: Draft,
  formulas: Formulas,
  edit members: [List<Int>],
  edit borderline: List<(Int, Int)>,
) {
  proved require members.size == groups.size
  proved require every target in groups { target.screen.is_for(target.group, draft.coarse_bits) }

  claim never panics
  claim terminates
  claim are_in_range(members, borderline, draft.entries.size)
  claim are_complete(
    members,
    borderline,
    groups,
    draft.original(),
    draft.coarse_bits,
    draft.entries.size,
  )

  for edit list in members { list.clear() }
  borderline.clear()
  if groups.is_empty() { return }
  var start = 0
  while start < draft.entries.size {
    end = min(start + block_size, draft.entries.size)
    add_block(groups, draft, formulas, start, end, edit members, edit borderline)
    start = end
  }
}

inline fn add_block(
  groups: [GroupTarget],
  draft: Draft,
  formulas: Formulas,
  start: Int,
  end: Int,
  edit members: [List<Int>],
  edit borderline: List<(Int, Int)>,
) {
  proved require members.size == groups.size,
    0 <= start <= end <= min(start + block_size, draft.entries.size)
  proved require every target in groups { target.screen.is_for(target.group, draft.coarse_bits) }
  proved require are_in_range(members, borderline, start)
  proved require are_complete(
    members,
    borderline,
    groups,
    draft.original(),
    draft.coarse_bits,
    start,
  )

  claim never panics
  claim are_in_range(members, borderline, end)
  claim are_complete(members, borderline, groups, draft.original(), draft.coarse_bits, end)

  masks = screening.bin_masks(draft.entries[start..end])
  for index, target in groups {
    add_members(
      target,
      index,
      draft,
      formulas,
      start,
      end,
      masks,
      edit members[index],
      edit borderline,
    )
  }
}

inline fn add_members(
  target: GroupTarget,
  index: Int,
  draft: Draft,
  formulas: Formulas,
  start: Int,
  end: Int,
  masks: BinMasks,
  edit members: List<Int>,
  edit borderline: List<(Int, Int)>,
) {
  proved require 0 <= start <= end <= min(start + block_size, draft.entries.size)
  proved require screening.are_masks_of(masks, draft.entries[start..end])
  proved require target.screen.is_for(target.group, draft.coarse_bits)
  proved require are_positions(members, start),
    has_members(members, target.group, draft.original(), start)
  proved require has_borderline(
    borderline,
    index,
    target.group,
    draft.original(),
    draft.coarse_bits,
    start,
  )

  claim never panics
  claim terminates
  claim are_positions(members, end) and has_members(members, target.group, draft.original(), end)
  claim has_borderline(borderline, index, target.group, draft.original(), draft.coarse_bits, end)
  claim only_adds(old borderline, borderline, index, end)

  block = draft.entries[start..end]
  (safe, doubtful) = target.screen.sort(block, masks)
  prove every at in start..end {
    particle = draft.original()[at]
    (not target.group.includes(particle)
        or has_bit(safe, at - start)
        or has_bit(doubtful, at - start))
      and (screening.never_crosses(target.group, particle, draft.coarse_bits)
        or (has_bit(doubtful, at - start) and target.group.allows(particle.kind, particle.charge)))
  } by {
    screening.misses_nothing(target.screen, target.group, draft.coarse_bits, block[at - start])
  }

  var left = bit_sets.union(safe, doubtful)
  spec var done = 0
  while left != 0 {
    invariant 0 <= done <= block.size and are_positions(members, start + done)
    invariant every k in 0..block_size {
      has_bit(left, k) == (k >= done and (has_bit(safe, k) or has_bit(doubtful, k)))
    }

    invariant has_members(members, target.group, draft.original(), start + done)
    invariant has_borderline(
      borderline,
      index,
      target.group,
      draft.original(),
      draft.coarse_bits,
      start + done,
    )
    decreases left

    i = bit_sets.take_lowest_bit(edit left)
    prove has_members(members, target.group, draft.original(), start + i)
    prove identical(draft.original()[start + i], block[i].original)
    spec done = i + 1
    if (doubtful >> i) & 1 == 1 {
      particle = block[i].original
      if not target.group.allows(particle.kind, particle.charge) { continue }
      borderline.push((index, start + i))
      if formulas.judge_all(target.group.cuts, particle) == :misses { continue }
    }

    members.push(start + i)
  }
}

spec fn only_adds(before: [(Int, Int)], after: [(Int, Int)], index: Int, end: Int) -> Bool {
  (every each in before { after.has(each) })
    and every each in after { before.has(each) or (each.0 == index and 0 <= each.1 < end) }
}
