// Finds which particles are in each group, and which are near enough to its cuts to need watching.

import ./bit_sets
import ./draft { Entry }
import ./screening { SpeciesMasks, block_size }
import ./targets { GroupTarget }
import ./thresholds

// Whether these are rising positions, all before `end`.
internal spec fn are_positions(list: [Int], end: Int) -> Bool {
  (every at in list { 0 <= at < end }) and every j in 0..list.size {
    every i in 0..j { list[i] < list[j] }
  }
}

internal spec fn are_in_range(members: [List<Int>], borderline: [(Int, Int)], size: Int) -> Bool {
  (every list in members { are_positions(list, size) })
    and every (index, at) in borderline { 0 <= index < members.size and 0 <= at < size }
}

// Fills in the Allocator's lists of the same names.
internal fn find_members(
  groups: [GroupTarget],
  entries: [Entry],
  edit members: [List<Int>],
  edit borderline: List<(Int, Int)>,
) {
  proved require members.size == groups.size

  claim never panics
  claim terminates
  claim are_in_range(members, borderline, entries.size)

  for edit list in members { list.clear() }
  borderline.clear()
  var start = 0
  while start < entries.size {
    invariant 0 <= start <= entries.size and are_in_range(members, borderline, start)

    end = min(start + block_size, entries.size)
    add_block(groups, entries, start, end, edit members, edit borderline)
    start = end
  }
}

inline fn add_block(
  groups: [GroupTarget],
  entries: [Entry],
  start: Int,
  end: Int,
  edit members: [List<Int>],
  edit borderline: List<(Int, Int)>,
) {
  proved require members.size == groups.size,
    0 <= start <= end <= min(start + block_size, entries.size)
  proved require are_in_range(members, borderline, start)

  claim never panics
  claim are_in_range(members, borderline, end)

  block = entries[start..end]
  masks = screening.species_masks(block)
  for index, target in groups {
    invariant every k, list in members {
      are_positions(list, if k < index { end } else { start })
    }

    invariant every (k, at) in borderline { 0 <= k < members.size and 0 <= at < end }

    add_members(target, index, block, start, masks, edit members[index], edit borderline)
  }
}

inline fn add_members(
  target: GroupTarget,
  index: Int,
  block: [Entry],
  start: Size,
  masks: SpeciesMasks,
  edit members: List<Int>,
  edit borderline: List<(Int, Int)>,
) {
  proved require block.size <= block_size,
    screening.are_masks_of(masks, block),
    are_positions(members, start)

  claim never panics
  claim terminates
  claim are_positions(members, start + block.size)
  claim every each in borderline {
    (old borderline).has(each) or (each.0 == index and 0 <= each.1 < start + block.size)
  }

  (safe, doubtful) = target.screen.sort(block, masks)
  var left = bit_sets.union(safe, doubtful)
  spec var done = 0
  while left != 0 {
    invariant 0 <= done <= block.size and are_positions(members, start + done)
    invariant every k in 0..block_size {
      has_bit(left, k) == (k >= done and (has_bit(safe, k) or has_bit(doubtful, k)))
    }

    invariant every each in borderline {
      (old borderline).has(each) or (each.0 == index and 0 <= each.1 < start + block.size)
    }

    decreases left

    i = bit_sets.take_lowest_bit(edit left)
    spec done = i + 1
    if (doubtful >> i) & 1 == 1 {
      particle = block[i].original
      if not target.group.allows(particle.kind, particle.charge) { continue }
      borderline.push((index, start + i))
      if not thresholds.may_pass(particle, target.group.cuts) { continue }
    }

    members.push(start + i)
  }
}
