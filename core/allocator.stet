// Decides how many bits each value gets.
//
// Every value starts coarse. Each target then looks at what a reader would really get, and adds
// bits until it's satisfied. A finer code can happen to lie further from the original, and so upset
// a target that was satisfied before, so this goes round until a whole round adds nothing. That
// has to come, since bits are never taken away and exact values satisfy every target.

import ./allocation { Allocation }
import ./particle { Particle }
import ./targets { GroupTarget, Targets }
import ./thresholds

internal fn allocate(targets: Targets, event: [Particle], edit allocation: Allocation) {
  allocation.start(event)
  while allocation.next_round() {
    for target in targets.groups { protect_group(target, edit allocation) }
  }
}

fn protect_group(target: GroupTarget, edit allocation: Allocation) {
  if target.group.cuts.is_empty() { return }
  for at in 0..allocation.draft.entries.size {
    entry = allocation.draft.entries[at]
    if target.allows(entry.species, entry.original) and allocation.needs_check(at) {
      thresholds.protect_cuts(edit allocation, at, target.group.cuts)
    }
  }
}
