// The allocator's work on one event.

import ./draft { Draft }
import ./layout { CoarseBits, exact }
import ./particle { Field, Particle }

// `round` is the last round in which the particle was given bits, or 0.
type Progress { round: Int = 0 }

internal type Allocation {
  internal readonly draft: Draft,
  progress: List<Progress> = [],
  round: Int = 0,
  has_changed: Bool = true,
}

internal fn Allocation.new(coarse_bits: CoarseBits) -> Allocation {
  Allocation { draft: Draft(coarse_bits) }
}

internal fn Allocation.start(edit self, event: [Particle]) {
  @draft.start(event)
  @progress.clear()
  @progress.grow_to(event.size, Progress {})
  @round = 0
  @has_changed = true
}

// Begins another round, unless the last one added no bits.
internal fn Allocation.next_round(edit self) -> Bool {
  @round += 1
  replace(edit @has_changed, false)
}

// Whether a particle may have moved since the last round looked at it.
internal inline fn Allocation.needs_check(self, at: Int) -> Bool {
  @progress[at].round >= @round - 1
}

internal fn Allocation.refine(edit self, at: Int, field: Field, bits: Size) {
  if bits == 0 or @draft.entries[at].is_exact(field) { return }
  @draft.refine(at, field, bits)
  @progress[at].round = @round
  @has_changed = true
}

// In these two, `inputs` chooses fields of the particles at `positions`.
internal fn Allocation.are_exact(self, positions: [Int], inputs: fn(Field) -> Bool) -> Bool {
  positions.all(
    at => Field.all.all(field => not inputs(field) or @draft.entries[at].is_exact(field))
  )
}

internal fn Allocation.make_exact(edit self, positions: [Int], inputs: fn(Field) -> Bool) {
  for at in positions {
    for field in Field.all {
      if inputs(field) { @refine(at, field, exact) }
    }
  }
}
