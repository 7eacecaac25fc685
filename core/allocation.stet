// The allocator's work on one event.

import ./draft { Draft }
import ./kinematics { Track }
import ./layout { CoarseBits, exact }
import ./particle { Field, Particle }
import ./targets { Cause, out_of_range }

// Some bits that were given to the particle at a position.
internal data Grant { at: Int, field: Field, cause: Cause, bits: Int, made_exact: Bool }

// `round` is the last round in which the particle was given bits, or 0. The other two say whether
// its tracks are up to date.
type Progress { round: Int = 0, has_original: Bool = false, has_decoded: Bool = false }

const unused_track = Track { eta: 0.0, phi: 0.0, px: 0.0, py: 0.0, pz: 0.0, p: 0.0 }

internal type Allocation {
  internal readonly draft: Draft,
  internal readonly grants: List<Grant> = [],

  // What the next bits will be put down to.
  internal cause: Cause = out_of_range,

  progress: List<Progress> = [],

  // Tracks are slow to work out, and most particles never need theirs.
  original_tracks: List<Track> = [],
  decoded_tracks: List<Track> = [],

  round: Int = 0,
  has_changed: Bool = true,
}

internal fn Allocation.new(coarse_bits: CoarseBits) -> Allocation {
  Allocation { draft: Draft(coarse_bits) }
}

internal fn Allocation.start(edit self, event: [Particle]) {
  proved require every particle in event { particle.is_valid() }

  @draft.start(event)
  @grants.clear()
  for at, entry in @draft.entries {
    for field in Field.all {
      if entry.is_exact(field) {
        bits = @draft.size(at, field) - @draft.coarse_size(field)
        @grants.push(Grant { at, field, cause: out_of_range, bits, made_exact: true })
      }
    }
  }

  @progress.clear()
  @progress.grow_to(event.size, Progress {})
  @original_tracks.grow_to(event.size, unused_track)
  @decoded_tracks.grow_to(event.size, unused_track)
  @round = 0
  @has_changed = true
}

// Begins another round, unless the last one added no bits.
internal fn Allocation.next_round(edit self) -> Bool {
  @round += 1
  replace(edit @has_changed, false)
}

// Whether a particle may have moved since the last round looked at it.
internal inline fn Allocation.needs_check(self, at: Int) -> Bool {
  @progress[at].round >= @round - 1
}

internal inline fn Allocation.original_track(edit self, at: Int) -> Track {
  if not replace(edit @progress[at].has_original, true) {
    @original_tracks[at] = Track.of(@draft.entries[at].original)
  }

  @original_tracks[at]
}

internal inline fn Allocation.decoded_track(edit self, at: Int) -> Track {
  if not replace(edit @progress[at].has_decoded, true) {
    @decoded_tracks[at] = Track.of(@draft.entries[at].decoded)
  }

  @decoded_tracks[at]
}

internal fn Allocation.refine(edit self, at: Int, field: Field, bits: Size) {
  if bits == 0 or @draft.entries[at].is_exact(field) { return }
  size_before = @draft.size(at, field)
  @draft.refine(at, field, bits)
  made_exact = @draft.entries[at].is_exact(field)
  @grants.push(Grant {
    at,
    field,
    cause: @cause,
    bits: @draft.size(at, field) - size_before,
    made_exact,
  })

  @progress[at].round = @round
  @progress[at].has_decoded = false
  @has_changed = true
}

// In these two, `inputs` chooses fields of the particles at `positions`.
internal fn Allocation.are_exact(self, positions: [Int], inputs: fn(Field) -> Bool) -> Bool {
  positions.all(
    at => Field.all.all(field => not inputs(field) or @draft.entries[at].is_exact(field))
  )
}

internal fn Allocation.make_exact(edit self, positions: [Int], inputs: fn(Field) -> Bool) {
  for at in positions {
    for field in Field.all {
      if inputs(field) { @refine(at, field, exact) }
    }
  }
}
