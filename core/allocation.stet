// The allocator's work on one event.

import ./candidates { gather }
import ./close_calls { Formulas }
import ./combinations { Daughter, is_inside }
import ./draft { Draft, max_steps }
import ./kinematics { DecayQuantity, Total, Track, is_track_of }
import ./layout { CoarseBits }
import ./margins { Several, Two, has_exact_decay_inputs, total_of }
import ./particle { Field, Particle }
import ./targets { Cause, out_of_range }

// Some bits that were given to the particle at a position.
internal data Grant { at: Int, field: Field, cause: Cause, bits: Int, made_exact: Bool }

// `round` is the last round in which the particle was given bits, or 0. The other two say whether
// its tracks are up to date.
type Progress { round: Int = 0, has_original: Bool = false, has_decoded: Bool = false }

const unused_track = Track { eta: 0.0, phi: 0.0, px: 0.0, py: 0.0, pz: 0.0, p: 0.0 }

internal type Allocation {
  internal readonly draft: Draft,
  internal readonly grants: List<Grant> = [],
  internal readonly formulas: Formulas = :four_vectors,

  // What the next bits will be put down to.
  cause: Cause = out_of_range,
  internal readonly cause_count: ProofOnly<Int>,

  progress: List<Progress> = [],

  // Tracks are slow to work out, and most particles never need theirs.
  original_tracks: List<Track> = [],
  decoded_tracks: List<Track> = [],

  internal readonly round: Int = 0,
  internal readonly has_changed: Bool = true,
}
  claim @progress.size == @draft.entries.size
    and @original_tracks.size >= @progress.size
    and @decoded_tracks.size >= @progress.size
  claim @cause < @cause_count and every grant in @grants { grant.cause < @cause_count }
  claim 0 <= @round <= 3 * max_steps * @draft.entries.size + 2
  claim every each in @progress {
    each.round < @round or (each.round == @round and @has_changed)
  }
  // No track is stale.
  claim every at, each in @progress {
    if each.has_original and at < @draft.entries.size and at < @original_tracks.size {
      is_track_of(@original_tracks[at], @draft.entries[at].original)
    }
  }
  claim every at, each in @progress {
    if each.has_decoded and at < @draft.entries.size and at < @decoded_tracks.size {
      is_track_of(@decoded_tracks[at], @draft.entries[at].decoded)
    }
  }

internal spec fn Allocation.has(self, at: Int) -> Bool { 0 <= at < @draft.entries.size }

// The most rounds that can follow this one.
internal spec fn Allocation.rounds_left(self) -> Int { @draft.steps_left() + Int(@has_changed) }

// Whether a particle has had no bits in this round, or in the `lag` rounds before it.
internal spec fn Allocation.is_still(self, at: Int, lag: Int) -> Bool {
  0 <= at < @progress.size and @progress[at].round < @round - lag
}

// Whether this comes later in the same round. Each particle that has moved is marked, and any
// change has brought the end nearer.
internal spec fn Allocation.follows(self, earlier: Allocation) -> Bool {
  claim if result { identical(@draft.original(), earlier.draft.original()) }
  claim if result and not @has_changed { identical(@draft.decoded(), earlier.draft.decoded()) }

  @round == earlier.round
    and @cause_count == earlier.cause_count
    and @draft.coarse_bits == earlier.draft.coarse_bits
    and @draft.as_f32 == earlier.draft.as_f32
    and @draft.entries.size == earlier.draft.entries.size
    and @draft.steps_left() <= earlier.draft.steps_left()
    and @rounds_left() <= earlier.rounds_left()
    and (@has_changed or not earlier.has_changed)
    and (every at, entry in @draft.entries {
      identical(entry.original, earlier.draft.entries[at].original)
    })
    and every at, entry in @draft.entries {
      @progress[at].round == @round
        or (@progress[at].round == earlier.progress[at].round
          and identical(entry, earlier.draft.entries[at]))
    }
}

internal fn Allocation.new(
  coarse_bits: CoarseBits,
  as_f32: Bool,
  cause_count: ProofOnly<Int>,
) -> Allocation {
  proved require cause_count > out_of_range

  Allocation { draft: Draft(coarse_bits, as_f32), cause_count }
}

internal fn Allocation.start(edit self, event: [Particle], formulas: Formulas) {
  proved require every particle in event { particle.is_valid() }

  claim never panics
  claim identical(@draft.original(), event)
  claim @round == 0 and @has_changed and every at in 0..event.size { not @is_still(at, 0) }

  @draft.start(event)
  @formulas = formulas
  @grants.clear()
  for at, entry in @draft.entries {
    if entry.has_all_codes() { continue }
    for field in Field.all {
      if not entry.is_coded(field) {
        bits = @draft.size(at, field) - @draft.coarse_size(field)
        @grants.push(Grant {
          at,
          field,
          cause: out_of_range,
          bits,
          made_exact: entry.is_exact(field),
        })
      }
    }
  }

  @progress.clear()
  @progress.grow_to(event.size, Progress {})
  @original_tracks.grow_to(event.size, unused_track)
  @decoded_tracks.grow_to(event.size, unused_track)
  @round = 0
  @has_changed = true
}

// Replaces `grants` with this event's, without copying them.
internal inline fn Allocation.hand_over(edit self, edit grants: List<Grant>) {
  claim identical(grants, old @grants)

  grants.clear()
  swap(edit @grants, edit grants)
}

// Begins another round, unless the last one added no bits.
internal fn Allocation.next_round(edit self) -> Bool {
  proved require @round <= 3 * max_steps * @draft.entries.size + 1

  claim result == old @has_changed and not @has_changed and @round == old @round + 1
  claim every at in 0..@draft.entries.size { @is_still(at, 1) == (old self).is_still(at, 0) }
  claim result or every at in 0..@draft.entries.size { @is_still(at, 1) }

  @round += 1
  replace(edit @has_changed, false)
}

internal inline fn Allocation.put_down_to(edit self, cause: Cause) {
  proved require cause < @cause_count

  claim @follows(old self)

  @cause = cause
}

// Whether a particle may have moved since the last round looked at it.
internal inline fn Allocation.needs_check(self, at: Int) -> Bool {
  @progress[at].round >= @round - 1
}

internal inline fn Allocation.original_track(edit self, at: Int) -> Track {
  proved require @has(at)

  claim never panics
  claim @follows(old self) and is_track_of(result, @draft.entries[at].original)

  if not @progress[at].has_original {
    @progress[at].has_original = true
    @original_tracks[at] = Track.of(@draft.entries[at].original)
  }

  @original_tracks[at]
}

internal inline fn Allocation.decoded_track(edit self, at: Int) -> Track {
  proved require @has(at)

  claim never panics
  claim @follows(old self) and is_track_of(result, @draft.entries[at].decoded)

  if not @progress[at].has_decoded {
    @progress[at].has_decoded = true
    @decoded_tracks[at] = Track.of(@draft.entries[at].decoded)
  }

  @decoded_tracks[at]
}

internal spec fn Allocation.original_pair(self, first: Int, second: Int) -> Two {
  (@draft.entries[first].original, @draft.entries[second].original)
}

internal spec fn Allocation.decoded_pair(self, first: Int, second: Int) -> Two {
  (@draft.entries[first].decoded, @draft.entries[second].decoded)
}

internal spec fn Allocation.originals(self, daughters: [Daughter]) -> Several {
  gather(daughters, @draft.original())
}

internal spec fn Allocation.copies(self, daughters: [Daughter]) -> Several {
  gather(daughters, @draft.decoded())
}

// Whether all that a quantity of these daughters depends on is stored exactly.
internal spec fn Allocation.has_exact_for(
  self,
  quantity: DecayQuantity,
  daughters: [Daughter],
) -> Bool {
  claim if result {
    has_exact_decay_inputs(quantity, @originals(daughters), @copies(daughters))
  }

  every daughter in daughters {
    @has(daughter.at) and @draft.entries[daughter.at].has_exact(true, quantity == :mass, true)
  }
}

internal fn Allocation.original_total(edit self, daughters: [Daughter]) -> Total {
  proved require is_inside(daughters, @draft.entries.size)

  claim never panics
  claim @follows(old self)
    and identical(@draft, old @draft)
    and identical(result, total_of(@originals(daughters)))

  var total = Total {}
  for _done, daughter in daughters {
    invariant identical(total, total_of(@originals(daughters)[.._done]))

    total = total.plus(@original_track(daughter.at), daughter.rest_mass())
  }

  total
}

internal fn Allocation.decoded_total(edit self, daughters: [Daughter]) -> Total {
  proved require is_inside(daughters, @draft.entries.size)

  claim never panics
  claim @follows(old self)
    and identical(@draft, old @draft)
    and identical(result, total_of(@copies(daughters)))

  var total = Total {}
  for _done, daughter in daughters {
    invariant identical(total, total_of(@copies(daughters)[.._done]))

    total = total.plus(@decoded_track(daughter.at), daughter.rest_mass())
  }

  total
}

// The originals' total, with `trial` in place of the particle at a position.
internal fn Allocation.trial_total(
  edit self,
  daughters: [Daughter],
  at: Int,
  trial: Particle,
) -> Total {
  proved require is_inside(daughters, @draft.entries.size)

  claim never panics
  claim @follows(old self) and identical(@draft, old @draft)

  var total = Total {}
  for daughter in daughters {
    track = if daughter.at == at { Track.of(trial) } else { @original_track(daughter.at) }
    total = total.plus(track, daughter.rest_mass())
  }

  total
}

internal inline fn Allocation.refine(edit self, at: Int, field: Field, bits: Size) {
  proved require @has(at)

  claim never panics
  claim @follows(old self)
  claim if bits == 0 or (old @draft).entries[at].is_exact(field) {
    identical(@draft, old @draft)
  } else {
    @has_changed and @draft.steps_left() < (old @draft).steps_left()
  }

  if bits == 0 or @draft.entries[at].is_exact(field) { return }
  size_before = @draft.size(at, field)
  @draft.refine(at, field, bits)
  made_exact = @draft.entries[at].is_exact(field)
  @grants.push(Grant {
    at,
    field,
    cause: @cause,
    bits: @draft.size(at, field) - size_before,
    made_exact,
  })

  @progress[at].round = @round
  @progress[at].has_decoded = false
  @has_changed = true
}

// `bits` is indexed by Field.
internal inline fn Allocation.refine_each(edit self, at: Int, bits: [Size; 3]) {
  proved require @has(at)

  claim never panics
  claim @follows(old self)
  claim if every k in 0..3 {
    bits[k] == 0 or (old @draft).entries[at].is_exact(Field.all[k])
  } {
    identical(@draft, old @draft)
  } else {
    @draft.steps_left() < (old @draft).steps_left()
  }

  @refine(at, :pt, bits[0])
  @refine(at, :eta, bits[1])
  @refine(at, :phi, bits[2])
}

// A particle of the event, which is given by its position or as a decay's daughter.
internal trait Placed { position(self) -> Int }

Int is Placed {
  inline fn position(self) -> Int { self }
}

Daughter is Placed {
  inline fn position(self) -> Int { @at }
}

internal spec fn Allocation.has_all<P: Placed>(self, particles: [P]) -> Bool {
  every each in particles { @has(each.position()) }
}

// In these two, `inputs` chooses fields of the particles.
internal fn Allocation.are_exact<P: Placed>(
  self,
  particles: [P],
  inputs: fn(Field) -> Bool,
) -> Bool {
  proved require @has_all(particles)

  claim result == every each in particles {
    @draft.entries[each.position()].has_exact(inputs(:pt), inputs(:eta), inputs(:phi))
  }

  particles.all(
    each => Field.all.all(
      field => not inputs(field) or @draft.entries[each.position()].is_exact(field)
    )
  )
}

internal fn Allocation.make_exact<P: Placed>(edit self, particles: [P], inputs: fn(Field) -> Bool) {
  proved require @has_all(particles)

  claim never panics
  claim @follows(old self)
  claim (old self).are_exact(particles, inputs) or @draft.steps_left() < (old @draft).steps_left()

  for _done, particle in particles {
    invariant @draft.steps_left() < (old @draft).steps_left()
      or (identical(@draft, old @draft) and every each in particles[.._done] {
        @draft.entries[each.position()].has_exact(inputs(:pt), inputs(:eta), inputs(:phi))
      })

    @refine_each(particle.position(), [
      max_steps * Int(inputs(:pt)),
      max_steps * Int(inputs(:eta)),
      max_steps * Int(inputs(:phi)),
    ])
  }
}
