// The format that layout.stet describes, in words for claims. The writer is proved to make bytes
// that hold its draft, and the reader to get a draft's decoded event from any bytes that hold it.
//
// Positions and sizes are in bits.

import leb128
import ./bit_reader { has_field, has_number, number_size }
import ./codes { Code, Level, fraction_bits, whole_limit }
import ./draft { Draft, Entry }
import ./layout {
  CoarseBits, Frame, coarse_level_bits, float_size, f32_variant, fits_f32, lowest_bits,
  variant_bits, width_bits,
}
import ./particle { Field }
import ./species { species_bits, uncommon }

// Whether the bytes start with this draft.
internal spec fn has_event(bytes: [u8], draft: Draft) -> Bool {
  opaque
  draft.is_readable()
    and has_header(bytes, draft)
    and has_particles(bytes, draft, draft.entries.size)
}

// Whether the bytes are just this draft's, and hold it whatever follows them.
internal spec fn is_packed(packed: [u8], draft: Draft) -> Bool {
  opaque
  packed.size == packed_size(draft) and has_event(packed, draft) and every bytes: List<u8> {
    if packed.is_prefix_of(bytes) { has_event(bytes, draft) }
  }
}

// This one is in bytes.
internal spec fn packed_size(draft: Draft) -> Int { (start_of(draft, draft.entries.size) + 7) / 8 }

const frame_size = lowest_bits + width_bits

spec fn level_start(draft: Draft) -> Int {
  if draft.as_f32 { 1 + variant_bits } else { 1 }
}

spec fn count_start(draft: Draft) -> Int { level_start(draft) + coarse_level_bits + 3 * frame_size }

internal spec fn has_header(bytes: [u8], draft: Draft) -> Bool {
  frames_start = level_start(draft) + coarse_level_bits
  has_field(bytes, 0, Int(draft.as_f32), 1)
    and (not draft.as_f32 or has_field(bytes, 1, f32_variant, variant_bits))
    and has_field(bytes, level_start(draft), draft.coarse_bits, coarse_level_bits)
    and has_frame(bytes, frames_start, draft.frames[0])
    and has_frame(bytes, frames_start + frame_size, draft.frames[1])
    and has_frame(bytes, frames_start + 2 * frame_size, draft.frames[2])
    and has_number(bytes, count_start(draft), draft.entries.size)
}

internal spec fn has_frame(bytes: [u8], at: Int, frame: Frame) -> Bool {
  has_field(bytes, at, frame.lowest + whole_limit, lowest_bits)
    and has_field(bytes, at + lowest_bits, frame.width, width_bits)
}

// Whether the bytes have the draft's first `count` particles.
internal spec fn has_particles(bytes: [u8], draft: Draft, count: Int) -> Bool {
  every i, entry in draft.entries {
    if i < count {
      has_particle(bytes, start_of(draft, i), entry, draft.coarse_bits, draft.frames)
    }
  }
}

// Where the particle at an index starts.
internal spec fn start_of(draft: Draft, index: Int) -> Int {
  decreases max(index, 0)

  if not (0 < index <= draft.entries.size) {
    return count_start(draft) + number_size(draft.entries.size)
  }

  start_of(draft, index - 1)
    + particle_size(draft.entries[index - 1], draft.coarse_bits, draft.frames)
}

internal spec fn has_particle(
  bytes: [u8],
  at: Int,
  entry: Entry,
  coarse_bits: CoarseBits,
  frames: [Frame; 3],
) -> Bool {
  opaque
  has_identity(bytes, at, entry)
    and has_markers(bytes, at + identity_size(entry), entry)
    and has_values(
      bytes,
      at + identity_size(entry) + markers_size(entry),
      entry,
      coarse_bits,
      frames,
    )
}

internal spec fn particle_size(entry: Entry, coarse_bits: CoarseBits, frames: [Frame; 3]) -> Int {
  opaque

  claim species_bits + 1 <= result <= 315

  identity_size(entry) + markers_size(entry) + values_size(entry, coarse_bits, frames)
}

internal spec fn has_identity(bytes: [u8], at: Int, entry: Entry) -> Bool {
  opaque
  kind = zigzag(entry.original.kind)
  has_field(bytes, at, entry.species, species_bits)
    and if entry.species == uncommon {
      has_number(bytes, at + species_bits, kind)
        and has_number(bytes, at + species_bits + number_size(kind), zigzag(entry.original.charge))
    }
}

internal spec fn identity_size(entry: Entry) -> Int {
  claim species_bits <= result <= species_bits + 65 + 17

  if entry.species != uncommon { return species_bits }
  species_bits
    + number_size(zigzag(entry.original.kind))
    + number_size(zigzag(entry.original.charge))
}

spec fn zigzag(number: i32) -> Int { Int(leb128.zigzag(number)) }

internal spec fn has_markers(bytes: [u8], at: Int, entry: Entry) -> Bool {
  opaque
  [pt, eta, phi] = entry.markers()
  has_field(bytes, at, Int(is_refined(entry)), 1)
    and if is_refined(entry) {
      has_number(bytes, at + 1, pt)
        and has_number(bytes, at + 1 + number_size(pt), eta)
        and has_number(bytes, at + 1 + number_size(pt) + number_size(eta), phi)
    }
}

internal spec fn markers_size(entry: Entry) -> Int {
  claim 1 <= result <= 1 + 3 * 11

  [pt, eta, phi] = entry.markers()
  if is_refined(entry) { 1 + number_size(pt) + number_size(eta) + number_size(phi) } else { 1 }
}

internal spec fn is_refined(entry: Entry) -> Bool {
  entry.marker(:pt) > 0 or entry.marker(:eta) > 0 or entry.marker(:phi) > 0
}

internal spec fn has_values(
  bytes: [u8],
  at: Int,
  entry: Entry,
  coarse_bits: CoarseBits,
  frames: [Frame; 3],
) -> Bool {
  eta_at = at + value_size(entry, :pt, coarse_bits, frames[0])
  phi_at = eta_at + value_size(entry, :eta, coarse_bits, frames[1])
  has_value(bytes, at, entry, :pt, coarse_bits, frames[0])
    and has_value(bytes, eta_at, entry, :eta, coarse_bits, frames[1])
    and has_value(bytes, phi_at, entry, :phi, coarse_bits, frames[2])
}

internal spec fn values_size(entry: Entry, coarse_bits: CoarseBits, frames: [Frame; 3]) -> Int {
  value_size(entry, :pt, coarse_bits, frames[0])
    + value_size(entry, :eta, coarse_bits, frames[1])
    + value_size(entry, :phi, coarse_bits, frames[2])
}

internal spec fn has_value(
  bytes: [u8],
  at: Int,
  entry: Entry,
  field: Field,
  coarse_bits: CoarseBits,
  frame: Frame,
) -> Bool {
  opaque
  :coded(extra) = entry.storage(field) else return has_float(bytes, at, entry.decoded.get(field))
  level = coarse_bits + extra
  has_field(bytes, at, cell(entry.codes[Int(field)], frame, level), frame.width + level)
}

internal spec fn value_size(
  entry: Entry,
  field: Field,
  coarse_bits: CoarseBits,
  frame: Frame,
) -> Int {
  opaque

  claim 0 <= result <= 65

  :coded(extra) = entry.storage(field) else return float_size(entry.decoded.get(field))
  frame.width + coarse_bits + extra
}

internal spec fn cell(code: Code, frame: Frame, level: Level) -> Int {
  (code - (frame.lowest << fraction_bits)) >> (fraction_bits - level)
}

internal spec fn has_float(bytes: [u8], at: Int, value: F64) -> Bool {
  opaque
  if fits_f32(value) {
    has_field(bytes, at, 0, 1) and has_field(bytes, at + 1, F32(value).bits(), 32)
  } else {
    has_field(bytes, at, 1, 1)
      and has_field(bytes, at + 1, u32.wrap(value.bits()), 32)
      and has_field(bytes, at + 33, Int(value.bits() >> 32), 32)
  }
}
