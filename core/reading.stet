// Reads the format that layout.stet describes.

must not panic

import leb128
import ./bit_reader { BitReader, Damaged }
import ./codes { Code, Level, fraction_bits, whole_limit }
import ./draft { Draft, Entry }
import ./format { has_event, packed_size, start_of }
import ./layout {
  CoarseBits, Frame, Marker, coarse_level_bits, f32_variant, float_marker, lowest_bits,
  variant_bits, width_bits,
}
import ./particle { Field, Particle }
import ./species { common_species, species_bits, uncommon }

const min_particle_bits = species_bits + 1

// A damaged count can be far more than fits in memory. So an event that would take over 32 MiB is
// read through for damage, before any of it is stored.
const max_unchecked_particles = 1 << 20

// `as_f32` says whether values read as F32s, and `count` is the number of particles.
data Header { as_f32: Bool, coarse_bits: CoarseBits, frames: [Frame; 3], count: Size }

spec fn Header.is_of(self, draft: Draft) -> Bool {
  (@as_f32, @coarse_bits, @frames, @count)
    == (draft.as_f32, draft.coarse_bits, draft.frames, draft.entries.size)
}

// Whether the event has to be looked through for damage before it's stored.
inline fn Header.is_long(self) -> Bool { @count > max_unchecked_particles }

// Replaces `event` with the one at the start of the bytes, and returns how many bytes that took.
pub fn read_event(bytes: [u8], edit event: List<Particle>) -> Size fails Damaged {
  claim every draft: Draft {
    if has_event(bytes, draft) {
      succeeds and result == packed_size(draft) and identical(event, draft.decoded())
    }
  }

  claim if succeeds { result <= bytes.size }
  claim every particle in event { particle.is_valid() }

  // A small input can't fill the caller's memory.
  claim event.size <= 2 * bytes.size
  claim if fails { event.size <= max_unchecked_particles }

  event.clear()
  var reader = BitReader(bytes)
  header = read_header(edit reader)
  if header.is_long() { _ = skip_particles(bytes, reader.position, header) }
  read_particles(edit reader, header, edit event)
  reader.bytes_read()
}

// The same, for an event that has to take all the bytes.
pub fn read_whole(bytes: [u8], edit event: List<Particle>) fails Damaged {
  claim terminates
  claim every draft: Draft {
    if has_event(bytes, draft) and bytes.size == packed_size(draft) {
      succeeds and identical(event, draft.decoded())
    }
  }

  claim every particle in event { particle.is_valid() }
  claim event.size <= 2 * bytes.size
  claim if fails { event.size <= max_unchecked_particles }

  event.clear()
  var reader = BitReader(bytes)
  header = read_header(edit reader)
  if header.is_long() {
    check_end(bytes, skip_particles(bytes, reader.position, header))
  }

  read_particles(edit reader, header, edit event)
  check_end(bytes, reader.position)
}

// Fails unless the position is in the last byte.
inline fn check_end(bytes: [u8], end: Size) fails Damaged {
  if (end + 7) / 8 < bytes.size { fail :trailing_bytes }
}

// Fills an empty event. It's sure to succeed if `skip_particles` has, and ends where that did.
inline fn read_particles(edit reader: BitReader, header: Header, edit event: List<Particle>)
    fails Damaged {
  spec bytes = (old reader).bytes
  spec start = (old reader).position
  spec checked_end = end_of_particles(bytes, start, header, header.count)

  proved require event.is_empty()

  claim event.size <= header.count and every particle in event { particle.is_valid() }
  claim checked_end is none or (succeeds and reader.position == checked_end)
  claim every draft: Draft {
    if has_event(bytes, draft) and start == start_of(draft, 0) and header.is_of(draft) {
      succeeds
        and reader.position == start_of(draft, header.count)
        and identical(event, draft.decoded())
    }
  }

  Header { as_f32, coarse_bits, frames, count } = header
  event.reserve(count)
  for _done in 0..count {
    invariant event.size == _done and reader.bytes == bytes
    invariant if checked_end is not none {
      end_of_particles(bytes, reader.position, header, count - _done) == checked_end
        and every particle in event { not as_f32 or nearest_f32s(particle).is_valid() }
    }

    invariant every draft: Draft {
      if has_event(bytes, draft) and start == start_of(draft, 0) and header.is_of(draft) {
        reader.position == start_of(draft, _done) and every i in 0.._done {
          identical(event[i], draft.entries[i].stored_particle(coarse_bits))
        }
      }
    }

    event.push(read_particle(edit reader, coarse_bits, frames))
  }

  prove every draft: Draft {
    if has_event(bytes, draft) and start == start_of(draft, 0) and header.is_of(draft) {
      every i, entry in draft.entries {
        identical(if as_f32 { nearest_f32s(event[i]) } else { event[i] }, entry.decoded)
      }
    }
  }

  // Doing this in the loop would slow down the events that don't need it.
  if as_f32 { round_to_f32s(edit event) }
}

// Reads the event's particles without keeping them, and returns the position at which they end.
fn skip_particles(bytes: [u8], start: Size, header: Header) -> Size fails Damaged {
  proved require start <= 8 * bytes.size

  claim never allocates
  claim if succeeds {
    result == end_of_particles(bytes, start, header, header.count)
  }

  claim every draft: Draft {
    if has_event(bytes, draft) and start == start_of(draft, 0) and header.is_of(draft) {
      succeeds and result == start_of(draft, header.count)
    }
  }

  prove every draft: Draft {
    if has_event(bytes, draft) and draft.as_f32 {
      every entry in draft.entries {
        identical(nearest_f32s(entry.stored_particle(draft.coarse_bits)), entry.decoded)
      }
    }
  }

  var at = start
  for _done in 0..header.count {
    invariant at <= 8 * bytes.size
    invariant end_of_particles(bytes, at, header, header.count - _done)
      == end_of_particles(bytes, start, header, header.count)
    invariant every draft: Draft {
      if has_event(bytes, draft) and start == start_of(draft, 0) and header.is_of(draft) {
        at == start_of(draft, _done)
      }
    }

    at = skip_particle(bytes, at, header)
  }

  at
}

fn skip_particle(bytes: [u8], at: Size, header: Header) -> Size fails Damaged {
  require at <= 8 * bytes.size

  claim every entry: Entry {
    if format.has_particle(bytes, at, entry, header.coarse_bits, header.frames)
        and entry.is_sound(header.coarse_bits)
        and (not header.as_f32
          or nearest_f32s(entry.stored_particle(header.coarse_bits)).is_valid()) {
      succeeds and result == at + format.particle_size(entry, header.coarse_bits, header.frames)
    }
  }

  var reader = BitReader(bytes, at)
  particle = read_particle(edit reader, header.coarse_bits, header.frames)
  if header.as_f32 { _ = read_as_f32s(particle) }
  reader.position
}

// Where the next `count` particles end, or none if they're damaged.
spec fn end_of_particles(bytes: [u8], at: Size, header: Header, count: Int) -> Size? {
  decreases max(count, 0)

  if count <= 0 { return at }
  if at <= 8 * bytes.size and skip_particle(bytes, at, header) returns next {
    end_of_particles(bytes, next, header, count - 1)
  } else {
    none
  }
}

fn round_to_f32s(edit event: [Particle]) fails Damaged {
  proved require every particle in event { particle.is_valid() }

  claim every particle in event { particle.is_valid() }
  claim if every particle in old event { nearest_f32s(particle).is_valid() } { succeeds }
  claim if succeeds {
    every i, particle in old event { identical(event[i], nearest_f32s(particle)) }
  }

  for edit particle in event { particle = read_as_f32s(particle) }
}

// A value that's too large for an F32 is damage.
inline fn read_as_f32s(particle: Particle) -> Particle fails Damaged {
  rounded = nearest_f32s(particle)
  if not rounded.is_valid() { fail :impossible_value }
  rounded
}

inline fn nearest_f32s(particle: Particle) -> Particle {
  Particle { ..particle, pt: F32(particle.pt), eta: F32(particle.eta), phi: F32(particle.phi) }
}

inline fn read_header(edit reader: BitReader) -> Header fails Damaged {
  claim if succeeds { min_particle_bits * result.count <= reader.bits_left() }
  claim every draft: Draft {
    if old reader.position == 0 and has_event(reader.bytes, draft) {
      succeeds and result.is_of(draft) and reader.position == start_of(draft, 0)
    }
  }

  as_f32 = reader.read(1) == 1
  if as_f32 and reader.read(variant_bits) != f32_variant { fail :unknown_format }
  coarse_bits = reader.read(coarse_level_bits)
  frames = [read_frame(edit reader), read_frame(edit reader), read_frame(edit reader)]
  count = reader.read_number()
  prove every draft: Draft {
    if has_event(reader.bytes, draft) {
      start_of(draft, 0) + min_particle_bits * draft.entries.size <= 8 * reader.bytes.size
    }
  } by {
    particles_take_room(reader.bytes, draft, draft.entries.size)
  }

  if count > reader.bits_left() / min_particle_bits { fail :truncated }
  Header { as_f32, coarse_bits, frames, count }
}

inline fn read_frame(edit reader: BitReader) -> Frame fails Damaged {
  Frame { lowest: reader.read(lowest_bits) - whole_limit, width: reader.read(width_bits) }
}

inline fn read_particle(
  edit reader: BitReader,
  coarse_bits: CoarseBits,
  frames: [Frame; 3],
) -> Particle fails Damaged {
  claim if succeeds { result.is_valid() }
  claim every entry: Entry {
    if format.has_particle(reader.bytes, old reader.position, entry, coarse_bits, frames)
        and entry.is_sound(coarse_bits) {
      succeeds
        and identical(result, entry.stored_particle(coarse_bits))
        and reader.position
          == old reader.position + format.particle_size(entry, coarse_bits, frames)
    }
  }

  (kind, charge) = read_identity(edit reader)
  markers = read_markers(edit reader)
  pt = read_value(edit reader, :pt, markers[0], coarse_bits, frames[0])
  eta = read_value(edit reader, :eta, markers[1], coarse_bits, frames[1])
  phi = read_value(edit reader, :phi, markers[2], coarse_bits, frames[2])
  particle = Particle { kind, charge, pt, eta, phi }
  if not particle.is_valid() { fail :impossible_value }
  particle
}

inline fn read_identity(edit reader: BitReader) -> (i32, i8) fails Damaged {
  claim every entry: Entry {
    if format.has_identity(reader.bytes, old reader.position, entry) and entry.has_own_species() {
      succeeds
        and result == (entry.original.kind, entry.original.charge)
        and reader.position == old reader.position + format.identity_size(entry)
    }
  }

  species = reader.read(species_bits)
  if species != uncommon { return common_species[species] }
  kind = i32.of(leb128.from_zigzag(u64(reader.read_number()))) else fail :impossible_value
  charge = i8.of(leb128.from_zigzag(u64(reader.read_number()))) else fail :impossible_value
  (kind, charge)
}

inline fn read_markers(edit reader: BitReader) -> [Marker; 3] fails Damaged {
  claim every entry: Entry {
    if format.has_markers(reader.bytes, old reader.position, entry) {
      succeeds
        and result == entry.markers()
        and reader.position == old reader.position + format.markers_size(entry)
    }
  }

  var markers = [Marker(0); 3]
  if reader.read(1) == 1 {
    for edit marker in markers {
      marker = Marker.of(reader.read_number()) else fail :impossible_value
    }
  }

  markers
}

inline fn read_value(
  edit reader: BitReader,
  field: Field,
  marker: Marker,
  coarse_bits: CoarseBits,
  frame: Frame,
) -> F64 fails Damaged {
  claim every entry: Entry {
    if format.has_value(reader.bytes, old reader.position, entry, field, coarse_bits, frame)
        and marker == entry.marker(field) {
      succeeds
        and identical(result, entry.stored(field, coarse_bits))
        and reader.position
          == old reader.position + format.value_size(entry, field, coarse_bits, frame)
    }
  }

  if marker == float_marker { return read_float(edit reader) }
  level = coarse_bits + marker
  cell = reader.read(frame.width + level)
  prove every code: Code {
    if cell == format.cell(code, frame, level) {
      first_code(cell, frame, level) is some(first)
        and identical(codes.decode(field, first, level), codes.decode(field, code, level))
    }
  } by {
    cell_reads_as_its_codes(field, code, frame, level)
  }

  codes.decode(field, first_code(cell, frame, level) else fail :impossible_value, level)
}

// Returns the first of a cell's codes, or none if that's out of range.
inline fn first_code(cell: Int, frame: Frame, level: Level) -> Code? {
  Code.of((cell <<% (fraction_bits - level)) +% (frame.lowest << fraction_bits))
}

inline fn read_float(edit reader: BitReader) -> F64 fails Damaged {
  claim every value: F64 {
    if format.has_float(reader.bytes, old reader.position, value) {
      succeeds
        and identical(result, value)
        and reader.position == old reader.position + layout.float_size(value)
    }
  }

  is_wide = reader.read(1) == 1
  low = reader.read(32)
  if not is_wide { return F64(F32.from_bits(u32(low))) }
  F64.from_bits((u64(reader.read(32)) << 32) | u64(low))
}

proof fn cell_reads_as_its_codes(field: Field, code: Code, frame: Frame, level: Level) {
  claim first_code(format.cell(code, frame, level), frame, level) is some(first)
    and identical(codes.decode(field, first, level), codes.decode(field, code, level))

  prove first_code(format.cell(code, frame, level), frame, level)
    == code & -(1 << (fraction_bits - level))
}

proof fn particles_take_room(bytes: [u8], draft: Draft, count: Int) {
  require has_event(bytes, draft), 0 <= count <= draft.entries.size

  claim start_of(draft, 0) + min_particle_bits * count <= start_of(draft, count) <= 8 * bytes.size

  if count > 0 {
    particles_take_room(bytes, draft, count - 1)
    prove format.has_particle(
      bytes,
      start_of(draft, count - 1),
      draft.entries[count - 1],
      draft.coarse_bits,
      draft.frames,
    )
  }
}
