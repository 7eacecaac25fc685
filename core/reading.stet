// Reads the format that layout.stet describes.

must not panic

import leb128
import ./bit_reader { BitReader, Damaged }
import ./codes { Code, fraction_bits, whole_limit }
import ./layout { CoarseBits, Extra, Frame, coarse_level_bits, exact, lowest_bits, width_bits }
import ./particle { Field, Particle }
import ./species { common_species, species_bits, uncommon }

const min_particle_bits = species_bits + 1

pub fn read_whole(bytes: [u8]) -> List<Particle> fails Damaged {
  var event = List<Particle>()
  if read_event(bytes, edit event) < bytes.size { fail :trailing_bytes }
  event
}

// Replaces `event` with the one at the start of the bytes, and returns how many bytes that took.
pub fn read_event(bytes: [u8], edit event: List<Particle>) -> Size fails Damaged {
  claim if succeeds { result <= bytes.size }
  claim every particle in event { particle.is_valid() }

  // A small input can't fill the caller's memory.
  claim event.size <= 2 * bytes.size

  event.clear()
  var reader = BitReader(bytes)
  if reader.read(1) != 0 { fail :unknown_format }
  coarse_bits = reader.read(coarse_level_bits)
  frames = [read_frame(edit reader), read_frame(edit reader), read_frame(edit reader)]
  count = reader.read_number()
  if count > reader.bits_left() / min_particle_bits { fail :truncated }

  event.reserve(count)
  for _ in 0..count { event.push(read_particle(edit reader, coarse_bits, frames)) }
  reader.bytes_read()
}

inline fn read_frame(edit reader: BitReader) -> Frame fails Damaged {
  Frame { lowest: reader.read(lowest_bits) - whole_limit, width: reader.read(width_bits) }
}

inline fn read_particle(
  edit reader: BitReader,
  coarse_bits: CoarseBits,
  frames: [Frame; 3],
) -> Particle fails Damaged {
  claim if succeeds { result.is_valid() }

  species = reader.read(species_bits)
  (kind, charge) = if species == uncommon {
    read_identity(edit reader)
  } else {
    common_species[species]
  }

  var extras = [Extra(0); 3]
  if reader.read(1) == 1 {
    for edit extra in extras {
      extra = Extra.of(reader.read_number()) else fail :impossible_value
    }
  }

  var particle = Particle { kind, charge, pt: 0.0, eta: 0.0, phi: 0.0 }
  for k, field in Field.all {
    extra = extras[k]
    if extra == exact {
      particle.set(field, read_exact(edit reader))
    } else {
      frame = frames[k]
      level = coarse_bits + extra
      cell = reader.read(frame.width + level)
      code = Code.of((cell <<% (fraction_bits - level)) +% (frame.lowest << fraction_bits))
        else fail :impossible_value
      particle.set(field, codes.decode(field, code, level))
    }
  }

  if not particle.is_valid() { fail :impossible_value }
  particle
}

inline fn read_identity(edit reader: BitReader) -> (i32, i8) fails Damaged {
  kind = i32.of(leb128.from_zigzag(u64(reader.read_number()))) else fail :impossible_value
  charge = i8.of(leb128.from_zigzag(u64(reader.read_number()))) else fail :impossible_value
  (kind, charge)
}

inline fn read_exact(edit reader: BitReader) -> F64 fails Damaged {
  is_wide = reader.read(1) == 1
  low = reader.read(32)
  if not is_wide { return F64(F32.from_bits(u32(low))) }
  F64.from_bits((u64(reader.read(32)) << 32) | u64(low))
}
