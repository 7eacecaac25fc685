// Writes a draft in the format that layout.stet describes.

import leb128
import ./bit_reader { max_width }
import ./bit_writer { BitWriter, spare_bytes }
import ./breakdown { Breakdown }
import ./codes { Code, Level, fraction_bits, whole_limit }
import ./draft { Draft }
import ./layout { Frame, coarse_level_bits, exact, fits_f32, lowest_bits, width_bits }
import ./particle { Field }
import ./species { species_bits, uncommon }

// The header takes 32 bits and a count of up to 113. A particle takes 38 bits, a kind of up to 65,
// a charge of up to 17, and three values of up to 65.
const max_header_bytes = 19
const max_particle_bytes = 40

// Writes the event at the start of the buffer, which grows if it has to, and returns its size in
// bytes. It adds all but the extra bits to the breakdown, since it doesn't know their reasons.
internal fn write(draft: Draft, edit buffer: List<u8>, edit breakdown: Breakdown) -> Int {
  buffer.grow_to(max_header_bytes + max_particle_bytes * draft.entries.size + spare_bytes, 0)
  write_into(draft, edit buffer, edit breakdown)
}

fn write_into(draft: Draft, edit buffer: [u8], edit breakdown: Breakdown) -> Int {
  var writer = BitWriter()
  writer.put(edit buffer, draft.coarse_bits << 1, 1 + coarse_level_bits)
  for frame in draft.frames {
    writer.put(edit buffer, frame.lowest + whole_limit, lowest_bits)
    writer.put(edit buffer, frame.width, width_bits)
  }

  writer.put_number(edit buffer, draft.entries.size)
  breakdown.header_bits += writer.bits_written()

  var uncommon_bits = 0, marker_bits = 0
  frames = draft.frames
  coarse_bits = draft.coarse_bits
  plain_size = species_bits + 1 + Field.all.sum(field => draft.coarse_size(field))
  for entry in draft.entries {
    is_refined = (entry.extras[0] | entry.extras[1] | entry.extras[2]) != 0

    // Most particles are common and coarse, and go out in one piece.
    if plain_size <= max_width and entry.species != uncommon and not is_refined {
      var word = 0
      for k in reverse 0..3 {
        word = (word <<% (frames[k].width + coarse_bits))
          | cell_of(entry.codes[k], frames[k], coarse_bits)
      }

      writer.put(edit buffer, (word <<% (species_bits + 1)) | entry.species, plain_size)
      continue
    }

    writer.put(edit buffer, entry.species, species_bits)
    if entry.species == uncommon {
      start = writer.bits_written()
      writer.put_number(edit buffer, Int(leb128.zigzag(entry.original.kind)))
      writer.put_number(edit buffer, Int(leb128.zigzag(entry.original.charge)))
      uncommon_bits += writer.bits_written() - start
    }

    writer.put(edit buffer, Int(is_refined), 1)
    if is_refined {
      start = writer.bits_written()
      for extra in entry.extras { writer.put_number(edit buffer, extra) }
      marker_bits += writer.bits_written() - start
    }

    for k, field in Field.all {
      if entry.extras[k] == exact {
        put_exact(edit writer, edit buffer, entry.original.get(field))
      } else {
        level = coarse_bits + entry.extras[k]
        writer.put(edit buffer, cell_of(entry.codes[k], frames[k], level), frames[k].width + level)
      }
    }
  }

  count = draft.entries.size
  size = writer.bits_written().ceil_div(8)
  breakdown.events += 1
  breakdown.particles += count
  breakdown.identity_bits += count * species_bits + uncommon_bits
  breakdown.coarse_bits += count * Field.all.sum(field => draft.coarse_size(field))
  breakdown.marker_bits += count + marker_bits
  breakdown.padding_bits += 8 * size - writer.bits_written()
  size
}

inline fn cell_of(code: Code, frame: Frame, level: Level) -> Int {
  (code - (frame.lowest << fraction_bits)) >> (fraction_bits - level)
}

inline fn put_exact(edit writer: BitWriter, edit buffer: [u8], value: F64) {
  if fits_f32(value) {
    writer.put(edit buffer, Int(F32(value).bits()) << 1, 1 + 32)
  } else {
    writer.put(edit buffer, (Int(u32.wrap(value.bits())) << 1) | 1, 1 + 32)
    writer.put(edit buffer, Int(value.bits() >> 32), 32)
  }
}
