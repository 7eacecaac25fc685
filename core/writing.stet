// Writes a draft in the format that layout.stet describes.

import leb128
import cursor/low_bits { low_mask }
import ./bit_reader { has_field, max_width }
import ./bit_writer { BitWriter, spare_bytes }
import ./breakdown { Breakdown, tally }
import ./codes { Code, Level, fraction_bits, whole_limit }
import ./draft { Draft, Entry }
import ./format { start_of }
import ./layout {
  CoarseBits, Frame, coarse_level_bits, f32_variant, fits_f32, lowest_bits, variant_bits,
  width_bits,
}
import ./particle { Field }
import ./species { species_bits, uncommon }

// The header takes up to 34 bits and a count of up to 113. A particle takes 38 bits, a kind of up
// to 65, a charge of up to 17, and three values of up to 65.
const max_header_bytes = 19
const max_particle_bytes = 40

// Writes the event at the start of the buffer, which grows if it has to, and returns its size in
// bytes. It adds all but the extra bits to the breakdown, since it doesn't know their reasons.
internal fn write(draft: Draft, edit buffer: List<u8>, edit breakdown: Breakdown) -> Int {
  proved require draft.is_readable()

  claim never panics except [tally]
  claim 0 <= result <= buffer.size and format.is_packed(buffer[..result], draft)

  buffer.grow_to(max_header_bytes + max_particle_bytes * draft.entries.size + spare_bytes, 0)
  write_into(draft, edit buffer, edit breakdown)
}

fn write_into(draft: Draft, edit buffer: [u8], edit breakdown: Breakdown) -> Int {
  proved require draft.is_readable()
  proved require buffer.size
    >= max_header_bytes + max_particle_bytes * draft.entries.size + spare_bytes

  claim never panics except [tally]
  claim result == format.packed_size(draft) and 0 <= result <= buffer.size
  claim every bytes: List<u8> {
    if buffer[..result].is_prefix_of(bytes) { format.has_event(bytes, draft) }
  }

  var writer = BitWriter()
  put_header(edit writer, edit buffer, draft)
  tally(edit breakdown.header_bits, writer.bits_written())

  var uncommon_bits = 0, marker_bits = 0
  frames = draft.frames
  coarse_bits = draft.coarse_bits
  coarse_size = Field.all.sum(field => draft.coarse_size(field))
  plain_size = species_bits + 1 + coarse_size
  for _at, entry in draft.entries {
    invariant writer.is_writing(buffer) and writer.position() == start_of(draft, _at)
    invariant writer.position() <= 8 * (max_header_bytes + max_particle_bytes * _at)
    invariant 0 <= uncommon_bits
      and 0 <= marker_bits
      and uncommon_bits + marker_bits <= writer.position()
    invariant every bytes: List<u8> {
      if writer.leads_to(buffer, bytes) {
        format.has_header(bytes, draft) and format.has_particles(bytes, draft, _at)
      }
    }

    prove format.particle_size(entry, coarse_bits, frames)
      == format.identity_size(entry)
        + format.markers_size(entry)
        + format.values_size(entry, coarse_bits, frames)

    // Most particles are common and coarse, and go out in one piece.
    if plain_size <= max_width and entry.species != uncommon and not is_refined(entry) {
      put_plain(edit writer, edit buffer, entry, coarse_bits, frames, plain_size)
      continue
    }

    start = writer.bits_written()
    put_identity(edit writer, edit buffer, entry)
    markers_start = writer.bits_written()
    put_markers(edit writer, edit buffer, entry)
    uncommon_bits += markers_start - start - species_bits
    marker_bits += writer.bits_written() - markers_start - 1
    put_values(edit writer, edit buffer, entry, coarse_bits, frames)
  }

  count = draft.entries.size
  size = writer.bits_written().ceil_div(8)

  tally(edit breakdown.events, 1)
  tally(edit breakdown.particles, count)
  tally(edit breakdown.identity_bits, count * species_bits + uncommon_bits)
  tally(edit breakdown.coarse_bits, count * coarse_size)
  tally(edit breakdown.marker_bits, count + marker_bits)
  tally(edit breakdown.padding_bits, 8 * size - writer.bits_written())
  size
}

inline fn put_header(edit writer: BitWriter, edit buffer: [u8], draft: Draft) {
  proved require writer.is_writing(buffer), writer.position() == 0
  proved require buffer.size >= max_header_bytes + spare_bytes

  claim never panics
  claim writer.is_writing(buffer) and writer.position() == start_of(draft, 0)
  claim every bytes: List<u8> {
    if writer.leads_to(buffer, bytes) { format.has_header(bytes, draft) }
  }

  writer.put(edit buffer, Int(draft.as_f32), 1)
  if draft.as_f32 { writer.put(edit buffer, f32_variant, variant_bits) }
  writer.put(edit buffer, draft.coarse_bits, coarse_level_bits)
  for frame in draft.frames {
    writer.put(edit buffer, frame.lowest + whole_limit, lowest_bits)
    writer.put(edit buffer, frame.width, width_bits)
  }

  writer.put_number(edit buffer, draft.entries.size)
}

inline fn put_plain(
  edit writer: BitWriter,
  edit buffer: [u8],
  entry: Entry,
  coarse_bits: CoarseBits,
  frames: [Frame; 3],
  size: Int,
) {
  spec start = (old writer).position()
  spec end = start + size

  proved require writer.is_writing(buffer), end <= 8 * (buffer.size - spare_bytes)
  proved require entry.fits(frames), entry.species != uncommon, not format.is_refined(entry)
  proved require size == species_bits + 1 + format.values_size(entry, coarse_bits, frames),
    size <= max_width

  claim never panics
  claim writer.is_writing(buffer) and writer.position() == end
  claim every bytes: List<u8> {
    if writer.leads_to(buffer, bytes) {
      (old writer).leads_to(old buffer, bytes)
        and format.has_particle(bytes, start, entry, coarse_bits, frames)
    }
  }

  pt = cell_of(entry.codes[0], frames[0], coarse_bits)
  eta = cell_of(entry.codes[1], frames[1], coarse_bits)
  phi = cell_of(entry.codes[2], frames[2], coarse_bits)
  whole = Bits { value: entry.species, width: species_bits }.then(
    Bits { value: 0, width: 1 }.then(pt.then(eta.then(phi)))
  )
  writer.put(edit buffer, whole.value, size)
}

// A field of the format, or several that follow each other.
data Bits { value: Int, width: Int }

spec fn Bits.is_in_range(self) -> Bool { 0 <= @width <= max_width and 0 <= @value < 1 << @width }

inline fn Bits.then(self, next: Bits) -> Bits {
  proved require @is_in_range(), next.is_in_range(), @width + next.width <= max_width

  claim result.is_in_range() and result.width == @width + next.width
  claim every bytes: List<u8> {
    every at: Int {
      if has_field(bytes, at, result.value, result.width) {
        has_field(bytes, at, @value, @width)
          and has_field(bytes, at + @width, next.value, next.width)
      }
    }
  } by {
    field_splits(bytes, at, self, next)
  }

  Bits { value: (next.value <<% @width) | @value, width: @width + next.width }
}

inline fn put_identity(edit writer: BitWriter, edit buffer: [u8], entry: Entry) {
  spec start = (old writer).position()
  spec end = start + format.identity_size(entry)

  proved require writer.is_writing(buffer), end <= 8 * (buffer.size - spare_bytes)

  claim never panics
  claim writer.is_writing(buffer) and writer.position() == end
  claim every bytes: List<u8> {
    if writer.leads_to(buffer, bytes) {
      (old writer).leads_to(old buffer, bytes) and format.has_identity(bytes, start, entry)
    }
  }

  writer.put(edit buffer, entry.species, species_bits)
  if entry.species == uncommon {
    writer.put_number(edit buffer, Int(leb128.zigzag(entry.original.kind)))
    writer.put_number(edit buffer, Int(leb128.zigzag(entry.original.charge)))
  }
}

inline fn is_refined(entry: Entry) -> Bool {
  claim result == format.is_refined(entry)

  [pt, eta, phi] = entry.markers()
  (pt | eta | phi) != 0
}

inline fn put_markers(edit writer: BitWriter, edit buffer: [u8], entry: Entry) {
  spec start = (old writer).position()
  spec end = start + format.markers_size(entry)

  proved require writer.is_writing(buffer), end <= 8 * (buffer.size - spare_bytes)

  claim never panics
  claim writer.is_writing(buffer) and writer.position() == end
  claim every bytes: List<u8> {
    if writer.leads_to(buffer, bytes) {
      (old writer).leads_to(old buffer, bytes) and format.has_markers(bytes, start, entry)
    }
  }

  writer.put(edit buffer, Int(is_refined(entry)), 1)
  if is_refined(entry) {
    for marker in entry.markers() { writer.put_number(edit buffer, marker) }
  }
}

inline fn put_values(
  edit writer: BitWriter,
  edit buffer: [u8],
  entry: Entry,
  coarse_bits: CoarseBits,
  frames: [Frame; 3],
) {
  spec start = (old writer).position()
  spec end = start + format.values_size(entry, coarse_bits, frames)

  proved require writer.is_writing(buffer), end <= 8 * (buffer.size - spare_bytes)
  proved require entry.fits(frames)

  claim never panics
  claim writer.is_writing(buffer) and writer.position() == end
  claim every bytes: List<u8> {
    if writer.leads_to(buffer, bytes) {
      (old writer).leads_to(old buffer, bytes)
        and format.has_values(bytes, start, entry, coarse_bits, frames)
    }
  }

  put_value(edit writer, edit buffer, entry, :pt, coarse_bits, frames[0])
  put_value(edit writer, edit buffer, entry, :eta, coarse_bits, frames[1])
  put_value(edit writer, edit buffer, entry, :phi, coarse_bits, frames[2])
}

inline fn put_value(
  edit writer: BitWriter,
  edit buffer: [u8],
  entry: Entry,
  field: Field,
  coarse_bits: CoarseBits,
  frame: Frame,
) {
  spec start = (old writer).position()
  spec end = start + format.value_size(entry, field, coarse_bits, frame)

  proved require writer.is_writing(buffer), end <= 8 * (buffer.size - spare_bytes)
  proved require not entry.is_coded(field) or frame.covers(entry.codes[Int(field)])

  claim never panics
  claim writer.is_writing(buffer) and writer.position() == end
  claim every bytes: List<u8> {
    if writer.leads_to(buffer, bytes) {
      (old writer).leads_to(old buffer, bytes)
        and format.has_value(bytes, start, entry, field, coarse_bits, frame)
    }
  }

  if entry.storage(field) is :coded(extra) {
    cell = cell_of(entry.codes[Int(field)], frame, coarse_bits + extra)
    writer.put(edit buffer, cell.value, cell.width)
  } else {
    put_float(edit writer, edit buffer, entry.decoded.get(field))
  }
}

inline fn cell_of(code: Code, frame: Frame, level: Level) -> Bits {
  proved require frame.covers(code)

  claim result.is_in_range()

  Bits {
    value: (code - (frame.lowest << fraction_bits)) >> (fraction_bits - level),
    width: frame.width + level,
  }
}

inline fn put_float(edit writer: BitWriter, edit buffer: [u8], value: F64) {
  spec start = (old writer).position()
  spec end = start + layout.float_size(value)

  proved require writer.is_writing(buffer), end <= 8 * (buffer.size - spare_bytes)

  claim never panics
  claim writer.is_writing(buffer) and writer.position() == end
  claim every bytes: List<u8> {
    if writer.leads_to(buffer, bytes) {
      (old writer).leads_to(old buffer, bytes) and format.has_float(bytes, start, value)
    }
  }

  if fits_f32(value) {
    writer.put(edit buffer, 0, 1)
    writer.put(edit buffer, F32(value).bits(), 32)
  } else {
    writer.put(edit buffer, 1, 1)
    writer.put(edit buffer, u32.wrap(value.bits()), 32)
    writer.put(edit buffer, Int(value.bits() >> 32), 32)
  }
}

proof fn field_splits(bytes: [u8], at: Int, low: Bits, high: Bits) {
  require low.is_in_range(), high.is_in_range(), low.width + high.width <= max_width

  claim if has_field(bytes, at, (high.value <<% low.width) | low.value, low.width + high.width) {
    has_field(bytes, at, low.value, low.width)
      and has_field(bytes, at + low.width, high.value, high.width)
  }

  word = low_bits.word_at(bytes, at)
  low_bits.number_is_in_word(bytes, at, 0, low.width + high.width)
  low_bits.number_is_in_word(bytes, at, 0, low.width)
  low_bits.number_is_in_word(bytes, at, low.width, high.width)
  word_splits(word, low, high)
}

proof fn word_splits(word: u64, low: Bits, high: Bits) {
  require low.is_in_range(), high.is_in_range(), low.width + high.width <= max_width

  claim if word & low_mask(low.width + high.width) == (high.value <<% low.width) | low.value {
    word & low_mask(low.width) == low.value
      and (word >> low.width) & low_mask(high.width) == high.value
  } by bits
}
