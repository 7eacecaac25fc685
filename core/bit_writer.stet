// Writes what bit_reader reads.

import cursor/low_bits { bit_at, word_matches }
import ./bit_reader { Width, has_field, has_number, max_number, number_size }

// Each call stores a whole word, which saves a branch that couldn't be predicted. So the buffer
// needs this many bytes more than are written.
internal const spare_bytes = 8

// The buffer is passed to each call, so that a writer can stay in registers.
internal type BitWriter { full_bytes: Size = 0, pending: u64 = 0, pending_bits: PendingBits = 0 }

type PendingBits = Int where 0 <= it < 8

internal spec fn BitWriter.position(self) -> Int { 8 * @full_bytes + @pending_bits }

// Whether the writer's copy of its last, unfinished byte agrees with this buffer.
internal spec fn BitWriter.is_writing(self, buffer: [u8]) -> Bool {
  opaque
  @pending >> @pending_bits == 0
    and word_matches(@pending, buffer, 8 * @full_bytes, 0, @pending_bits)
}

// Whether `bytes` start with the bits that have been written so far. The claims below are about
// all such bytes, so they stay true whatever is written later.
internal spec fn BitWriter.leads_to(self, buffer: [u8], bytes: [u8]) -> Bool {
  opaque
  @position() <= 8 * bytes.size
    and every i in 0..@position() { bit_at(bytes, i) == bit_at(buffer, i) }
}

internal fn BitWriter.new() -> BitWriter {
  claim result.position() == 0 and every buffer: List<u8> { result.is_writing(buffer) }

  BitWriter {}
}

internal inline fn BitWriter.bits_written(self) -> Int { 8 * @full_bytes + @pending_bits }

internal inline fn BitWriter.put(edit self, edit buffer: [u8], value: Int, width: Width) {
  require value >> width == 0
  proved require @is_writing(buffer), @position() + width <= 8 * (buffer.size - spare_bytes)

  claim never panics
  claim @is_writing(buffer) and @position() == (old self).position() + width
  claim every bytes: List<u8> {
    if @leads_to(buffer, bytes) {
      (old self).leads_to(old buffer, bytes)
        and has_field(bytes, (old self).position(), value, width)
    }
  }

  word = @pending | (u64.wrap(value) <<% @pending_bits)
  bits = @pending_bits + width
  buffer.store_le64(@full_bytes, word)
  proof {
    low_bits.stored_word_matches(word, buffer, @full_bytes)
    word_holds_both(@pending, @pending_bits, value, width)

    low_bits.field_is_number(word, buffer, 8 * @full_bytes, @pending_bits, width)

    // Any bytes that agree up to the field's end hold the value, whatever is written later.
    prove every bytes: List<u8> {
      if every i in 0..@position() + width { bit_at(bytes, i) == bit_at(buffer, i) } {
        low_bits.number_at(bytes, @position(), width) == value
      }
    }
  }

  @full_bytes += bits >> 3
  @pending = word >> (bits & 56)
  @pending_bits = bits & 7
}

// Writes a number that's usually small, in Elias's gamma code: n zeros, a one, and then the n bits
// that follow the top bit of number + 1.
internal inline fn BitWriter.put_number(edit self, edit buffer: [u8], number: Size) {
  proved require number <= max_number
  proved require @is_writing(buffer),
    @position() + number_size(number) <= 8 * (buffer.size - spare_bytes)

  claim never panics
  claim @is_writing(buffer) and @position() == (old self).position() + number_size(number)
  claim every bytes: List<u8> {
    if @leads_to(buffer, bytes) {
      (old self).leads_to(old buffer, bytes) and has_number(bytes, (old self).position(), number)
    }
  }

  width = u64(number + 1).bit_width() - 1
  @put(edit buffer, 1 << width, width + 1)
  @put(edit buffer, number + 1 - (1 << width), width)
}

proof fn word_holds_both(pending: u64, count: PendingBits, value: Int, width: Width) {
  spec word = pending | (u64.wrap(value) <<% count)

  require pending >> count == 0, 0 <= value < 1 << width

  claim every k in 0..count { has_bit(word, k) == has_bit(pending, k) }
  claim (word >> count) & low_bits.low_mask(width) == value
  claim (word >> ((count + width) & 56)) >> ((count + width) & 7) == 0
}

// The buffer's bytes can be copied out, and have others put after them.
internal proof fn copies_have_the_bits(writer: BitWriter, buffer: [u8], bytes: [u8]) {
  spec size = (writer.position() + 7) / 8

  require size <= buffer.size, buffer[..size].is_prefix_of(bytes)

  claim writer.leads_to(buffer, bytes)
}
