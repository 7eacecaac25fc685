// Writes what bit_reader reads.

import ./bit_reader { Width }

// Each call stores a whole word, which saves a branch that couldn't be predicted. So the buffer
// needs this many bytes more than are written.
internal const spare_bytes = 8

// The buffer is passed to each call, so that a writer can stay in registers.
internal type BitWriter { full_bytes: Size = 0, pending: u64 = 0, pending_bits: PendingBits = 0 }

type PendingBits = Int where 0 <= it < 8

internal fn BitWriter.new() -> BitWriter { BitWriter {} }

internal inline fn BitWriter.bits_written(self) -> Int { 8 * @full_bytes + @pending_bits }

internal inline fn BitWriter.put(edit self, edit buffer: [u8], value: Int, width: Width) {
  require value >> width == 0

  word = @pending | (u64.wrap(value) <<% @pending_bits)
  bits = @pending_bits + width
  buffer.store_le64(@full_bytes, word)
  @full_bytes += bits >> 3
  @pending = word >> (bits & 56)
  @pending_bits = bits & 7
}

// Writes a number that's usually small, in Elias's gamma code: n zeros, a one, and then the n bits
// that follow the top bit of number + 1.
internal inline fn BitWriter.put_number(edit self, edit buffer: [u8], number: Size) {
  width = u64(number + 1).bit_width() - 1
  @put(edit buffer, 1 << width, width + 1)
  @put(edit buffer, number + 1 - (1 << width), width)
}
