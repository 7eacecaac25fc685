// Numbers of any width, packed into bytes with the lowest bit first.

must not panic

import cursor/low_bits { has_bits_at, number_at, word_matches }

// The most bits that one 64-bit load or store can reach, wherever in a byte they start.
internal const max_width = 56

internal const max_number = (1 << max_width) - 2

internal type Width = Int where 0 <= it <= max_width

// Why some bytes aren't a packed event.
pub type Damaged = truncated | unknown_format | impossible_value | trailing_bytes

pub Damaged is Shown {
  fn text(self) -> Text {
    match self {
      :truncated => "the packed event is incomplete"
      :unknown_format => "the event was packed in a later format, or isn't a packed event"
      :impossible_value => "the packed event holds an impossible value"
      :trailing_bytes => "there's more data after the packed event"
    }
  }
}

// Whether the `width` bits from bit `at` on are all there, and hold `value`.
internal spec fn has_field(bytes: [u8], at: Int, value: Int, width: Int) -> Bool {
  has_bits_at(bytes, at, width) and number_at(bytes, at, width) == value
}

// The same, for a number in Elias's gamma code.
internal spec fn has_number(bytes: [u8], at: Int, number: Int) -> Bool {
  opaque
  width = gamma_width(number)
  0 <= number <= max_number
    and has_field(bytes, at, 1 << width, width + 1)
    and has_field(bytes, at + width + 1, number + 1 - (1 << width), width)
}

internal spec fn number_size(number: Int) -> Int { 2 * gamma_width(number) + 1 }

internal spec fn gamma_width(number: Int) -> Int {
  claim 0 <= result < max_width
  claim if 0 <= number <= max_number { 1 << result <= number + 1 < 2 << result }

  if 0 <= number <= max_number { u64(number + 1).bit_width() - 1 } else { 0 }
}

internal type BitReader { internal readonly bytes: [u8], internal readonly position: Size }
  where position <= 8 * bytes.size

internal fn BitReader.new(bytes: [u8], position: Size = 0) -> BitReader {
  require position <= 8 * bytes.size

  BitReader { bytes, position }
}

internal fn BitReader.bits_left(self) -> Size { 8 * @bytes.size - @position }

// This includes a byte that's only partly read.
internal fn BitReader.bytes_read(self) -> Size { (@position + 7) / 8 }

internal inline fn BitReader.read(edit self, width: Width) -> Int fails Damaged {
  claim if succeeds { 0 <= result < 1 << width }
  claim succeeds == has_bits_at(@bytes, old @position, width)
  claim if succeeds {
    result == number_at(@bytes, old @position, width) and @position == old @position + width
  }

  if width > @bits_left() { fail :truncated }
  word = @peek()
  proof low_bits.field_is_number(word, @bytes, @position, 0, width)
  @position += width
  Int(word & ((u64(1) << width) - 1))
}

// Reads what `BitWriter.put_number` wrote.
internal fn BitReader.read_number(edit self) -> Size fails Damaged {
  claim every number: Int {
    if has_number(@bytes, old @position, number) {
      succeeds and result == number and @position == old @position + number_size(number)
    }
  }

  word = @peek()
  width = (word | (u64(1) << 56)).trailing_zeros()
  prove every number: Int {
    if has_number(@bytes, @position, number) { width == gamma_width(number) }
  } by {
    low_bits.field_is_number(word, @bytes, @position, 0, gamma_width(number) + 1)
    zeros_give_width(word, gamma_width(number))
  }

  if width >= @bits_left() { fail :truncated }
  if width > 55 { fail :impossible_value }
  @position += width + 1
  (1 << width) - 1 + @read(width)
}

// Returns at least the next 57 bits, with zeros for any that are past the end.
inline fn BitReader.peek(self) -> u64 {
  claim word_matches(result, @bytes, @position, 0, 57)

  at = @position >> 3
  word = if at + 8 <= @bytes.size { @bytes.load_le64(at) } else { @bytes[at..].load_le64_padded() }
  proof {
    if at + 8 <= @bytes.size {
      low_bits.load_matches(@bytes, at)
    } else {
      low_bits.padded_load_matches(word, @bytes, at)
    }
  }

  word >> (@position & 7)
}

proof fn zeros_give_width(word: u64, width: Int) {
  require 0 <= width < max_width, word & low_bits.low_mask(width + 1) == 1 << width

  claim (word | (u64(1) << 56)).trailing_zeros() == width by bits
}
