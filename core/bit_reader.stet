// Numbers of any width, packed into bytes with the lowest bit first.

must not panic

// The most bits that one 64-bit load or store can reach, wherever in a byte they start.
internal const max_width = 56

internal type Width = Int where 0 <= it <= max_width

// Why some bytes aren't a packed event.
pub type Damaged = truncated | unknown_format | impossible_value | trailing_bytes

pub Damaged is Shown {
  fn text(self) -> Text {
    match self {
      :truncated => "the packed event is incomplete"
      :unknown_format => "the event was packed in a later format, or isn't a packed event"
      :impossible_value => "the packed event holds an impossible value"
      :trailing_bytes => "there's more data after the packed event"
    }
  }
}

internal type BitReader { bytes: [u8], position: Size } where position <= 8 * bytes.size

internal fn BitReader.new(bytes: [u8]) -> BitReader { BitReader { bytes, position: 0 } }

internal fn BitReader.bits_left(self) -> Size { 8 * @bytes.size - @position }

// This includes a byte that's only partly read.
internal fn BitReader.bytes_read(self) -> Size { (@position + 7) / 8 }

internal inline fn BitReader.read(edit self, width: Width) -> Int fails Damaged {
  claim if succeeds { 0 <= result < 1 << width }

  if width > @bits_left() { fail :truncated }
  word = @peek()
  @position += width
  Int(word & ((u64(1) << width) - 1))
}

// Reads what `BitWriter.put_number` wrote.
internal fn BitReader.read_number(edit self) -> Size fails Damaged {
  width = (@peek() | (u64(1) << 56)).trailing_zeros()
  if width >= @bits_left() { fail :truncated }
  if width > 55 { fail :impossible_value }
  @position += width + 1
  (1 << width) - 1 + @read(width)
}

// Returns at least the next 57 bits, with zeros for any that are past the end.
inline fn BitReader.peek(self) -> u64 {
  at = @position >> 3
  word = if at + 8 <= @bytes.size { @bytes.load_le64(at) } else { @bytes[at..].load_le64_padded() }
  word >> (@position & 7)
}
