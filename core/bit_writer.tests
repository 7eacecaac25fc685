import ./bit_reader { BitReader }

fn written(write: fn(edit BitWriter, edit [u8])) -> List<u8> {
  var writer = BitWriter(), buffer = List.filled(4096, u8(0xff))
  write(edit writer, edit buffer)
  copy buffer[..writer.bits_written().ceil_div(8)]
}

test "bits match a plain version, and read back" (drawn: List<(u64, Width)>) {
  fields = drawn.first_items(500).map(((n, width)) => (Int(n % (u64(1) << width)), width))
  bytes = written((edit writer, edit buffer) => {
    for (value, width) in fields { writer.put(edit buffer, value, width) }
  })

  bits = fields.flat_map(((value, width)) => List.filled_by(width, i => (value >> i) & 1))
  var expected = List.filled(bits.size.ceil_div(8), u8(0))
  for i, bit in bits { expected[i / 8] |= u8(bit << (i % 8)) }
  expect bytes == expected

  var reader = BitReader(bytes)
  for (value, width) in fields { expect reader.read(width) == value }
  expect reader.bytes_read() == bytes.size
  expect reader.read(8) fails :truncated
}

test "numbers read back" {
  number = each(0, 1, 2, 3, 254, 255, 1 << 32, (1 << 56) - 2)
  bytes = written((edit writer, edit buffer) => writer.put_number(edit buffer, number))
  var reader = BitReader(bytes)
  expect reader.read_number() == number
}

test "a number that's cut short or too long is refused" {
  zeros = List.filled(9, u8(0))
  var short = BitReader(zeros[..2]), long = BitReader(zeros)
  expect short.read_number() fails :truncated
  expect long.read_number() fails :impossible_value
}
