fn rounded(field: Field, value: F64, level: Level) -> F64 {
  decode(field, encode(field, value) else panic("it's in range"), level)
}

test "each bit halves the cell" {
  expect [0, 1, 2, 3].map(level => rounded(:pt, 21.0, level)) == [24.0, 20.0, 22.0, 21.0]
  expect [0, 1, 2].map(level => rounded(:eta, -1.3, level)) == [-1.5, -1.25, -1.375]
  expect rounded(:phi, 0.1, 0).is_near(pi / 8.0, 1e-15)
}

test "a value moves by at most half a cell" (number: i32, level: Level) {
  x = F64(number) / 1e8
  limit = 0.5.powi(level + 1)
  expect (rounded(:eta, x, level) - x).abs() <= limit
  expect (rounded(:phi, x, level) - x).abs() <= limit * pi / 4.0 + 1e-14
  expect (rounded(:pt, x.exp(), level) - x.exp()).abs() <= limit * x.exp()
}

test "phi stays in its range, by either convention" {
  level = each(0..=fraction_bits)
  expect rounded(:phi, pi, level) < pi and rounded(:phi, -pi, level) > -pi
  expect rounded(:phi, 0.0, level) > 0.0 and rounded(:phi, 2.0 * pi, level) < 2.0 * pi
}

test "the ends of the codes' range" {
  expect encode(:pt, 0.5.powi(32)) == -code_limit and encode(:eta, -32.0) == -code_limit
  expect encode(:pt, each(0.0, -0.0, 1e-10, 2.0.powi(32), 1e300)) is none
  expect encode(:eta, each(32.0, -32.001, 1e300)) is none
  expect encode(:phi, each(26.0, -26.0)) is none
}

test "another bit moves the middle by half of the new cell" {
  field = each(Field.all)
  code = encode(field, 5.3) else panic("it's in range")
  for level in 0..20 {
    step = (decode(field, code, level + 1) - decode(field, code, level)).abs()
    expect step.is_near(half_cell(field, code, level + 1), 1e-14)
  }
}

// Infinite limits would be just as safe, so no claim would notice them, but packing would be slow.
test "the values that are in doubt near a threshold span only its cell" {
  (field, level, threshold) = (each(Field.all), each(0, 4, 15), each(0.001, 2.4, 20.0))
  code = encode(field, threshold) else panic("it's in range")
  span = safely_above(field, threshold, level) - safely_below(field, threshold, level)
  expect 0.0 < span < 2.001 * half_cell(field, code, level)
  expect safely_above(:pt, 0.0, level) < 1e-9 and safely_below(:eta, F64.infinity(), level) > 30.0
}
