// The logarithmic and angular codes.
//
// A code is a fixed-point number. Its whole part counts octaves of pt, units of eta or eighths of a
// turn of phi, and within an octave it's linear in pt, as a float is. Rounding keeps the whole part
// and the first few bits of the fraction. Those name a cell, and the cell's middle is what's read
// back. So each further bit halves the cell, and a value never leaves the cell that it was in.

must not panic

import math { pi }
import ./particle { Field }

internal const fraction_bits = 45

// A value has a code if its whole part is at least -whole_limit, and less than whole_limit.
internal const whole_limit = 32

internal type Whole = Int where -whole_limit <= it < whole_limit

const code_limit = whole_limit << fraction_bits

internal type Code = Int where -code_limit <= it < code_limit

// How many bits of a code's fraction are kept.
internal type Level = Int where 0 <= it <= fraction_bits

const mantissa_bits = 52
const bits_of_one = 1023 << mantissa_bits
const codes_per_unit: F64 = 1 << fraction_bits

// This is a hair too small, so that both pi and -pi fall in cells that lie between them.
const codes_per_radian: F64 = codes_per_unit * 4.0 / pi * (1.0 - F64.epsilon())

// Returns none for a value that's out of the codes' range, such as a pt of 0.
internal inline fn encode(field: Field, value: F64) -> Code? {
  match field {
    :pt => Code.of(Int(value.bits() >> (mantissa_bits - fraction_bits)) - (1023 << fraction_bits))
    :eta => from_scaled(value * codes_per_unit)
    :phi => from_scaled(value * codes_per_radian)
  }
}

inline fn from_scaled(scaled: F64) -> Code? {
  Code.of(try scaled.floor().to_int(-code_limit, code_limit - 1))
}

// Returns the middle of the code's cell. The bits below the level make no difference.
internal inline fn decode(field: Field, code: Code, level: Level) -> F64 {
  claim result.is_finite() and (field != :pt or result > 0.0)

  // This counts half codes, since the finest cells are only one code wide.
  half = 1 << (fraction_bits - level)
  middle = ((2 * code) & -half) | half
  match field {
    :pt => F64.from_bits(u64.wrap(middle <<% (mantissa_bits - fraction_bits - 1)) +% bits_of_one)
    :eta => F64(middle) * (0.5 / codes_per_unit)
    :phi => F64(middle) * (0.5 / codes_per_radian)
  }
}

// Whether `value` has this code, which reads back as `rounded` at this level.
internal spec fn rounds_to(
  field: Field,
  value: F64,
  code: Code,
  level: Level,
  rounded: F64,
) -> Bool {
  opaque
  encode(field, value) == code and identical(rounded, decode(field, code, level))
}

// Returns how far the edges of the code's cell are from its middle.
internal inline fn half_cell(field: Field, code: Code, level: Level) -> F64 {
  match field {
    :pt => power_of_two((code >> fraction_bits) - level - 1)
    :eta => power_of_two(-level - 1)
    :phi => power_of_two(-level - 1) * (pi / 4.0)
  }
}

inline fn power_of_two(exponent: Int) -> F64 {
  require -1022 <= exponent <= 1023

  F64.from_bits(u64(1023 + exponent) << mantissa_bits)
}
