// The logarithmic and angular codes.
//
// A code is a fixed-point number. Its whole part counts octaves of pt, units of eta or eighths of a
// turn of phi, and within an octave it's linear in pt, as a float is. Rounding keeps the whole part
// and the first few bits of the fraction. Those name a cell, and the cell's middle is what's read
// back. So each further bit halves the cell, and a value never leaves the cell that it was in.

must not panic

import math { pi, tau }
import ./particle { Field }

internal const fraction_bits = 45

// A value has a code if its whole part is at least -whole_limit, and less than whole_limit.
internal const whole_limit = 32

internal type Whole = Int where -whole_limit <= it < whole_limit

const code_limit = whole_limit << fraction_bits

internal type Code = Int where -code_limit <= it < code_limit

// How many bits of a code's fraction are kept.
internal type Level = Int where 0 <= it <= fraction_bits

const mantissa_bits = 52
const bits_of_one = 1023 << mantissa_bits
const codes_per_unit: F64 = 1 << fraction_bits

// This is a hair too small, so that both pi and -pi fall in cells that lie between them.
const codes_per_radian: F64 = codes_per_unit * 4.0 / pi * (1.0 - F64.epsilon())

// Returns none for a value that's out of the codes' range, such as a pt of 0.
internal inline fn encode(field: Field, value: F64) -> Code? {
  match field {
    :pt => Code.of(Int(value.bits() >> (mantissa_bits - fraction_bits)) - (1023 << fraction_bits))
    :eta => from_scaled(value * codes_per_unit)
    :phi => from_scaled(value * codes_per_radian)
  }
}

// This takes in pi and 2 pi as F32s, and as decimals of four places.
const edge_width = 0.0001

// Whether a phi is just beyond -pi, pi or 2 pi. Its cell's middle would be much further out.
internal inline fn is_past_edge(phi: F64) -> Bool {
  pi < phi.abs() <= pi + edge_width or tau < phi <= tau + edge_width
}

inline fn from_scaled(scaled: F64) -> Code? {
  Code.of(try scaled.floor().to_int(-code_limit, code_limit - 1))
}

// Returns the middle of the code's cell. The bits below the level make no difference.
internal inline fn decode(field: Field, code: Code, level: Level) -> F64 {
  claim result.is_finite() and (field != :pt or result > 0.0)

  value_at(field, middle_of(code, level))
}

// This counts half codes, since the finest cells are only one code wide.
inline fn middle_of(code: Code, level: Level) -> Int {
  half = 1 << (fraction_bits - level)
  ((2 * code) & -half) | half
}

inline fn value_at(field: Field, middle: Int) -> F64 {
  match field {
    :pt => F64.from_bits(u64.wrap(middle <<% (mantissa_bits - fraction_bits - 1)) +% bits_of_one)
    :eta => F64(middle) * (0.5 / codes_per_unit)
    :phi => F64(middle) * (0.5 / codes_per_radian)
  }
}

// Returns what a reader gets at this level, unless that's outside the code's coarse cell, as the
// nearest F32 to a fine cell can be. Screening and phi's range both rely on a value staying inside.
internal inline fn round_inside(
  field: Field,
  code: Code,
  coarse: Level,
  level: Level,
  as_f32: Bool,
) -> F64? {
  proved require coarse <= level

  claim as_f32 or result is not none
  claim if result is some(value) {
    identical(value, read_as(as_f32, decode(field, code, level)))
      and stays_inside(field, code, coarse, value)
  }

  middle = decode(field, code, level)
  proof middle_stays_inside(field, code, coarse, level)
  if not as_f32 { return middle }
  rounded = F64(F32(middle))
  if is_in_cell(field, code, coarse, rounded) { rounded } else { none }
}

// What a reader makes of a value that's stored.
internal spec fn read_as(as_f32: Bool, stored: F64) -> F64 {
  if as_f32 { F64(F32(stored)) } else { stored }
}

inline fn is_in_cell(field: Field, code: Code, level: Level, value: F64) -> Bool {
  lowest_in_cell(field, code, level) <= value <= highest_in_cell(field, code, level)
}

// Whether `rounded` is inside the code's cell at this level.
internal spec fn stays_inside(field: Field, code: Code, level: Level, rounded: F64) -> Bool {
  opaque

  claim if result { rounded.is_finite() and (field != :pt or rounded > 0.0) }
  claim if result { rounded != 0.0 } by { cell_avoids_zero(field, code, level) }

  lowest_in_cell(field, code, level) <= rounded <= highest_in_cell(field, code, level)
}

// Whether `value` has this code, and `rounded` is in its cell at this level.
internal spec fn rounds_to(
  field: Field,
  value: F64,
  code: Code,
  level: Level,
  rounded: F64,
) -> Bool {
  opaque

  claim if result {
    may_round_to(field, value, level, rounded) and rounded != 0.0
  }

  encode(field, value) == code and stays_inside(field, code, level, rounded)
}

// Returns how far the edges of the code's cell are from its middle.
internal inline fn half_cell(field: Field, code: Code, level: Level) -> F64 {
  match field {
    :pt => power_of_two((code >> fraction_bits) - level - 1)
    :eta => power_of_two(-level - 1)
    :phi => power_of_two(-level - 1) * (pi / 4.0)
  }
}

// Whether `value` could be read back as `rounded`, if it's stored exactly or at this level or
// finer.
internal spec fn may_round_to(field: Field, value: F64, level: Level, rounded: F64) -> Bool {
  opaque
  identical(rounded, value)
    or (encode(field, value) is some(code)
      and lowest_in_cell(field, code, level) <= rounded <= highest_in_cell(field, code, level))
}

// Returns a limit for the finite values that stay above a threshold, at this level or any finer.
internal fn safely_above(field: Field, threshold: F64, level: Level) -> F64 {
  claim every value: F64 {
    every rounded: F64 {
      if value.is_finite() and value >= result and may_round_to(field, value, level, rounded) {
        value > threshold and rounded > threshold
      }
    }
  } by {
    cells_are_in_order(field, result, value, level)
  }

  claim not result.is_nan()

  if next_cell(field, threshold, level, 1) is some(limit)
      and limit > threshold
      and encode(field, limit) is some(code)
      and lowest_in_cell(field, code, level) > threshold {
    return limit
  }

  F64.infinity()
}

// The same, for those that stay below it.
internal fn safely_below(field: Field, threshold: F64, level: Level) -> F64 {
  claim every value: F64 {
    every rounded: F64 {
      if value.is_finite() and value <= result and may_round_to(field, value, level, rounded) {
        value < threshold and rounded < threshold
      }
    }
  } by {
    cells_are_in_order(field, value, result, level)
  }

  claim not result.is_nan()

  if next_cell(field, threshold, level, -1) is some(limit)
      and limit < threshold
      and encode(field, limit) is some(code)
      and highest_in_cell(field, code, level) < threshold {
    return limit
  }

  -F64.infinity()
}

// Returns a value that's just past one edge of the threshold's cell, or none if the codes end
// there. A threshold that has no code is taken to be in the first cell or the last.
fn next_cell(field: Field, threshold: F64, level: Level, direction: Int) -> F64? {
  code = encode(field, threshold) else if threshold < 1.0 { -code_limit } else { code_limit - 1 }
  next = if direction > 0 { last_in_cell(code, level) + 1 } else { first_in_cell(code, level) - 1 }
  decode(field, try Code.of(next), fraction_bits)
}

fn first_in_cell(code: Code, level: Level) -> Code { code & -(1 << (fraction_bits - level)) }

fn last_in_cell(code: Code, level: Level) -> Code { code | ((1 << (fraction_bits - level)) - 1) }

fn lowest_in_cell(field: Field, code: Code, level: Level) -> F64 {
  decode(field, first_in_cell(code, level), fraction_bits)
}

fn highest_in_cell(field: Field, code: Code, level: Level) -> F64 {
  decode(field, last_in_cell(code, level), fraction_bits)
}

inline fn power_of_two(exponent: Int) -> F64 {
  require -1022 <= exponent <= 1023

  F64.from_bits(u64(1023 + exponent) << mantissa_bits)
}

proof fn middle_stays_inside(field: Field, code: Code, coarse: Level, fine: Level) {
  require coarse <= fine

  claim stays_inside(field, code, coarse, decode(field, code, fine))

  first = middle_of(first_in_cell(code, coarse), fraction_bits)
  last = middle_of(last_in_cell(code, coarse), fraction_bits)
  values_are_in_order(field, first, middle_of(code, fine))
  values_are_in_order(field, middle_of(code, fine), last)
}

proof fn cells_are_in_order(field: Field, low: F64, high: F64, level: Level) {
  claim if low <= high and encode(field, low) is some(a) and encode(field, high) is some(b) {
    lowest_in_cell(field, a, level) <= lowest_in_cell(field, b, level)
      and highest_in_cell(field, a, level) <= highest_in_cell(field, b, level)
  }

  if low <= high and encode(field, low) is some(a) and encode(field, high) is some(b) {
    prove a <= b by { cases field }
    prove first_in_cell(a, level) <= first_in_cell(b, level) by bits
    prove last_in_cell(a, level) <= last_in_cell(b, level) by bits
    finest_are_in_order(field, first_in_cell(a, level), first_in_cell(b, level))
    finest_are_in_order(field, last_in_cell(a, level), last_in_cell(b, level))
  }
}

proof fn cell_avoids_zero(field: Field, code: Code, level: Level) {
  claim lowest_in_cell(field, code, level) > 0.0 or highest_in_cell(field, code, level) < 0.0

  if first_in_cell(code, level) >= 0 {
    // The codes from 0 up all read as more than 0.
    finest_are_in_order(field, 0, first_in_cell(code, level))
  } else {
    finest_are_in_order(field, last_in_cell(code, level), -1)
  }
}

proof fn finest_are_in_order(field: Field, low: Code, high: Code) {
  require low <= high

  claim decode(field, low, fraction_bits) <= decode(field, high, fraction_bits)

  values_are_in_order(field, 2 * low + 1, 2 * high + 1)
}

proof fn values_are_in_order(field: Field, low: Int, high: Int) {
  require -2 * code_limit <= low <= high < 2 * code_limit

  claim value_at(field, low) <= value_at(field, high) by { cases field }
}
