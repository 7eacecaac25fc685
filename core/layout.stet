// The format of a packed event. It needs no plan to read, and is padded to a whole byte.
//
//   Bits  The event, with the lowest bit of each byte first
//   1     0, or else 1 and then 2 bits that hold 1 if each value is to be read as its nearest
//         F32. A later format will hold something else in those two
//   4     the coarse level: how many bits of its code's fraction every value has
//   3x9   a frame for each of pt, eta and phi: 6 bits for the lowest whole part plus 32, and 3 for
//         the width of a whole part once that lowest one is subtracted
//   *     the number of particles
//
//   Bits  Each particle
//   4     its species, or 15 followed by its kind (*) and charge (*), both in zigzag form
//   1     whether it's refined
//   3x*   if so, a marker for each field: how many extra bits its code has, or 31 for a float
//   then, for each of pt, eta and phi:
//         its cell, counted from the frame's start, in width + coarse level + extra bits
//         or if it's a float, a 0 and an F32, or else a 1 and an F64
//
// A * is a number in Elias's gamma code. A float is the original value, or with `as_f32` may be the
// nearest F32 to one that has no code. The format doesn't say which.

must not panic

import ./codes { Code, Whole, fraction_bits }
import ./particle { Field, Particle, is_f32 }

pub type CoarseBits = Int where 0 <= it <= 15

type Precision = F64 where 0.0 < it <= 0.5

// Working one out for each value would make packing a tenth slower.
const precisions: [Precision; 16] = [
  1.0 / 2.0,
  1.0 / 4.0,
  1.0 / 8.0,
  1.0 / 16.0,
  1.0 / 32.0,
  1.0 / 64.0,
  1.0 / 128.0,
  1.0 / 256.0,
  1.0 / 512.0,
  1.0 / 1024.0,
  1.0 / 2048.0,
  1.0 / 4096.0,
  1.0 / 8192.0,
  1.0 / 16384.0,
  1.0 / 32768.0,
  1.0 / 65536.0,
]

// Whether a finite value comes back finite, and within the coarse precision.
internal inline fn is_precise(
  field: Field,
  coarse_bits: CoarseBits,
  before: F64,
  after: F64,
) -> Bool {
  claim if result { before.is_finite() and after.is_finite() }
  claim if before.is_finite() and identical(after, before) { result }

  (error, precision) = ((after - before).abs(), precisions[coarse_bits])
  if field == :pt {
    error <= precision * before.abs() and before.is_finite()
  } else {
    error <= precision
  }
}

internal spec fn is_precise_copy(
  coarse_bits: CoarseBits,
  before: Particle,
  after: Particle,
) -> Bool {
  opaque
  is_precise(:pt, coarse_bits, before.pt, after.pt)
    and is_precise(:eta, coarse_bits, before.eta, after.eta)
    and is_precise(:phi, coarse_bits, before.phi, after.phi)
}

internal const variant_bits = 2
internal const f32_variant = 1
internal const coarse_level_bits = 4
internal const lowest_bits = 6
internal const width_bits = 3

// How many bits a value's code has beyond the coarse ones, or else `float_marker`.
internal type Marker = u8 where it <= float_marker

internal const float_marker = 31

// The whole parts of one field, throughout an event.
internal data Frame { lowest: Whole, width: Int where 0 <= it < 1 << width_bits }

// Returns the narrowest frame for these whole parts.
internal inline fn Frame.new(lowest: Whole, highest: Whole) -> Frame {
  claim result.lowest == lowest and highest < lowest + (1 << result.width)

  Frame { lowest, width: u64(max(highest - lowest, 0)).bit_width() }
}

internal spec fn Frame.covers(self, code: Code) -> Bool {
  @lowest <= code >> fraction_bits < @lowest + (1 << @width)
}

// Most experiments keep their values as F32s, which can be written in half the space.
internal inline fn fits_f32(value: F64) -> Bool {
  claim result == is_f32(value)

  F64(F32(value)).bits() == value.bits()
}

internal inline fn float_size(value: F64) -> Int {
  if fits_f32(value) { 1 + 32 } else { 1 + 64 }
}
