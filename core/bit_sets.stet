// A u64 as a set of the numbers from 0 to 63.

internal inline fn union(a: u64, b: u64) -> u64 {
  claim every k in 0..64 { has_bit(result, k) == (has_bit(a, k) or has_bit(b, k)) }

  a | b
}

internal inline fn difference(a: u64, b: u64) -> u64 {
  claim every k in 0..64 { has_bit(result, k) == (has_bit(a, k) and not has_bit(b, k)) }

  a & ~b
}

internal inline fn with_bit_if(set: u64, bit: Int, is_wanted: Bool) -> u64 {
  require 0 <= bit < 64

  claim every k in 0..64 {
    has_bit(result, k) == (has_bit(set, k) or (is_wanted and k == bit))
  }

  set | (u64(is_wanted) << bit)
}

// Removes the least number, and returns it.
internal inline fn take_lowest_bit(edit set: u64) -> Int {
  require set != 0

  claim 0 <= result < 64 and has_bit(old set, result) and set < old set
  claim every k in 0..64 { has_bit(set, k) == (has_bit(old set, k) and k != result) }
  claim every k in 0..64 {
    if has_bit(set, k) { k > result }
  }

  lowest = set.trailing_zeros()
  set &= set - 1
  lowest
}
