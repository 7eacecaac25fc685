// A quick first look at which particles are in each group, and which could cross one of its cuts.
//
// A code never leaves its coarse cell. So a particle that shares no cell with a threshold's margin
// is safe at any precision, and needn't be looked at again.

import ./bit_sets { difference, take_lowest_bit, union, with_bit_if }
import ./close_calls { four_vector_margin }
import ./codes { safely_above, safely_below }
import ./draft { Entry }
import ./layout { CoarseBits }
import ./margins { clearly_gives, keeps_cuts, keeps_margin }
import ./particle { Field, Particle }
import ./selection { Cut, Group }
import ./species { Species, common_species, uncommon }

// Limits on pt, eta, the size of eta, and phi.
type Region { lows: [F64; 4] = [-F64.infinity(); 4], highs: [F64; 4] = [F64.infinity(); 4] }

const coordinate_fields = [Field.pt, :eta, :eta, :phi]

inline fn coordinates(particle: Particle) -> [F64; 4] {
  [particle.pt, particle.eta, particle.eta.abs(), particle.phi]
}

inline fn Region.has(self, particle: Particle) -> Bool {
  claim result == every k in 0..4 { @lows[k] <= coordinates(particle)[k] <= @highs[k] }

  values = coordinates(particle)
  var is_inside = true
  for k in 0..4 {
    is_inside &= (@lows[k] <= values[k]) & (values[k] <= @highs[k])
  }

  is_inside
}

// A particle of an allowed species passes the cuts at any precision if it's in `inner`, and misses
// them at any precision if it's outside `outer`.
internal type Screen {
  species: List<Species>,
  inner: Region = Region {},
  outer: Region = Region {},
}

internal spec fn Screen.is_for(self, group: Group, coarse_bits: CoarseBits) -> Bool {
  opaque
  (every species, (kind, charge) in common_species {
    if group.allows(kind, charge) { @species.has(Species(species)) }
  })
    and every entry: Entry {
      if stays_in_cells(entry, coarse_bits) { @is_right_about(entry, group.cuts) }
    }
}

spec fn stays_in_cells(entry: Entry, coarse_bits: CoarseBits) -> Bool {
  entry.is_sound(coarse_bits) and not entry.is_narrowed()
}

spec fn Screen.is_right_about(self, entry: Entry, cuts: [Cut]) -> Bool {
  opaque
  (not @inner.has(entry.original) or every cut in cuts { always_gives(true, cut, entry) })
    and (@outer.has(entry.original) or any cut in cuts { always_gives(false, cut, entry) })
}

spec fn always_gives(answer: Bool, cut: Cut, entry: Entry) -> Bool {
  clearly_gives(answer, cut, entry.original)
    and clearly_gives(answer, cut, entry.decoded)
    and keeps_margin(cut, entry.original, entry.decoded)
}

internal fn Screen.new(group: Group, coarse_bits: CoarseBits) -> Screen {
  claim never panics
  claim result.is_for(group, coarse_bits)

  var screen = Screen { species: allowed_species(group) }
  for _done, cut in group.cuts {
    invariant every entry: Entry {
      if stays_in_cells(entry, coarse_bits) { screen.is_right_about(entry, group.cuts[.._done]) }
    }

    screen.add_cut(cut, coarse_bits)
  }

  screen
}

fn allowed_species(group: Group) -> List<Species> {
  claim every species, (kind, charge) in common_species {
    if group.allows(kind, charge) { result.has(Species(species)) }
  }

  var allowed = List<Species>()
  for species, (kind, charge) in common_species {
    if group.allows(kind, charge) { allowed.push(Species(species)) }
  }

  allowed
}

fn Screen.add_cut(edit self, cut: Cut, coarse_bits: CoarseBits) {
  claim every entry: Entry {
    if stays_in_cells(entry, coarse_bits) and @inner.has(entry.original) {
      (old @inner).has(entry.original) and always_gives(true, cut, entry)
    }
  }

  claim every entry: Entry {
    if stays_in_cells(entry, coarse_bits) and not @outer.has(entry.original) {
      not (old @outer).has(entry.original) or always_gives(false, cut, entry)
    }
  }

  k = match cut.quantity {
    :pt => 0
    :eta => 1
    :abs_eta => 2
    :phi => 3

    // This depends on two fields, so every particle gets the closer look.
    :momentum => {
      @inner.highs[0] = -F64.infinity()
      return
    }
  }

  (bottom, top) = margin_edges(cut)
  (low, high) = doubtful_range(k, bottom, top, coarse_bits)
  match cut.comparison {
    :above | :at_least => {
      @inner.lows[k] = max(@inner.lows[k], high)
      @outer.lows[k] = max(@outer.lows[k], low)
    }
    :below | :at_most => {
      @inner.highs[k] = min(@inner.highs[k], low)
      @outer.highs[k] = min(@outer.highs[k], high)
    }
  }
}

// Returns limits that are at least the cut's margin from its threshold.
fn margin_edges(cut: Cut) -> (F64, F64) {
  claim every value: F64 {
    if value < result.0 {
      value < cut.threshold and not ((value - cut.threshold).abs() < four_vector_margin(cut))
    }
  }

  claim every value: F64 {
    if value > result.1 {
      value > cut.threshold and not ((value - cut.threshold).abs() < four_vector_margin(cut))
    }
  }

  (threshold, margin) = (cut.threshold, four_vector_margin(cut))
  if margin == 0.0 { return (threshold, threshold) }
  (bottom, top) = (threshold - 2.0 * margin, threshold + 2.0 * margin)
  if margin > 0.0
      and bottom < threshold < top
      and bottom - threshold <= -margin
      and top - threshold >= margin {
    (bottom, top)
  } else {
    (-F64.infinity(), F64.infinity())
  }
}

// Returns limits on a coordinate. Only a particle that's between them could reach `bottom` to
// `top`.
fn doubtful_range(k: Int, bottom: F64, top: F64, coarse_bits: CoarseBits) -> (F64, F64) {
  require 0 <= k < 4

  claim not result.0.is_nan() and not result.1.is_nan()
  claim every entry: Entry {
    if stays_in_cells(entry, coarse_bits) {
      (before, after) = (coordinates(entry.original)[k], coordinates(entry.decoded)[k])
      (if before <= result.0 { before < bottom and after < bottom })
        and if before >= result.1 { before > top and after > top }
    }
  } by {
    draft.entry_stays_in_cell(entry, coordinate_fields[k], coarse_bits)
  }

  field = coordinate_fields[k]
  low = safely_below(field, bottom, coarse_bits)
  high = safely_above(field, top, coarse_bits)
  if k != 2 { return (low, high) }

  // A cut on the size of eta is a threshold on each side of 0.
  (
    min(low, -safely_above(field, -bottom, coarse_bits)),
    max(high, -safely_below(field, -top, coarse_bits)),
  )
}

internal const block_size = 64

// A block's particles are sorted into a bin for each common species, and one more for those that no
// screen can vouch for: an uncommon one, or one with a value that has no code, and so no cell.
type Bin = u8 where it <= unscreened

// It has the uncommon species' number, so that every species is its own bin's.
const unscreened = uncommon

inline fn bin_of(entry: Entry) -> Bin {
  if entry.has_all_codes() { entry.species } else { unscreened }
}

// For each bin, a bit for each particle of a block that's in it.
internal type BinMasks = [u64; unscreened + 1]

internal spec fn are_masks_of(masks: BinMasks, block: [Entry]) -> Bool {
  every bin in 0..=unscreened {
    every i in 0..block_size {
      has_bit(masks[bin], i) == (i < block.size and bin_of(block[i]) == bin)
    }
  }
}

internal inline fn bin_masks(block: [Entry]) -> BinMasks {
  require block.size <= block_size

  claim are_masks_of(result, block)

  var masks = [u64(0); unscreened + 1]
  for i, entry in block { masks[bin_of(entry)] |= u64(1) << i }

  masks
}

// Returns the bits of a block's particles that are safely in the group, and of those that are in
// doubt. The rest are safely out. Kinds come in no order, so branching on them would be slow.
internal inline fn Screen.sort(self, block: [Entry], masks: BinMasks) -> (u64, u64) {
  proved require block.size <= block_size, are_masks_of(masks, block)

  claim never panics
  claim terminates
  claim every i in 0..block_size {
    has_bit(result.0, i) == (i < block.size and @is_safe(block[i]))
  }

  claim every i in 0..block_size {
    has_bit(result.1, i) == (i < block.size and @is_doubtful(block[i]))
  }

  var left = @allowed(block, masks), in_inner = u64(0), in_outer = u64(0)
  spec all = left
  while left != 0 {
    invariant every k in 0..block_size {
      if has_bit(left, k) { has_bit(all, k) }
    }

    invariant every k in 0..block_size {
      has_bit(in_inner, k)
        == (k < block.size
          and has_bit(all, k)
          and not has_bit(left, k)
          and @inner.has(block[k].original))
    }

    invariant every k in 0..block_size {
      has_bit(in_outer, k)
        == (k < block.size
          and has_bit(all, k)
          and not has_bit(left, k)
          and @outer.has(block[k].original))
    }

    decreases left

    i = take_lowest_bit(edit left)
    in_inner = with_bit_if(in_inner, i, @inner.has(block[i].original))
    in_outer = with_bit_if(in_outer, i, @outer.has(block[i].original))
  }

  (in_inner, union(difference(in_outer, in_inner), masks[unscreened]))
}

inline fn Screen.allowed(self, _block: [Entry], masks: BinMasks) -> u64 {
  proved require are_masks_of(masks, _block)

  claim every i in 0..block_size {
    has_bit(result, i) == (i < _block.size and @species.has(bin_of(_block[i])))
  }

  var allowed = u64(0)
  for species in @species { allowed = union(allowed, masks[species]) }

  allowed
}

internal spec fn Screen.is_safe(self, entry: Entry) -> Bool {
  opaque
  @species.has(bin_of(entry)) and @inner.has(entry.original)
}

internal spec fn Screen.is_doubtful(self, entry: Entry) -> Bool {
  opaque
  bin_of(entry) == unscreened
    or (@species.has(bin_of(entry))
      and @outer.has(entry.original)
      and not @inner.has(entry.original))
}

// Whether the particle is safe from the group's cuts at every precision.
internal spec fn never_crosses(group: Group, particle: Particle, coarse_bits: CoarseBits) -> Bool {
  opaque
  not group.allows(particle.kind, particle.charge) or every entry: Entry {
    if entry.is_sound(coarse_bits) and identical(entry.original, particle) {
      keeps_cuts(group.cuts, entry.original, entry.decoded)
    }
  }
}

// The screen misses no member, and no particle that could cross a cut.
internal proof fn misses_nothing(
  screen: Screen,
  group: Group,
  coarse_bits: CoarseBits,
  entry: Entry,
) {
  require screen.is_for(group, coarse_bits), entry.is_sound(coarse_bits)

  claim if group.includes(entry.original) { screen.is_safe(entry) or screen.is_doubtful(entry) }
  claim never_crosses(group, entry.original, coarse_bits)
    or (screen.is_doubtful(entry) and group.allows(entry.original.kind, entry.original.charge))
}
