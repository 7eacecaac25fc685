// A quick first look at which particles are in each group, and which could cross one of its cuts.
//
// No value is ever further from its original than half a coarse cell. So a particle that's further
// than that from every threshold is safe at any precision, and needn't be looked at again.

import ./draft { Entry }
import ./layout { CoarseBits }
import ./particle { Particle }
import ./selection { Cut, Group }
import ./species { common_species, uncommon }

// Limits on pt, eta, the size of eta, and phi.
type Region { lows: [F64; 4] = [-F64.infinity(); 4], highs: [F64; 4] = [F64.infinity(); 4] }

inline fn Region.has(self, particle: Particle) -> Bool {
  values = [particle.pt, particle.eta, particle.eta.abs(), particle.phi]
  var is_inside = true
  for k in 0..4 {
    is_inside &= (@lows[k] <= values[k]) & (values[k] <= @highs[k])
  }

  is_inside
}

// A particle of an allowed species passes the cuts at any precision if it's in `inner`, and misses
// them at any precision if it's outside `outer`.
internal type Screen { species: List<u8>, inner: Region = Region {}, outer: Region = Region {} }

internal fn Screen.new(group: Group, coarse_bits: CoarseBits) -> Screen {
  var screen = Screen { species: [] }
  for species, (kind, charge) in common_species {
    if group.allows(kind, charge) { screen.species.push(u8(species)) }
  }

  // The extra is for rounding, here and in the codes.
  drift = 1.01 * 0.5.powi(coarse_bits + 1)
  for cut in group.cuts { screen.add_cut(cut, drift) }
  screen
}

fn Screen.add_cut(edit self, cut: Cut, drift: F64) {
  k = match cut.quantity {
    :pt => 0
    :eta => 1
    :abs_eta => 2
    :phi => 3

    // This depends on two fields, so every particle gets the closer look.
    :momentum => {
      @inner.highs[0] = -F64.infinity()
      return
    }
  }

  // A pt drifts by a fraction of itself. `low` and `high` are the furthest that can reach the cut.
  (low, high) = if cut.quantity == :pt and cut.threshold > 0.0 {
    (cut.threshold / (1.0 + drift), cut.threshold / (1.0 - drift))
  } else {
    (cut.threshold - drift, cut.threshold + drift)
  }

  // The steps keep the threshold itself in doubt, even where it's too large for the drift to show.
  match cut.comparison {
    :above | :at_least => {
      @inner.lows[k] = max(@inner.lows[k], high.nextafter(F64.infinity()))
      @outer.lows[k] = max(@outer.lows[k], low)
    }
    :below | :at_most => {
      @inner.highs[k] = min(@inner.highs[k], low.nextafter(-F64.infinity()))
      @outer.highs[k] = min(@outer.highs[k], high)
    }
  }
}

internal const block_size = 64

// For each species, a bit for each particle of a block that has it.
internal type SpeciesMasks = [u64; uncommon + 1]

internal inline fn species_masks(block: [Entry]) -> SpeciesMasks {
  require block.size <= block_size

  var masks = [u64(0); uncommon + 1]
  for i, entry in block { masks[entry.species] |= u64(1) << i }
  masks
}

// Returns the bits of a block's particles that are safely in the group, and of those that are in
// doubt. The rest are safely out. Kinds come in no order, so branching on them would be slow.
internal inline fn Screen.sort(self, block: [Entry], masks: SpeciesMasks) -> (u64, u64) {
  var left = u64(0), in_inner = u64(0), in_outer = u64(0)
  for species in @species { left |= masks[species] }
  while left != 0 {
    i = left.trailing_zeros()
    left &= left - 1
    in_inner |= u64(@inner.has(block[i].original)) << i
    in_outer |= u64(@outer.has(block[i].original)) << i
  }

  (in_inner, (in_outer & ~in_inner) | masks[uncommon])
}
