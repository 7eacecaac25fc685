// Short codes for the particles that detectors usually report.

must not panic

internal const species_bits = 4

// An index into `common_species`, or else `uncommon`.
internal type Species = u8 where it < 1 << species_bits

// A particle with this code has its kind and charge written out.
internal const uncommon = 15

// Each is a PDG number and a charge. The order is part of the format.
internal const common_species: [(i32, i8); uncommon] = [
  (22, 0),  // photon
  // electrons
  (11, -1),
  (-11, 1),
  // muons
  (13, -1),
  (-13, 1),
  // pions
  (211, 1),
  (-211, -1),
  (111, 0),
  // kaons
  (321, 1),
  (-321, -1),
  (130, 0),
  // protons
  (2212, 1),
  (-2212, -1),
  // neutrons
  (2112, 0),
  (-2112, 0),
]

// No two common kinds have the same low byte.
const by_low_byte: [Species; 256] = index_by_low_byte()

fn index_by_low_byte() -> [Species; 256] {
  var index = [Species(0); 256]
  for species, (kind, _) in common_species { index[u8.wrap(kind)] = Species(species) }
  index
}

internal inline fn species_of(kind: i32, charge: i8) -> Species {
  claim result == uncommon or common_species[result] == (kind, charge)

  species = by_low_byte[u8.wrap(kind)]
  if species != uncommon and common_species[species] == (kind, charge) { species } else { uncommon }
}
