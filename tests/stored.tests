// Events that the first version packed. People keep such bytes and delete the originals, so they
// have to read the same for ever. Never change a case here. A new format gets new ones.

import codec
import momenta { Particle, unpack }

fn read_stored(hex: Str) -> List<Particle> { unpack(codec.from_hex(hex) else panic("it's hex")) }

test "a stored event keeps its kinds and charges" {
  event = read_stored("0004081070401083147350528b35f7000000c048189b9b79e8f67009")
  expect event.map(particle => (particle.kind, particle.charge)) == [
    // each species that has a short code
    (22, 0),
    (11, -1),
    (-11, 1),
    (13, -1),
    (-13, 1),
    (211, 1),
    (-211, -1),
    (111, 0),
    (321, 1),
    (-321, -1),
    (130, 0),
    (2212, 1),
    (-2212, -1),
    (2112, 0),
    (-2112, 0),
    // and some that are written out
    (1_000_020_040, 2),
    (-15, 1),
    (13, -2),
  ]
}

// It has coarse and refined codes for each field, and exact values of both sizes.
test "a stored event keeps its values, to the last bit" {
  event = read_stored(
    "e8db276e6c8200c50100c008ada7382cc52231993d86eb41b5290a1709410082000000006a66666666e663010300"
  )
  expect event == [
    Particle { kind: 13, charge: -1, pt: 44.0, eta: 0.30999755859375, phi: 1.1999564713235429 },
    Particle {
      kind: -13,
      charge: 1,
      pt: 39.699951171875,
      eta: -0.5200042724609375,
      phi: -1.8000305807845574,
    },
    Particle { kind: 211, charge: 1, pt: 0.828125, eta: 1.90625, phi: 0.4172427743048945 },
    Particle { kind: 22, charge: 0, pt: 0.0, eta: -99.9, phi: -3.1170489609836234 },
  ]
}

// This is in the format that came with `as_f32`, and has coarse, refined and exact values.
test "a stored event of F32s keeps its values, to the last bit" {
  event =
    read_stored("a36f9fb8b18945710030afa7382cc5a1a8d963ae87da14858b84200041000000000000408400")
  expect event == [
    Particle {
      kind: 13,
      charge: -1,
      pt: 44.000244140625,
      eta: 0.30999755859375,
      phi: 1.1999564170837402,
    },
    Particle {
      kind: -13,
      charge: 1,
      pt: 39.7001953125,
      eta: -0.51995849609375,
      phi: -1.8001264333724976,
    },
    Particle { kind: 211, charge: 1, pt: 0.828125, eta: 1.90625, phi: 0.41724276542663574 },
    Particle { kind: 22, charge: 0, pt: 0.0, eta: 40.0, phi: -3.117048978805542 },
  ]
}
