// Particles that have the same velocity, so that their mass is the least that it can be.

import momenta { Decay, DecayRequest, Group, MassRequest, Pairs, Particle, Plan, Tolerance }
import ../demo/collisions { kaon_mass, pion_mass }
import ./decay_cases { pion }
import ./helpers { refinements, round_trip }
import ./plain

// The particle at each position has the rest mass at that position, and a kind of its own.
fn expect_ordinary(event: [Particle], rest_masses: [F64], relative: F64, as_pair: Bool) {
  groups =
    List.filled_by(event.size, i => Group { kinds: [event[i].kind], rest_mass: rest_masses[i] })
  tolerance = Tolerance { relative }
  var masses = List<MassRequest>(), decays = List<DecayRequest>()
  if as_pair {
    masses.push(MassRequest {
      name: "pair",
      pairs: Pairs { first: groups[0], second: groups[1] },
      tolerance,
    })
  } else {
    decays.push(DecayRequest {
      name: "decay",
      decay: Decay { parts: groups.map(group => :group(group)) },
      tolerance,
    })
  }

  filling = List.filled_by(event.size, i => (i, rest_masses[i]))
  mass = plain.decay_value(:mass, filling, event)
  for as_f32 in [false, true] {
    plan = Plan(masses, decays: decays, as_f32: as_f32)
    expect (plain.decay_value(:mass, filling, round_trip(plan, event)) - mass).abs()
      <= relative * mass
    expect refinements(plan, event).all(each => not each.made_exact)
  }
}

test "a kaon and a pion at their threshold are accepted as F32s, and need no exact values" {
  (kaon_pt, pion_pt, eta) = each((4.443093, 1.25613, 0.1), (0.493677, 0.13957, 0.31))
  event = [
    Particle { kind: 321, charge: 1, pt: kaon_pt, eta, phi: 1.2 },
    pion(-1, pion_pt, eta, 1.2),
  ]
  expect_ordinary(event, [kaon_mass, pion_mass], each(0.0001, 0.00001), each(true, false))
}
