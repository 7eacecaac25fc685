// Particles that have the same velocity, so that their mass is the least that it can be.

import momenta { Decay, Group, MassRequest, Pairs, Particle, Plan, Tolerance }
import random
import ../demo/collisions { kaon_mass, pion_mass }
import ./checks { expect_candidates_kept, round_trip }
import ./generators { pick }
import ./helpers { pion, refinements, requesting, with_f32s }
import ./plain

// The particle at each position has the rest mass at that position, and a kind of its own.
fn expect_ordinary(event: [Particle], rest_masses: [F64], relative: F64, as_pair: Bool) {
  groups =
    List.filled_by(event.size, i => Group { kinds: [event[i].kind], rest_mass: rest_masses[i] })
  tolerance = Tolerance { relative }
  decay = Decay { parts: groups.map(group => :group(group)) }
  pairs = Pairs { first: groups[0], second: groups[1] }
  wide = if as_pair {
    Plan([MassRequest { name: "pair", pairs, tolerance }])
  } else {
    requesting(decay, tolerance)
  }

  for plan in [wide, with_f32s(wide)] {
    found = expect_candidates_kept(decay, tolerance, event, round_trip(plan, event))
    expect found.size == 1
    expect refinements(plan, event).all(each => not each.made_exact)
  }
}

test "a kaon and a pion at their threshold are accepted as F32s, and need no exact values" {
  (kaon_pt, pion_pt, eta) = each((4.443093, 1.25613, 0.1), (0.493677, 0.13957, 0.31))
  event = [
    Particle { kind: 321, charge: 1, pt: kaon_pt, eta, phi: 1.2 },
    pion(-1, pion_pt, eta, 1.2),
  ]
  expect_ordinary(event, [kaon_mass, pion_mass], each(0.0001, 0.00001), each(true, false))
}

// Adds up how far the mass moves, as a fraction, when each value in turn moves by an F32's last
// bit.
fn effect_of_rounding(event: [Particle], rest_masses: [F64]) -> F64 {
  filling = List.filled_by(event.size, i => (i, rest_masses[i]))
  mass = plain.decay_value(:mass, filling, event)
  var effect = 0.0
  for i, was in event {
    for moved in [
      Particle { ..was, pt: was.pt * (1.0 + 1.2e-7) },
      Particle { ..was, eta: was.eta + 1.2e-7 * max(was.eta.abs(), 1.0) },
      Particle { ..was, phi: was.phi + 2.4e-7 },
    ] {
      var trial = copy event
      trial[i] = moved
      effect += (plain.decay_value(:mass, filling, trial) / mass - 1.0).abs()
    }
  }

  effect
}

// The particles' velocities are equal, or differ by anything up to their own size. They may be slow
// or fast, and central or forward.
test "no mass is refused or stored exactly, if its tolerance is far wider than rounding to F32s" {
  set_time_limit(120s)
  var rng = random.new(each(0..4)), checked = 0
  for _ in 0..3000 {
    size = pick(edit rng, [2, 2, 2, 3, 4, 6])
    (pt_over_mass, eta, phi) =
      ((2.5 * rng.normal()).exp(), 2.0 * rng.normal(), 4.0 * rng.float() - 2.0)
    spread = pick(edit rng, [0.0, 0.1.powi(rng.below(9))])
    rest_masses = List.filled_by(size, _ => pick(edit rng, [0.000511, pion_mass, kaon_mass, 3.727]))
    event = List.filled_by(size, i => Particle {
      kind: i32(i + 1),
      charge: 1,
      pt: rest_masses[i] * pt_over_mass * (spread * rng.normal()).exp(),
      eta: eta + spread * rng.normal(),
      phi: phi + spread * rng.float(),
    })

    // The margin for other formulas has to fit in the tolerance too.
    energy =
      List.filled_by(size, i => (event[i].pt * event[i].eta.cosh()).hypot(rest_masses[i])).sum()
    margin = 1e-13 * (energy / rest_masses.sum()).powi(2)
    relative = 0.1.powi(2 + rng.below(9))
    if relative < 100.0 * (effect_of_rounding(event, rest_masses) + margin) { continue }
    expect_ordinary(event, rest_masses, relative, size == 2 and rng.chance(0.6))
    checked += 1
  }

  expect checked > 1500
}
