import math { pi }
import momenta { Cut, Group, MassRequest, PairCut, Pairs, Particle, Plan, Tolerance, pack }
import ../demo/collisions { kaon_mass, muon_mass, pion_mass, simulate_events }
import ./checks { expect_pairs_kept, round_trip }
import ./helpers { dimuon_plan, muon, muons }
import ./plain { pair_value, particle_value }

fn dimuon_mass(event: [Particle]) -> F64 {
  pair_value(:mass, event[0], muon_mass, event[1], muon_mass)
}

test "a mass is within its tolerance, from loose to tighter than any code" {
  partner = each(
    muon(-1, 41.3, 0.3, -0.7),
    muon(-1, 23.7, -1.234, 2.1 - pi),  // back to back
    muon(-1, 900.1, -1.2341, 2.1001),  // nearly collinear
    muon(-1, 23.7, -1.234, 2.1),       // the same momentum
    muon(-1, 0.001, 7.0, 6.0),
    muon(-1, 0.0, 0.0, 0.0),
  )
  event = [muon(1, 23.7, -1.234, 2.1), partner]
  mass = dimuon_mass(event)
  for digits in -1..=17 {
    limit = 0.1.powi(digits)
    expect (dimuon_mass(round_trip(dimuon_plan(Tolerance { relative: limit }), event)) - mass).abs()
      <= limit * mass
    expect (dimuon_mass(round_trip(dimuon_plan(Tolerance { absolute: limit }), event)) - mass).abs()
      <= limit
  }
}

test "a tolerance of 0, or a mass that overflows, keeps the pair exactly" {
  (tolerance, eta) = each((Tolerance {}, 0.3), (Tolerance { relative: 0.1 }, 1e10))
  event = [muon(1, 23.7, -1.234, 2.1), muon(-1, 41.3, eta, -0.7)]
  expect round_trip(dimuon_plan(tolerance), event) == event
}

// The coarse etas are smaller, which brings the energy's square just back into range.
test "a mass that only just overflows keeps the pair exactly" {
  event = [muon(1, 6.695e153, 0.06, 1.0), muon(-1, 6.695e153, -0.06, -2.0)]
  expect round_trip(dimuon_plan(Tolerance { relative: 0.1 }), event) == event
}

test "bits go to the angle of a narrow pair, and to the momenta of a back-to-back one" {
  plan = dimuon_plan(Tolerance { relative: 1e-3 })
  narrow = [muon(1, 50.3, 0.2001, 1.0), muon(-1, 50.3, 0.2001, 1.01)]
  [a, b] = round_trip(plan, narrow) else panic("there are two")
  expect (b.phi - a.phi).is_near(0.01, 1e-4) and (a.pt - 50.3).abs() > 1e-3

  wide = [muon(1, 50.3, 0.2001, 1.0), muon(-1, 50.3, 0.2001, 1.0 - pi)]
  [c, d] = round_trip(plan, wide) else panic("there are two")
  coarse = round_trip(Plan(), wide)
  expect c.pt != coarse[0].pt
    and (c.eta, c.phi, d.phi) == (coarse[0].eta, coarse[0].phi, coarse[1].phi)
}

test "a pair that's far outside the requested window costs nothing" {
  plan = dimuon_plan(Tolerance {}, [PairCut(:mass, :below, 5.0)])
  event = [muon(1, 23.7, -1.234, 2.1), muon(-1, 41.3, 0.3, -0.7)]
  expect pack(plan, event) == pack(Plan(), event)
}

test "every pair is within tolerance when each particle is in many, as a kaon and as a pion" {
  pairs = Pairs { first: Group { rest_mass: kaon_mass }, second: Group { rest_mass: pion_mass } }
  tolerance = Tolerance { absolute: 0.001 }
  plan = Plan([MassRequest { name: "all", pairs, tolerance }], coarse_bits: each(0, 4))
  for event in simulate_events(20, 5) {
    count = expect_pairs_kept(pairs, tolerance, event, round_trip(plan, event))
    expect count == event.size * (event.size - 1)
  }
}

// The package's formula may put the pair just outside the cut, where the user's has it just inside.
test "a pair that's too close to a cut to call still has its mass protected" {
  event = [
    muon(1, 2.1383471488952637, -1.745902180671692, 1.6043225526809692),
    muon(-1, 0.9975893202478018, -1.427268993842928, 1.0069189265608507),
  ]
  tolerance = Tolerance { relative: 1e-6 }
  distance = pair_value(:delta_r, event[0], 0.0, event[1], 0.0)
  hard = muons([Cut(:momentum, :above, particle_value(:momentum, event[0]) * (1.0 + 1e-15))])
  plan = each(
    dimuon_plan(tolerance, [PairCut(:delta_r, :below, distance * (1.0 - 1e-15))]),
    Plan([MassRequest { name: "hard", pairs: Pairs { first: hard, second: muons() }, tolerance }]),
  )
  expect dimuon_mass(round_trip(plan, event)).is_near(dimuon_mass(event), 1e-6 * dimuon_mass(event))
}

test "every pair of a crowded event is within tolerance" {
  event = simulate_events(25, 12).flat_map(each => each)
  everything = Group { rest_mass: pion_mass }
  pairs = Pairs { first: everything, second: everything }
  plan = Plan([MassRequest { name: "all", pairs, tolerance: Tolerance { relative: 1e-4 } }])
  expect event.size > 400 and plan.is_faithful(event, round_trip(plan, event))
}
