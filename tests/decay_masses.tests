// Requests for the masses of decays.

import momenta {
  Cut, Decay, DecayCut, DecayRequest, Group, MassRequest, Packer, Pairs, Particle, Plan, Tolerance,
  pack,
}
import ../demo/collisions { simulate_events }
import ./checks { expect_candidates_kept, round_trip }
import ./decay_cases {
  as_kaon, as_pion, b_event, b_plus, b_plus_plan, busy_event, dimuons, four_muons, four_pions,
  kaon_and_two_pions, resonance_and_pion, two_d0s, two_dimuons,
}
import ./helpers { muon, muons, photon, positions, refinements, requesting }
import ./plain

// Returns the decoded event, once the plain version has found the same candidates and masses in it.
fn kept(decay: Decay, tolerance: Tolerance, event: [Particle]) -> List<Particle> {
  decoded = round_trip(requesting(decay, tolerance), event)
  found = expect_candidates_kept(decay, tolerance, event, decoded)
  expect not found.is_empty()
  decoded
}

test "a B+ is held to 1 MeV, with no exact values and no bits for the photon" {
  decoded = kept(b_plus(), Tolerance { absolute: 0.001 }, b_event())
  expect positions(b_plus().find(decoded)) == [[0, 1, 2]] and decoded[3].pt == 20.5

  var packer = Packer(b_plus_plan()), bytes = List<u8>()
  packer.pack(b_event(), edit bytes)
  expect packer.refinements()
    .all(each => each.position < 3 and each.reason == :mass("B+") and not each.made_exact)
  expect "{packer.breakdown}".contains("mass B+: pt")
  expect packer.breakdown.total_bits() == 8 * bytes.size
}

test "the second opinion notices a candidate that has moved, gone or changed places" {
  plan = b_plus_plan()
  var moved = b_event(), gone = b_event()
  moved[2].pt = 2.93
  gone[0].phi = 0.29
  gone[1].phi = 0.8
  gone[1].eta = 0.84
  expect b_plus().find(moved)[0].mass.to_fixed(6) == "5.406484"
  expect b_plus().find(gone).is_empty() and Plan().is_faithful(b_event(), gone)
  expect not plan.is_faithful(b_event(), moved)
  expect not plan.is_faithful(b_event(), gone) and not plan.is_faithful(gone, b_event())

  // Swapping two muons of one charge leaves the mass as it was.
  var swapped = four_muons()
  swapped.swap(1, 3)
  loose = requesting(two_dimuons(80.0, 100.0), Tolerance { relative: 0.1 })
  expect not loose.is_faithful(four_muons(), swapped)

  // These two are so alike that only the candidate's positions give the swap away.
  alike = [muon(1, 20.1, 0.3, 0.1), muon(1, 19.9, 0.3, 0.1), muon(-1, 40.0, 0.0, 3.0)]
  hard = Decay { parts: List.filled(2, :group(muons([Cut(:pt, :above, 20.0)]))) }
  other_way = [alike[1], alike[0], alike[2]]
  expect Plan().is_faithful(alike, other_way)
  expect not requesting(hard, Tolerance { relative: 0.1 }).is_faithful(alike, other_way)
}

test "a tolerance of 0, or a mass that overflows, keeps the candidate exactly" {
  decay = two_dimuons(each(12.0, 80.0), 120.0)
  expect round_trip(requesting(decay, Tolerance {}), four_muons()) == four_muons()

  event = [muon(1, 23.7, -1.234, 2.1), muon(-1, 41.3, 1e10, -0.7), muon(1, 5.1, 0.3, 0.4)]
  three = Decay { parts: List.filled(3, :group(muons())) }
  expect round_trip(requesting(three, Tolerance { relative: 0.1 }), event) == event
}

test "candidates that share particles are each within tolerance, from loose to tighter than any code" {
  decay = each(kaon_and_two_pions(), resonance_and_pion())
  for digits in -1..=17 {
    _ = kept(decay, Tolerance { relative: 0.1.powi(digits) }, four_pions())
  }

  plan = requesting(decay, Tolerance { relative: 0.0001 })
  expect refinements(plan, four_pions()).all(each => not each.made_exact)
}

test "narrow parts keep a busy event practical to pack, with no exact values" {
  plan = requesting(two_d0s(), Tolerance { relative: 0.001 })
  expect two_d0s().find(round_trip(plan, busy_event())).size == 11_392
  expect refinements(plan, busy_event()).all(each => not each.made_exact)
}

test "a decay of two groups takes about as few bits as their pairs do" {
  tolerance = Tolerance { absolute: 0.001 }
  decays = requesting(Decay { parts: [:group(as_kaon()), :group(as_pion())] }, tolerance)
  pairs = Plan([
    MassRequest { name: "pairs", pairs: Pairs { first: as_kaon(), second: as_pion() }, tolerance },
  ])
  events = simulate_events(100, 9)
  expect 100 * events.sum(event => pack(decays, event).size)
    <= 101 * events.sum(event => pack(pairs, event).size)
}

test "a way that's far outside the window, or has the wrong charge, costs nothing" {
  three = Decay { parts: List.filled(3, :group(muons())) }
  decay =
    each(Decay { ..three, cuts: [DecayCut(:mass, :below, 5.0)] }, Decay { ..three, charges: [3] })
  expect pack(requesting(decay, Tolerance {}), four_muons()) == pack(Plan(), four_muons())
}

test "a photon with no momentum doesn't make the others exact" {
  event = [photon(0.0, 0.3, 0.2), photon(5.1, 0.7, 1.3), photon(7.3, -0.2, 2.9)]
  decay = Decay { parts: List.filled(3, :group(Group { rest_mass: 0.0 })) }
  plan = requesting(decay, Tolerance { relative: 0.001 })
  expect refinements(plan, event).filter(each => each.made_exact).map(each => each.reason)
    == [:out_of_range]
}

// The package's formula puts each of these just outside a cut, where the user's may have it inside.
test "a way that's too close to call, at any level, still has its mass protected" {
  inner = Decay { parts: [:group(muons()), :group(muons())] }
  edge =
    DecayCut(:pt, :above, plain.decay_value(:pt, [(0, 0.0), (1, 0.0)], b_event()) * (1.0 + 1e-15))
  whole_edge = DecayCut(
    :pt,
    :above,
    plain.decay_value(:pt, [(0, 0.0), (1, 0.0), (2, 0.0)], b_event()) * (1.0 + 1e-15),
  )
  kaons = b_plus().parts[1]
  decay = each(
    b_plus([whole_edge]),
    Decay { parts: [:decay(Decay { ..inner, cuts: [edge] }), kaons] },
    Decay { parts: [:pairs(dimuons(inner.find(b_event())[0].mass, 4.0)), kaons] },
  )
  expect decay.find(b_event()).is_empty()

  decoded = round_trip(requesting(decay, Tolerance { absolute: 1e-6 }), b_event())
  expect b_plus().find(decoded)[0].mass.is_near(b_plus().find(b_event())[0].mass, 1e-6)
}

test "requests of one name share a line, whether for pairs or decays" {
  tolerance = Tolerance { absolute: 0.001 }
  plan = Plan([MassRequest { name: "B+", pairs: dimuons(3.0, 3.2), tolerance }], decays: [
    DecayRequest { name: "B+", decay: b_plus(), tolerance },
  ])
  expect Packer(plan).breakdown.needs.count(need => need.reason == :mass("B+")) == 3
  expect refinements(plan, b_event()).all(each => each.reason == :mass("B+"))
}
