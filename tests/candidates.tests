// Listing an event's candidates.

import math { tau }
import momenta { BadPlan, Comparison, Cut, Decay, DecayCut, Group, Pairs, Part, Tolerance }
import ../demo/collisions { pion_mass, simulate_events }
import ./decay_cases {
  as_kaon, as_pion, b_event, b_plus, busy_event, d0, four_muons, four_pions, kaon_and_two_pions,
  resonance_and_pion, two_d0s, two_dimuons,
}
import ./helpers { muon, muons, photon, positions, requesting }

test "a dimuon and a kaon" {
  found = b_plus().find(b_event())
  expect positions(found) == [[0, 1, 2]] and found[0].mass.to_fixed(6) == "5.389824"
  expect b_plus([DecayCut(:pt, :above, 12.6645), DecayCut(:pt, :below, 12.6655)]).find(b_event())
    == found
  expect b_plus([DecayCut(:pt, :above, 12.7)]).find(b_event()).is_empty()
}

test "four muons are one candidate, with the positions of the first way that passes" {
  narrow = two_dimuons(80.0, 100.0).find(four_muons())
  wide = two_dimuons(12.0, 120.0).find(four_muons())
  expect positions(narrow) == [[0, 3, 1, 2]] and positions(wide) == [[0, 1, 2, 3]]
  expect narrow[0].mass.to_fixed(6) == "122.562315" and wide[0].mass == narrow[0].mass
}

test "particles are another candidate if their rest masses are swapped" {
  found = kaon_and_two_pions().find(four_pions())
  expect positions(found) == [
    [0, 1, 2],
    [0, 1, 3],
    [1, 0, 2],
    [1, 0, 3],
    [1, 2, 3],
    [2, 0, 1],
    [2, 1, 3],
    [3, 0, 1],
    [3, 1, 2],
  ]
  expect found[0].mass.to_fixed(6) == "2.155037" and found[8].mass.to_fixed(6) == "2.288383"
}

test "an inner decay has its own charges and cuts" {
  found = resonance_and_pion().find(four_pions())
  expect positions(found) == [[1, 3, 0], [1, 3, 2]]
  expect found.map(each => each.mass.to_fixed(6)) == ["2.052202", "2.174296"]
}

test "narrow parts keep a busy event practical" {
  expect d0().find(busy_event()).size == 153 and two_d0s().find(busy_event()).size == 11_392
}

test "six particles have no candidates in an event of five" {
  pairs = Part.pairs(Pairs { first: as_pion(), second: as_pion() })
  decay = Decay { parts: [pairs, pairs, pairs] }
  expect decay.find(busy_event()[..each(0..=5)]).is_empty()
  expect positions(decay.find(busy_event()[..6])) == [[0, 1, 2, 3, 4, 5]]
}

test "a decay of two plain groups lists just what their pairs do" {
  hard = Group { ..as_pion(), cuts: [Cut(:pt, :above, 1.0)] }
  groups = [as_pion(), as_kaon(), hard, Group { rest_mass: 0.0 }, Group { rest_mass: -0.0 }]
  (first, second) = (each(groups), each(groups))
  for event in simulate_events(5, 3) {
    expect Decay { parts: [:group(first), :group(second)] }.find(event)
        .map(each => (each.positions[0], each.positions[1], each.mass))
      == Pairs { first, second }.find(event).map(pair => (pair.first, pair.second, pair.mass))
  }
}

// These groups aren't twins, so the particles are tried in every order.
test "a candidate on a threshold passes only the comparisons that include it" {
  parts = List.filled_by(5, k => Part.group(Group {
    rest_mass: pion_mass,
    cuts: [Cut(:pt, :above, -F64(k))],
  }))

  comparison = each(Comparison.all)
  for event in simulate_events(20, 4).map(each => copy each.first_items(5)) {
    [found] = Decay { parts }.find(event) else panic("there are five particles")
    on_edge = Decay { parts, cuts: [DecayCut(:mass, comparison, found.mass)] }.find(event)
    expect if comparison is :at_least | :at_most { on_edge == [found] } else { on_edge.is_empty() }
  }
}

test "a total charge counts each particle's whole charge" {
  var event = four_muons()
  event[1].charge = 2
  decay = Decay { parts: [:group(muons()), :group(muons())], charges: [3, -2] }
  expect positions(decay.find(event)) == [[0, 2], [1, 3]]
}

test "a decay of one part lists its candidates, though a plan refuses it" {
  decay = Decay { parts: [:group(muons())] }
  found = decay.find([muon(-1, 44.0, 0.31, 1.2), muon(1, 39.7, -0.52, -1.8)])
  expect positions(found) == [[0], [1]] and found.all(each => each.mass.to_fixed(6) == "0.105658")
  expect requesting(decay, Tolerance {}) fails BadPlan { problem: :too_few_parts, .. }
}

test "a decay of seven particles lists its candidates, though a plan refuses it" {
  decay = Decay { parts: List.filled(7, :group(Group { kinds: [22], rest_mass: 0.0 })) }
  found = decay.find(List.filled_by(7, k => photon(10.0, 0.0, tau * F64(k) / 7.0 - 3.0)))
  expect positions(found) == [[0, 1, 2, 3, 4, 5, 6]] and found[0].mass.to_fixed(6) == "70.000000"
  expect requesting(decay, Tolerance {}) fails BadPlan { problem: :too_many_particles, .. }
}
