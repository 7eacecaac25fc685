import momenta {
  Comparison, Cut, Group, PairCut, PairQuantity, Pairs, Particle, Plan, Quantity, pack,
}
import ../demo/collisions { muon_mass }
import ./checks { round_trip }
import ./helpers { cutting, muon, muons, selecting }
import ./plain { pair_value, particle_value }

fn decoded_under(cuts: [Cut], particle: Particle) -> Particle {
  round_trip(cutting(cuts), [particle])[0]
}

test "a value stays on its side of a threshold, however near it is" {
  particle = muon(1, 23.7, -1.234, 2.1)
  quantity = each(Quantity.all)
  comparison = each(Comparison.all)
  for offset in List.filled_by(56, n => 0.5.powi(n)).flat_map(x => [x, -x]) {
    cuts = [Cut(quantity, comparison, particle_value(quantity, particle) * (1.0 + offset))]
    expect muons(cuts).has(decoded_under(cuts, particle)) == muons(cuts).has(particle)
  }
}

test "only the field that's near a threshold gets more bits" {
  particle = muon(1, 20.29, 1.0, 1.0)
  coarse = decoded_under([], particle)
  expect coarse.pt == 20.5
  expect decoded_under([Cut(:pt, :above, 20.3)], particle) == Particle { ..coarse, pt: 20.25 }
  expect decoded_under([Cut(:pt, :above, 20.1)], particle) == coarse
}

test "a value that no code keeps on its side is stored exactly" {
  expect decoded_under([Cut(:pt, :above, 20.0)], muon(1, 20.0, 1.0, 1.0)).pt == 20.0

  // Only one float passes both cuts.
  eta = 2.4.nextafter(0.0)
  cuts = [Cut(:eta, :below, 2.4), Cut(:eta, :at_least, eta)]
  expect decoded_under(cuts, muon(1, 20.0, eta, 1.0)).eta == eta
}

test "a momentum that another formula could put on the other side is stored exactly" {
  particle = muon(1, 23.7, -1.234, 2.1)
  threshold = particle_value(:momentum, particle) * each(1.0 - 1e-15, 1.0 + 1e-15)
  decoded = decoded_under([Cut(:momentum, :above, threshold)], particle)
  expect decoded == particle
}

test "no bits go to a particle that plainly misses another cut, or is of another kind" {
  plan = cutting([Cut(:pt, :above, 20.0), Cut(:abs_eta, :below, 2.4)])
  event = [muon(1, 20.0, 3.0, 1.0), Particle { kind: 22, charge: 0, pt: 20.0, eta: 0.0, phi: 0.0 }]
  expect pack(plan, event) == pack(Plan(), event)
}

test "a cut protects a particle of an uncommon kind" {
  group = Group { kinds: [15], rest_mass: 1.777, cuts: [Cut(:pt, :above, 20.0)] }
  event = [Particle { kind: 15, charge: -1, pt: 20.0, eta: 0.0, phi: 0.0 }]
  expect round_trip(selecting(:particles(1, group)), event)[0].pt == 20.0
}

// The coarse pt is 20.5, which the first cut accepts. The second moves it to 20.25, which it
// doesn't.
test "bits that one cut adds don't break another" {
  first = muons([Cut(:pt, :above, 20.4)])
  second = muons([Cut(:pt, :below, 20.48)])
  plan = selecting(:all_of([:particles(1, first), :particles(1, second)]))
  expect 20.4 < round_trip(plan, [muon(1, 20.45, 0.0, 0.0)])[0].pt < 20.48
}

fn pair_under(cut: PairCut, event: [Particle]) -> List<Particle> {
  round_trip(selecting(:pairs(1, Pairs { first: muons(), second: muons(), cuts: [cut] })), event)
}

fn dimuon_value(quantity: PairQuantity, event: [Particle]) -> F64 {
  pair_value(quantity, event[0], muon_mass, event[1], muon_mass)
}

test "a pair stays on its side of a threshold by another formula, however near it is" {
  // The second pair is narrow, and the third straddles phi = pi.
  event = [
    muon(1, 23.7, -1.234, 3.1),
    each(muon(-1, 41.3, 0.3, -0.7), muon(-1, 900.1, -1.235, 3.101), muon(-1, 5.0, 2.0, -3.1)),
  ]
  quantity = each(PairQuantity.all)
  value = dimuon_value(quantity, event)
  for offset in List.filled_by(56, n => 0.5.powi(n)).flat_map(x => [x, -x]) {
    threshold = value * (1.0 + offset)
    decoded = pair_under(PairCut(quantity, :above, threshold), event)
    expect (dimuon_value(quantity, decoded) > threshold) == (value > threshold)
  }
}

test "a pair that's a close call has just what four-vectors need for it stored exactly" {
  event = [muon(1, 23.7, -1.234, 2.1), muon(-1, 41.3, 0.3, -0.7)]
  (quantity, expected) = each(
    (PairQuantity.mass, [true, true, true]),
    (PairQuantity.pt, [true, false, true]),
    (PairQuantity.delta_r, [true, true, true]),
    (PairQuantity.delta_phi, [true, false, true]),
  )
  for i, decoded in pair_under(PairCut(quantity, :below, dimuon_value(quantity, event)), event) {
    expect [decoded.pt == event[i].pt, decoded.eta == event[i].eta, decoded.phi == event[i].phi]
      == expected
  }
}

test "cuts protect every particle of a long event" {
  event = List.filled_by(200, i => muon(1, 20.0 + 0.005 * F64(i % 100), 2.3 + 0.001 * F64(i), 0.0))
  group = muons([Cut(:pt, :above, 20.25), Cut(:abs_eta, :below, 2.47)])
  decoded = round_trip(selecting(:particles(1, group)), event)
  expect decoded.map(each => group.has(each)) == event.map(each => group.has(each))
}
