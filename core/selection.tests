import math { pi }

const event = [
  Particle { kind: 13, charge: -1, pt: 45.0, eta: 0.0, phi: 0.0 },
  Particle { kind: 22, charge: 0, pt: 30.0, eta: -2.0, phi: 1.0 },
  Particle { kind: -13, charge: 1, pt: 45.0, eta: 0.0, phi: pi },
  Particle { kind: 13, charge: -1, pt: 20.0, eta: 1.0, phi: 2.0 },
]

fn muons(cuts: [Cut] = []) -> Group { Group { kinds: [13, -13], rest_mass: 0.0, cuts } }

fn members(group: Group) -> List<Bool> { event.map(particle => group.has(particle)) }

fn positions(pairs: Pairs) -> List<(Int, Int)> {
  pairs.find(event).map(pair => (pair.first, pair.second))
}

test "a value on the threshold passes only the comparisons that include it" {
  expect members(muons([Cut(:pt, :above, 20.0)])) == [true, false, true, false]
  expect members(muons([Cut(:pt, :at_least, 20.0)])) == [true, false, true, true]
  expect members(muons([Cut(:pt, :below, 45.0)])) == [false, false, false, true]
  expect members(muons([Cut(:pt, :at_most, 45.0)])) == [true, false, true, true]
}

test "a group chooses by charge, and by all of its cuts" {
  expect members(Group { charge: :neutral, rest_mass: 0.0 }) == [false, true, false, false]
  expect members(Group { charge: :charged, rest_mass: 0.0 }) == [true, false, true, true]
  expect members(Group { charge: :positive, rest_mass: 0.0 }) == [false, false, true, false]
  expect members(Group { charge: :negative, rest_mass: 0.0 }) == [true, false, false, true]

  cuts = [Cut(:abs_eta, :above, 0.5), Cut(:momentum, :above, 100.0)]
  expect members(Group { rest_mass: 0.0, cuts }) == [false, true, false, false]
}

test "pairs are chosen by their signs and cuts" {
  all = Pairs { first: muons(), second: muons() }
  expect positions(all) == [(0, 2), (0, 3), (2, 3)]
  expect positions(Pairs { ..all, signs: :opposite }) == [(0, 2), (2, 3)]
  expect positions(Pairs { ..all, signs: :same }) == [(0, 3)]

  heavy = Pairs { ..all, cuts: [PairCut(:mass, :above, 80.0)] }
  expect positions(heavy) == [(0, 2)] and heavy.find(event)[0].mass.is_near(90.0, 1e-12)
}

test "two particles are a pair twice only if swapping them changes their rest masses" {
  hard = muons([Cut(:pt, :above, 40.0)])
  expect positions(Pairs { first: hard, second: muons() }) == [(0, 2), (0, 3), (2, 3)]
  expect positions(Pairs { first: muons(), second: hard }) == [(0, 2), (3, 0), (3, 2)]
  expect positions(Pairs { first: hard, second: Group { ..hard, rest_mass: 0.5 } })
    == [(0, 2), (2, 0)]
}

test "conditions count and combine" {
  yes = Condition.particles(3, muons())
  no = Condition.pairs(4, Pairs { first: muons(), second: muons() })
  expect yes.holds(event) and not no.holds(event) and not yes.holds([])
  expect Condition.all_of([yes, yes]).holds(event) and not Condition.all_of([yes, no]).holds(event)
  expect Condition.any_of([no, yes]).holds(event) and not Condition.any_of([no]).holds(event)
  expect Condition.none_of([no]).holds(event) and not Condition.none_of([no, yes]).holds(event)
}

test "a neutral particle is in neither opposite nor same pairs" {
  photon = Particle { kind: 22, charge: 0, pt: 20.0, eta: 0.1, phi: 0.2 }
  other = Particle { kind: 211, charge: each(1, -1, 0), pt: 20.0, eta: 0.3, phi: 2.4 }
  particles = each([photon, other], [other, photon])
  all = Pairs { first: Group { rest_mass: 0.0 }, second: Group { rest_mass: 0.0 } }
  expect all.find(particles).size == 1
  expect Pairs { ..all, signs: :opposite }.find(particles).is_empty()
  expect Pairs { ..all, signs: :same }.find(particles).is_empty()
}
