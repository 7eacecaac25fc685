// A close call decides whether a selection gets as far as a function.

import math { pi }
import momenta { Condition, Cut, Group, PairCut, Pairs, Particle, Plan, Selection }
import ./checks { round_trip }
import ./helpers { has_total_pt_above, selecting }

const event = [
  Particle { kind: 22, charge: 0, pt: 45.0, eta: 0.5, phi: 0.0 },
  Particle { kind: 22, charge: 0, pt: 45.0, eta: 0.5, phi: pi },
  Particle { kind: 211, charge: 1, pt: 10.1, eta: 0.3, phi: 1.0 },
]

fn heavy_diphotons() -> Pairs {
  photons = Group { kinds: [22], rest_mass: 0.0 }
  Pairs { first: photons, second: photons, cuts: [PairCut(:mass, :at_least, 90.0)] }
}

// The coarse pts add up to 100.25.
fn is_busy(particles: [Particle]) -> Bool { has_total_pt_above(particles, 100.2) }

fn textbook_mass(a: Particle, b: Particle) -> F64 {
  (2.0 * a.pt * b.pt * ((a.eta - b.eta).cosh() - (a.phi - b.phi).cos())).sqrt()
}

test "a function keeps its answer where only another formula gets as far as it" {
  expect heavy_diphotons().find(event).is_empty()
  expect textbook_mass(event[0], event[1]) == 90.0 and not is_busy(event)

  decoded = round_trip(selecting(:all_of([:pairs(1, heavy_diphotons()), :custom(is_busy)])), event)
  expect textbook_mass(decoded[0], decoded[1]) == 90.0 and not is_busy(decoded)
}

fn is_busy_with_pair(particles: [Particle]) -> Bool {
  if heavy_diphotons().find(particles).is_empty() { panic("the selection doesn't get this far") }
  is_busy(particles)
}

test "a function isn't called where only another formula gets as far as it" {
  condition = Condition.all_of([:pairs(1, heavy_diphotons()), :custom(is_busy_with_pair)])
  expect not is_busy(round_trip(selecting(condition), event))
}

// This holds by the textbook formula, and not by the package's.
fn close_call() -> Condition { :pairs(1, heavy_diphotons()) }

fn photons_with(cut: Cut) -> Group { Group { kinds: [22], rest_mass: 0.0, cuts: [cut] } }

test "an event is stored exactly if a close call decides whether a function is reached" {
  on_momentum = photons_with(Cut(:momentum, :at_least, 45.0 * 0.5.cosh()))
  doubt = each(
    close_call(),
    Condition.none_of([close_call()]),
    Condition.particles(2, on_momentum),
    Condition.pairs(1, Pairs { first: on_momentum, second: on_momentum }),
  )
  parts = [doubt, :all_of([:custom(is_busy)])]
  condition = each(Condition.all_of(parts), Condition.any_of(parts), Condition.none_of(parts))
  expect round_trip(selecting(condition), event) == event[..]
}

test "a close call that doesn't decide whether a function is reached leaves others coarse" {
  (yes, no, function) = (Condition.all_of([]), Condition.any_of([]), Condition.custom(is_busy))
  conditions: List<Condition> = each(
    [close_call(), function],
    [:all_of([function, close_call()])],
    [:any_of([function, close_call()])],
    [:all_of([close_call(), no, function])],
    [:all_of([:any_of([close_call(), yes]), function])],
    [:all_of([:pairs(2, heavy_diphotons()), function])],
    [:all_of([function, close_call(), function])],
    [:all_of([:particles(2, photons_with(Cut(:pt, :at_least, 45.0))), function])],
  )
  plan = Plan(selections: conditions.map(condition => Selection { name: "part", condition }))
  expect round_trip(plan, event)[2].phi == round_trip(Plan(), event)[2].phi
}
