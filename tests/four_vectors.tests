// Cuts that are judged by an analysis which keeps px, py and pz.

import math { pi }
import momenta {
  Comparison, Condition, Cut, Group, MassRequest, PairCut, Pairs, Particle, Plan, Quantity,
  Selection, Tolerance,
}
import random { Rng }
import ./checks { decoded_or_refused, round_trip }
import ./generators {
  pick, random_condition, random_count, random_decay, random_event, random_size,
}
import ./helpers {
  accepts, cutting, has_total_pt_above, muon, muons, narrowed, one_muon, photon, pion, refinements,
  selecting, with_f32s,
}
import ./plain

// Returns the event as the analysis works it out again from its four-vectors.
fn analyzed(event: [Particle]) -> List<Particle> {
  event.map(each => {
    (px, py, pz) = (each.pt * each.phi.cos(), each.pt * each.phi.sin(), each.pt * each.eta.sinh())
    pt = (px * px + py * py).sqrt()
    Particle { ..each, pt, eta: (pz / pt).asinh(), phi: py.atan2(px) }
  })
}

// A function is given the stored values, as it is when the event is packed.
fn analysis_accepts(condition: Condition, event: [Particle]) -> Bool {
  match condition {
    :custom(function) => function(event)
    :all_of(parts) => parts.all(part => analysis_accepts(part, event))
    :any_of(parts) => parts.any(part => analysis_accepts(part, event))
    :none_of(parts) => not parts.any(part => analysis_accepts(part, event))
    else => plain.accepts(condition, analyzed(event), 1.0)
  }
}

fn close_photons() -> Condition {
  photons = Group { kinds: [22], rest_mass: 0.0 }
  :pairs(1, Pairs { first: photons, second: photons, cuts: [PairCut(:delta_phi, :below, 0.5)] })
}

test "a value isn't rounded onto its threshold" {
  (cut, coarse_bits, particle) = each(
    (Cut(:pt, :above, 45.0), 4, muon(-1, 44.2, 0.31, 0.5)),
    (Cut(:eta, :above, 1.5), 0, muon(-1, 20.0, 1.2, 0.5)),
  )
  decoded = round_trip(selecting(one_muon([cut]), coarse_bits, each(false, true)), [particle])
  expect not analysis_accepts(one_muon([cut]), [particle])
  expect not analysis_accepts(one_muon([cut]), decoded)
}

// Math libraries differ in an eta's last bit, so only unchanged inputs keep every analysis's
// answer.
test "a close call keeps the analysis's answer" {
  cases: List<(Condition, List<Particle>, Bool)> = [
    (one_muon([Cut(:pt, :at_least, 25.0)]), [muon(-1, 25.0, 0.31, 1.2)], false),
    (one_muon([Cut(:abs_eta, :at_most, 1.5)]), [muon(-1, 20.0, 1.5, 1.2)], true),
    (close_photons(), [photon(10.0, 0.1, 0.25), photon(10.0, 0.2, 0.75)], false),
  ]
  (condition, event, needs_eta) = each(cases)
  decoded = round_trip(selecting(condition), event)
  expect analysis_accepts(condition, decoded) == analysis_accepts(condition, event)
  for i, was in event {
    expect (decoded[i].pt, decoded[i].phi) == (was.pt, was.phi)
    expect (decoded[i].eta == was.eta) == needs_eta
  }
}

test "a close call that F32s can't hold is accepted, and keeps its stored values' answer" {
  plan = with_f32s(cutting([Cut(:pt, :at_least, 25.0)]))
  expect round_trip(plan, [muon(-1, 25.0, 0.31, 1.2)])[0].pt >= 25.0
}

// Some values are round numbers, as thresholds and the codes' middles are. Some pts are 0, or have
// a square that underflows or overflows.
fn drawn_event(edit rng: Rng) -> List<Particle> {
  var event = copy random_event(edit rng).first_items(4)
  for edit particle in event {
    if rng.chance(0.3) { particle.pt = F64(1 + rng.below(64)) }
    if rng.chance(0.1) {
      particle.pt = pick(edit rng, [0.0, 0.0, 0.0, 2e-162, 1.3407807929942597e154])
    }

    if rng.chance(0.3) { particle.eta = F64(rng.below(33) - 16) / 8.0 }
    if rng.chance(0.2) or particle.phi.abs() > pi {
      particle.phi = pi * F64(rng.below(17) - 8) / 8.0
    }
  }

  event
}

// The thresholds are on or beside the event's own values, or those of a coarse copy of it.
fn drawn_count(edit rng: Rng, event: [Particle], coarse: [Particle]) -> Condition {
  near = pick(edit rng, [copy event, copy coarse])
  if rng.chance(0.8) { return random_count(edit rng, near) }
  :candidates(1, random_decay(edit rng, near, random_size(edit rng, near)))
}

test "by four-vectors, every kind of selection and each function that it reaches keep their answers" {
  set_time_limit(120s)
  var rng = random.new(each(0..4)), close_calls = 0
  for _ in 0..5000 {
    (as_f32, coarse_bits) = (rng.chance(0.3), pick(edit rng, [0, 2, 4, 4, 15]))
    var event = drawn_event(edit rng)
    if as_f32 { event = event.map(narrowed) }
    if not event.all(each => each.is_valid() and each.phi.abs() <= pi) { continue }
    coarse = round_trip(Plan(coarse_bits: coarse_bits, as_f32: as_f32), event)
    var steps = List<Condition>()
    (strict, lenient) = random_condition(
      edit rng,
      event,
      rng.below(3),
      [],
      edit steps,
      (source, _) => drawn_count(edit source, event, coarse),
    )
    if not is_plan(strict) { continue }
    decoded = round_trip(selecting(strict, coarse_bits, as_f32), event)
    for condition in steps + [lenient] {
      answer = analysis_accepts(condition, event)
      expect analysis_accepts(condition, decoded) == answer
      close_calls += Int(answer != accepts(condition, event))
    }
  }

  expect close_calls > 20
}

// A mass that overflows makes a threshold that isn't a number.
fn is_plan(condition: Condition) -> Bool {
  _ = selecting(condition) catch _ { return false }
  true
}

test "F64s that are near a threshold, but outside its margin, keep the analysis's answer as F32s" {
  var rng = random.new(each(0..4))
  for _ in 0..5000 {
    coarse_bits = rng.below(6)
    var particle = muon(1, 1.0 + 99.0 * rng.float(), 2.0 * rng.normal(), 6.0 * rng.float() - 3.0)
    middle = round_trip(Plan(coarse_bits: coarse_bits, as_f32: true), [particle])[0]
    quantity = pick(edit rng, [Quantity.pt, :eta, :abs_eta, :phi])
    factor = 1.0 + pick(edit rng, [1.0, -1.0]) * 0.5.powi(8 + rng.below(40))
    match quantity {
      :pt => particle.pt = factor * middle.pt
      :phi => particle.phi = factor * middle.phi
      else => particle.eta = factor * middle.eta
    }

    condition = one_muon([
      Cut(quantity, pick(edit rng, Comparison.all), plain.particle_value(quantity, middle)),
    ])

    // The packer tries only its codes' F32s, and this near to a phi's middle none may be on the
    // right side. The event is then refused, or inside the margin keeps just its stored values'
    // answer.
    may_lack_code = quantity == :phi and F32(particle.phi) == F32(middle.phi)
    is_inside = (particle.phi - middle.phi).abs() < 1e-13 * (1.0 + middle.phi.abs())
    decoded = decoded_or_refused(selecting(condition, coarse_bits, true), [particle]) else {
      expect may_lack_code
      expect not is_inside or accepts(condition, [middle]) != accepts(condition, [particle])
      continue
    }

    if may_lack_code and is_inside { continue }
    expect analysis_accepts(condition, decoded) == analysis_accepts(condition, [particle])
  }
}

fn total_pt_function() -> Condition { :custom(has_total_pt_above(_, 55.2)) }

// Without `as_f32`, each of these would have values stored exactly that aren't F32s.
test "no event is refused for a close call that only four-vectors see" {
  event = [muon(-1, 25.0, 0.31, each(1.2, 1.25)), muon(1, 30.1, -0.7, 0.75), muon(1, 0.0, 0.3, 0.3)]
  (hard, soft) = (muons([Cut(:pt, :above, 25.0)]), muons([Cut(:pt, :at_most, 25.0)]))
  any_two = Pairs { first: muons(), second: muons() }
  condition = each(
    Condition.all_of([:particles(2, hard), total_pt_function()]),
    Condition.any_of([:particles(2, soft), total_pt_function()]),
    Condition.any_of([
      :pairs(1, Pairs { ..any_two, first: hard, second: hard }),
      total_pt_function(),
    ]),
    Condition.all_of([
      :candidates(1, momenta.Decay { parts: [:group(hard), :group(hard)] }),
      total_pt_function(),
    ]),
    Condition.pairs(1, Pairs { ..any_two, cuts: [PairCut(:delta_phi, :below, 0.5)] }),
    one_muon([Cut(:phi, :above, 1.0)]),
  )
  exact = MassRequest {
    name: "exact",
    pairs: Pairs { first: hard, second: hard },
    tolerance: Tolerance {},
  }

  plan = Plan([exact], [Selection { name: "selection", condition }], as_f32: true)
  expect accepts(condition, round_trip(plan, event)) == accepts(condition, event)
}

test "a close call that F32s can hold keeps the analysis's answer, whatever the other values are" {
  phi = F64(each(0..100)) / 32.0
  event = [muon(-1, 25.0, 0.31, phi), muon(1, 20.0, 0.3, 0.3)]
  held = one_muon([Cut(:pt, each(Comparison.above, :at_least), 25.0)])
  unheld = Condition.all_of([:particles(1, muons([Cut(:pt, :below, 20.0)])), total_pt_function()])
  selections = [held, each(held, unheld)].map(condition => Selection { name: "part", condition })
  decoded = round_trip(Plan(selections: selections, as_f32: true), event)
  expect analysis_accepts(held, decoded) == analysis_accepts(held, event)
}

test "a particle along the beam costs nothing more if a cut keeps it out of the group" {
  event = [muon(-1, 0.0, 999.9, 0.3), muon(1, 30.1, -0.7, 0.75)]
  group = muons([each(Cut(:pt, :above, 0.0), Cut(:abs_eta, :below, 2.4))])
  request = MassRequest {
    name: "dimuon",
    pairs: Pairs { first: group, second: group },
    tolerance: Tolerance {},
  }

  expect momenta.pack(Plan([request]), event) == momenta.pack(Plan(), event)
}

test "a close call before a function keeps the event exactly, unless the stored values reach it" {
  event = [muon(-1, 25.0, 0.31, 1.2), muon(1, 30.1, -0.7, 0.75), pion(1, 0.83, 1.9, 0.4)]
  comparison = each(Comparison.above, :at_least)
  two_hard = Condition.particles(2, muons([Cut(:pt, comparison, 25.0)]))
  decoded = round_trip(selecting(:all_of([two_hard, :custom(has_total_pt_above(_, 50.0))])), event)
  if comparison == :above {
    expect decoded == event
  } else {
    coarse = round_trip(Plan(), event)
    expect decoded == [Particle { ..event[0], eta: coarse[0].eta }, coarse[1], coarse[2]]
    expect decoded[2].pt == 0.828125
  }
}

test "a particle along the beam is a close call for a cut on phi, or one on eta that it passes" {
  event = [muon(-1, 0.0, 0.31, 1.2)]
  coarse_phi = round_trip(Plan(), event)[0].phi
  (cut, eta, phi) = each(
    (Cut(:phi, :above, 2.0), 0.28125, 1.2),
    (Cut(:eta, :below, 2.0), 0.31, 1.2),
    (Cut(:eta, :above, 2.0), 0.28125, coarse_phi),
  )
  plan = cutting([cut])
  expect coarse_phi != 1.2 and round_trip(plan, event) == [muon(-1, 0.0, eta, phi)]
  expect refinements(plan, event).all(each => each.reason == :out_of_range) == (phi == coarse_phi)
}
