// Values that have no code, under plans that give back 32-bit floats.

import math { pi, tau }
import momenta {
  BadParticle, CoarseBits, Condition, Cut, Group, MassRequest, Pairs, Particle, Plan, Selection,
  Tolerance, pack,
}
import random { Rng }
import ../demo/analysis { analysis_plan }
import ../demo/collisions { pion_mass, simulate_events }
import ./checks { decoded_or_refused, expect_answers_kept, round_trip }
import ./decay_cases { b_plus_plan }
import ./generators { pick, random_condition, random_count, random_event, random_pairs }
import ./helpers { are_f32s, cutting, muon, narrowed, photon, with_f32s }

test "a phi that's just past an edge is its nearest F32 with as_f32, and exact without it" {
  (phi, nearest) =
    each((3.14165, 3.1416499614715576), (-3.1416, -3.1415998935699463), (6.2832, 6.283199787139893))
  event = [muon(-1, 44.0, 0.31, phi)]
  expect round_trip(Plan(as_f32: true), event)[0].phi == nearest
  expect round_trip(Plan(), event)[0].phi == phi
}

test "a value that's outside the codes' range comes back as its nearest F32" {
  proton = Particle { kind: 2212, charge: 1, pt: 0.0, eta: 999.9, phi: 0.0 }
  expect round_trip(Plan(as_f32: true), [proton])[0].eta == 999.9000244140625
  expect round_trip(Plan(as_f32: true), [photon(5_000_000_000.1, 1.0, 0.0)])[0].pt == 5e9
}

test "a value without a code is refused if its nearest F32 is too far, or changes a selection" {
  (plan, particle) = each(
    (Plan(as_f32: true), photon(0.0, 1e11, 0.0)),
    (Plan(as_f32: true), photon(1e300, 1.0, 0.0)),
    (with_f32s(cutting([Cut(:phi, :at_least, 3.14165)])), muon(-1, 44.0, 0.31, 3.14165)),
  )
  expect pack(plan, [particle]) fails BadParticle { position: 0, problem: :too_wide }
}

// Generated values reach what physics never would, such as momenta that an F32 barely holds.
test "with nothing requested, a particle is refused just if a nearest F32 is too far away" (
  drawn: Particle,
  coarse_bits: CoarseBits,
) {
  particle = Particle { ..drawn, pt: drawn.pt.abs() }
  if not particle.is_valid() { return }
  (nearest, limit) = (narrowed(particle), 0.5.powi(coarse_bits + 1))
  is_near = (nearest.pt - particle.pt).abs() <= limit * particle.pt
    and (nearest.eta - particle.eta).abs() <= limit
    and (nearest.phi - particle.phi).abs() <= limit
  plan = Plan(coarse_bits: coarse_bits, as_f32: true)
  expect (decoded_or_refused(plan, [particle]) is not none) == is_near
}

fn without_code(edit rng: Rng, particle: Particle) -> Particle {
  match rng.below(5) {
    0 => Particle { ..particle, pt: pick(edit rng, [1e-11, 1e10]) * (1.0 + rng.float()) }
    1 => Particle { ..particle, eta: pick(edit rng, [32.0, -40.0]) + rng.float() }
    2 => Particle { ..particle, phi: 30.0 + rng.float() }
    else => Particle {
      ..particle,
      phi: pick(edit rng, [pi, -pi, tau]) * (1.0 + 1.5e-5 * rng.float()),
    }
  }
}

// Each function panics if it's called where its selection wouldn't call it.
test "a nearest F32 keeps a random plan, or else the event is refused" {
  set_time_limit(120s)
  var rng = random.new(each(0..4)), accepted = 0, refused = 0
  for _ in 0..2000 {
    event = random_event(edit rng).first_items(4).map(each => {
      if rng.chance(0.6) { without_code(edit rng, narrowed(each)) } else { narrowed(each) }
    })

    tolerance = Tolerance { relative: 0.1.powi(rng.below(10)) }
    request = MassRequest { name: "pair", pairs: random_pairs(edit rng, event), tolerance }
    var steps = List<Condition>()
    (strict, lenient) = random_condition(edit rng, event, 2, [], edit steps, random_count)
    plan = Plan(
      [request],
      [Selection { name: "selection", condition: strict }],
      rng.below(16),
      as_f32: true,
    )
    decoded = decoded_or_refused(plan, event) else {
      refused += 1
      continue
    }

    accepted += Int(not are_f32s(event))
    _ = expect_answers_kept(steps + [lenient], event, decoded)
  }

  expect accepted > 500 and refused > 100
}

test "ordinary events are accepted with a phi just past an edge, whatever depends on it" {
  var rng = random.new(each(0..2))
  everything = Group { rest_mass: pion_mass }
  all = MassRequest {
    name: "all",
    pairs: Pairs { first: everything, second: everything },
    tolerance: Tolerance { relative: 1e-4 },
  }

  plan = with_f32s(each(analysis_plan(), Plan([all]), b_plus_plan()))
  for event in simulate_events(500, 16) {
    // The whole event is turned, so that its hardest particle is just past pi.
    hardest = event.max_by(each => each.pt) else panic("it isn't empty")
    turn = pi + 0.0001 * rng.float() - hardest.phi
    turned = event.map(each => Particle { ..each, phi: (each.phi + turn).floor_mod(tau) })
    expect are_f32s(round_trip(plan, turned))
  }
}
