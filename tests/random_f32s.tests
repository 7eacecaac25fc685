// Plans with `as_f32`, on random events and on ordinary ones.

import math { pi }
import momenta {
  Condition, Cut, DecayRequest, MassRequest, Pairs, Particle, Plan, Selection, Tolerance,
}
import random { Rng }
import ../demo/analysis { analysis_plan }
import ../demo/collisions { simulate_events }
import ./checks {
  decoded_or_refused, expect_answers_kept, expect_candidates_kept, expect_pairs_kept, round_trip,
}
import ./decay_cases { b_plus_plan }
import ./generators {
  random_condition, random_count, random_decay, random_event, random_pairs, random_size,
}
import ./helpers { are_f32s, has_total_pt_above, muon, muons, narrowed, total_pt, with_f32s }

// Each function panics if it's called where its selection wouldn't call it.
test "a random plan is kept in F32s, or else a particle that isn't F32s is refused" {
  set_time_limit(120s)
  var rng = random.new(each(0..4)), wide_accepted = 0, refused = 0, masses_checked = 0
  for _ in 0..2000 {
    drawn = random_event(edit rng).first_items(5)
    event = if rng.chance(0.3) { drawn.map(narrowed) } else { copy drawn }
    tolerance = Tolerance { relative: 0.1.powi(rng.below(12)) }
    pairs = random_pairs(edit rng, event)
    decay = random_decay(edit rng, event, random_size(edit rng, event))
    var steps = List<Condition>()
    (strict, lenient) = random_condition(edit rng, event, 2, [], edit steps, random_count)
    plan = Plan(
      [MassRequest { name: "pair", pairs, tolerance }],
      [Selection { name: "selection", condition: strict }],
      rng.below(16),
      [DecayRequest { name: "decay", decay, tolerance }],
      as_f32: true,
    )

    decoded = decoded_or_refused(plan, event) else {
      refused += 1
      continue
    }

    wide_accepted += Int(not are_f32s(event))
    _ = expect_answers_kept(steps + [lenient], event, decoded)
    masses_checked += expect_pairs_kept(pairs, tolerance, event, decoded)
    masses_checked += expect_candidates_kept(decay, tolerance, event, decoded).size
  }

  expect wide_accepted > 200 and refused > 200 and masses_checked > 1000
}

// The cut is never looked at, as the pt is in another coarse cell.
test "a tight mass doesn't round a pt onto a threshold, or a phi past pi" {
  var rng = random.new(each(0..4)), accepted = 0
  pairs = Pairs { first: muons(), second: muons() }
  hard = Selection { name: "hard", condition: :particles(1, muons([Cut(:pt, :at_least, 20.0)])) }
  for _ in 0..1000 {
    event = [
      muon(1, 20.0 - 0.5.powi(15 + rng.below(30)), rng.normal(), pi - 0.5.powi(18 + rng.below(40))),
      muon(-1, 7.0, 0.5, 2.0),
    ]
    request = MassRequest {
      name: "pair",
      pairs,
      tolerance: Tolerance { relative: 0.5.powi(18 + rng.below(10)) },
    }

    decoded =
      decoded_or_refused(Plan([request], [hard], rng.below(16), as_f32: true), event) else continue
    expect decoded[0].pt < 20.0 and decoded[0].phi <= pi
    accepted += 1
  }

  expect accepted > 300
}

fn widened(edit rng: Rng, particle: Particle) -> Particle {
  Particle {
    ..particle,
    pt: particle.pt * (1.0 + 1e-5 * rng.float()),
    eta: particle.eta + 1e-5 * rng.float(),
    phi: particle.phi * (1.0 - 1e-5 * rng.float()),
  }
}

test "ordinary events are accepted, F32s or not, and take under a byte more" {
  plan = each(Plan(), analysis_plan(), b_plus_plan())
  var rng = random.new(1), events = simulate_events(2000, 14)
  if each(false, true) {
    events = events.map(event => event.map(each => widened(edit rng, each)))
  }

  narrow = with_f32s(plan)
  (before, after) = (momenta.pack_all(plan, events), momenta.pack_all(narrow, events))
  expect after.bytes.size <= before.bytes.size + events.size / 2
  for i, event in events {
    bytes = after.packed(i) else panic("the batch has every event")
    decoded = momenta.unpack(bytes)
    expect are_f32s(decoded) and narrow.is_faithful(event, decoded)
  }
}

test "a function whose threshold is near doesn't get an event refused" {
  var rng = random.new(2)
  offset = each(1e-2, -1e-2, 1e-4, -1e-4, 1e-6, -1e-6)
  for simulated in simulate_events(200, 15) {
    event = simulated.map(each => widened(edit rng, each))
    threshold = total_pt(event) * (1.0 + offset)
    busy = Selection { name: "busy", condition: :custom(has_total_pt_above(_, threshold)) }
    expect are_f32s(round_trip(Plan(selections: [busy], as_f32: true), event))
  }
}

// Generated values reach what physics never would, such as subnormal F32s.
test "any event is kept in F32s or refused, and its nearest F32s are accepted" (
  drawn: List<Particle>,
  coarse_bits: momenta.CoarseBits,
) {
  plan = Plan(coarse_bits: coarse_bits, as_f32: true)
  event = drawn.map(each => Particle { ..each, pt: each.pt.abs() }).filter(each => each.is_valid())
  _ = decoded_or_refused(plan, event)
  expect are_f32s(round_trip(plan, event.map(narrowed).filter(each => each.is_valid())))
}
