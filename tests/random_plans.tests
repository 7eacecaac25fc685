// Random plans, judged by the plain version.

import momenta {
  Condition, Cut, Group, MassRequest, Packer, PairCut, Pairs, Particle, Plan, Selection, Tolerance,
}
import random
import ./checks { biases, expect_answers_kept, expect_pairs_kept, round_trip }
import ./generators {
  nudged, pick, random_condition, random_count, random_event, random_group, random_pairs,
}
import ./helpers { accepts, selecting }
import ./plain

fn has_eta_sum_above(event: [Particle], eta: F64) -> Bool { event[0].eta + event[1].eta > eta }

test "random plans keep their promises, by the textbook formulas" {
  set_time_limit(120s)
  var rng = random.new(each(0..8)), masses_checked = 0
  for _ in 0..2000 {
    event = random_event(edit rng)
    tolerance = Tolerance {
      absolute: pick(edit rng, [0.0, 0.1.powi(rng.below(12))]),
      relative: 0.1.powi(rng.below(12)),
    }

    request = MassRequest { name: "mass", pairs: random_pairs(edit rng, event), tolerance }
    group = random_group(edit rng, event)
    pairs = random_pairs(edit rng, event)
    custom = Condition.custom(has_eta_sum_above(_, nudged(edit rng, event[0].eta + event[1].eta)))
    selections = [
      Selection { name: "veto", condition: :none_of([:particles(2, group)]) },
      Selection { name: "either", condition: :any_of([:pairs(1, pairs), custom]) },
    ]

    plan = Plan([request], selections, rng.below(8))
    var packer = Packer(plan), bytes = List<u8>()
    packer.pack(event, edit bytes)
    expect packer.breakdown.total_bits() == 8 * bytes.size and bytes == momenta.pack(plan, event)

    decoded = momenta.unpack(bytes)
    expect plan.is_faithful(event, decoded)
    expect decoded.map(each => plain.is_member(group, each))
      == event.map(each => plain.is_member(group, each))
    expect plain.ordered_pairs(pairs, decoded).map(each => each.0)
      == plain.ordered_pairs(pairs, event).map(each => each.0)
    masses_checked += expect_pairs_kept(request.pairs, tolerance, event, decoded)
  }

  expect masses_checked > 2000
}

test "a function is only called where its selection would call it, and keeps its answer there" {
  set_time_limit(120s)
  var rng = random.new(each(0..4)), answers_checked = 0
  for _ in 0..1000 {
    event = random_event(edit rng)
    var steps = List<Condition>()
    (condition, _) = random_condition(edit rng, event, 3, [], edit steps, random_count)
    decoded = round_trip(selecting(condition), event)
    expect steps.map(step => accepts(step, decoded)) == steps.map(step => accepts(step, event))
    answers_checked += steps.count(step => accepts(step, event))
  }

  expect answers_checked > 200
}

test "by any sound formulas, a selection and each function that it reaches keep their answers" {
  set_time_limit(120s)
  var rng = random.new(each(0..4)), close_calls = 0
  for _ in 0..20_000 {
    event = random_event(edit rng)
    var steps = List<Condition>()
    (strict, lenient) = random_condition(edit rng, event, 3, [], edit steps, random_count)
    decoded = round_trip(selecting(strict), event)
    for bias in biases {
      _ = expect_answers_kept([lenient], event, decoded, bias)
      close_calls += expect_answers_kept(steps, event, decoded, bias)
    }
  }

  expect close_calls > 20
}

// Generated values reach what physics never would, such as infinite thresholds and subnormal
// momenta.
test "any plan that's accepted is kept, for any event that's accepted" (
  drawn: List<Particle>,
  cuts: List<Cut>,
  pair_cuts: List<PairCut>,
  rest_mass: F64,
  tolerance: Tolerance,
) {
  event = drawn.first_items(12)
    .map(each => Particle { ..each, pt: each.pt.abs() })
    .filter(each => each.is_valid())
  everything = Group { rest_mass: rest_mass.abs() }
  pairs = Pairs { first: everything, second: everything }
  request = MassRequest {
    name: "mass",
    pairs,
    tolerance: Tolerance { absolute: tolerance.absolute.abs(), relative: tolerance.relative.abs() },
  }

  selections = cuts.first_items(4)
      .map(cut => Condition.particles(1, Group { ..everything, cuts: [cut] }))
    + pair_cuts.first_items(4).map(cut => Condition.pairs(1, Pairs { ..pairs, cuts: [cut] }))
  plan = Plan([request], selections.map(condition => Selection {
    name: "cut",
    condition,
  })) catch _ {
    return
  }

  expect plan.is_faithful(event, round_trip(plan, event))
}
