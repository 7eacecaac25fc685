// Random decays, judged by the plain version.

import momenta {
  Condition, Decay, DecayCut, DecayRequest, Group, Packer, Pairs, Part, Particle, Plan, Tolerance,
}
import random
import ./checks { biases, expect_answers_kept, expect_candidates_kept, round_trip }
import ./generators {
  pick, random_candidate_count, random_condition, random_decay, random_event, random_size,
}
import ./helpers { accepts, positions, selecting }
import ./plain

// Returns the part and those inside it, once for each of their cuts.
fn with_single_cuts(part: Part) -> List<Part> {
  match part {
    :group(group) => group.cuts.map(cut => Part.group(Group { ..group, cuts: [cut] }))
    :pairs(pairs) => pairs.cuts.map(cut => Part.pairs(Pairs { ..pairs, cuts: [cut] }))
      + with_single_cuts(:group(pairs.first))
      + with_single_cuts(:group(pairs.second))
    :decay(decay) => decay.cuts.map(cut => Part.decay(Decay { ..decay, cuts: [cut] }))
      + decay.parts.flat_map(inner => with_single_cuts(inner))
  }
}

fn has_close_cut(decay: Decay, event: [Particle]) -> Bool {
  with_single_cuts(:decay(decay))
    .any(part => plain.fillings(part, event, 1.0 - 1e-7) != plain.fillings(part, event, 1.0 + 1e-7))
}

// The formulas can only be compared where nothing cancels, and no cut is close.
test "a decay lists the candidates that the plain version does" {
  set_time_limit(120s)
  var rng = random.new(each(0..4)), sizes = [0; 7]
  for _ in 0..2000 {
    event = List.filled_by(4 + rng.below(4), _ => Particle {
      ..random_event(edit rng)[0],
      pt: 0.5 + 10.0 * rng.float(),
      eta: rng.normal(),
    })

    size = random_size(edit rng, event)
    decay = random_decay(edit rng, event, size)
    if has_close_cut(decay, event) { continue }
    expected = plain.candidates(decay, event)
    found = decay.find(event)
    expect positions(found) == positions(expected)
    for k, candidate in found { expect candidate.mass.is_near(expected[k].mass, 1e-7) }
    sizes[size] += found.size
  }

  expect sizes[2..].min() is some(fewest) and fewest > 20
}

fn groups_in(part: Part) -> List<Group> {
  match part {
    :group(group) => [group]
    :pairs(pairs) => [pairs.first, pairs.second]
    :decay(decay) => decay.parts.flat_map(inner => groups_in(inner))
  }
}

test "by any sound formulas, a requested decay keeps its candidates and their masses" {
  set_time_limit(120s)
  var rng = random.new(each(0..4)), masses_checked = 0, close_calls = 0
  for _ in 0..2000 {
    event = random_event(edit rng)
    decay = random_decay(edit rng, event, random_size(edit rng, event))
    tolerance = Tolerance {
      absolute: pick(edit rng, [0.0, 0.1.powi(rng.below(12))]),
      relative: 0.1.powi(rng.below(12)),
    }

    plan =
      Plan(coarse_bits: rng.below(8), decays: [DecayRequest { name: "peak", decay, tolerance }])
    var packer = Packer(plan), bytes = List<u8>()
    packer.pack(event, edit bytes)
    decoded = momenta.unpack(bytes)
    expect plan.is_faithful(event, decoded) and packer.breakdown.total_bits() == 8 * bytes.size

    // Only a particle of a kind and a charge that some group takes is given bits.
    uncut = groups_in(:decay(decay)).map(group => Group { ..group, cuts: [] })
    for each in packer.refinements() {
      expect each.reason == :out_of_range
        or uncut.any(group => plain.is_member(group, event[each.position]))
    }

    for bias in biases {
      before = expect_candidates_kept(decay, tolerance, event, decoded, bias)
      masses_checked += before.size
      close_calls += Int(positions(before) != positions(decay.find(event)))
    }
  }

  expect masses_checked > 2000 and close_calls > 20
}

// Each function panics if it's called where its selection wouldn't call it.
test "by any sound formulas, counts of candidates and the functions after them keep their answers" {
  set_time_limit(120s)
  var rng = random.new(each(0..4)), answers_checked = 0, close_calls = 0
  for _ in 0..4000 {
    event = random_event(edit rng).first_items(5)
    var steps = List<Condition>()
    (strict, lenient) = random_condition(edit rng, event, 2, [], edit steps, random_candidate_count)
    decoded = round_trip(selecting(strict), event)
    answers_checked += steps.count(step => accepts(step, event))
    for bias in biases {
      close_calls += expect_answers_kept(steps + [lenient], event, decoded, bias)
    }
  }

  expect answers_checked > 200 and close_calls > 20
}

// Generated values reach what physics never would, such as infinite thresholds and subnormal
// momenta.
test "any decay that's accepted is kept, for any event that's accepted" (
  drawn: List<Particle>,
  cuts: List<DecayCut>,
  rest_mass: F64,
  tolerance: Tolerance,
) {
  event = drawn.first_items(7)
    .map(each => Particle { ..each, pt: each.pt.abs() })
    .filter(each => each.is_valid())
  decay = Decay { parts: List.filled(3, :group(Group { rest_mass: rest_mass.abs() })) }
  request = DecayRequest {
    name: "peak",
    decay,
    tolerance: Tolerance { absolute: tolerance.absolute.abs(), relative: tolerance.relative.abs() },
  }

  selections = cuts.first_items(4).map(cut => momenta.Selection {
    name: "cut",
    condition: :candidates(1, Decay { ..decay, cuts: [cut] }),
  })

  plan = Plan(selections: selections, decays: [request]) catch _ { return }
  expect plan.is_faithful(event, round_trip(plan, event))
}
