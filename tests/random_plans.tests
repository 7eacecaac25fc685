// Random plans, whose thresholds are put on or beside the event's own values, where they're hardest
// to keep.

import math { pi }
import momenta {
  Charge, Comparison, Condition, Cut, Group, MassRequest, Packer, PairCut, PairQuantity, Pairs,
  Particle, Plan, Quantity, Selection, Signs, Tolerance,
}
import random { Rng }
import ./helpers { round_trip, selecting }
import ./plain

pub fn pick<T: Copy>(edit rng: Rng, choices: [T]) -> T { choices[rng.below(choices.size)] }

pub fn nudged(edit rng: Rng, value: F64) -> F64 {
  if rng.chance(0.15) {
    value
  } else {
    value * (1.0 + rng.normal() * 0.5.powi(rng.below(pick(edit rng, [10, 55]))))
  }
}

// Some particles nearly repeat the one before, or are back to back with it.
pub fn random_event(edit rng: Rng) -> List<Particle> {
  var event = List<Particle>()
  for _ in 0..2 + rng.below(5) {
    (kind, charge) = pick(edit rng, [(i32(13), i8(-1)), (-13, 1), (22, 0), (15, -1), (13, 2)])
    var particle = Particle {
      kind,
      charge,
      pt: (2.0 * rng.normal()).exp(),
      eta: 2.0 * rng.normal(),
      phi: pi * (2.0 * rng.float() - 1.0),
    }

    if rng.chance(0.3) and event.last() is some(last) {
      particle.eta = nudged(edit rng, last.eta)
      particle.phi = nudged(edit rng, last.phi) + pick(edit rng, [0.0, pi])
    }

    if rng.chance(0.05) { particle.pt = pick(edit rng, [0.0, 1e-12, 1e12, 16.0]) }
    if rng.chance(0.05) { particle.eta = pick(edit rng, [0.0, 40.0, -31.9]) }
    if rng.chance(0.5) {
      particle = Particle {
        ..particle,
        pt: F32(particle.pt),
        eta: F32(particle.eta),
        phi: F32(particle.phi),
      }
    }

    event.push(particle)
  }

  event
}

pub fn random_group(edit rng: Rng, event: [Particle]) -> Group {
  kinds: List<List<i32>> = [[], [], [13, -13], [22, 15]]
  Group {
    kinds: pick(edit rng, kinds),
    charge: if rng.chance(0.8) { :any_charge } else { pick(edit rng, Charge.all) },
    rest_mass: pick(edit rng, [0.0, 0.1, 80.0]),
    cuts: List.filled_by(rng.below(3), _ => {
      quantity = pick(edit rng, Quantity.all)
      value = plain.particle_value(quantity, pick(edit rng, event))
      Cut(quantity, pick(edit rng, Comparison.all), nudged(edit rng, value))
    }),
  }
}

pub fn random_pairs(edit rng: Rng, event: [Particle]) -> Pairs {
  first = random_group(edit rng, event)
  second = if rng.chance(0.5) { first } else { random_group(edit rng, event) }
  cuts = List.filled_by(rng.below(3), _ => {
    quantity = pick(edit rng, PairQuantity.all)
    at = rng.below(event.size - 1)
    value = plain.pair_value(quantity, event[at], first.rest_mass, event[at + 1], second.rest_mass)
    PairCut(quantity, pick(edit rng, Comparison.all), nudged(edit rng, value))
  })

  Pairs {
    first,
    second,
    signs: if rng.chance(0.6) { :any_signs } else { pick(edit rng, Signs.all) },
    cuts,
  }
}

fn has_eta_sum_above(event: [Particle], eta: F64) -> Bool { event[0].eta + event[1].eta > eta }

test "random plans keep their promises, by the textbook formulas" {
  set_time_limit(120s)
  var rng = random.new(each(0..8)), masses_checked = 0
  for _ in 0..2000 {
    event = random_event(edit rng)
    tolerance = Tolerance {
      absolute: pick(edit rng, [0.0, 0.1.powi(rng.below(12))]),
      relative: 0.1.powi(rng.below(12)),
    }

    request = MassRequest { name: "mass", pairs: random_pairs(edit rng, event), tolerance }
    group = random_group(edit rng, event)
    pairs = random_pairs(edit rng, event)
    custom = Condition.custom(has_eta_sum_above(_, nudged(edit rng, event[0].eta + event[1].eta)))
    selections = [
      Selection { name: "veto", condition: :none_of([:particles(2, group)]) },
      Selection { name: "either", condition: :any_of([:pairs(1, pairs), custom]) },
    ]

    plan = Plan([request], selections, rng.below(8))
    var packer = Packer(plan), bytes = List<u8>()
    packer.pack(event, edit bytes)
    expect packer.breakdown.total_bits() == 8 * bytes.size and bytes == momenta.pack(plan, event)

    decoded = momenta.unpack(bytes)
    expect plan.is_faithful(event, decoded)
    expect decoded.map(each => plain.is_member(group, each))
      == event.map(each => plain.is_member(group, each))
    expect plain.ordered_pairs(pairs, decoded).map(each => each.0)
      == plain.ordered_pairs(pairs, event).map(each => each.0)

    before = plain.ordered_pairs(request.pairs, event)
    after = plain.ordered_pairs(request.pairs, decoded)
    expect after.map(each => each.0) == before.map(each => each.0)
    for i, (_, mass) in before {
      expect (after[i].1 - mass).abs() <= tolerance.absolute + tolerance.relative * mass
    }

    masses_checked += before.size
  }

  expect masses_checked > 2000
}

pub fn accepts(condition: Condition, event: [Particle]) -> Bool {
  Selection { name: "part", condition }.accepts(event)
}

fn sum_of(quantity: Quantity, event: [Particle]) -> F64 {
  event.sum(particle => plain.particle_value(quantity, particle))
}

fn has_sum_above(event: [Particle], quantity: Quantity, threshold: F64) -> Bool {
  sum_of(quantity, event) > threshold
}

fn only_where_reached(event: [Particle], reached: Condition, function: Condition) -> Bool {
  if not accepts(reached, event) { panic("the selection doesn't call this function here") }
  accepts(function, event)
}

// Returns one condition twice. In the first, a function panics if the selection wouldn't have
// called it. `path` says when the selection gets this far, and `steps` gains a condition for each
// function: that it's called, and says yes.
pub fn random_condition(
  edit rng: Rng,
  event: [Particle],
  depth: Int,
  path: List<Condition>,
  edit steps: List<Condition>,
  draw_count: fn(edit Rng, [Particle]) -> Condition,
) -> (Condition, Condition) {
  if depth > 0 {
    join = rng.below(3)
    var strict = List<Condition>(), lenient = List<Condition>()
    for _ in 0..1 + rng.below(3) {
      earlier: Condition = if join == 0 { :all_of(lenient) } else { :none_of(lenient) }
      part = random_condition(
        edit rng,
        event,
        rng.below(depth),
        path + [earlier],
        edit steps,
        draw_count,
      )
      strict.push(part.0)
      lenient.push(part.1)
    }

    return match join {
      0 => (:all_of(strict), :all_of(lenient))
      1 => (:any_of(strict), :any_of(lenient))
      else => (:none_of(strict), :none_of(lenient))
    }
  }

  if rng.chance(0.5) {
    quantity = pick(edit rng, Quantity.all)
    threshold = nudged(edit rng, sum_of(quantity, event))
    function = Condition.custom(has_sum_above(_, quantity, threshold))
    steps.push(:all_of(path + [function]))
    return (:custom(only_where_reached(_, Condition.all_of(path), function)), function)
  }

  counted = draw_count(edit rng, event)
  (counted, counted)
}

pub fn random_count(edit rng: Rng, event: [Particle]) -> Condition {
  if rng.chance(0.5) {
    :particles(1 + rng.below(3), random_group(edit rng, event))
  } else {
    :pairs(1 + rng.below(3), random_pairs(edit rng, event))
  }
}

test "a function is only called where its selection would call it, and keeps its answer there" {
  set_time_limit(120s)
  var rng = random.new(each(0..4)), answers_checked = 0
  for _ in 0..1000 {
    event = random_event(edit rng)
    var steps = List<Condition>()
    (condition, _) = random_condition(edit rng, event, 3, [], edit steps, random_count)
    decoded = round_trip(selecting(condition), event)
    expect steps.map(step => accepts(step, decoded)) == steps.map(step => accepts(step, event))
    answers_checked += steps.count(step => accepts(step, event))
  }

  expect answers_checked > 200
}

// The biases are well within the margins, and call the closest cuts both ways.
test "by any sound formulas, a selection and each function that it reaches keep their answers" {
  set_time_limit(120s)
  var rng = random.new(each(0..4)), close_calls = 0
  for _ in 0..20_000 {
    event = random_event(edit rng)
    var steps = List<Condition>()
    (strict, lenient) = random_condition(edit rng, event, 3, [], edit steps, random_count)
    decoded = round_trip(selecting(strict), event)
    for bias in [1.0, 1.0 - 1e-14, 1.0 + 1e-14] {
      expect plain.accepts(lenient, decoded, bias) == plain.accepts(lenient, event, bias)
      for step in steps {
        expect plain.accepts(step, decoded, bias) == plain.accepts(step, event, bias)
        close_calls += Int(plain.accepts(step, event, bias) != accepts(step, event))
      }
    }
  }

  expect close_calls > 20
}

// Generated values reach what physics never would, such as infinite thresholds and subnormal
// momenta.
test "any plan that's accepted is kept, for any event that's accepted" (
  drawn: List<Particle>,
  cuts: List<Cut>,
  pair_cuts: List<PairCut>,
  rest_mass: F64,
  tolerance: Tolerance,
) {
  event = drawn.first_items(12)
    .map(each => Particle { ..each, pt: each.pt.abs() })
    .filter(each => each.is_valid())
  everything = Group { rest_mass: rest_mass.abs() }
  pairs = Pairs { first: everything, second: everything }
  request = MassRequest {
    name: "mass",
    pairs,
    tolerance: Tolerance { absolute: tolerance.absolute.abs(), relative: tolerance.relative.abs() },
  }

  selections = cuts.first_items(4)
      .map(cut => Condition.particles(1, Group { ..everything, cuts: [cut] }))
    + pair_cuts.first_items(4).map(cut => Condition.pairs(1, Pairs { ..pairs, cuts: [cut] }))
  plan = Plan([request], selections.map(condition => Selection {
    name: "cut",
    condition,
  })) catch _ {
    return
  }

  expect plan.is_faithful(event, round_trip(plan, event))
}
