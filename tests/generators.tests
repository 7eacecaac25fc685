// Random events, and parts of plans whose thresholds are put on or beside an event's own values,
// where they're hardest to keep.

import math { pi }
import momenta {
  Charge, Comparison, Condition, Cut, Decay, DecayCut, DecayQuantity, Group, PairCut, PairQuantity,
  Pairs, Part, Particle, Quantity, Signs,
}
import random { Rng }
import ./helpers { accepts, narrowed }
import ./plain

pub fn pick<T: Copy>(edit rng: Rng, choices: [T]) -> T { choices[rng.below(choices.size)] }

pub fn nudged(edit rng: Rng, value: F64) -> F64 {
  if rng.chance(0.15) {
    value
  } else {
    value * (1.0 + rng.normal() * 0.5.powi(rng.below(pick(edit rng, [10, 55]))))
  }
}

// Some particles nearly repeat the one before, or are back to back with it.
pub fn random_event(edit rng: Rng) -> List<Particle> {
  var event = List<Particle>()
  for _ in 0..2 + rng.below(5) {
    (kind, charge) = pick(edit rng, [(i32(13), i8(-1)), (-13, 1), (22, 0), (15, -1), (13, 2)])
    var particle = Particle {
      kind,
      charge,
      pt: (2.0 * rng.normal()).exp(),
      eta: 2.0 * rng.normal(),
      phi: pi * (2.0 * rng.float() - 1.0),
    }

    if rng.chance(0.3) and event.last() is some(last) {
      particle.eta = nudged(edit rng, last.eta)
      particle.phi = nudged(edit rng, last.phi) + pick(edit rng, [0.0, pi])
    }

    if rng.chance(0.05) { particle.pt = pick(edit rng, [0.0, 1e-12, 1e12, 16.0]) }
    if rng.chance(0.05) { particle.eta = pick(edit rng, [0.0, 40.0, -31.9]) }
    if rng.chance(0.5) { particle = narrowed(particle) }
    event.push(particle)
  }

  event
}

pub fn random_group(edit rng: Rng, event: [Particle]) -> Group {
  kinds: List<List<i32>> = [[], [], [13, -13], [22, 15]]
  Group {
    kinds: pick(edit rng, kinds),
    charge: if rng.chance(0.8) { :any_charge } else { pick(edit rng, Charge.all) },
    rest_mass: pick(edit rng, [0.0, 0.1, 80.0]),
    cuts: List.filled_by(rng.below(3), _ => {
      quantity = pick(edit rng, Quantity.all)
      value = plain.particle_value(quantity, pick(edit rng, event))
      Cut(quantity, pick(edit rng, Comparison.all), nudged(edit rng, value))
    }),
  }
}

pub fn random_pairs(edit rng: Rng, event: [Particle]) -> Pairs {
  first = random_group(edit rng, event)
  second = if rng.chance(0.5) { first } else { random_group(edit rng, event) }
  cuts = List.filled_by(rng.below(3), _ => {
    quantity = pick(edit rng, PairQuantity.all)
    at = rng.below(event.size - 1)
    value = plain.pair_value(quantity, event[at], first.rest_mass, event[at + 1], second.rest_mass)
    PairCut(quantity, pick(edit rng, Comparison.all), nudged(edit rng, value))
  })

  Pairs {
    first,
    second,
    signs: if rng.chance(0.6) { :any_signs } else { pick(edit rng, Signs.all) },
    cuts,
  }
}

// Half the groups and pairs have no cuts, or few decays of six would have a candidate.
fn random_part(edit rng: Rng, event: [Particle], size: Int) -> Part {
  open = Group { rest_mass: pick(edit rng, [0.0, 0.1]) }
  is_open = rng.chance(0.5)
  if size == 1 {
    return :group(if is_open { open } else { random_group(edit rng, event) })
  }

  if size > 2 or rng.chance(0.4) { return :decay(random_decay(edit rng, event, size)) }
  :pairs(if is_open { Pairs { first: open, second: open } } else { random_pairs(edit rng, event) })
}

// Some parts repeat an earlier one. Each threshold is on or beside the value of a way that's there.
pub fn random_decay(edit rng: Rng, event: [Particle], size: Int) -> Decay {
  var parts = List<(Part, Int)>(), left = size
  while left > 0 {
    part_size = 1 + rng.below(min(left, size - 1))
    twin = parts.first_where(each => each.1 == part_size)?.0
    part = if rng.chance(0.4) and twin is some(same) {
      same
    } else {
      random_part(edit rng, event, part_size)
    }

    parts.push((part, part_size))
    left -= part_size
  }

  charges = List.filled_by(pick(edit rng, [0, 0, 3]), _ => rng.below(5) - 2)
  uncut = Decay { parts: parts.map(each => each.0), charges }
  fillings = plain.fillings(:decay(uncut), event)
  if fillings.is_empty() { return uncut }
  Decay {
    ..uncut,
    cuts: List.filled_by(rng.below(3), _ => {
      quantity = pick(edit rng, DecayQuantity.all)
      value = plain.decay_value(quantity, pick(edit rng, fillings), event)
      DecayCut(quantity, pick(edit rng, Comparison.all), nudged(edit rng, value))
    }),
  }
}

pub fn random_size(edit rng: Rng, event: [Particle]) -> Int {
  2 + rng.below(min(event.size, 6) - 1)
}

// A count of particles or of pairs.
pub fn random_count(edit rng: Rng, event: [Particle]) -> Condition {
  if rng.chance(0.5) {
    :particles(1 + rng.below(3), random_group(edit rng, event))
  } else {
    :pairs(1 + rng.below(3), random_pairs(edit rng, event))
  }
}

pub fn random_candidate_count(edit rng: Rng, event: [Particle]) -> Condition {
  :candidates(
    pick(edit rng, [1, 1, 2, 3]),
    random_decay(edit rng, event, random_size(edit rng, event)),
  )
}

fn sum_of(quantity: Quantity, event: [Particle]) -> F64 {
  event.sum(particle => plain.particle_value(quantity, particle))
}

fn has_sum_above(event: [Particle], quantity: Quantity, threshold: F64) -> Bool {
  sum_of(quantity, event) > threshold
}

fn only_where_reached(event: [Particle], reached: Condition, function: Condition) -> Bool {
  if not accepts(reached, event) { panic("the selection doesn't call this function here") }
  accepts(function, event)
}

// Returns one condition twice. In the first, a function panics if the selection wouldn't have
// called it. `path` says when the selection gets this far, and `steps` gains a condition for each
// function: that it's called, and says yes.
pub fn random_condition(
  edit rng: Rng,
  event: [Particle],
  depth: Int,
  path: List<Condition>,
  edit steps: List<Condition>,
  draw_count: fn(edit Rng, [Particle]) -> Condition,
) -> (Condition, Condition) {
  if depth > 0 {
    join = rng.below(3)
    var strict = List<Condition>(), lenient = List<Condition>()
    for _ in 0..1 + rng.below(3) {
      earlier: Condition = if join == 0 { :all_of(lenient) } else { :none_of(lenient) }
      part = random_condition(
        edit rng,
        event,
        rng.below(depth),
        path + [earlier],
        edit steps,
        draw_count,
      )
      strict.push(part.0)
      lenient.push(part.1)
    }

    return match join {
      0 => (:all_of(strict), :all_of(lenient))
      1 => (:any_of(strict), :any_of(lenient))
      else => (:none_of(strict), :none_of(lenient))
    }
  }

  if rng.chance(0.5) {
    quantity = pick(edit rng, Quantity.all)
    threshold = nudged(edit rng, sum_of(quantity, event))
    function = Condition.custom(has_sum_above(_, quantity, threshold))
    steps.push(:all_of(path + [function]))
    return (:custom(only_where_reached(_, Condition.all_of(path), function)), function)
  }

  counted = draw_count(edit rng, event)
  (counted, counted)
}
