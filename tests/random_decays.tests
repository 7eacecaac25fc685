// Random decays, judged by the plain version.

import momenta { Comparison, Decay, DecayCut, DecayQuantity, Group, Pairs, Part, Particle }
import random { Rng }
import ./decay_cases { positions }
import ./plain
import ./random_plans { nudged, pick, random_event, random_group, random_pairs }

// Half the groups and pairs have no cuts, or few decays of six would have a candidate.
fn random_part(edit rng: Rng, event: [Particle], size: Int) -> Part {
  open = Group { rest_mass: pick(edit rng, [0.0, 0.1]) }
  is_open = rng.chance(0.5)
  if size == 1 {
    return :group(if is_open { open } else { random_group(edit rng, event) })
  }

  if size > 2 or rng.chance(0.4) { return :decay(random_decay(edit rng, event, size)) }
  :pairs(if is_open { Pairs { first: open, second: open } } else { random_pairs(edit rng, event) })
}

// Some parts repeat an earlier one. Each threshold is on or beside the value of a way that's there.
fn random_decay(edit rng: Rng, event: [Particle], size: Int) -> Decay {
  var parts = List<(Part, Int)>(), left = size
  while left > 0 {
    part_size = 1 + rng.below(min(left, size - 1))
    twin = parts.first_where(each => each.1 == part_size)?.0
    part = if rng.chance(0.4) and twin is some(same) {
      same
    } else {
      random_part(edit rng, event, part_size)
    }

    parts.push((part, part_size))
    left -= part_size
  }

  charges = List.filled_by(pick(edit rng, [0, 0, 3]), _ => rng.below(5) - 2)
  uncut = Decay { parts: parts.map(each => each.0), charges }
  fillings = plain.fillings(:decay(uncut), event)
  if fillings.is_empty() { return uncut }
  Decay {
    ..uncut,
    cuts: List.filled_by(rng.below(3), _ => {
      quantity = pick(edit rng, DecayQuantity.all)
      value = plain.decay_value(quantity, pick(edit rng, fillings), event)
      DecayCut(quantity, pick(edit rng, Comparison.all), nudged(edit rng, value))
    }),
  }
}

fn random_size(edit rng: Rng, event: [Particle]) -> Int { 2 + rng.below(min(event.size, 6) - 1) }

// Returns the part and those inside it, once for each of their cuts.
fn with_single_cuts(part: Part) -> List<Part> {
  match part {
    :group(group) => group.cuts.map(cut => Part.group(Group { ..group, cuts: [cut] }))
    :pairs(pairs) => pairs.cuts.map(cut => Part.pairs(Pairs { ..pairs, cuts: [cut] }))
      + with_single_cuts(:group(pairs.first))
      + with_single_cuts(:group(pairs.second))
    :decay(decay) => decay.cuts.map(cut => Part.decay(Decay { ..decay, cuts: [cut] }))
      + decay.parts.flat_map(inner => with_single_cuts(inner))
  }
}

fn has_close_cut(decay: Decay, event: [Particle]) -> Bool {
  with_single_cuts(:decay(decay))
    .any(part => plain.fillings(part, event, 1.0 - 1e-7) != plain.fillings(part, event, 1.0 + 1e-7))
}

// The formulas can only be compared where nothing cancels, and no cut is close.
test "a decay lists the candidates that the plain version does" {
  set_time_limit(120s)
  var rng = random.new(each(0..4)), sizes = [0; 7]
  for _ in 0..2000 {
    event = List.filled_by(4 + rng.below(4), _ => Particle {
      ..random_event(edit rng)[0],
      pt: 0.5 + 10.0 * rng.float(),
      eta: rng.normal(),
    })

    size = random_size(edit rng, event)
    decay = random_decay(edit rng, event, size)
    if has_close_cut(decay, event) { continue }
    expected = plain.candidates(decay, event)
    found = decay.find(event)
    expect positions(found) == positions(expected)
    for k, candidate in found { expect candidate.mass.is_near(expected[k].mass, 1e-7) }
    sizes[size] += found.size
  }

  expect sizes[2..].min() is some(fewest) and fewest > 20
}
