// What a decay's candidates are, in words for claims.

import ./combinations { Daughter, Ways, are_inside }
import ./decays { Candidate, Decay, Part }
import ./margins { Several, combined_mass, decay_passes_all }
import ./particle { Particle }
import ./selection { Group }

// The first way of each candidate, in order.
internal spec fn listed(decay: Decay, event: [Particle]) -> Ways {
  firsts_of(ways_of(:decay(decay), event))
}

internal spec fn firsts_of(ways: Ways) -> Ways {
  claim every way in result { ways.has(way) }

  last = ways.last() else return []
  earlier = ways[..ways.size - 1]
  if any way in earlier { in_order(way) == in_order(last) } {
    firsts_of(earlier)
  } else {
    firsts_of(earlier) + [last]
  }
}

internal spec fn in_order(way: [Daughter]) -> [Daughter] {
  opaque

  claim result.size == way.size and every daughter in result { way.has(daughter) }

  if way.size <= Size.max_items() { way.sorted() } else { way }
}

// The ways of filling a part that pass.
internal spec fn ways_of(part: Part, event: [Particle]) -> Ways {
  match part {
    :group(group) => singles_of(group, event)
    :pairs(pairs) => pairs.listed(event).map(((i, j)) => [
      daughter_of(i, pairs.first.rest_mass),
      daughter_of(j, pairs.second.rest_mass),
    ])
    :decay(decay) => combinations.combinations(
      decay.parts.map(inner => ways_of(inner, event)),
      twins_of(decay.parts),
    ).filter(way => passes(decay, way, event))
  }
}

// A claim's event may be longer than any that code can hold.
internal spec fn daughter_of(at: Int, rest_mass: F64) -> Daughter {
  if 0 <= at <= 1 << 48 { Daughter(at, rest_mass) } else { Daughter(0, rest_mass) }
}

internal spec fn singles_of(group: Group, event: [Particle]) -> Ways {
  claim are_inside(result, event.size)

  last = event.last() else return []
  earlier = singles_of(group, event[..event.size - 1])
  if group.includes(last) {
    earlier + [[daughter_of(event.size - 1, group.rest_mass)]]
  } else {
    earlier
  }
}

// The ways that would pass, but for the decay's own charges and cuts.
internal spec fn tried(decay: Decay, event: [Particle]) -> Ways {
  combinations.combinations(decay.parts.map(part => ways_of(part, event)), twins_of(decay.parts))
}

internal spec fn twins_of(parts: [Part]) -> [Int?] {
  range_list(0, parts.size)
    .map(k => parts[..k].find_last_where(earlier => earlier.is_twin_of(parts[k])))
}

internal spec fn passes(decay: Decay, way: [Daughter], event: [Particle]) -> Bool {
  opaque
  has_charge(decay, way, event) and decay_passes_all(decay.cuts, particles_of(way, event))
}

internal spec fn has_charge(decay: Decay, way: [Daughter], event: [Particle]) -> Bool {
  opaque
  total = way.sum(daughter => Int(particle_at(event, daughter.at).charge))
  decay.charges.size == 0 or any charge in decay.charges { charge == total }
}

// A way's particles and rest masses, in order of position.
internal spec fn particles_of(way: [Daughter], event: [Particle]) -> Several {
  gather(in_order(way), event)
}

internal spec fn gather(daughters: [Daughter], event: [Particle]) -> Several {
  daughters.map(daughter => (particle_at(event, daughter.at), daughter.rest_mass()))
}

internal spec fn particle_at(event: [Particle], at: Int) -> Particle {
  event.get(at) else Particle { kind: 0, charge: 0, pt: 0.0, eta: 0.0, phi: 0.0 }
}

// Whether `found` has just these ways, each with its mass.
internal spec fn are_found(event: [Particle], found: [Candidate], ways: Ways) -> Bool {
  found.size == ways.size and every k, candidate in found {
    candidate.positions == ways[k].map(daughter => daughter.at)
      and identical(candidate.mass, combined_mass(particles_of(ways[k], event)))
  }
}

internal proof fn tried_are_inside(decay: Decay, event: [Particle]) {
  claim are_inside(tried(decay, event), event.size)

  prove every part in decay.parts { are_inside(ways_of(part, event), event.size) } by {
    ways_are_inside(part, event)
  }

  combinations.combinations_are_inside(
    decay.parts.map(part => ways_of(part, event)),
    twins_of(decay.parts),
    event.size,
  )
}

proof fn ways_are_inside(part: Part, event: [Particle]) {
  claim are_inside(ways_of(part, event), event.size)

  if part is :decay(decay) { tried_are_inside(decay, event) }
}
