// What packing promises about an event, in words for claims. `before` is the original event, and
// `after` is what a reader gets back.

part proofs/promises

import ./candidates { has_charge, particles_of, ways_of }
import ./codes
import ./combinations { Daughter }
import ./decays { Decay, DecayCut, Part }
import ./draft { Draft }
import ./format
import ./layout { CoarseBits, is_precise_copy }
import ./margins {
  Several, Two, combined_mass, decay_passes_all, keeps_decay_cuts, is_within, keeps_cuts,
  keeps_pair_cuts, mass_of, pair_passes_all,
}
import ./particle { Particle, is_just_outside }
import ./plan { DecayRequest, MassRequest, Plan, Tolerance }
import ./selection { Condition, Group, Pairs }

// The particles are the same ones. Each requested mass is within its tolerance, each selection
// gives the same answer, and no value is rounded unsafely near a threshold. A phi that's just
// outside its range is kept, and every value fits the plan's columns and its coarse precision.
pub spec fn keeps_promises(plan: Plan, before: [Particle], after: [Particle]) -> Bool {
  opaque
  keeps_identities(before, after)
    and (every request in plan.masses { keeps_masses(request, before, after) })
    and (every request in plan.decays { keeps_candidates(request, before, after) })
    and (every each in plan.selections {
      each.condition.is_met_by(before) == each.condition.is_met_by(after)
    })
    and protects_plan(plan, before, after)
    and keeps_edges(plan.as_f32, before, after)
    and fits_columns(plan, after)
    and keeps_precision(plan.coarse_bits, before, after)
}

// Every value is finite, and within the coarse precision.
internal spec fn keeps_precision(
  coarse_bits: CoarseBits,
  before: [Particle],
  after: [Particle],
) -> Bool {
  before.size == after.size
    and every i, was in before { is_precise_copy(coarse_bits, was, after[i]) }
}

// Whether the event is all F32s, if the plan asks for them.
pub spec fn fits_columns(plan: Plan, event: [Particle]) -> Bool {
  not plan.as_f32 or every particle in event { particle.is_f32s() }
}

// Whether `packed` is one whole packed event, which keeps the promises whatever bytes follow it.
// The packers claim this of what they write, and the readers claim to accept it.
pub spec fn is_packing_of(packed: [u8], plan: Plan, event: [Particle]) -> Bool {
  opaque
  any draft: Draft {
    format.is_packed(packed, draft) and keeps_promises(plan, event, draft.decoded())
  }
}

internal spec fn keeps_identities(before: [Particle], after: [Particle]) -> Bool {
  before.size == after.size and every i in 0..before.size {
    before[i].kind == after[i].kind and before[i].charge == after[i].charge
  }
}

// A phi that's just outside its range comes back bit for bit, or as its nearest F32.
internal spec fn keeps_edges(as_f32: Bool, before: [Particle], after: [Particle]) -> Bool {
  before.size == after.size and every i, particle in before {
    if is_just_outside(particle.phi) {
      identical(after[i].phi, codes.read_as(as_f32, particle.phi))
    }
  }
}

// The same particles make up the request's pairs, and each pair's mass is within the tolerance.
internal spec fn keeps_masses(request: MassRequest, before: [Particle], after: [Particle]) -> Bool {
  masses = request.pairs.rest_masses()
  keeps_pairs(request.pairs, before, after) and every i in 0..before.size {
    every j in 0..before.size {
      if request.pairs.has_pair(before, i, j) {
        is_within(
          request.tolerance,
          mass_of((before[i], before[j]), masses),
          mass_of((after[i], after[j]), masses),
        )
      }
    }
  }
}

internal spec fn keeps_pairs(pairs: Pairs, before: [Particle], after: [Particle]) -> Bool {
  before.size == after.size and every i in 0..before.size {
    every j in 0..before.size { pairs.has_pair(before, i, j) == pairs.has_pair(after, i, j) }
  }
}

// The request's decay has the same candidates, and each one's mass is within the tolerance.
internal spec fn keeps_candidates(
  request: DecayRequest,
  before: [Particle],
  after: [Particle],
) -> Bool {
  listed = candidates.listed(request.decay, before)
  listed == candidates.listed(request.decay, after) and every way in listed {
    is_within(
      request.tolerance,
      combined_mass(particles_of(way, before)),
      combined_mass(particles_of(way, after)),
    )
  }
}

// Every value that the plan's cuts and masses depend on is rounded safely, or else is exact.
internal spec fn protects_plan(plan: Plan, before: [Particle], after: [Particle]) -> Bool {
  (every request in plan.masses {
    protects_with_groups(request.pairs, request.tolerance, before, after)
  })
    and (every request in plan.decays {
      protects_with_parts(request.decay, request.tolerance, before, after)
    })
    and every each in plan.selections { protects_selection(each.condition, before, after) }
}

internal spec fn protects_selection(
  condition: Condition,
  before: [Particle],
  after: [Particle],
) -> Bool {
  protects_condition(condition, before, after) and keeps_answers(condition, before, after)
}

// This is about the condition's cuts, whether or not it gets as far as them.
internal spec fn protects_condition(
  condition: Condition,
  before: [Particle],
  after: [Particle],
) -> Bool {
  match condition {
    :particles(_, group) => protects_group(group, before, after)
    :pairs(_, pairs) => protects_with_groups(pairs, none, before, after)
    :candidates(_, decay) => protects_with_parts(decay, none, before, after)
    :custom(_) => true
    :all_of(parts) | :any_of(parts) | :none_of(parts) => every part in parts {
      protects_condition(part, before, after)
    }
  }
}

// Each of the user's functions that the condition calls on the original keeps its answer.
internal spec fn keeps_answers(
  condition: Condition,
  before: [Particle],
  after: [Particle],
) -> Bool {
  match condition {
    :particles(_, _) | :pairs(_, _) | :candidates(_, _) => true
    :custom(accepts) => accepts(before) == accepts(after)
    :all_of(parts) => every k, part in parts {
      is_settled_before(k, false, parts, before) or keeps_answers(part, before, after)
    }
    :any_of(parts) | :none_of(parts) => every k, part in parts {
      is_settled_before(k, true, parts, before) or keeps_answers(part, before, after)
    }
  }
}

// Whether one of the parts before `end` gives the answer that ends their list.
internal spec fn is_settled_before(
  end: Int,
  decisive: Bool,
  parts: [Condition],
  event: [Particle],
) -> Bool {
  any k, part in parts { k < end and part.is_met_by(event) == decisive }
}

internal spec fn protects_group(group: Group, before: [Particle], after: [Particle]) -> Bool {
  opaque
  before.size == after.size and every i, particle in before {
    if group.allows(particle.kind, particle.charge) { keeps_cuts(group.cuts, particle, after[i]) }
  }
}

internal spec fn protects_with_groups(
  pairs: Pairs,
  tolerance: Tolerance?,
  before: [Particle],
  after: [Particle],
) -> Bool {
  protects_group(pairs.first, before, after)
    and protects_group(pairs.second, before, after)
    and protects_pairs(pairs, tolerance, before, after)
}

// Pairs that are only counted have no tolerance.
internal spec fn protects_pairs(
  pairs: Pairs,
  tolerance: Tolerance?,
  before: [Particle],
  after: [Particle],
) -> Bool {
  opaque
  before.size == after.size and every i in 0..before.size {
    every j in 0..before.size {
      if pairs.could_pair(before, i, j) {
        protects_pair(pairs, tolerance, (before[i], before[j]), (after[i], after[j]))
      }
    }
  }
}

internal spec fn protects_pair(
  pairs: Pairs,
  tolerance: Tolerance?,
  before: Two,
  after: Two,
) -> Bool {
  opaque
  masses = pairs.rest_masses()
  keeps_pair_cuts(pairs.cuts, before, after, masses)
    and if tolerance is some(limit) and pair_passes_all(pairs.cuts, before, masses) {
      is_within(limit, mass_of(before, masses), mass_of(after, masses))
    }
}

internal spec fn protects_with_parts(
  decay: Decay,
  tolerance: Tolerance?,
  before: [Particle],
  after: [Particle],
) -> Bool {
  (every part in decay.parts { protects_part(part, before, after) })
    and protects_decay(decay, tolerance, before, after)
}

internal spec fn protects_part(part: Part, before: [Particle], after: [Particle]) -> Bool {
  match part {
    :group(group) => protects_group(group, before, after)
    :pairs(pairs) => protects_with_groups(pairs, none, before, after)
    :decay(decay) => (every inner in decay.parts { protects_part(inner, before, after) })
      and protects_decay(decay, none, before, after)
  }
}

// This is about the decay's own cuts and mass, for each way of filling its parts.
internal spec fn protects_decay(
  decay: Decay,
  tolerance: Tolerance?,
  before: [Particle],
  after: [Particle],
) -> Bool {
  opaque
  every way in candidates.tried(decay, before) {
    if has_charge(decay, way, before) {
      protects_several(decay.cuts, tolerance, particles_of(way, before), particles_of(way, after))
    }
  }
}

internal spec fn protects_several(
  cuts: [DecayCut],
  tolerance: Tolerance?,
  before: Several,
  after: Several,
) -> Bool {
  opaque
  keeps_decay_cuts(cuts, before, after)
    and if tolerance is some(limit) and decay_passes_all(cuts, before) {
      is_within(limit, combined_mass(before), combined_mass(after))
    }
}
