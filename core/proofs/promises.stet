// Why protecting each particle, pair and way of filling a decay is enough to keep every promise.

part of promises

internal proof fn protection_is_enough(plan: Plan, before: [Particle], after: [Particle]) {
  require keeps_identities(before, after), protects_plan(plan, before, after)
  require keeps_edges(plan.as_f32, before, after), fits_columns(plan, after)
  require keeps_precision(plan.coarse_bits, before, after)

  claim keeps_promises(plan, before, after)

  prove every request in plan.masses { keeps_masses(request, before, after) } by {
    masses_are_kept(request, before, after)
  }

  prove every request in plan.decays { keeps_candidates(request, before, after) } by {
    candidates_are_kept(request, before, after)
  }

  prove every each in plan.selections {
    each.condition.is_met_by(before) == each.condition.is_met_by(after)
  } by {
    answer_is_kept(each.condition, before, after)
  }
}

proof fn pairs_are_kept(
  pairs: Pairs,
  tolerance: Tolerance?,
  before: [Particle],
  after: [Particle],
) {
  require keeps_identities(before, after), protects_with_groups(pairs, tolerance, before, after)

  claim keeps_pairs(pairs, before, after)
}

proof fn pair_is_kept(
  pairs: Pairs,
  tolerance: Tolerance?,
  before: [Particle],
  after: [Particle],
  i: Int,
  j: Int,
) {
  require keeps_identities(before, after), protects_with_groups(pairs, tolerance, before, after)
  require 0 <= i < before.size, 0 <= j < before.size

  claim pairs.has_pair(before, i, j) == pairs.has_pair(after, i, j)
  claim if pairs.has_pair(before, i, j) and tolerance is some(limit) {
    is_within(
      limit,
      mass_of((before[i], before[j]), pairs.rest_masses()),
      mass_of((after[i], after[j]), pairs.rest_masses()),
    )
  }

  if pairs.could_pair(before, i, j) {
    prove protects_pair(pairs, tolerance, (before[i], before[j]), (after[i], after[j]))
  }
}

proof fn masses_are_kept(request: MassRequest, before: [Particle], after: [Particle]) {
  require keeps_identities(before, after),
    protects_with_groups(request.pairs, request.tolerance, before, after)

  claim keeps_masses(request, before, after)

  masses = request.pairs.rest_masses()
  prove every i in 0..before.size {
    every j in 0..before.size {
      if request.pairs.has_pair(before, i, j) {
        is_within(
          request.tolerance,
          mass_of((before[i], before[j]), masses),
          mass_of((after[i], after[j]), masses),
        )
      }
    }
  } by {
    pair_is_kept(request.pairs, request.tolerance, before, after, i, j)
  }
}

proof fn candidates_are_kept(request: DecayRequest, before: [Particle], after: [Particle]) {
  require keeps_identities(before, after),
    protects_with_parts(request.decay, request.tolerance, before, after)

  claim keeps_candidates(request, before, after)

  decay_keeps_ways(request.decay, request.tolerance, before, after)
}

proof fn decay_keeps_ways(
  decay: Decay,
  tolerance: Tolerance?,
  before: [Particle],
  after: [Particle],
) {
  require keeps_identities(before, after), protects_with_parts(decay, tolerance, before, after)

  claim ways_of(:decay(decay), before) == ways_of(:decay(decay), after)

  prove every part in decay.parts { ways_of(part, before) == ways_of(part, after) } by {
    part_keeps_ways(part, before, after)
  }

  same_parts_keep_ways(decay, tolerance, before, after)
}

proof fn part_keeps_ways(part: Part, before: [Particle], after: [Particle]) {
  require keeps_identities(before, after), protects_part(part, before, after)

  claim ways_of(part, before) == ways_of(part, after)

  match part {
    :group(group) => same_singles_are_listed(group, before, after)
    :pairs(pairs) => {
      pairs_are_kept(pairs, none, before, after)
      same_pairs_are_listed(pairs, before, after, before.size, 0)
    }
    :decay(decay) => {
      prove every inner in decay.parts { ways_of(inner, before) == ways_of(inner, after) } by {
        part_keeps_ways(inner, before, after)
      }

      same_parts_keep_ways(decay, none, before, after)
    }
  }
}

proof fn same_singles_are_listed(group: Group, before: [Particle], after: [Particle]) {
  require before.size == after.size,
    every i, was in before { group.includes(was) == group.includes(after[i]) }

  claim candidates.singles_of(group, before) == candidates.singles_of(group, after)

  if before.size > 0 {
    same_singles_are_listed(group, before[..before.size - 1], after[..after.size - 1])
  }
}

proof fn same_parts_keep_ways(
  decay: Decay,
  tolerance: Tolerance?,
  before: [Particle],
  after: [Particle],
) {
  require keeps_identities(before, after), protects_decay(decay, tolerance, before, after)
  require every part in decay.parts { ways_of(part, before) == ways_of(part, after) }

  claim ways_of(:decay(decay), before) == ways_of(:decay(decay), after)

  prove decay.parts.map(part => ways_of(part, before))
    == decay.parts.map(part => ways_of(part, after))

  tried = candidates.tried(decay, before)
  prove every way in tried {
    candidates.passes(decay, way, before) == candidates.passes(decay, way, after)
  } by {
    charge_is_kept(decay, way, before, after)
  }

  filter_same(
    tried,
    way => candidates.passes(decay, way, before),
    way => candidates.passes(decay, way, after),
  )
}

proof fn charge_is_kept(decay: Decay, way: [Daughter], before: [Particle], after: [Particle]) {
  require keeps_identities(before, after)

  claim has_charge(decay, way, before) == has_charge(decay, way, after)
}

proof fn answer_is_kept(condition: Condition, before: [Particle], after: [Particle]) {
  require keeps_identities(before, after), protects_selection(condition, before, after)

  claim condition.is_met_by(before) == condition.is_met_by(after)

  if condition is :pairs(_, pairs) {
    pairs_are_kept(pairs, none, before, after)
    same_pairs_are_listed(pairs, before, after, before.size, 0)
  }

  if condition is :candidates(_, decay) { decay_keeps_ways(decay, none, before, after) }
  if condition is :all_of(parts) { list_ends_alike(parts.size, false, parts, before, after) }
  if condition is :any_of(parts) | :none_of(parts) {
    list_ends_alike(parts.size, true, parts, before, after)
  }
}

internal proof fn unchanged_event_keeps_answers(condition: Condition, event: [Particle]) {
  claim keeps_answers(condition, event, event)

  if condition is :all_of(parts) | :any_of(parts) | :none_of(parts) {
    prove every part in parts { keeps_answers(part, event, event) } by {
      unchanged_event_keeps_answers(part, event)
    }
  }
}

proof fn list_ends_alike(
  end: Int,
  decisive: Bool,
  parts: [Condition],
  before: [Particle],
  after: [Particle],
) {
  require keeps_identities(before, after), 0 <= end <= parts.size
  require every k, part in parts {
    is_settled_before(k, decisive, parts, before) or protects_selection(part, before, after)
  }

  claim is_settled_before(end, decisive, parts, before)
    == is_settled_before(end, decisive, parts, after)

  if end > 0 {
    list_ends_alike(end - 1, decisive, parts, before, after)
    if not is_settled_before(end - 1, decisive, parts, before) {
      answer_is_kept(parts[end - 1], before, after)
    }
  }
}

internal proof fn same_pairs_are_listed(
  pairs: Pairs,
  before: [Particle],
  after: [Particle],
  first: Int,
  second: Int,
) {
  require keeps_pairs(pairs, before, after)
  decreases (max(first, 0), max(second, 0))

  claim pairs.listed_before(before, first, second) == pairs.listed_before(after, first, second)

  if second > 0 {
    same_pairs_are_listed(pairs, before, after, first, second - 1)
  } else if first > 0 {
    same_pairs_are_listed(pairs, before, after, first - 1, before.size)
  }
}
