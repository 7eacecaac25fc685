// A plan, flattened into the things that the allocator has to protect.
//
// If each group keeps its members, each set of pairs its pairs, each decay its candidates, and each
// of the user's functions that's reached keeps its answer, then so does a selection, however it
// combines them.

part proofs/targets

import ./breakdown { Reason }
import ./calls { has_function }
import ./close_calls { four_vector_margin }
import ./decays { Decay, Part }
import ./kinematics { RestMasses }
import ./layout { CoarseBits }
import ./margins { Two }
import ./particle { Particle }
import ./plan { DecayRequest, MassRequest, Plan, Tolerance }
import ./promises {
  keeps_answers, protects_condition, protects_decay, protects_part, protects_with_parts,
  protects_group, protects_pairs, protects_plan, protects_selection, protects_with_groups,
}
import ./screening { Screen }
import ./selection { Condition, Cut, Group, PairCut, Pairs, Selection }

// An index into `Targets.reasons`. A target's cause is the first request or selection to name it.
internal type Cause = Size

internal const out_of_range: Cause = 0

internal data GroupTarget { group: Group, screen: Screen, cause: Cause }

// `first` and `second` are indexes of groups. Pairs that are only counted have no tolerance.
internal data PairTarget {
  pairs: Pairs,
  first: Int,
  second: Int,
  tolerance: Tolerance?,
  cause: Cause,
}

// This is for the decay's own cuts and mass, as its parts are targets too. One that's only counted,
// or is inside another, has no tolerance.
internal data DecayTarget { decay: Decay, tolerance: Tolerance?, cause: Cause }

// The whole of a selection that has functions of the user's, since each may rely on the parts
// before it.
internal data CustomTarget { condition: Condition, cause: Cause }

internal data Targets {
  coarse_bits: CoarseBits,
  reasons: List<Reason> = [:out_of_range],
  groups: List<GroupTarget> = [],
  pairs: List<PairTarget> = [],
  decays: List<DecayTarget> = [],
  customs: List<CustomTarget> = [],
}

// Whether every index is in range, and each screen and group stands for what it should.
internal spec fn Targets.is_valid(self) -> Bool {
  out_of_range < @reasons.size
    and (every target in @groups {
      target.cause < @reasons.size and target.screen.is_for(target.group, @coarse_bits)
    })
    and (every target in @decays { target.cause < @reasons.size })
    and (every target in @customs { target.cause < @reasons.size })
    and every target in @pairs {
      target.cause < @reasons.size and target.has_groups_in(@groups)
    }
}

internal spec fn PairTarget.has_groups_in(self, groups: [GroupTarget]) -> Bool {
  0 <= @first < groups.size
    and 0 <= @second < groups.size
    and have_same_members(@pairs.first, groups[@first].group)
    and have_same_members(@pairs.second, groups[@second].group)
    and (@first != @second or @pairs.first.rest_mass == @pairs.second.rest_mass)
}

internal spec fn have_same_members(a: Group, b: Group) -> Bool {
  opaque
  every particle: Particle { a.includes(particle) == b.includes(particle) }
}

internal spec fn Targets.are_met(self, before: [Particle], after: [Particle]) -> Bool {
  before.size == after.size
    and (every target in @groups { protects_group(target.group, before, after) })
    and (every target in @pairs {
      protects_pairs(target.pairs, target.tolerance, before, after)
    })
    and (every target in @decays {
      protects_decay(target.decay, target.tolerance, before, after)
    })
    and every target in @customs { keeps_answers(target.condition, before, after) }
}

internal fn Targets.of(plan: Plan) -> Targets {
  claim result.is_valid() and result.coarse_bits == plan.coarse_bits

  // Nothing in the plan is left out.
  claim every before: List<Particle> {
    every after: List<Particle> {
      if result.are_met(before, after) { protects_plan(plan, before, after) }
    }
  }

  var targets = Targets { coarse_bits: plan.coarse_bits }
  targets.add_masses(plan.masses)
  targets.add_decays(plan.decays)
  targets.add_selections(plan.selections)
  targets
}

fn Targets.add_masses(edit self, requests: [MassRequest]) {
  proved require @is_valid()

  claim @is_valid()
  claim every before: List<Particle> {
    every after: List<Particle> {
      if @are_met(before, after) {
        every each in requests {
          protects_with_groups(each.pairs, each.tolerance, before, after)
        }
      }
    }
  }

  for request in requests {
    @add_pairs(request.pairs, request.tolerance, @add_reason(:mass(request.name)))
  }
}

fn Targets.add_decays(edit self, requests: [DecayRequest]) {
  proved require @is_valid()

  claim @is_valid()
  claim every before: List<Particle> {
    every after: List<Particle> {
      if @are_met(before, after) {
        (old self).are_met(before, after) and every each in requests {
          protects_with_parts(each.decay, each.tolerance, before, after)
        }
      }
    }
  }

  for request in requests {
    @add_decay(request.decay, request.tolerance, @add_reason(:mass(request.name)))
  }
}

fn Targets.add_selections(edit self, selections: [Selection]) {
  proved require @is_valid()

  claim @is_valid()
  claim every before: List<Particle> {
    every after: List<Particle> {
      if @are_met(before, after) {
        (old self).are_met(before, after)
          and every each in selections { protects_selection(each.condition, before, after) }
      }
    }
  }

  for selection in selections {
    cause = @add_reason(:selection(selection.name))
    @add_condition(selection.condition, cause)
    if has_function(selection.condition) {
      @customs.push(CustomTarget { condition: selection.condition, cause })
    }
  }
}

fn Targets.add_reason(edit self, take reason: Reason) -> Cause {
  proved require @is_valid()

  claim @is_valid() and result < @reasons.size

  if @reasons.find(reason) is some(cause) { return cause }
  @reasons.push(reason)
  @reasons.size - 1
}

fn Targets.add_condition(edit self, condition: Condition, cause: Cause) {
  proved require @is_valid(), cause < @reasons.size

  claim @is_valid()
  claim every before: List<Particle> {
    every after: List<Particle> {
      if @are_met(before, after) {
        (old self).are_met(before, after) and protects_condition(condition, before, after)
      }
    }
  }

  match condition {
    :particles(_, group) => _ = @add_group(group, cause)
    :pairs(_, pairs) => @add_pairs(pairs, none, cause)
    :candidates(_, decay) => @add_decay(decay, none, cause)
    :custom(_) => {}
    :all_of(parts) | :any_of(parts) | :none_of(parts) => {
      for part in parts { @add_condition(part, cause) }
    }
  }
}

fn Targets.add_decay(edit self, decay: Decay, tolerance: Tolerance?, cause: Cause) {
  proved require @is_valid(), cause < @reasons.size

  claim @is_valid()
  claim every before: List<Particle> {
    every after: List<Particle> {
      if @are_met(before, after) {
        (old self).are_met(before, after) and protects_with_parts(decay, tolerance, before, after)
      }
    }
  }

  for part in decay.parts { @add_part(part, cause) }
  if tolerance is none and decay.cuts.is_empty() { return }
  @decays.push(DecayTarget { decay, tolerance, cause })
}

fn Targets.add_part(edit self, part: Part, cause: Cause) {
  proved require @is_valid(), cause < @reasons.size

  claim @is_valid()
  claim every before: List<Particle> {
    every after: List<Particle> {
      if @are_met(before, after) {
        (old self).are_met(before, after) and protects_part(part, before, after)
      }
    }
  }

  match part {
    :group(group) => _ = @add_group(group, cause)
    :pairs(pairs) => @add_pairs(pairs, none, cause)
    :decay(decay) => @add_decay(decay, none, cause)
  }
}

fn Targets.add_pairs(edit self, pairs: Pairs, tolerance: Tolerance?, cause: Cause) {
  proved require @is_valid(), cause < @reasons.size

  claim @is_valid()
  claim every before: List<Particle> {
    every after: List<Particle> {
      if @are_met(before, after) {
        (old self).are_met(before, after) and protects_with_groups(pairs, tolerance, before, after)
      }
    }
  }

  first = @add_group(pairs.first, cause)
  second = @add_group(pairs.second, cause)
  if tolerance is none and @protect_cuts_of(pairs) { return }
  @pairs.push(PairTarget { pairs, first, second, tolerance, cause })
}

// Whether the targets so far are enough for the pairs' own cuts.
fn Targets.protect_cuts_of(self, pairs: Pairs) -> Bool {
  claim every before: List<Particle> {
    every after: List<Particle> {
      if result and @are_met(before, after) { protects_pairs(pairs, none, before, after) }
    }
  } by {
    repeated_pairs_are_protected(self, pairs, before, after)
  }

  pairs.cuts.is_empty() or @pairs.any(target => target.pairs == pairs)
}

// Returns the group's index. A group that's named twice is only protected once.
fn Targets.add_group(edit self, group: Group, cause: Cause) -> Int {
  proved require @is_valid(), cause < @reasons.size

  claim @is_valid() and 0 <= result < @groups.size and @groups.size >= old @groups.size
  claim every k in 0..old @groups.size { identical(@groups[k], (old @groups)[k]) }
  claim have_same_members(group, @groups[result].group)
  claim identical(@groups[result].group.rest_mass, group.rest_mass)
    or @groups[result].group.rest_mass == group.rest_mass
  claim result == old @groups.size or @groups[result].group.rest_mass == group.rest_mass
  claim every before: List<Particle> {
    every after: List<Particle> {
      if @are_met(before, after) {
        (old self).are_met(before, after) and protects_group(group, before, after)
      }
    }
  }

  if @groups.find_where(target => target.group == group) is some(index) {
    proof equal_groups_are_alike(@groups[index].group, group)
    return index
  }

  @groups.push(GroupTarget { group, screen: Screen(group, @coarse_bits), cause })
  @groups.size - 1
}
