// A plan, flattened into the things that the allocator has to protect.
//
// If each group keeps its members, each set of pairs keeps its pairs, and each of the user's
// functions keeps its answer, then so does a selection, however it combines them.

import ./breakdown { Reason }
import ./layout { CoarseBits }
import ./particle { Particle }
import ./plan { Plan, Tolerance }
import ./screening { Screen }
import ./selection { Condition, Group, Pairs }

// An index into `Targets.reasons`. A target's cause is the first request or selection to name it.
internal type Cause = Size

internal const out_of_range: Cause = 0

internal data GroupTarget { group: Group, screen: Screen, cause: Cause }

// `first` and `second` are indexes of groups. Pairs that are only counted have no tolerance.
internal data PairTarget {
  pairs: Pairs,
  first: Int,
  second: Int,
  tolerance: Tolerance?,
  cause: Cause,
}

internal data CustomTarget { accepts: fn([Particle]) -> Bool, cause: Cause }

internal data Targets {
  coarse_bits: CoarseBits,
  reasons: List<Reason> = [:out_of_range],
  groups: List<GroupTarget> = [],
  pairs: List<PairTarget> = [],
  customs: List<CustomTarget> = [],
}

// Whether every index is in range.
internal spec fn Targets.is_valid(self) -> Bool {
  out_of_range < @reasons.size
    and (every target in @groups { target.cause < @reasons.size })
    and (every target in @customs { target.cause < @reasons.size })
    and every target in @pairs {
      target.cause < @reasons.size
        and 0 <= target.first < @groups.size
        and 0 <= target.second < @groups.size
    }
}

internal fn Targets.of(plan: Plan) -> Targets {
  claim result.is_valid() and result.coarse_bits == plan.coarse_bits

  var targets = Targets { coarse_bits: plan.coarse_bits }
  for request in plan.masses {
    targets.add_pairs(request.pairs, request.tolerance, targets.add_reason(:mass(request.name)))
  }

  for selection in plan.selections {
    targets.add_condition(selection.condition, targets.add_reason(:selection(selection.name)))
  }

  targets
}

fn Targets.add_reason(edit self, take reason: Reason) -> Cause {
  proved require @is_valid()

  claim @is_valid() and result < @reasons.size

  if @reasons.find(reason) is some(cause) { return cause }
  @reasons.push(reason)
  @reasons.size - 1
}

fn Targets.add_condition(edit self, condition: Condition, cause: Cause) {
  proved require @is_valid(), cause < @reasons.size

  claim @is_valid()

  match condition {
    :particles(_, group) => _ = @add_group(group, cause)
    :pairs(_, pairs) => @add_pairs(pairs, none, cause)
    :custom(accepts) => @customs.push(CustomTarget { accepts, cause })
    :all_of(parts) | :any_of(parts) | :none_of(parts) => {
      for part in parts { @add_condition(part, cause) }
    }
  }
}

fn Targets.add_pairs(edit self, pairs: Pairs, tolerance: Tolerance?, cause: Cause) {
  proved require @is_valid(), cause < @reasons.size

  claim @is_valid()

  first = @add_group(pairs.first, cause)
  second = @add_group(pairs.second, cause)
  is_protected = pairs.cuts.is_empty() or @pairs.any(target => target.pairs == pairs)
  if tolerance is none and is_protected { return }
  @pairs.push(PairTarget { pairs, first, second, tolerance, cause })
}

// Returns the group's index. A group that's named twice is only protected once.
fn Targets.add_group(edit self, group: Group, cause: Cause) -> Int {
  proved require @is_valid(), cause < @reasons.size

  claim @is_valid() and 0 <= result < @groups.size and @groups.size >= old @groups.size

  if @groups.find_where(target => target.group == group) is some(index) { return index }
  @groups.push(GroupTarget { group, screen: Screen(group, @coarse_bits), cause })
  @groups.size - 1
}
