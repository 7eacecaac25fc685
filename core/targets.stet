// A plan, flattened into the things that the allocator has to protect.
//
// If each group keeps its members, each set of pairs keeps its pairs, and each of the user's
// functions keeps its answer, then so does a selection, however it combines them.

import ./particle { Particle }
import ./plan { Plan, Tolerance }
import ./selection { Condition, Group, Pairs }
import ./species { Species, common_species, uncommon }

// `species` has a bit for each common species that the group allows.
internal data GroupTarget { group: Group, species: u16 }

internal inline fn GroupTarget.allows(self, species: Species, particle: Particle) -> Bool {
  if species == uncommon { return @group.allows(particle.kind, particle.charge) }
  (@species >> Int(species)) & 1 == 1
}

// `first` and `second` are indexes of groups. Pairs that are only counted have no tolerance.
internal data PairTarget { pairs: Pairs, first: Int, second: Int, tolerance: Tolerance? }

internal data CustomTarget { accepts: fn([Particle]) -> Bool }

internal data Targets {
  groups: List<GroupTarget> = [],
  pairs: List<PairTarget> = [],
  customs: List<CustomTarget> = [],
}

internal fn Targets.of(plan: Plan) -> Targets {
  var targets = Targets {}
  for request in plan.masses { targets.add_pairs(request.pairs, request.tolerance) }
  for selection in plan.selections { targets.add_condition(selection.condition) }
  targets
}

fn Targets.add_condition(edit self, condition: Condition) {
  match condition {
    :particles(_, group) => _ = @add_group(group)
    :pairs(_, pairs) => @add_pairs(pairs, none)
    :custom(accepts) => @customs.push(CustomTarget { accepts })
    :all_of(parts) | :any_of(parts) | :none_of(parts) => {
      for part in parts { @add_condition(part) }
    }
  }
}

fn Targets.add_pairs(edit self, pairs: Pairs, tolerance: Tolerance?) {
  first = @add_group(pairs.first)
  second = @add_group(pairs.second)
  is_protected = pairs.cuts.is_empty() or @pairs.any(target => target.pairs == pairs)
  if tolerance is none and is_protected { return }
  @pairs.push(PairTarget { pairs, first, second, tolerance })
}

// Returns the group's index. A group that's named twice is only protected once.
fn Targets.add_group(edit self, group: Group) -> Int {
  if @groups.find_where(target => target.group == group) is some(index) { return index }

  var species = u16(0)
  for code, (kind, charge) in common_species {
    if group.allows(kind, charge) { species |= u16(1) << code }
  }

  @groups.push(GroupTarget { group, species })
  @groups.size - 1
}
