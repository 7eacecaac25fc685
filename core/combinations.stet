// Combines the ways of filling each part of a decay into ways of filling the whole.

part proofs/combinations

// One of a decay's particles: its position, and the rest mass that it's taken to have. That's kept
// as its bits, so that daughters can be sorted and looked up.
internal data Daughter { at: Int, rest_mass_bits: u64 }

pub Daughter is Ordered

// Adding 0 makes a rest mass of -0 the same as one of 0.
internal fn Daughter.new(at: Int, rest_mass: F64) -> Daughter {
  Daughter { at, rest_mass_bits: (rest_mass + 0.0).bits() }
}

internal inline fn Daughter.rest_mass(self) -> F64 { F64.from_bits(@rest_mass_bits) }

// The daughters are in the order that the decay names them.
internal type Way = List<Daughter>

internal fn positions_of(way: [Daughter]) -> List<Int> { way.map(daughter => daughter.at) }

// The ways of filling one part. `twin` is the index of an earlier part that's just like it. Twins
// are only filled in rising order, since swapping them would give the same candidate.
internal data Slot { ways: List<Way>, twin: Int? }

// A list of ways, in a claim.
internal type Ways = [[Daughter]]

// Each way of filling the parts in turn, from one list for each.
internal spec fn combinations(lists: [Ways], twins: [Int?]) -> Ways {
  completions(lists, twins, [], 0)
}

// Those that begin with `chosen`, and go on with a way whose index is at least `next`.
spec fn completions(lists: [Ways], twins: [Int?], chosen: Ways, next: Int) -> Ways {
  decreases (max(lists.size - chosen.size, 0), max((lists.get(chosen.size) else []).size - next, 0))

  ways = lists.get(chosen.size) else return if next == 0 { [joined(chosen)] } else { [] }
  more = ways.get(next) else return []
  later = completions(lists, twins, chosen, next + 1)
  if can_follow(chosen, twins, more) {
    completions(lists, twins, chosen + [more], 0) + later
  } else {
    later
  }
}

spec fn can_follow(chosen: Ways, twins: [Int?], more: [Daughter]) -> Bool {
  (if chosen.size < twins.size
      and twins[chosen.size] is some(twin)
      and chosen.get(twin) is some(earlier) {
    (earlier.first()?.at else 0) < (more.first()?.at else 0)
  })
    and every daughter in more {
      every used in joined(chosen) { used.at != daughter.at }
    }
}

spec fn joined(chosen: Ways) -> [Daughter] {
  last = chosen.last() else return []
  joined(chosen[..chosen.size - 1]) + last
}

internal spec fn lists_in(slots: [Slot]) -> [Ways] { slots.map(slot => slot.ways) }

internal spec fn twins_in(slots: [Slot]) -> [Int?] { slots.map(slot => slot.twin) }

// Whether the daughters are all in an event of this size.
internal spec fn is_inside(way: [Daughter], size: Int) -> Bool {
  every daughter in way { 0 <= daughter.at < size }
}

internal spec fn are_inside(ways: Ways, size: Int) -> Bool {
  every way in ways { is_inside(way, size) }
}

// Goes through the combinations in order, and keeps only the current one, as there may be billions.
internal type Search {
  slots: [Slot],

  // The index of the way that fills each slot so far, and of the one to try in the next slot.
  picks: List<Size> = [],
  next: Size = 0,

  internal readonly way: Way = [],
}
  claim are_picks(lists_in(@slots), @picks) and @way == joined(picked(lists_in(@slots), @picks))

// The combinations that are still to come.
internal spec fn Search.remaining(self) -> Ways {
  opaque
  left_after(lists_in(@slots), twins_in(@slots), @picks, @next)
}

internal fn Search.new(slots: [Slot]) -> Search {
  claim never panics
  claim result.remaining() == combinations(lists_in(slots), twins_in(slots))

  // If a part can't be filled, the ones before it needn't be tried.
  is_hopeless = slots.any(slot => slot.ways.is_empty())
  proof if is_hopeless { empty_list_ends_all(lists_in(slots), twins_in(slots), [], 0) }
  Search { slots, next: if is_hopeless { slots[0].ways.size } else { 0 } }
}

// Makes `way` the next combination, or returns false if there are no more.
internal fn Search.advance(edit self) -> Bool {
  claim never panics
  claim terminates
  claim (old self).remaining() == if result { [@way] + @remaining() } else { [] }

  loop {
    invariant are_picks(lists_in(@slots), @picks)
      and @way == joined(picked(lists_in(@slots), @picks))
    invariant @remaining() == (old self).remaining()
    decreases steps_after(lists_in(@slots), @picks, @next)

    depth = @picks.size
    if depth == @slots.size and @next == 0 {
      @next = 1
      return true
    }

    if depth == @slots.size or @next >= @slots[depth].ways.size {
      last = @picks.pop() else return false
      @way.truncate(@way.size - @slots[depth - 1].ways[last].size)
      @next = last + 1
    } else if @can_add(@slots[depth].ways[@next]) {
      @way.extend(@slots[depth].ways[@next])
      @picks.push(@next)
      @next = 0
    } else {
      @next += 1
    }
  }
}

inline fn Search.can_add(self, more: [Daughter]) -> Bool {
  proved require @picks.size < @slots.size

  claim result == can_follow(picked(lists_in(@slots), @picks), twins_in(@slots), more)

  if @slots[@picks.size].twin is some(twin) and 0 <= twin < @picks.size {
    if start_of(more) <= start_of(@slots[twin].ways[@picks[twin]]) { return false }
  }

  more.all(daughter => @way.all(used => used.at != daughter.at))
}

inline fn start_of(way: [Daughter]) -> Int { way.first()?.at else 0 }
