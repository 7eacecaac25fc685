// Combines the ways of filling each part of a decay into ways of filling the whole.

// The particle at a position, taken to have a rest mass. That's kept as its bits, so that members
// can be sorted and looked up.
internal data Member { at: Int, rest_mass_bits: u64 }

pub Member is Ordered

// Adding 0 makes a rest mass of -0 the same as one of 0.
internal fn Member.new(at: Int, rest_mass: F64) -> Member {
  Member { at, rest_mass_bits: (rest_mass + 0.0).bits() }
}

internal inline fn Member.rest_mass(self) -> F64 { F64.from_bits(@rest_mass_bits) }

// The members are in the order that the decay names them.
internal type Way = List<Member>

internal fn positions_of(way: [Member]) -> List<Int> { way.map(member => member.at) }

// The ways of filling one part. `twin` is the index of an earlier part that's just like it. Twins
// are only filled in rising order, since swapping them would give the same candidate.
internal data Slot { ways: List<Way>, twin: Int? }

// Goes through the combinations in order, and keeps only the current one, as there may be billions.
internal type Search {
  slots: [Slot],

  // The index of the way that fills each slot so far, and of the one to try in the next slot.
  picks: List<Size> = [],
  next: Size = 0,

  internal readonly way: Way = [],
}

internal fn Search.new(slots: [Slot]) -> Search {
  // If a part can't be filled, the ones before it needn't be tried.
  is_hopeless = slots.any(slot => slot.ways.is_empty())
  Search { slots, next: if is_hopeless { slots[0].ways.size } else { 0 } }
}

// Makes `way` the next combination, or returns false if there are no more.
internal fn Search.advance(edit self) -> Bool {
  loop {
    depth = @picks.size
    if depth == @slots.size and @next == 0 {
      @next = 1
      return true
    }

    if depth == @slots.size or @next >= @slots[depth].ways.size {
      last = @picks.pop() else return false
      @way.truncate(@way.size - @slots[depth - 1].ways[last].size)
      @next = last + 1
    } else if @can_add(@slots[depth].ways[@next]) {
      @way.extend(@slots[depth].ways[@next])
      @picks.push(@next)
      @next = 0
    } else {
      @next += 1
    }
  }
}

inline fn Search.can_add(self, more: [Member]) -> Bool {
  if @slots[@picks.size].twin is some(twin) and twin < @picks.size {
    if start_of(more) <= start_of(@slots[twin].ways[@picks[twin]]) { return false }
  }

  more.all(member => @way.all(used => used.at != member.at))
}

inline fn start_of(way: [Member]) -> Int { way.first()?.at else 0 }
