// The words for describing a decay, and the search for its candidates.

import ./combinations { Member, Search, Slot, Way }
import ./kinematics { DecayQuantity, Total, Track }
import ./particle { Particle }
import ./selection { Comparison, Group, Pairs }

// A test of all a decay's particles combined, such as `DecayCut(:mass, :below, 5.6)`.
pub data DecayCut { quantity: DecayQuantity, comparison: Comparison, threshold: F64 }

pub fn DecayCut.new(quantity: DecayQuantity, comparison: Comparison, threshold: F64) -> DecayCut {
  DecayCut { quantity, comparison, threshold }
}

internal fn DecayCut.passes(self, total: Total) -> Bool {
  @comparison.holds(@quantity.measure(total).value, @threshold)
}

// A group is filled by one particle, and a set of pairs by two.
pub type Part = group(Group) | pairs(Pairs) | decay(Decay)

// A plan takes a decay of two or more parts, and six particles at most. `charges` lists the total
// charges that it allows, and an empty list allows any.
pub data Decay { parts: List<Part>, charges: List<Int> = [], cuts: List<DecayCut> = [] }

// `positions` are places in the event, in the order that the decay names its particles.
pub data Candidate { positions: List<Int>, mass: F64 }

// Returns an event's candidates, sorted by their positions. Ways of filling the decay that use the
// same particles, each with the same rest mass, are one candidate, with the positions of the first
// way that passes.
pub fn Decay.find(self, event: [Particle]) -> List<Candidate> {
  tracks = event.map(particle => Track.of(particle))
  without_repeats(@find_ways(event, tracks)).map(way => Candidate {
    positions: positions_of(way),
    mass: DecayQuantity.mass.measure(add_up(way.sorted(), tracks)).value,
  })
}

internal fn positions_of(way: [Member]) -> List<Int> { way.map(member => member.at) }

fn without_repeats(take ways: List<Way>) -> List<Way> {
  var seen = Set<Way>(), firsts = List<Way>()
  for way in take ways {
    if seen.add(way.sorted()) { firsts.push(way) }
  }

  firsts
}

// Callers sort the members first, so that all the ways of one candidate round alike.
internal fn add_up(members: [Member], tracks: [Track]) -> Total {
  var total = Total {}
  for member in members { total = total.plus(tracks[member.at], member.rest_mass()) }
  total
}

// Returns the ways of filling the decay that pass, in order.
fn Decay.find_ways(self, event: [Particle], tracks: [Track]) -> List<Way> {
  slots = @find_slots(event, tracks)
  var search = Search(slots), ways = List<Way>()
  while search.advance() {
    if @allows_charge(search.way, event) and @passes_cuts(search.way, tracks) {
      ways.push(search.way)
    }
  }

  ways
}

// Each part's ways are found just once, so narrow cuts on the parts leave few to combine.
fn Decay.find_slots(self, event: [Particle], tracks: [Track]) -> List<Slot> {
  var slots = List<Slot>()
  for k, part in @parts {
    twin = @parts[..k].find_last_where(earlier => earlier.is_twin_of(part))
    slots.push(Slot { ways: part.find_ways(event, tracks), twin })
  }

  slots
}

// Inner decays aren't compared, as at most three fit, and their repeats are dropped in the end.
fn Part.is_twin_of(self, other: Part) -> Bool {
  match self {
    :group(group) => other is :group(same) and same == group
    :pairs(pairs) => other is :pairs(same) and same == pairs
    :decay(_) => false
  }
}

fn Part.find_ways(self, event: [Particle], tracks: [Track]) -> List<Way> {
  var ways = List<Way>()
  match self {
    :group(group) => for at, particle in event {
      if group.has(particle) { ways.push([Member(at, group.rest_mass)]) }
    }
    :pairs(pairs) => for pair in pairs.find(event) {
      ways.push([
        Member(pair.first, pairs.first.rest_mass),
        Member(pair.second, pairs.second.rest_mass),
      ])
    }
    :decay(decay) => return decay.find_ways(event, tracks)
  }

  ways
}

internal fn Decay.allows_charge(self, way: [Member], event: [Particle]) -> Bool {
  @charges.is_empty() or @charges.has(way.sum(member => Int(event[member.at].charge)))
}

fn Decay.passes_cuts(self, way: [Member], tracks: [Track]) -> Bool {
  if @cuts.is_empty() { return true }
  total = add_up(way.sorted(), tracks)
  @cuts.all(cut => cut.passes(total))
}
