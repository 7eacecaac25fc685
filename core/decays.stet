// The words for describing a decay, and the search for its candidates.

import ./combinations { Member, Search, Slot, Way, positions_of }
import ./counts
import ./kinematics { DecayQuantity, Total, Track }
import ./particle { Particle }
import ./selection { Comparison, Group, Pairs }
import ./thresholds { Verdict, verdict }

// A test of all a decay's particles combined, such as `DecayCut(:mass, :below, 5.6)`.
pub data DecayCut { quantity: DecayQuantity, comparison: Comparison, threshold: F64 }

pub fn DecayCut.new(quantity: DecayQuantity, comparison: Comparison, threshold: F64) -> DecayCut {
  DecayCut { quantity, comparison, threshold }
}

internal fn DecayCut.passes(self, total: Total) -> Bool {
  @comparison.holds(@quantity.measure(total).value, @threshold)
}

// A group is filled by one particle, and a set of pairs by two.
pub type Part = group(Group) | pairs(Pairs) | decay(Decay)

// A plan takes a decay of two or more parts, and six particles at most. `charges` lists the total
// charges that it allows, and an empty list allows any.
pub data Decay { parts: List<Part>, charges: List<Int> = [], cuts: List<DecayCut> = [] }

// `positions` are places in the event, in the order that the decay names its particles.
pub data Candidate { positions: List<Int>, mass: F64 }

// Returns an event's candidates, sorted by their positions. Ways of filling the decay that use the
// same particles, each with the same rest mass, are one candidate, with the positions of the first
// way that passes.
pub fn Decay.find(self, event: [Particle]) -> List<Candidate> {
  tracks = tracks_of(event)
  without_repeats(@find_ways(event, tracks, :as_calculated)).map(way => Candidate {
    positions: positions_of(way),
    mass: DecayQuantity.mass.measure(add_up(way.sorted(), tracks)).value,
  })
}

// Whether an event has enough candidates, whichever way its closest cuts are called.
internal fn Decay.has_candidates(self, least: Size, event: [Particle]) -> Verdict {
  tracks = tracks_of(event)
  if @count(event, tracks, :as_calculated) >= least {
    if @count(event, tracks, :strict) >= least { :passes } else { :too_close }
  } else {
    if @count(event, tracks, :lenient) < least { :misses } else { :too_close }
  }
}

fn Decay.count(self, event: [Particle], tracks: [Track], leaning: Leaning) -> Int {
  without_repeats(@find_ways(event, tracks, leaning)).size
}

internal fn tracks_of(event: [Particle]) -> List<Track> {
  event.map(particle => Track.of(particle))
}

// How a search treats a cut that's too close to call.
internal type Leaning = as_calculated | lenient | strict

fn Leaning.accepts(self, verdict: Verdict) -> Bool {
  verdict == :passes or (verdict == :too_close and self == :lenient)
}

fn without_repeats(take ways: List<Way>) -> List<Way> {
  var seen = Set<Way>(), firsts = List<Way>()
  for way in take ways {
    if seen.add(way.sorted()) { firsts.push(way) }
  }

  firsts
}

// Callers sort the members first, so that all the ways of one candidate round alike.
internal fn add_up(members: [Member], tracks: [Track]) -> Total {
  var total = Total {}
  for member in members { total = total.plus(tracks[member.at], member.rest_mass()) }
  total
}

// Returns the ways of filling the decay that pass, in order.
fn Decay.find_ways(self, event: [Particle], tracks: [Track], leaning: Leaning) -> List<Way> {
  slots = @find_slots(event, tracks, leaning)
  var search = Search(slots), ways = List<Way>()
  while search.advance() {
    if @allows_charge(search.way, event) and @passes_cuts(search.way, tracks, leaning) {
      ways.push(search.way)
    }
  }

  ways
}

// Each part's ways are found just once, so narrow cuts on the parts leave few to combine.
internal fn Decay.find_slots(
  self,
  event: [Particle],
  tracks: [Track],
  leaning: Leaning,
) -> List<Slot> {
  var slots = List<Slot>()
  for k, part in @parts {
    twin = @parts[..k].find_last_where(earlier => earlier.is_twin_of(part))
    slots.push(Slot { ways: part.find_ways(event, tracks, leaning), twin })
  }

  slots
}

// Inner decays aren't compared, as at most three fit, and their repeats are dropped in the end.
fn Part.is_twin_of(self, other: Part) -> Bool {
  match self {
    :group(group) => other is :group(same) and same == group
    :pairs(pairs) => other is :pairs(same) and same == pairs
    :decay(_) => false
  }
}

fn Part.find_ways(self, event: [Particle], tracks: [Track], leaning: Leaning) -> List<Way> {
  match self {
    :group(group) => find_singles(group, event, leaning)
    :pairs(pairs) => find_pairs(pairs, event, leaning)
    :decay(decay) => decay.find_ways(event, tracks, leaning)
  }
}

fn find_singles(group: Group, event: [Particle], leaning: Leaning) -> List<Way> {
  var ways = List<Way>()
  for at, particle in event {
    is_member = if leaning == :as_calculated {
      group.has(particle)
    } else {
      leaning.accepts(counts.is_member(group, particle))
    }

    if is_member { ways.push([Member(at, group.rest_mass)]) }
  }

  ways
}

fn find_pairs(pairs: Pairs, event: [Particle], leaning: Leaning) -> List<Way> {
  if leaning == :as_calculated {
    return pairs.find(event).map(pair => pair_way(pairs, pair.first, pair.second))
  }

  var ways = List<Way>()
  for (first, second, verdict) in counts.judge_pairs(pairs, event) {
    if leaning.accepts(verdict) { ways.push(pair_way(pairs, first, second)) }
  }

  ways
}

fn pair_way(pairs: Pairs, first: Int, second: Int) -> Way {
  [Member(first, pairs.first.rest_mass), Member(second, pairs.second.rest_mass)]
}

internal fn Decay.allows_charge(self, way: [Member], event: [Particle]) -> Bool {
  @charges.is_empty() or @charges.has(way.sum(member => Int(event[member.at].charge)))
}

internal fn Decay.passes_cuts(self, way: [Member], tracks: [Track], leaning: Leaning) -> Bool {
  if @cuts.is_empty() { return true }
  total = add_up(way.sorted(), tracks)
  if leaning == :as_calculated { return @cuts.all(cut => cut.passes(total)) }
  @cuts.all(
    cut => leaning.accepts(verdict(cut.quantity.measure(total), cut.comparison, cut.threshold))
  )
}
