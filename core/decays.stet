// The words for describing a decay, and the search for its candidates.

import ./candidates { gather, in_order, particles_of, ways_of }
import ./close_calls { Formulas, Leaning, Verdict, verdict }
import ./combinations {
  Daughter, Search, Slot, Way, Ways, are_among, are_inside, is_inside, lists_in, positions_of,
  twins_in,
}
import ./counts
import ./kinematics { DecayQuantity, Total, Track, is_track_of }
import ./margins { decay_passes_all, total_of }
import ./particle { Particle }
import ./selection { Comparison, Group, Pairs }

// A test of all a decay's particles combined, such as `DecayCut(:mass, :below, 5.6)`.
pub data DecayCut { quantity: DecayQuantity, comparison: Comparison, threshold: F64 }

pub fn DecayCut.new(quantity: DecayQuantity, comparison: Comparison, threshold: F64) -> DecayCut {
  DecayCut { quantity, comparison, threshold }
}

internal fn DecayCut.passes(self, total: Total) -> Bool {
  @comparison.holds(@quantity.measure(total).value, @threshold)
}

// A group is filled by one particle, and a set of pairs by two.
pub type Part = group(Group) | pairs(Pairs) | decay(Decay)

// A plan takes a decay of two or more parts, and six particles at most. `charges` lists the total
// charges that it allows, and an empty list allows any.
pub data Decay { parts: List<Part>, charges: List<Int> = [], cuts: List<DecayCut> = [] }

// `positions` are places in the event, in the order that the decay names its particles.
pub data Candidate { positions: List<Int>, mass: F64 }

// Returns an event's candidates, sorted by their positions. Ways of filling the decay that use the
// same particles, each with the same rest mass, are one candidate, with the positions of the first
// way that passes.
pub fn Decay.find(self, event: [Particle]) -> List<Candidate> {
  claim candidates.are_found(event, result, candidates.listed(self, event))

  tracks = tracks_of(event)
  without_repeats(@find_ways(event, tracks, :as_calculated)).map(way => Candidate {
    positions: positions_of(way),
    mass: DecayQuantity.mass.measure(add_up(way.sorted(), tracks, event)).value,
  })
}

// Whether an event has enough candidates, whichever way its close calls go.
internal fn Decay.has_candidates(
  self,
  least: Size,
  event: [Particle],
  formulas: Formulas,
) -> Verdict {
  claim result.allows(candidates.listed(self, event).size >= least)

  tracks = tracks_of(event)
  if @count(event, tracks, :as_calculated) >= least {
    if @count(event, tracks, :strict(formulas)) >= least { :passes } else { :too_close }
  } else {
    if @count(event, tracks, :lenient(formulas)) < least { :misses } else { :too_close }
  }
}

fn Decay.count(self, event: [Particle], tracks: [Track], leaning: Leaning) -> Int {
  proved require are_tracks_of(tracks, event)

  claim leaning != :as_calculated or result == candidates.listed(self, event).size

  without_repeats(@find_ways(event, tracks, leaning)).size
}

internal fn tracks_of(event: [Particle]) -> List<Track> {
  claim are_tracks_of(result, event)

  event.map(particle => Track.of(particle))
}

internal spec fn are_tracks_of(tracks: [Track], event: [Particle]) -> Bool {
  tracks.size == event.size and every at, track in tracks { is_track_of(track, event[at]) }
}

// Whether a search with this leaning could find these, where the package's formulas find `ways`.
spec fn could_find(leaning: Leaning, found: Ways, ways: Ways) -> Bool {
  match leaning {
    :as_calculated => found == ways
    :lenient(_) => are_among(ways, found)
    :strict(_) => true
  }
}

fn without_repeats(take ways: List<Way>) -> List<Way> {
  claim result == candidates.firsts_of(old ways)

  var seen = Set<Way>(), firsts = List<Way>()
  for _done, way in take ways {
    invariant firsts == candidates.firsts_of((old ways)[.._done])
    invariant every key: Way {
      seen.has(key) == any each in (old ways)[.._done] { in_order(each) == key }
    }

    if seen.add(way.sorted()) { firsts.push(way) }
  }

  firsts
}

// Callers sort the daughters first, so that all the ways of one candidate round alike.
fn add_up(daughters: [Daughter], tracks: [Track], _event: [Particle]) -> Total {
  proved require are_tracks_of(tracks, _event), is_inside(daughters, _event.size)

  claim identical(result, total_of(gather(daughters, _event)))

  var total = Total {}
  for daughter in daughters {
    total = total.plus(tracks[daughter.at], daughter.rest_mass())
  }

  total
}

// Returns the ways of filling the decay that pass, in order.
fn Decay.find_ways(self, event: [Particle], tracks: [Track], leaning: Leaning) -> List<Way> {
  proved require are_tracks_of(tracks, event)

  claim are_inside(result, event.size) and could_find(leaning, result, ways_of(:decay(self), event))

  slots = @find_slots(event, tracks, leaning)
  spec all = combinations.combinations(lists_in(slots), twins_in(slots))
  var search = Search(slots), ways = List<Way>()
  spec var done: Ways = []
  while search.advance() {
    invariant done + search.remaining() == all
    invariant are_inside(ways, event.size)
    invariant leaning != :as_calculated
      or ways == done.filter(way => candidates.passes(self, way, event))
    invariant leaning is not :lenient(_) or every way in done {
      if candidates.passes(self, way, event) { ways.has(way) }
    }

    decreases search.remaining().size

    spec done = done + [search.way]
    if @allows_charge(search.way, event) and @passes_cuts(search.way, tracks, event, leaning) {
      ways.push(search.way)
    }
  }

  ways
}

// Whether a search of these slots stays in the event, and tries what its leaning says.
internal spec fn Decay.are_slots(self, slots: [Slot], event: [Particle], leaning: Leaning) -> Bool {
  all = combinations.combinations(lists_in(slots), twins_in(slots))
  are_inside(all, event.size) and could_find(leaning, all, candidates.tried(self, event))
}

// Whether a search of these slots stays in the event, and tries at least what the package's own
// formulas would. That's all that the proofs need of a lenient search, whatever its Formulas.
internal spec fn Decay.is_covered_by(self, slots: [Slot], event: [Particle]) -> Bool {
  all = combinations.combinations(lists_in(slots), twins_in(slots))
  are_inside(all, event.size) and are_among(candidates.tried(self, event), all)
}

// Each part's ways are found just once, so narrow cuts on the parts leave few to combine.
internal fn Decay.find_slots(
  self,
  event: [Particle],
  tracks: [Track],
  leaning: Leaning,
) -> List<Slot> {
  proved require are_tracks_of(tracks, event)

  claim @are_slots(result, event, leaning)
  claim every slot in result { are_inside(slot.ways, event.size) }

  var slots = List<Slot>()
  for k, part in @parts {
    invariant slots.size == k and every i, slot in slots {
      are_inside(slot.ways, event.size)
        and could_find(leaning, slot.ways, ways_of(@parts[i], event))
        and slot.twin == candidates.twins_of(@parts)[i]
    }

    twin = @parts[..k].find_last_where(earlier => earlier.is_twin_of(part))
    slots.push(Slot { ways: part.find_ways(event, tracks, leaning), twin })
  }

  proof {
    lists = @parts.map(part => ways_of(part, event))
    combinations.combinations_are_inside(lists_in(slots), twins_in(slots), event.size)
    if leaning == :as_calculated { prove lists_in(slots) == lists }
    if leaning is :lenient(_) {
      combinations.combinations_grow(lists, lists_in(slots), twins_in(slots))
    }
  }

  slots
}

// Inner decays aren't compared, as at most three fit, and their repeats are dropped in the end.
internal fn Part.is_twin_of(self, other: Part) -> Bool {
  match self {
    :group(group) => other is :group(same) and same == group
    :pairs(pairs) => other is :pairs(same) and same == pairs
    :decay(_) => false
  }
}

fn Part.find_ways(self, event: [Particle], tracks: [Track], leaning: Leaning) -> List<Way> {
  proved require are_tracks_of(tracks, event)

  claim are_inside(result, event.size) and could_find(leaning, result, ways_of(self, event))

  match self {
    :group(group) => find_singles(group, event, leaning)
    :pairs(pairs) => find_pairs(pairs, event, leaning)
    :decay(decay) => decay.find_ways(event, tracks, leaning)
  }
}

fn find_singles(group: Group, event: [Particle], leaning: Leaning) -> List<Way> {
  claim are_inside(result, event.size)
    and could_find(leaning, result, candidates.singles_of(group, event))

  var ways = List<Way>()
  for at, particle in event {
    is_member = match leaning {
      :as_calculated => group.has(particle)
      :lenient(formulas) | :strict(formulas) =>
        leaning.accepts(counts.is_member(group, particle, formulas))
    }

    if is_member { ways.push([Daughter(at, group.rest_mass)]) }
  }

  ways
}

fn find_pairs(pairs: Pairs, event: [Particle], leaning: Leaning) -> List<Way> {
  claim are_inside(result, event.size)
    and could_find(leaning, result, ways_of(:pairs(pairs), event))

  :lenient(formulas) | :strict(formulas) =
    leaning else return pairs.find(event).map(pair => pair_way(pairs, pair.first, pair.second))

  var ways = List<Way>()
  judged = counts.judge_pairs(pairs, event, formulas)
  for _done, (first, second, verdict) in judged {
    invariant every k in 0.._done {
      if leaning.accepts(judged[k].2) { ways.has(pair_way(pairs, judged[k].0, judged[k].1)) }
    }

    if leaning.accepts(verdict) { ways.push(pair_way(pairs, first, second)) }
  }

  ways
}

fn pair_way(pairs: Pairs, first: Int, second: Int) -> Way {
  [Daughter(first, pairs.first.rest_mass), Daughter(second, pairs.second.rest_mass)]
}

internal fn Decay.allows_charge(self, way: [Daughter], event: [Particle]) -> Bool {
  proved require is_inside(way, event.size)

  claim result == candidates.has_charge(self, way, event)

  @charges.is_empty() or @charges.has(way.sum(daughter => Int(event[daughter.at].charge)))
}

internal fn Decay.passes_cuts(
  self,
  way: [Daughter],
  tracks: [Track],
  event: [Particle],
  leaning: Leaning,
) -> Bool {
  spec passes = decay_passes_all(@cuts, particles_of(way, event))

  proved require are_tracks_of(tracks, event), is_inside(way, event.size)

  claim leaning != :as_calculated or result == passes
  claim if leaning is :lenient(_) and passes { result }

  if @cuts.is_empty() { return true }
  total = add_up(way.sorted(), tracks, event)
  if leaning == :as_calculated { return @cuts.all(cut => cut.passes(total)) }
  @cuts.all(
    cut => leaning.accepts(verdict(cut.quantity.measure(total), cut.comparison, cut.threshold))
  )
}
