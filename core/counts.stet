// Whether an event has enough particles or pairs, whichever way its close calls go.

import ./close_calls { Formulas, Verdict }
import ./kinematics { Track, is_track_of }
import ./margins { pair_passes_all }
import ./particle { Particle }
import ./selection { Group, Pairs }

// How many more are needed to have `least`, if every close call misses and if every one passes.
data Shortfall { least: Size, at_worst: Size, at_best: Size }

inline fn Shortfall.new(least: Size) -> Shortfall {
  Shortfall { least, at_worst: least, at_best: least }
}

inline fn Shortfall.count(edit self, item: Verdict) {
  if item == :passes and @at_worst > 0 { @at_worst -= 1 }
  if item != :misses and @at_best > 0 { @at_best -= 1 }
}

inline fn Shortfall.verdict(self) -> Verdict {
  if @at_worst == 0 { :passes } else if @at_best > 0 { :misses } else { :too_close }
}

// Whether the package's own shortfall lies between the two, when it has found this many.
spec fn Shortfall.allows(self, found: Int) -> Bool {
  @at_best <= max(@least - found, 0) <= @at_worst
}

internal fn has_particles(
  least: Size,
  group: Group,
  event: [Particle],
  formulas: Formulas,
) -> Verdict {
  claim result.allows(event.count(particle => group.includes(particle)) >= least)

  var shortfall = Shortfall(least)
  for _done, particle in event {
    invariant shortfall.least == least
      and shortfall.allows(event[.._done].count(each => group.includes(each)))

    if shortfall.at_worst > 0 { shortfall.count(is_member(group, particle, formulas)) }
  }

  shortfall.verdict()
}

internal fn has_pairs(least: Size, pairs: Pairs, event: [Particle], formulas: Formulas) -> Verdict {
  claim result.allows(pairs.listed(event).size >= least)

  var shortfall = Shortfall(least)
  search_pairs(pairs, event, formulas, edit shortfall)
  shortfall.verdict()
}

// Returns the positions of each pair that some formula could find, with the verdict on it.
internal fn judge_pairs(
  pairs: Pairs,
  event: [Particle],
  formulas: Formulas,
) -> List<(Int, Int, Verdict)> {
  claim every (first, second, _) in result { 0 <= first < event.size and 0 <= second < event.size }
  claim has_each(result, pairs.listed(event))

  var list = PairList {}
  search_pairs(pairs, event, formulas, edit list)
  list.judged
}

// What `search_pairs` gives its pairs to.
trait PairCollector {
  is_full(self) -> Bool
  add(edit self, first: Int, second: Int, verdict: Verdict)

  // Whether it's right for an event of this size, in which the package's formulas list these.
  spec accounts_for(self, listed: [(Int, Int)], size: Int) -> Bool
}

Shortfall is PairCollector {
  inline fn is_full(self) -> Bool { @at_worst == 0 }
  inline fn add(edit self, _first: Int, _second: Int, verdict: Verdict) { @count(verdict) }
  spec fn accounts_for(self, listed: [(Int, Int)], _size: Int) -> Bool { @allows(listed.size) }
}

data PairList { judged: List<(Int, Int, Verdict)> = [] }

PairList is PairCollector {
  inline fn is_full(self) -> Bool { false }

  inline fn add(edit self, first: Int, second: Int, verdict: Verdict) {
    @judged.push((first, second, verdict))
  }

  spec fn accounts_for(self, listed: [(Int, Int)], size: Int) -> Bool {
    has_each(@judged, listed)
      and every (first, second, _) in @judged { 0 <= first < size and 0 <= second < size }
  }
}

// Adds each pair that some formula could find, in order, until the collector is full.
inline fn search_pairs(
  pairs: Pairs,
  event: [Particle],
  formulas: Formulas,
  edit collector: any PairCollector,
) {
  proved require collector.accounts_for([], event.size)

  claim collector.accounts_for(pairs.listed(event), event.size)

  for first, a in event {
    is_first = is_member(pairs.first, a, formulas)
    if is_first == :misses {
      proof selection.outsider_has_no_pairs(pairs, event, first, event.size)
      continue
    }

    track = Track.of(a)
    for second, b in event {
      invariant collector.accounts_for(pairs.listed_before(event, first, second), event.size)

      if collector.is_full() { continue }
      uncut = judge_uncut_pair(pairs, event, first, second, is_first, formulas)
      if uncut == :misses { continue }
      is_pair = uncut.both(passes_cuts(pairs, a, track, b, formulas))
      if is_pair != :misses { collector.add(first, second, is_pair) }
    }
  }
}

internal spec fn has_each(judged: [(Int, Int, Verdict)], positions: [(Int, Int)]) -> Bool {
  every (first, second) in positions {
    any each in judged { each.0 == first and each.1 == second and each.2 != :misses }
  }
}

internal inline fn is_member(group: Group, particle: Particle, formulas: Formulas) -> Verdict {
  claim result.allows(group.includes(particle))

  if not group.allows(particle.kind, particle.charge) { return :misses }
  formulas.judge_all(group.cuts, particle)
}

inline fn passes_cuts(
  pairs: Pairs,
  _a: Particle,
  track_a: Track,
  b: Particle,
  formulas: Formulas,
) -> Verdict {
  proved require is_track_of(track_a, _a)

  claim result.allows(pair_passes_all(pairs.cuts, (_a, b), pairs.rest_masses()))

  if pairs.cuts.is_empty() { return :passes }
  formulas.judge_pair_cuts(pairs, track_a, Track.of(b))
}

// The verdict on two particles' being a pair, before the pair's own cuts. `is_first` is that on
// the first particle's being in the first group.
inline fn judge_uncut_pair(
  pairs: Pairs,
  event: [Particle],
  first: Int,
  second: Int,
  is_first: Verdict,
  formulas: Formulas,
) -> Verdict {
  proved require 0 <= first < event.size, 0 <= second < event.size
  proved require is_first.allows(pairs.first.includes(event[first]))

  claim result.allows(pairs.could_pair(event, first, second))

  (a, b) = (event[first], event[second])
  if first == second or not pairs.signs.allow(a.charge, b.charge) { return :misses }
  direct = is_first.both(is_member(pairs.second, b, formulas))
  if direct == :misses or pairs.first.rest_mass != pairs.second.rest_mass { return direct }
  if direct == :passes and first < second { return :passes }
  swapped = is_member(pairs.first, b, formulas).both(is_member(pairs.second, a, formulas))
  if swapped == :misses { return direct }

  // Either order might do, but they're one pair. It's counted where `Pairs.find` would list it.
  fits = direct == :passes or (pairs.first.has(a) and pairs.second.has(b))
  fits_swapped = swapped == :passes or (pairs.first.has(b) and pairs.second.has(a))
  is_counted_here = if fits == fits_swapped { first < second } else { fits }
  if not is_counted_here { :misses } else if swapped == :passes { :passes } else { direct }
}
