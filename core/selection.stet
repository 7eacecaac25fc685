// The words for choosing particles, pairs and events.

import ./candidates
import ./decays { Decay }
import ./kinematics { PairQuantity, Quantity, RestMasses, Track }
import ./margins { mass_of, pair_passes_all }
import ./particle { Particle }

pub type Comparison = above | at_least | below | at_most

internal inline fn Comparison.holds(self, value: F64, threshold: F64) -> Bool {
  match self {
    :above => value > threshold
    :at_least => value >= threshold
    :below => value < threshold
    :at_most => value <= threshold
  }
}

// A test of one particle, such as `Cut(:pt, :above, 20.0)`.
pub data Cut { quantity: Quantity, comparison: Comparison, threshold: F64 }

pub fn Cut.new(quantity: Quantity, comparison: Comparison, threshold: F64) -> Cut {
  Cut { quantity, comparison, threshold }
}

internal fn Cut.passes(self, particle: Particle) -> Bool {
  @comparison.holds(@quantity.measure(particle).value, @threshold)
}

internal inline fn Cut.distance(self, particle: Particle) -> F64 {
  (@quantity.measure(particle).value - @threshold).abs()
}

// A test of two particles, such as `PairCut(:mass, :below, 120.0)`.
pub data PairCut { quantity: PairQuantity, comparison: Comparison, threshold: F64 }

pub fn PairCut.new(quantity: PairQuantity, comparison: Comparison, threshold: F64) -> PairCut {
  PairCut { quantity, comparison, threshold }
}

internal fn PairCut.passes(self, a: Track, b: Track, rest_masses: RestMasses) -> Bool {
  @comparison.holds(@quantity.measure(a, b, rest_masses).value, @threshold)
}

pub type Charge = any_charge | charged | neutral | positive | negative

// The particles that have one of these kinds and this charge, and pass all the cuts. An empty
// `kinds` allows every kind. In a combined mass, each is taken to have `rest_mass`, in the unit of
// pt.
pub data Group {
  kinds: List<i32> = [],
  charge: Charge = :any_charge,
  rest_mass: F64,
  cuts: List<Cut> = [],
}

pub fn Group.has(self, particle: Particle) -> Bool {
  claim result == @includes(particle)

  @allows(particle.kind, particle.charge) and @cuts.all(cut => cut.passes(particle))
}

internal spec fn Group.includes(self, particle: Particle) -> Bool {
  opaque
  @allows(particle.kind, particle.charge) and every cut in @cuts { cut.passes(particle) }
}

internal fn Group.allows(self, kind: i32, charge: i8) -> Bool {
  (@kinds.is_empty() or @kinds.has(kind)) and match @charge {
    :any_charge => true
    :charged => charge != 0
    :neutral => charge == 0
    :positive => charge > 0
    :negative => charge < 0
  }
}

// How the signs of a pair's charges compare. A neutral particle has no sign.
pub type Signs = any_signs | opposite | same

internal inline fn Signs.allow(self, a: i8, b: i8) -> Bool {
  claim if a == 0 or b == 0 { result == (self == :any_signs) }

  match self {
    :any_signs => true
    :opposite => Int(a) * b < 0
    :same => Int(a) * b > 0
  }
}

// The pairs of a particle from `first` and another from `second` that pass all the cuts.
pub data Pairs { first: Group, second: Group, signs: Signs = :any_signs, cuts: List<PairCut> = [] }

// `first` and `second` are positions in the event.
pub data Pair { first: Int, second: Int, mass: F64 }

internal inline fn Pairs.rest_masses(self) -> RestMasses { (@first.rest_mass, @second.rest_mass) }

internal fn Pairs.passes_cuts(self, a: Track, b: Track) -> Bool {
  @cuts.all(cut => cut.passes(a, b, @rest_masses()))
}

// Returns an event's pairs, in order. Two particles that could each take either side are one pair
// if the sides have the same rest mass, and two if they don't.
pub fn Pairs.find(self, event: [Particle]) -> List<Pair> {
  claim @are_found(event, result, @listed(event))

  var pairs = List<Pair>()
  for first in 0..event.size { @find_partners(event, first, edit pairs) }

  pairs
}

inline fn Pairs.find_partners(self, event: [Particle], first: Int, edit pairs: List<Pair>) {
  proved require 0 <= first < event.size, @are_found(event, pairs, @listed_before(event, first, 0))

  claim @are_found(event, pairs, @listed_before(event, first, event.size))

  a = event[first]
  if not @first.has(a) {
    proof outsider_has_no_pairs(self, event, first, event.size)
    return
  }

  for second, b in event {
    invariant @are_found(event, pairs, @listed_before(event, first, second))

    if first == second or not @second.has(b) or not @signs.allow(a.charge, b.charge) { continue }
    is_repeat =
      second < first and @first.rest_mass == @second.rest_mass and @first.has(b) and @second.has(a)
    if is_repeat { continue }

    (track_a, track_b) = (Track.of(a), Track.of(b))
    prove kinematics.is_track_of(track_a, a) and kinematics.is_track_of(track_b, b)
    prove every cut in @cuts {
      margins.pair_passes(cut, (a, b), @rest_masses())
        == cut.passes(track_a, track_b, @rest_masses())
    }

    if @passes_cuts(track_a, track_b) {
      mass = kinematics.pair_mass(track_a, track_b, @rest_masses()).value
      pairs.push(Pair { first, second, mass })
    }
  }
}

// Whether the particles at two positions would be a pair, if they passed the pair's own cuts.
internal spec fn Pairs.could_pair(self, event: [Particle], first: Int, second: Int) -> Bool {
  opaque

  claim if result { 0 <= first < event.size and 0 <= second < event.size }

  if not (0 <= first < event.size and 0 <= second < event.size) or first == second { return false }
  (a, b) = (event[first], event[second])
  can_swap = @first.rest_mass == @second.rest_mass and @first.includes(b) and @second.includes(a)
  @first.includes(a)
    and @second.includes(b)
    and @signs.allow(a.charge, b.charge)
    and (first < second or not can_swap)
}

internal spec fn Pairs.has_pair(self, event: [Particle], first: Int, second: Int) -> Bool {
  @could_pair(event, first, second)
    and pair_passes_all(@cuts, (event[first], event[second]), @rest_masses())
}

// The positions of all the event's pairs.
internal spec fn Pairs.listed(self, event: [Particle]) -> [(Int, Int)] {
  @listed_before(event, event.size, 0)
}

internal spec fn Pairs.listed_before(
  self,
  event: [Particle],
  first: Int,
  second: Int,
) -> [(Int, Int)] {
  decreases (max(first, 0), max(second, 0))

  claim every (i, j) in result { @has_pair(event, i, j) }

  if second <= 0 {
    return if first <= 0 { [] } else { @listed_before(event, first - 1, event.size) }
  }

  earlier = @listed_before(event, first, second - 1)
  if @has_pair(event, first, second - 1) { earlier + [(first, second - 1)] } else { earlier }
}

// Whether `found` has just these positions, each with its mass.
internal spec fn Pairs.are_found(
  self,
  event: [Particle],
  found: [Pair],
  positions: [(Int, Int)],
) -> Bool {
  found.size == positions.size and every k, pair in found {
    pair.first == positions[k].0
      and pair.second == positions[k].1
      and 0 <= pair.first < event.size
      and 0 <= pair.second < event.size
      and identical(pair.mass, mass_of((event[pair.first], event[pair.second]), @rest_masses()))
  }
}

internal proof fn outsider_has_no_pairs(pairs: Pairs, event: [Particle], first: Int, second: Int) {
  require 0 <= first < event.size, not pairs.first.includes(event[first]), second >= 0

  claim pairs.listed_before(event, first, second) == pairs.listed_before(event, first, 0)

  if second > 0 { outsider_has_no_pairs(pairs, event, first, second - 1) }
}

// A test of an event. `:particles(2, muons)` asks for at least two muons, and `:pairs` and
// `:candidates` likewise. `:custom` holds a function of your own, for anything that the other cases
// can't say. Parts are tried in order until one settles the answer, so a function can rely on those
// before it.
pub type Condition =
  | particles(Size, Group)
  | pairs(Size, Pairs)
  | candidates(Size, Decay)
  | custom(fn([Particle]) -> Bool)
  | all_of(List<Condition>)
  | any_of(List<Condition>)
  | none_of(List<Condition>)

pub data Selection { name: Text, condition: Condition }

pub fn Selection.accepts(self, event: [Particle]) -> Bool {
  claim result == @condition.is_met_by(event)

  @condition.holds(event)
}

fn Condition.holds(self, event: [Particle]) -> Bool {
  claim result == @is_met_by(event)

  match self {
    :particles(least, group) => event.count(particle => group.has(particle)) >= least
    :pairs(least, pairs) => pairs.find(event).size >= least
    :candidates(least, decay) => decay.find(event).size >= least
    :custom(accepts) => accepts(event)
    :all_of(parts) => parts.all(part => part.holds(event))
    :any_of(parts) => parts.any(part => part.holds(event))
    :none_of(parts) => not parts.any(part => part.holds(event))
  }
}

internal spec fn Condition.is_met_by(self, event: [Particle]) -> Bool {
  match self {
    :particles(least, group) => event.count(particle => group.includes(particle)) >= least
    :pairs(least, pairs) => pairs.listed(event).size >= least
    :candidates(least, decay) => candidates.listed(decay, event).size >= least
    :custom(accepts) => accepts(event)
    :all_of(parts) => every part in parts { part.is_met_by(event) }
    :any_of(parts) => any part in parts { part.is_met_by(event) }
    :none_of(parts) => every part in parts { not part.is_met_by(event) }
  }
}
