// The words for choosing particles, pairs and events.

import ./kinematics { PairQuantity, Quantity, RestMasses, Track }
import ./particle { Particle }

pub type Comparison = above | at_least | below | at_most

internal inline fn Comparison.holds(self, value: F64, threshold: F64) -> Bool {
  match self {
    :above => value > threshold
    :at_least => value >= threshold
    :below => value < threshold
    :at_most => value <= threshold
  }
}

// A test of one particle, such as `Cut(:pt, :above, 20.0)`.
pub data Cut { quantity: Quantity, comparison: Comparison, threshold: F64 }

pub fn Cut.new(quantity: Quantity, comparison: Comparison, threshold: F64) -> Cut {
  Cut { quantity, comparison, threshold }
}

internal fn Cut.passes(self, particle: Particle) -> Bool {
  @comparison.holds(@quantity.measure(particle).value, @threshold)
}

// A test of two particles, such as `PairCut(:mass, :below, 120.0)`.
pub data PairCut { quantity: PairQuantity, comparison: Comparison, threshold: F64 }

pub fn PairCut.new(quantity: PairQuantity, comparison: Comparison, threshold: F64) -> PairCut {
  PairCut { quantity, comparison, threshold }
}

internal fn PairCut.passes(self, a: Track, b: Track, rest_masses: RestMasses) -> Bool {
  @comparison.holds(@quantity.measure(a, b, rest_masses).value, @threshold)
}

pub type Charge = any_charge | charged | neutral | positive | negative

// The particles that have one of these kinds and this charge, and pass all the cuts. An empty
// `kinds` allows every kind. In a pair's mass, each is taken to have `rest_mass`, in the unit of
// pt.
pub data Group {
  kinds: List<i32> = [],
  charge: Charge = :any_charge,
  rest_mass: F64,
  cuts: List<Cut> = [],
}

pub fn Group.has(self, particle: Particle) -> Bool {
  @allows(particle.kind, particle.charge) and @cuts.all(cut => cut.passes(particle))
}

internal fn Group.allows(self, kind: i32, charge: i8) -> Bool {
  (@kinds.is_empty() or @kinds.has(kind)) and match @charge {
    :any_charge => true
    :charged => charge != 0
    :neutral => charge == 0
    :positive => charge > 0
    :negative => charge < 0
  }
}

// How the signs of a pair's charges compare. A neutral particle has no sign.
pub type Signs = any_signs | opposite | same

internal inline fn Signs.allow(self, a: i8, b: i8) -> Bool {
  match self {
    :any_signs => true
    :opposite => Int(a) * b < 0
    :same => Int(a) * b > 0
  }
}

// The pairs of a particle from `first` and another from `second` that pass all the cuts.
pub data Pairs { first: Group, second: Group, signs: Signs = :any_signs, cuts: List<PairCut> = [] }

// `first` and `second` are positions in the event.
pub data Pair { first: Int, second: Int, mass: F64 }

internal inline fn Pairs.rest_masses(self) -> RestMasses { (@first.rest_mass, @second.rest_mass) }

internal fn Pairs.passes_cuts(self, a: Track, b: Track) -> Bool {
  @cuts.all(cut => cut.passes(a, b, @rest_masses()))
}

// Returns an event's pairs, in order. Two particles that could each take either side are one pair
// if the sides have the same rest mass, and two if they don't.
pub fn Pairs.find(self, event: [Particle]) -> List<Pair> {
  var pairs = List<Pair>()
  for first, a in event {
    if not @first.has(a) { continue }
    for second, b in event {
      if first == second or not @second.has(b) or not @signs.allow(a.charge, b.charge) { continue }
      is_repeat = second < first
        and @first.rest_mass == @second.rest_mass
        and @first.has(b)
        and @second.has(a)
      if is_repeat { continue }

      (track_a, track_b) = (Track.of(a), Track.of(b))
      if @passes_cuts(track_a, track_b) {
        mass = kinematics.pair_mass(track_a, track_b, @rest_masses()).value
        pairs.push(Pair { first, second, mass })
      }
    }
  }

  pairs
}

// A test of an event. `:particles(2, muons)` asks for at least two muons, and `:pairs` likewise.
// `:custom` holds a function of your own, for anything that the other cases can't say.
pub type Condition =
  | particles(Size, Group)
  | pairs(Size, Pairs)
  | custom(fn([Particle]) -> Bool)
  | all_of(List<Condition>)
  | any_of(List<Condition>)
  | none_of(List<Condition>)

pub data Selection { name: Text, condition: Condition }

pub fn Selection.accepts(self, event: [Particle]) -> Bool { @condition.holds(event) }

fn Condition.holds(self, event: [Particle]) -> Bool {
  match self {
    :particles(least, group) => event.count(particle => group.has(particle)) >= least
    :pairs(least, pairs) => pairs.find(event).size >= least
    :custom(accepts) => accepts(event)
    :all_of(parts) => parts.all(part => part.holds(event))
    :any_of(parts) => parts.any(part => part.holds(event))
    :none_of(parts) => not parts.any(part => part.holds(event))
  }
}
