// The physics again, written from the textbook formulas. It calls none of the package's code, and
// rounds differently, as a user's own analysis would. Where there's a `bias`, each calculated value
// is multiplied by it before it's cut on, to stand for yet another formula.

import math { pi, tau }
import momenta {
  Candidate, Comparison, Condition, Decay, DecayQuantity, Group, PairQuantity, Pairs, Part,
  Particle, Quantity,
}

pub fn particle_value(quantity: Quantity, particle: Particle) -> F64 {
  match quantity {
    :pt => particle.pt
    :eta => particle.eta
    :abs_eta => particle.eta.abs()
    :phi => particle.phi
    :momentum => particle.pt.hypot(particle.pt * eta_of_momentum(particle).sinh())
  }
}

// A particle that has no pt has no momentum, even if its eta was worked out as NaN.
fn eta_of_momentum(particle: Particle) -> F64 {
  if particle.pt == 0.0 { 0.0 } else { particle.eta }
}

pub fn pair_value(
  quantity: PairQuantity,
  a: Particle,
  mass_a: F64,
  b: Particle,
  mass_b: F64,
) -> F64 {
  delta_phi = ((a.phi - b.phi + pi).floor_mod(tau) - pi).abs()
  match quantity {
    :mass => {
      (eta_a, eta_b) = (eta_of_momentum(a), eta_of_momentum(b))
      energies = (a.pt * eta_a.cosh()).hypot(mass_a) * (b.pt * eta_b.cosh()).hypot(mass_b)
      dot = a.pt * b.pt * (delta_phi.cos() + eta_a.sinh() * eta_b.sinh())
      max(mass_a * mass_a + mass_b * mass_b + 2.0 * (energies - dot), 0.0).sqrt()
    }
    :pt => (a.pt + b.pt * delta_phi.cos()).hypot(b.pt * delta_phi.sin())
    :delta_phi => delta_phi
    :delta_r => delta_phi.hypot(a.eta - b.eta)
  }
}

fn holds(comparison: Comparison, value: F64, threshold: F64) -> Bool {
  match comparison {
    :above => threshold < value
    :at_least => threshold <= value
    :below => threshold > value
    :at_most => threshold >= value
  }
}

pub fn is_member(group: Group, particle: Particle, bias: F64 = 1.0) -> Bool {
  signs: List<Int> = match group.charge {
    :any_charge => [-1, 0, 1]
    :charged => [-1, 1]
    :neutral => [0]
    :positive => [1]
    :negative => [-1]
  }

  signs.has(Int(particle.charge).sign())
    and (group.kinds == [] or group.kinds.has(particle.kind))
    and group.cuts.all(cut => {
      factor = if cut.quantity == :momentum { bias } else { 1.0 }
      holds(cut.comparison, factor * particle_value(cut.quantity, particle), cut.threshold)
    })
}

// Returns each ordered pair's positions and mass.
pub fn ordered_pairs(pairs: Pairs, event: [Particle], bias: F64 = 1.0) -> List<((Int, Int), F64)> {
  var found = List<((Int, Int), F64)>()
  for i, a in event {
    for j, b in event {
      if i == j or not is_member(pairs.first, a, bias) or not is_member(pairs.second, b, bias) {
        continue
      }

      sign = Int(a.charge).sign() * Int(b.charge).sign()
      if (pairs.signs == :opposite and sign != -1) or (pairs.signs == :same and sign != 1) {
        continue
      }

      (mass_a, mass_b) = (pairs.first.rest_mass, pairs.second.rest_mass)
      passes = pairs.cuts.all(cut => {
        holds(cut.comparison, bias * pair_value(cut.quantity, a, mass_a, b, mass_b), cut.threshold)
      })

      if passes {
        found.push(((i, j), pair_value(:mass, a, mass_a, b, mass_b)))
      }
    }
  }

  found
}

pub fn count_pairs(pairs: Pairs, event: [Particle], bias: F64) -> Int {
  found = ordered_pairs(pairs, event, bias).map(each => each.0)
  if pairs.first.rest_mass != pairs.second.rest_mass { return found.size }
  Set.of(found.map(((i, j)) => (min(i, j), max(i, j)))).size
}

// The position and the rest mass of each particle.
pub type Filling = List<(Int, F64)>

// The mass is worked out from those of the pairs, and the pt along the first particle's direction.
pub fn decay_value(quantity: DecayQuantity, filling: Filling, event: [Particle]) -> F64 {
  var square = 0.0, along = 0.0, across = 0.0
  for k, (i, mass_a) in filling {
    square -= F64(filling.size - 2) * mass_a * mass_a
    for (j, mass_b) in filling[..k] {
      square += pair_value(:mass, event[i], mass_a, event[j], mass_b).powi(2)
    }

    angle = event[i].phi - event[filling[0].0].phi
    along += event[i].pt * angle.cos()
    across += event[i].pt * angle.sin()
  }

  if quantity == :mass { max(square, 0.0).sqrt() } else { along.hypot(across) }
}

// Returns every way of filling a part, in every order.
pub fn fillings(part: Part, event: [Particle], bias: F64 = 1.0) -> List<Filling> {
  var all = List<Filling>()
  match part {
    :group(group) => for i, particle in event {
      if is_member(group, particle, bias) { all.push([(i, group.rest_mass)]) }
    }
    :pairs(pairs) => for ((i, j), _) in ordered_pairs(pairs, event, bias) {
      all.push([(i, pairs.first.rest_mass), (j, pairs.second.rest_mass)])
    }
    :decay(decay) => {
      all.push([])
      for inner in decay.parts {
        tails = fillings(inner, event, bias)
        all = all.flat_map(head => tails.map(tail => head + tail))
        all.retain(filling => Set.of(filling.map(each => each.0)).size == filling.size)
      }

      all.retain(filling => {
        charge = filling.sum(each => Int(event[each.0].charge))
        (decay.charges == [] or decay.charges.has(charge)) and decay.cuts.all(cut => {
          holds(cut.comparison, bias * decay_value(cut.quantity, filling, event), cut.threshold)
        })
      })
    }
  }

  all
}

pub fn candidates(decay: Decay, event: [Particle], bias: F64 = 1.0) -> List<Candidate> {
  var firsts = List<Filling>()
  for filling in fillings(:decay(decay), event, bias).sorted_by(each => each.map(one => one.0)) {
    if not firsts.any(first => filling.all(each => first.has(each))) { firsts.push(filling) }
  }

  firsts.map(filling => Candidate {
    positions: filling.map(each => each.0),
    mass: decay_value(:mass, filling, event),
  })
}

pub fn accepts(condition: Condition, event: [Particle], bias: F64) -> Bool {
  match condition {
    :particles(least, group) => event.count(each => is_member(group, each, bias)) >= least
    :pairs(least, pairs) => count_pairs(pairs, event, bias) >= least
    :candidates(least, decay) => candidates(decay, event, bias).size >= least
    :custom(function) => function(event)
    :all_of(parts) => parts.all(part => accepts(part, event, bias))
    :any_of(parts) => parts.any(part => accepts(part, event, bias))
    :none_of(parts) => not parts.any(part => accepts(part, event, bias))
  }
}
