// The physics again, written from the textbook formulas. It calls none of the package's code, and
// rounds differently, as a user's own analysis would.

import math { pi, tau }
import momenta { PairQuantity, Particle, Quantity }

pub fn particle_value(quantity: Quantity, particle: Particle) -> F64 {
  match quantity {
    :pt => particle.pt
    :eta => particle.eta
    :abs_eta => particle.eta.abs()
    :phi => particle.phi
    :momentum => particle.pt.hypot(particle.pt * particle.eta.sinh())
  }
}

pub fn pair_value(
  quantity: PairQuantity,
  a: Particle,
  mass_a: F64,
  b: Particle,
  mass_b: F64,
) -> F64 {
  delta_phi = ((a.phi - b.phi + pi).floor_mod(tau) - pi).abs()
  match quantity {
    :mass => {
      energies = (a.pt * a.eta.cosh()).hypot(mass_a) * (b.pt * b.eta.cosh()).hypot(mass_b)
      dot = a.pt * b.pt * (delta_phi.cos() + a.eta.sinh() * b.eta.sinh())
      max(mass_a * mass_a + mass_b * mass_b + 2.0 * (energies - dot), 0.0).sqrt()
    }
    :pt => (a.pt + b.pt * delta_phi.cos()).hypot(b.pt * delta_phi.sin())
    :delta_phi => delta_phi
    :delta_r => delta_phi.hypot(a.eta - b.eta)
  }
}
