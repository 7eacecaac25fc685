// Made-up collisions, for the demo, the benchmark and the tests. Momenta and masses are in GeV.

import math { pi, tau }
import momenta { Particle }
import random { Rng }

pub const muon_mass = 0.105658
pub const pion_mass = 0.139570
pub const kaon_mass = 0.493677

data Species { kind: i32, charge: i8, mass: F64 }

// `pt` is the mean pt of the particle that decays.
data Decay { mass: F64, width: F64, pt: F64, products: [Species; 2] }

const photon = Species { kind: 22, charge: 0, mass: 0.0 }
const muon = Species { kind: 13, charge: -1, mass: muon_mass }
const pion = Species { kind: 211, charge: 1, mass: pion_mass }
const kaon = Species { kind: 321, charge: 1, mass: kaon_mass }

// A Z boson, a Higgs boson, a J/psi and a D0.
const decays = [
  Decay { mass: 91.19, width: 2.5, pt: 15.0, products: [muon, anti(muon)] },
  Decay { mass: 125.2, width: 1.5, pt: 30.0, products: [photon, photon] },
  Decay { mass: 3.097, width: 0.02, pt: 10.0, products: [muon, anti(muon)] },
  Decay { mass: 1.865, width: 0.01, pt: 6.0, products: [anti(kaon), pion] },
]

const debris = [
  pion,
  pion,
  pion,
  anti(pion),
  anti(pion),
  anti(pion),
  photon,
  photon,
  kaon,
  anti(kaon),
]

fn anti(species: Species) -> Species {
  Species { kind: -species.kind, charge: -species.charge, mass: species.mass }
}

pub fn simulate_events(count: Size, seed: Int) -> List<List<Particle>> {
  var rng = random.new(seed)
  List.filled_by(count, _ => simulate_event(edit rng))
}

// One decay, among 8 to 28 soft particles.
fn simulate_event(edit rng: Rng) -> List<Particle> {
  var event = decay_products(decays[rng.below(decays.size)], edit rng)
  for _ in 0..8 + rng.below(21) {
    species = debris[rng.below(debris.size)]
    pt = 0.25 + exponential(0.8, edit rng)
    event.push(measured(species, pt, 5.0 * rng.float() - 2.5, tau * rng.float() - pi))
  }

  rng.shuffle(edit event)
  event
}

// The products fly apart in a random direction, and are then boosted across the beam and along it.
fn decay_products(decay: Decay, edit rng: Rng) -> List<Particle> {
  mass = decay.mass + decay.width * rng.normal()
  [a, b] = decay.products
  p = (
    (mass.powi(2) - (a.mass + b.mass).powi(2)) * (mass.powi(2) - (a.mass - b.mass).powi(2))
  ).sqrt() / (2.0 * mass)
  polar = (2.0 * rng.float() - 1.0).acos()
  azimuth = tau * rng.float()
  across = (exponential(decay.pt, edit rng) / mass).asinh()
  along = rng.normal()
  turn = tau * rng.float()

  [(a, p), (b, -p)].map(((species, momentum)) => {
    energy = momentum.hypot(species.mass)
    x = momentum * polar.sin() * azimuth.cos()
    py = momentum * polar.sin() * azimuth.sin()
    px = x * across.cosh() + energy * across.sinh()
    pz = momentum * polar.cos() * along.cosh()
      + (energy * across.cosh() + x * across.sinh()) * along.sinh()
    pt = px.hypot(py)
    measured(species, pt, (pz / pt).asinh(), (py.atan2(px) + turn).floor_mod(tau) - pi)
  })
}

fn exponential(mean: F64, edit rng: Rng) -> F64 { -mean * (1.0 - rng.float()).ln() }

// Experiments usually keep their values as F32s.
fn measured(species: Species, pt: F64, eta: F64, phi: F64) -> Particle {
  Particle { kind: species.kind, charge: species.charge, pt: F32(pt), eta: F32(eta), phi: F32(phi) }
}
