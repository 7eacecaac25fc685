// The quantities that physicists calculate from one particle or several.

import math { tau }
import ./close_calls { Measurement, formula_error }
import ./particle { Field, Particle }

// A particle's momentum, with the slow functions of its angles already worked out. `p` is its size.
internal data Track { eta: F64, phi: F64, px: F64, py: F64, pz: F64, p: F64 }

internal fn Track.of(particle: Particle) -> Track {
  Particle { pt, eta, phi, .. } = particle
  forward = eta.exp()
  backward = 1.0 / forward
  Track {
    eta,
    phi,
    px: pt * phi.cos(),
    py: pt * phi.sin(),
    pz: 0.5 * pt * (forward - backward),
    p: 0.5 * pt * (forward + backward),
  }
}

internal spec fn is_track_of(track: Track, particle: Particle) -> Bool {
  identical(track, track_of(particle))
}

// This keeps the formulas out of the proofs that don't need them.
internal spec fn track_of(particle: Particle) -> Track {
  opaque
  Track.of(particle)
}

internal fn Track.energy(self, rest_mass: F64) -> F64 { (@p * @p + rest_mass * rest_mass).sqrt() }

// `momentum` is the size of the whole momentum, along the beam as well as across it.
pub type Quantity = pt | eta | abs_eta | phi | momentum

internal table Quantity.depends_on(self, field: Field) -> Bool {
  :pt or :momentum              | :pt  => true
  :eta or :abs_eta or :momentum | :eta => true
  :phi                          | :phi => true
  _                             | _    => false
}

internal inline fn Quantity.measure(self, particle: Particle) -> Measurement {
  match self {
    :pt => Measurement { value: particle.pt, margin: 0.0 }
    :eta => Measurement { value: particle.eta, margin: 0.0 }
    :abs_eta => Measurement { value: particle.eta.abs(), margin: 0.0 }
    :phi => Measurement { value: particle.phi, margin: 0.0 }
    :momentum => {
      value = particle.pt * particle.eta.cosh()
      Measurement { value, margin: formula_error * value }
    }
  }
}

// `mass` and `pt` are those of the two particles combined. `delta_phi` is the angle between them
// around the beam, from 0 to pi, and `delta_r` is their distance in eta and phi.
pub type PairQuantity = mass | pt | delta_phi | delta_r

internal table PairQuantity.depends_on(self, field: Field) -> Bool {
  :mass    | _    => true
  :pt      | :pt  => true
  :delta_r | :eta => true
  _        | :phi => true
  _        | _    => false
}

internal inline fn PairQuantity.is_angle(self) -> Bool { self is :delta_phi | :delta_r }

// The rest masses of a pair's first and second particles.
internal type RestMasses = (F64, F64)

internal inline fn PairQuantity.measure(
  self,
  a: Track,
  b: Track,
  rest_masses: RestMasses,
) -> Measurement {
  match self {
    :mass => pair_mass(a, b, rest_masses)
    :pt => Measurement {
      value: length(a.px + b.px, a.py + b.py),
      margin: formula_error * (a.px.abs() + a.py.abs() + b.px.abs() + b.py.abs()),
    }
    :delta_phi => Measurement { value: delta_phi(a, b), margin: angle_margin(a.phi, b.phi) }
    :delta_r => Measurement {
      value: length(a.eta - b.eta, delta_phi(a, b)),
      margin: angle_margin(a.eta, b.eta) + angle_margin(a.phi, b.phi),
    }
  }
}

internal inline fn pair_mass(a: Track, b: Track, rest_masses: RestMasses) -> Measurement {
  claim not (result.margin < 0.0)

  energy = a.energy(rest_masses.0) + b.energy(rest_masses.1)
  invariant_mass(energy, a.px + b.px, a.py + b.py, a.pz + b.pz)
}

// The `mass` or the `pt` of all a decay's particles combined.
pub type DecayQuantity = mass | pt

internal table DecayQuantity.depends_on(self, field: Field) -> Bool {
  :pt | :eta => false
  _   | _    => true
}

// The energy and momentum of several particles. `spread` is what their pt would be, roughly, if
// nothing canceled.
internal data Total {
  energy: F64 = 0.0,
  px: F64 = 0.0,
  py: F64 = 0.0,
  pz: F64 = 0.0,
  spread: F64 = 0.0,
}

internal inline fn Total.plus(self, track: Track, rest_mass: F64) -> Total {
  Total {
    energy: @energy + track.energy(rest_mass),
    px: @px + track.px,
    py: @py + track.py,
    pz: @pz + track.pz,
    spread: @spread + track.px.abs() + track.py.abs(),
  }
}

// This cancels, so it's only good for choosing bits.
internal inline fn Total.without(self, track: Track, rest_mass: F64) -> Total {
  Total {
    ..self,
    energy: @energy - track.energy(rest_mass),
    px: @px - track.px,
    py: @py - track.py,
    pz: @pz - track.pz,
  }
}

internal inline fn DecayQuantity.measure(self, total: Total) -> Measurement {
  claim self == :pt or not (result.margin < 0.0)

  match self {
    :mass => invariant_mass(total.energy, total.px, total.py, total.pz)
    :pt => Measurement { value: length(total.px, total.py), margin: formula_error * total.spread }
  }
}

inline fn invariant_mass(energy: F64, px: F64, py: F64, pz: F64) -> Measurement {
  mass = max(energy * energy - (px * px + py * py + pz * pz), 0.0).sqrt()

  // The subtraction cancels, so the margin in the mass's square goes by the energy's.
  square_margin = formula_error * energy * energy
  margin = square_margin / max(mass, formula_error.sqrt() * energy)

  // It isn't negative anyway, but the prover can't see that.
  Measurement { value: mass, margin: margin.abs() }
}

fn delta_phi(a: Track, b: Track) -> F64 {
  difference = a.phi - b.phi
  (difference - tau * (difference / tau).round_half_even()).abs()
}

fn angle_margin(a: F64, b: F64) -> F64 { formula_error * (1.0 + a.abs() + b.abs()) }

fn length(x: F64, y: F64) -> F64 { (x * x + y * y).sqrt() }
