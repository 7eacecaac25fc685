// A particle as a detector reports it.

import math { pi, tau }

// `kind` is the particle's type, normally its PDG number, such as 13 for a muon. `pt` is its
// momentum across the beam, in any unit. Its direction is `eta`, the pseudorapidity, and `phi`, the
// angle around the beam in radians.
pub data Particle { kind: i32, charge: i8, pt: F64, eta: F64, phi: F64 }

// The parts of a particle that are rounded.
pub type Field = pt | eta | phi

pub inline fn Particle.get(self, field: Field) -> F64 {
  match field {
    :pt => @pt
    :eta => @eta
    :phi => @phi
  }
}

internal inline fn Particle.set(edit self, field: Field, value: F64) {
  match field {
    :pt => @pt = value
    :eta => @eta = value
    :phi => @phi = value
  }
}

// Whether the numbers could describe a particle.
pub fn Particle.is_valid(self) -> Bool {
  @pt >= 0.0 and @pt.is_finite() and @eta.is_finite() and @phi.is_finite()
}

// Whether converting the value to 32 bits and back changes nothing.
internal spec fn is_f32(value: F64) -> Bool { identical(F64(F32(value)), value) }

pub spec fn Particle.is_f32s(self) -> Bool { is_f32(@pt) and is_f32(@eta) and is_f32(@phi) }

// Whether a phi has only just left -pi to pi, or the top of 0 to 2 pi.
internal spec fn is_just_outside(phi: F64) -> Bool {
  opaque
  pi < phi <= pi + 0.0001 or -pi - 0.0001 <= phi < -pi or tau < phi <= tau + 0.0001
}
