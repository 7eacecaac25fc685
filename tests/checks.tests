// Packing an event and reading it back, and checking what was kept.

import momenta { Packer, Particle, Plan }
import ./helpers { are_f32s }

pub fn round_trip(plan: Plan, event: [Particle]) -> List<Particle> {
  decoded = momenta.unpack(momenta.pack(plan, event))
  expect plan.is_faithful(event, decoded)
  decoded
}

// Returns none if the event is refused, which has to be for a particle that isn't all F32s.
pub fn decoded_or_refused(plan: Plan, event: [Particle]) -> List<Particle>? {
  var packer = Packer(plan), bytes = List<u8>()
  packer.pack(event, edit bytes) catch e {
    expect e.problem == :too_wide and not are_f32s([event[e.position]])
    expect bytes.is_empty()
      and packer.breakdown.total_bits() == 0
      and packer.refinements().is_empty()
    return none
  }

  decoded = momenta.unpack(bytes)
  expect are_f32s(decoded) and plan.is_faithful(event, decoded)
  expect packer.breakdown.total_bits() == 8 * bytes.size
  decoded
}
