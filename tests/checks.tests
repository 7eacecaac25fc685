// Packing an event and reading it back, and checking by the plain version what was kept.

import momenta { Candidate, Condition, Decay, Packer, Pairs, Particle, Plan, Tolerance }
import ./helpers { accepts, are_f32s, positions }
import ./plain

pub fn round_trip(plan: Plan, event: [Particle]) -> List<Particle> {
  decoded = momenta.unpack(momenta.pack(plan, event))
  expect plan.is_faithful(event, decoded)
  decoded
}

// Returns none if the event is refused, which has to be for a particle that isn't all F32s.
pub fn decoded_or_refused(plan: Plan, event: [Particle]) -> List<Particle>? {
  var packer = Packer(plan), bytes = List<u8>()
  packer.pack(event, edit bytes) catch e {
    expect e.problem == :too_wide and not are_f32s([event[e.position]])
    expect bytes.is_empty()
      and packer.breakdown.total_bits() == 0
      and packer.refinements().is_empty()
    return none
  }

  decoded = momenta.unpack(bytes)
  expect are_f32s(decoded) and plan.is_faithful(event, decoded)
  expect packer.breakdown.total_bits() == 8 * bytes.size
  decoded
}

fn expect_within(tolerance: Tolerance, before: F64, after: F64) {
  expect (after - before).abs() <= tolerance.absolute + tolerance.relative * before
}

// Expects the same pairs, each with its mass within the tolerance. It returns how many there are.
pub fn expect_pairs_kept(
  pairs: Pairs,
  tolerance: Tolerance,
  event: [Particle],
  decoded: [Particle],
) -> Int {
  (before, after) = (plain.ordered_pairs(pairs, event), plain.ordered_pairs(pairs, decoded))
  expect after.map(each => each.0) == before.map(each => each.0)
  for k, (_, mass) in before { expect_within(tolerance, mass, after[k].1) }
  before.size
}

// The same for a decay's candidates. It returns the original's.
pub fn expect_candidates_kept(
  decay: Decay,
  tolerance: Tolerance,
  event: [Particle],
  decoded: [Particle],
  bias: F64 = 1.0,
) -> List<Candidate> {
  (before, after) = (plain.candidates(decay, event, bias), plain.candidates(decay, decoded, bias))
  expect positions(after) == positions(before)
  for k, was in before { expect_within(tolerance, was.mass, after[k].mass) }
  before
}

// Expects each condition to keep its answer. It returns how many of those answers aren't the
// package's own, which only a close call allows.
pub fn expect_answers_kept(
  conditions: [Condition],
  event: [Particle],
  decoded: [Particle],
  bias: F64 = 1.0,
) -> Int {
  var close_calls = 0
  for condition in conditions {
    answer = plain.accepts(condition, event, bias)
    expect plain.accepts(condition, decoded, bias) == answer
    close_calls += Int(answer != accepts(condition, event))
  }

  close_calls
}

// These are well within the margins, and call the closest cuts both ways.
pub const biases = [1.0, 1.0 - 1e-14, 1.0 + 1e-14]
