// Plans that give back 32-bit floats.

import codec
import math { pi, tau }
import momenta {
  BadEvent, BadParticle, Cut, Packer, Particle, Plan, Tolerance, pack, pack_all, unpack,
  unpack_first,
}
import ./checks { round_trip }
import ./decay_cases { b_event, b_plus_plan }
import ./helpers { are_f32s, cutting, dimuon_plan, muon, narrowed, photon, pion, with_f32s }

fn three_particles() -> List<Particle> {
  [muon(-1, 44.0, 0.31, 1.2), muon(1, 39.7, -0.52, -1.8), pion(1, 0.83, 1.9, 0.4)]
}

test "values come back as F32s, within the coarse precision" {
  coarse_bits = each(0..=15)
  plan = Plan(coarse_bits: coarse_bits, as_f32: true)
  limit = 0.5.powi(coarse_bits + 1)

  // An F32 is least precise at the ends of the codes' range.
  extremes = List.filled_by(
    200,
    i => photon(4e9 + 1e6 * F64(i), 31.0 + 0.0047 * F64(i), -25.0 + 0.0031 * F64(i)),
  )
  event = three_particles() + extremes
  decoded = round_trip(plan, event)
  expect are_f32s(decoded)
  for i, was in event {
    expect (decoded[i].pt - was.pt).abs() <= limit * was.pt
    expect (decoded[i].eta - was.eta).abs() <= limit and (decoded[i].phi - was.phi).abs() <= limit
  }
}

test "as_f32 costs at most one byte" {
  (coarse_bits, most) = each((4, 15), (15, 28))
  plan = Plan(coarse_bits: coarse_bits, as_f32: true)
  expect pack(plan, three_particles()).size <= most
    and are_f32s(round_trip(plan, three_particles()))
}

test "an event that's packed without as_f32 has F64s, which a plan with it finds unfaithful" {
  bytes = pack(Plan(), three_particles())
  decoded = unpack(bytes)
  expect codec.hex(bytes) == "e8dba76e64982924191f8ba27071" and decoded[0].phi == 1.2026409377023428
  expect Plan().is_faithful(three_particles(), decoded)
  expect not Plan(as_f32: true).is_faithful(three_particles(), decoded)
}

test "the check of faithfulness looks at every value" {
  plan = Plan(as_f32: true)
  var decoded = round_trip(plan, three_particles())
  edit spoiled = decoded[each(0..3)]
  match each(momenta.Field.all) {
    :pt => spoiled.pt += 1e-12
    :eta => spoiled.eta += 1e-12
    :phi => spoiled.phi += 1e-12
  }

  expect not plan.is_faithful(three_particles(), decoded)
}

test "a run can mix events with as_f32 and without it" {
  plans = [Plan(as_f32: true), Plan(), Plan(as_f32: true)]
  bytes = plans.flat_map(plan => pack(plan, three_particles()))
  var decoded = List<Particle>(), at = 0
  for plan in plans {
    at += unpack_first(bytes[at..], edit decoded)
    expect decoded == round_trip(plan, three_particles())
  }

  expect at == bytes.size
}

test "a B+ is held to 1 MeV in F32s" {
  expect are_f32s(round_trip(with_f32s(b_plus_plan()), b_event()))
}

test "F32s that have no code come back as they are, and so does an empty event" {
  event: List<Particle> = each([photon(0.0, 40.0, 30.0)], [])
  expect round_trip(Plan(as_f32: true), event) == event
  expect round_trip(Plan(as_f32: true), [photon(1.0, 0.0, F32(pi))])[0].phi == F64(F32(pi))
}

fn too_wide_event() -> List<Particle> { [muon(-1, 44.0, 0.31, 1.2), photon(1e300, 0.0, 0.0)] }

test "an event that needs more than 32 bits is refused, and leaves no trace" {
  plan = each(Plan(as_f32: true), with_f32s(dimuon_plan(Tolerance { relative: 1e-3 })))
  var packer = Packer(plan), bytes = List<u8>()
  packer.pack(three_particles() + [photon(1.0, 40.0, 0.0)], edit bytes)
  before = (bytes, packer.breakdown, packer.refinements())
  expect not packer.refinements().is_empty()

  expect packer.pack(too_wide_event(), edit bytes) fails BadParticle {
    position: 1,
    problem: :too_wide,
  }

  expect (bytes, packer.breakdown, packer.refinements()) == before

  packer.pack(three_particles(), edit bytes)
  expect bytes == before.0 + pack(plan, three_particles())
  expect packer.breakdown.total_bits() == 8 * bytes.size
  expect round_trip(Plan(), too_wide_event())[1].pt == 1e300
}

test "a batch names the event and the particle that need more than 32 bits" {
  plan = Plan(as_f32: true)
  _ = pack_all(plan, [three_particles(), three_particles(), too_wide_event()]) catch e {
    expect e == BadEvent { index: 2, problem: BadParticle { position: 1, problem: :too_wide } }
    expect "{e}" == "in event 2, particle 1 needs more than 32 bits"
    return
  }

  panic("the batch was accepted")
}

test "a value that has to come back exactly is refused, unless it's an F32" {
  (plan, particle) = each(
    (Plan(as_f32: true), muon(1, 1e-50, 0.5, 1.0)),
    (Plan(coarse_bits: 15, as_f32: true), muon(1, 20.0, 999.9, 1.0)),
    (Plan(as_f32: true), muon(1, 20.0, 0.5, 10_000_000.3)),
    (with_f32s(dimuon_plan(Tolerance {})), muon(1, 20.0, 0.5, 3.1416)),
    (with_f32s(dimuon_plan(Tolerance {})), muon(1, 20.1, 0.5, 1.0)),
    (with_f32s(dimuon_plan(Tolerance { relative: 1e-12 })), muon(1, 20.1, 0.5, 1.0)),
    (
      with_f32s(cutting([Cut(:eta, :above, 0.3 - 1e-12), Cut(:eta, :below, 0.3 + 1e-12)])),
      muon(1, 20.0, 0.3, 1.0),
    ),
  )
  other = muon(-1, 16.0, -0.25, -2.0)
  expect pack(plan, [other, particle, particle]) fails BadParticle {
    position: 1,
    problem: :too_wide,
  }

  expect are_f32s(round_trip(plan, [other, particle, particle].map(narrowed)))
}

test "an invalid particle is named before one that needs more than 32 bits" {
  expect pack(Plan(as_f32: true), too_wide_event() + [photon(-1.0, 0.0, 0.0)]) fails BadParticle {
    position: 2,
    problem: :invalid,
  }
}

test "a value stays on its side of a threshold that's its nearest F32" {
  pt = each(20.0 - 1e-9, 20.0, 20.0 + 1e-9, 20.3)
  cut = Cut(:pt, each(momenta.Comparison.all), each(20.0, 20.3, F64(F32(20.3))))
  expect are_f32s(round_trip(with_f32s(cutting([cut])), [muon(1, pt, 0.5, 1.0)]))
}

test "phi stays in its range, though the nearest F32 to each edge is outside" {
  edge = each(pi, -pi, tau)
  decoded = round_trip(Plan(coarse_bits: each(0..=15), as_f32: true), [photon(1.0, 0.0, edge)])
  expect decoded[0].phi.abs() < edge.abs()
}
