import momenta { BadParticle, CoarseBits, Packer, Particle, Plan, pack, unpack, unpack_first }
import ../demo/collisions { simulate_events }
import ./checks { round_trip }
import ./helpers { muon }

test "counts, kinds and charges are exact" (drawn: List<Particle>, coarse_bits: CoarseBits) {
  event = drawn.filter(particle => particle.is_valid())
  decoded = round_trip(Plan(coarse_bits: coarse_bits), event)
  expect decoded.map(each => (each.kind, each.charge))
    == event.map(each => (each.kind, each.charge))
}

test "a value that nothing depends on has the coarse precision" {
  coarse_bits = each(0..=15)
  limit = 0.5.powi(coarse_bits + 1)
  for event in simulate_events(20, 1) {
    for i, decoded in round_trip(Plan(coarse_bits: coarse_bits), event) {
      expect (decoded.pt - event[i].pt).abs() <= limit * event[i].pt
      expect (decoded.eta - event[i].eta).abs() <= limit
        and (decoded.phi - event[i].phi).abs() <= limit
    }
  }
}

test "a run of events reads back one at a time" {
  plan = Plan()
  events = simulate_events(5, 2) + [[]] + simulate_events(5, 3)
  var packer = Packer(plan), bytes = List<u8>()
  for event in events { packer.pack(event, edit bytes) }
  expect unpack(bytes) fails :trailing_bytes

  var decoded = List<Particle>(), at = 0
  for event in events {
    at += unpack_first(bytes[at..], edit decoded)
    expect decoded == round_trip(plan, event)
  }

  expect at == bytes.size
}

test "an impossible particle is refused" {
  bad = each(
    muon(1, -1.0, 0.0, 0.0),
    muon(1, F64.infinity(), 0.0, 0.0),
    muon(1, 1.0, F64.nan(), 0.0),
    muon(1, 1.0, 0.0, -F64.infinity()),
  )
  expect pack(Plan(), [muon(1, 0.0, 0.0, 0.0), bad]) fails BadParticle {
    position: 1,
    problem: :invalid,
  }
}

test "a flipped bit gives a failure or possible particles" {
  bytes = pack(
    Plan(),
    simulate_events(1, 4)[0] + [Particle { kind: 7, charge: 2, pt: 0.0, eta: 1e300, phi: 0.0 }],
  )
  for bit in 0..8 * bytes.size {
    var damaged = copy bytes
    damaged[bit / 8] ^= u8(1) << (bit % 8)
    decoded = unpack(damaged) catch _ { continue }
    expect decoded.all(particle => particle.is_valid())
  }
}
