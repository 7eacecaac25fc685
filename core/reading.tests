import sim
import ./breakdown { Breakdown }
import ./draft { Draft, max_steps }
import ./writing

fn written(draft: Draft) -> List<u8> {
  var buffer = List<u8>(), breakdown = Breakdown {}
  size = writing.write(draft, edit buffer, edit breakdown)
  copy buffer[..size]
}

fn read_all(bytes: [u8]) -> List<Particle> {
  var event = List<Particle>()
  size = read_event(bytes, edit event)
  expect size == bytes.size
  event
}

// Packs numbers, each with its width, one bit at a time.
fn by_hand(fields: [(Int, Int)]) -> List<u8> {
  bits = fields.flat_map(((value, width)) => List.filled_by(width, i => (value >> i) & 1))
  var bytes = List.filled(bits.size.ceil_div(8), u8(0))
  for i, bit in bits { bytes[i / 8] |= u8(bit << (i % 8)) }
  bytes
}

// This has each part of the format.
fn sample(as_f32: Bool = false) -> Draft {
  var draft = Draft(2, as_f32)
  draft.start([
    Particle { kind: 13, charge: -1, pt: 5.2, eta: -1.3, phi: 0.1 },
    Particle { kind: 2, charge: -1, pt: 20.0, eta: 0.1, phi: 0.7 },
  ])
  draft.refine(1, :pt, max_steps)
  draft.refine(1, :eta, max_steps)
  draft.refine(1, :phi, 1)
  draft
}

test "the format, worked by hand" {
  expected = by_hand([
    // the format and the coarse level
    (0, 1),
    (2, 4),
    // the frames
    (34, 6),
    (2, 3),
    (30, 6),
    (2, 3),
    (32, 6),
    (0, 3),
    // two particles
    (0b10, 2),
    (1, 1),
    // a coarse muon
    (3, 4),
    (0, 1),
    (1, 4),
    (2, 4),
    (0, 2),
    // kind 2 and charge -1
    (15, 4),
    (0b100, 3),
    (1, 2),
    (0b10, 2),
    (0, 1),
    // its extra bits
    (1, 1),
    (1 << 5, 11),
    (1 << 5, 11),
    (0b10, 3),
    // its values
    (0, 1),
    (0x41a0_0000, 32),
    (1, 1),
    (0x3fb9_9999_9999_999a, 64),
    (7, 3),
  ])
  expect written(sample()) == expected
  expect read_all(expected) == sample().entries.map(entry => entry.decoded)
}

test "an event of F32s, worked by hand" {
  var draft = Draft(2, as_f32: true)
  draft.start([Particle { kind: 13, charge: -1, pt: 5.2, eta: -1.3, phi: 0.1 }])
  format: List<(Int, Int)> = [(1, 1), (1, 2), (2, 4)]
  frames_and_count: List<(Int, Int)> = [(34, 9), (30, 9), (32, 9), (0b10, 2), (0, 1)]
  expected = by_hand(format + frames_and_count + [(3, 4), (0, 1), (1, 2), (2, 2), (0, 2)])
  expect written(draft) == expected
  expect read_all(expected)
    == [Particle { kind: 13, charge: -1, pt: 5.5, eta: -1.375, phi: 0.09817477315664291 }]
}

test "a reader gets just what the draft says it will" (
  drawn: List<(Particle, u8, u8, u8)>,
  coarse_bits: CoarseBits,
  as_f32: Bool,
) {
  // With `as_f32`, the packer refuses a draft that has a wider value stored exactly.
  valid = drawn
    .map(((particle, pt, eta, phi)) => {
      narrowed = Particle {
        ..particle,
        pt: F32(particle.pt),
        eta: F32(particle.eta),
        phi: F32(particle.phi),
      }

      (if as_f32 { narrowed } else { particle }, pt, eta, phi)
    })
    .filter(each => each.0.is_valid())
  var draft = Draft(coarse_bits, as_f32)
  draft.start(valid.map(each => each.0))
  for at, (_, pt, eta, phi) in valid {
    for k, bits in [pt, eta, phi] { draft.refine(at, Field.all[k], bits % 32) }
  }

  expect read_all(written(draft)) == draft.entries.map(entry => entry.decoded)
}

test "the longest particles fit the writer's buffer" {
  event = List.filled(100, Particle {
    kind: i32.min_value(),
    charge: -128,
    pt: 1e300,
    eta: 1e300,
    phi: 1e300,
  })

  var draft = Draft(15)
  draft.start(event)
  expect read_all(written(draft)) == event
}

test "an event that's cut short anywhere is refused" {
  bytes = written(sample(each(false, true)))
  for size in 0..bytes.size { expect read_all(bytes[..size]) fails :truncated }
}

test "an event of F32s is refused if it holds a value that's too large for one" {
  var draft = Draft(2, as_f32: true)
  draft.start([Particle { kind: 13, charge: -1, pt: 1e300, eta: -1.3, phi: 0.1 }])
  expect read_all(written(draft)) fails :impossible_value
}

test "impossible events are refused" {
  header: List<(Int, Int)> = [(0, 5), (63, 6), (1, 3), (32, 9), (32, 9)]
  one_particle = header + [(0b10, 2), (0, 1)]
  expect read_all(by_hand(one_particle + [(0, 5), (0, 1)])).size == 1
  expect read_all([1, 0, 0, 0, 1]) fails :unknown_format
  for variant in [0, 2, 3] {
    expect read_all(by_hand([(1, 1), (variant, 2), (0, 31), (1, 1)])) fails :unknown_format
  }

  // It has 2^40 - 1 particles.
  expect read_all(by_hand(header + [(1 << 40, 41), (0, 40)])) fails :truncated

  bad_particles: List<List<(Int, Int)>> = [
    [(0, 5), (1, 1)],  // a pt past the last code
    [(0, 4), (1, 1), (1 << 5, 11), (0b11, 2), (0, 1), (0x7fc0_0000, 32)],  // a pt of NaN
    [(0, 4), (1, 1), (1 << 5, 11), (0b11, 2), (0, 1), (0xbf80_0000, 32)],  // a pt of -1
    [(0, 4), (1, 1), (1 << 5, 6), (1, 5)],  // 32 extra bits
    [(15, 4), (1, 1), (1 << 9, 10), (0, 9), (0, 2)],  // a charge of -256
  ]
  for particle in bad_particles {
    expect read_all(by_hand(one_particle + particle)) fails :impossible_value
  }
}

// Returns an event that says it has `count` particles. All but the last are the shortest that there
// can be, five zeros each, and `last` is what follows them.
fn long_event(as_f32: Bool, count: Int, last: [(Int, Int)]) -> List<u8> {
  format: List<(Int, Int)> = if as_f32 { [(1, 1), (1, 2)] } else { [(0, 1)] }
  width = u64(count + 1).bit_width() - 1
  header = format + [(0, 31), (1 << width, width + 1), (count + 1 - (1 << width), width)]
  end = header.sum(field => field.1) + min_particle_bits * (count - 1)
  var bytes = by_hand(header)
  bytes.grow_to(end / 8, 0)
  bytes + by_hand([(0, end % 8)] + last)
}

// The particles before the damage would take 32 MB, 64 MB and 128 MB.
test "however late the damage is, and whatever its kind, it's refused in little memory" {
  set_time_limit(120s)
  float_pt: List<(Int, Int)> = [(0, 4), (1, 1), (1 << 5, 11), (0b11, 2)]
  damages: List<(Damaged, List<(Int, Int)>)> = [
    (:truncated, float_pt),
    (:impossible_value, float_pt + [(0, 1), (0x7fc0_0000, 32)]),           // a pt of NaN
    (:impossible_value, float_pt + [(1, 1), (0x7e00 << 48, 64)]),          // too large for an F32
    (:impossible_value, [(15, 4), (1, 1), (1 << 9, 10), (0, 9), (0, 2)]),  // a charge of -256
    (:trailing_bytes, [(0, 5), (0, 8)]),
  ]
  (damage, last) = each(damages)
  bytes = long_event(true, each(1 << 20, (1 << 21) + 1, 1 << 22), last)
  var event = List<Particle>()
  expect sim.bytes_allocated(() => { expect read_whole(bytes, edit event) fails damage })
    < 100_000_000
  if damage == :trailing_bytes { return }
  expect sim.bytes_allocated(() => { expect read_event(bytes, edit event) fails damage })
    < 100_000_000
}

test "a very long event that isn't damaged is read" {
  set_time_limit(120s)
  count = each(1 << 20, (1 << 20) + 1)
  bytes = long_event(each(false, true), count, [(3, 5)])
  var event = List<Particle>(), whole = List<Particle>()
  expect read_event(bytes + [0xff], edit event) == bytes.size
  read_whole(bytes, edit whole)
  expect event.size == count and event[count - 1].kind == 13 and whole == event
}
