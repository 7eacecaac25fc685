import math { pi }
import random

fn track(pt: F64, eta: F64, phi: F64) -> Track {
  Track.of(Particle { kind: 22, charge: 0, pt, eta, phi })
}

fn massless(quantity: PairQuantity, a: Track, b: Track) -> F64 {
  quantity.measure(a, b, (0.0, 0.0)).value
}

test "pair quantities, worked by hand" {
  expect massless(:mass, track(45.0, 0.0, 0.0), track(45.0, 0.0, pi)).is_near(90.0, 1e-12)
  expect massless(:pt, track(3.0, 1.0, 0.0), track(4.0, -2.0, pi / 2.0)).is_near(5.0, 1e-12)
  expect massless(:delta_r, track(1.0, 0.3, 0.0), track(1.0, 0.0, 0.4)).is_near(0.5, 1e-12)

  // Each has an energy of 5, and together they have a momentum of 1.
  expect pair_mass(track(4.0, 0.0, 0.0), track(3.0, 0.0, pi), (3.0, 4.0)).value
    .is_near(99.0.sqrt(), 1e-12)
}

test "the angle between two particles goes the short way round" {
  a = track(1.0, 0.0, pi - 0.1)
  b = track(1.0, 0.0, each(0.1 - pi, 0.1 + pi, 0.1 + 5.0 * pi))
  expect massless(:delta_phi, a, b).is_near(0.2, 1e-12)
}

test "a formula that doesn't cancel gives a mass within the margin, however narrow the pair" {
  var rng = random.new(1)
  for _ in 0..5000 {
    opening = (-25.0 * rng.float()).exp()
    (pt_a, pt_b) = ((8.0 * rng.float()).exp(), (8.0 * rng.float()).exp())
    a = track(pt_a, 3.0 * rng.normal(), rng.normal())
    b = track(pt_b, a.eta + opening * rng.normal(), a.phi + opening * rng.normal())
    expected = 2.0 * (pt_a * pt_b).sqrt()
      * ((a.eta - b.eta) / 2.0).sinh().hypot(((a.phi - b.phi) / 2.0).sin())
    mass = pair_mass(a, b, (0.0, 0.0))
    expect (mass.value - expected).abs() <= mass.margin / 4.0
  }
}

test "a quantity changes with just the fields that it depends on" {
  field = each(Field.all)
  before = Particle { kind: 22, charge: 0, pt: 10.0, eta: 0.5, phi: 1.0 }
  var after = copy before
  after.set(field, before.get(field) + 0.25)
  for quantity in Quantity.all {
    expect (quantity.measure(before).value != quantity.measure(after).value)
      == quantity.depends_on(field)
  }

  other = track(7.0, -1.0, 2.0)
  for quantity in PairQuantity.all {
    has_changed =
      massless(quantity, Track.of(before), other) != massless(quantity, Track.of(after), other)
    expect has_changed == quantity.depends_on(field)
  }
}
