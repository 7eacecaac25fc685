import math

fn muon(pt: F64, eta: F64, phi: F64) -> Particle { Particle { kind: 13, charge: -1, pt, eta, phi } }

test "a draft starts coarse, in frames that just fit the event" {
  var draft = Draft(2)
  draft.start([muon(5.2, -1.3, 0.1), muon(70.0, 0.6, 0.2)])
  expect draft.frames == [
    Frame { lowest: 2, width: 3 },
    Frame { lowest: -2, width: 2 },
    Frame { lowest: 0, width: 0 },
  ]
  expect draft.entries.map(entry => (entry.decoded.pt, entry.decoded.eta))
    == [(5.5, -1.375), (72.0, 0.625)]

  draft.refine(0, :pt, 1)
  expect draft.entries[0].decoded.pt == 5.25 and draft.size(0, :pt) == 3 + 2 + 1
}

test "a value that has no code is exact from the start" {
  var draft = Draft(2)
  draft.start([muon(0.0, 1e10, 0.1)])
  expect draft.entries[0].storages == [Storage.exact, :exact, :coded(0)]
  expect draft.entries[0].decoded.pt == 0.0 and draft.entries[0].decoded.eta == 1e10
}

test "every bit makes a value longer, until it's exact" {
  (value, last_size) = each((0.3, 65), (F64(F32(0.3)), 33))
  field = each(Field.all)
  var draft = Draft(each(0, 15))
  draft.start([muon(value, value, value)])
  while not draft.entries[0].is_exact(field) {
    before = draft.size(0, field)
    draft.refine(0, field, 1)
    expect draft.size(0, field) > before
  }

  expect draft.size(0, field) == last_size and draft.entries[0].decoded.get(field) == value
}

test "a value that's rounded to an F32 never leaves its coarse cell" {
  (field, low, value, high) = each(
    (Field.pt, 19.0, 19.9999999, 20.0),
    (Field.pt, 20.0, 20.0000001, 21.0),
    (Field.eta, -2.5, -2.49999999, -2.4375),
    (Field.phi, 3.0, math.pi, math.pi),
    (Field.phi, -math.pi, -math.pi, -3.0),
    (Field.phi, 6.0, math.tau, math.tau),
  )
  var draft = Draft(4, as_f32: true), particle = muon(1.0, 1.0, 1.0)
  particle.set(field, value)
  draft.start([particle])
  while not draft.entries[0].is_exact(field) {
    rounded = draft.entries[0].decoded.get(field)
    expect layout.fits_f32(rounded) and low < rounded < high
    draft.refine(0, field, 1)
  }
}

test "every common species has its own code, and a wrong charge doesn't get it" {
  for code, (kind, charge) in species.common_species {
    expect species_of(kind, charge) == code
    expect species_of(kind, charge + 1) == species.uncommon
    expect species_of(kind + 256, charge) == species.uncommon
  }
}
