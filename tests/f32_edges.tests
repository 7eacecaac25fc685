// Values that have no code, under plans that give back 32-bit floats.

import momenta { BadParticle, Cut, Particle, Plan, Selection, pack }
import ./decay_cases { photon }
import ./helpers { muon, muons, round_trip }

fn cutting(cut: Cut) -> Plan {
  Plan(
    selections: [Selection { name: "cut", condition: :particles(1, muons([cut])) }],
    as_f32: true,
  )
}

test "a phi that's just past an edge comes back as its nearest F32, or without the option as it is" {
  (phi, nearest) =
    each((3.14165, 3.1416499614715576), (-3.1416, -3.1415998935699463), (6.2832, 6.283199787139893))
  event = [muon(-1, 44.0, 0.31, phi)]
  expect round_trip(Plan(as_f32: true), event)[0].phi == nearest
  expect round_trip(Plan(), event)[0].phi == phi
}

test "so does a value that's outside the codes' range" {
  proton = Particle { kind: 2212, charge: 1, pt: 0.0, eta: 999.9, phi: 0.0 }
  expect round_trip(Plan(as_f32: true), [proton])[0].eta == 999.9000244140625
  expect round_trip(Plan(as_f32: true), [photon(5_000_000_000.1, 1.0, 0.0)])[0].pt == 5e9
}

test "it's refused if that float is too far away, or would change a selection" {
  (plan, particle) = each(
    (Plan(as_f32: true), photon(0.0, 1e11, 0.0)),
    (Plan(as_f32: true), photon(1e300, 1.0, 0.0)),
    (cutting(Cut(:phi, :at_least, 3.14165)), muon(-1, 44.0, 0.31, 3.14165)),
  )
  expect pack(plan, [particle]) fails BadParticle { position: 0, problem: :too_wide }
}
