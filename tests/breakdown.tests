import codec
import momenta {
  Breakdown, Cut, Decay, DecayRequest, MassRequest, Need, Packer, Pairs, Particle, Plan, Refinement,
  Selection, Tolerance, pack,
}
import ../demo/collisions { simulate_events }
import ./checks { round_trip }
import ./helpers { muon, muons }

fn packer_after(plan: Plan, events: [List<Particle>]) -> Packer {
  var packer = Packer(plan), bytes = List<u8>()
  for event in events { packer.pack(event, edit bytes) }
  expect packer.breakdown.total_bits() == 8 * bytes.size
  packer
}

fn mass_and_trigger() -> Plan {
  pairs = Pairs { first: muons(), second: muons() }
  Plan(
    [MassRequest { name: "dimuon", pairs, tolerance: Tolerance { relative: 1e-3 } }],
    [Selection { name: "trigger", condition: :particles(1, muons([Cut(:pt, :above, 20.0)])) }],
  )
}

test "a breakdown, worked by hand" {
  // Every frame has a width of 0, so a coarse value takes 4 bits, and an exact one 33 or 65.
  event = [muon(1, 20.0, 0.1, 0.1), Particle { kind: 22, charge: 0, pt: 17.0, eta: 99.9, phi: 0.2 }]
  packer = packer_after(mass_and_trigger(), [event, event])
  expect packer.refinements() == [
    Refinement {
      position: 0,
      field: :pt,
      reason: :selection("trigger"),
      bits: 29,
      made_exact: true,
    },
    Refinement {
      position: 0,
      field: :phi,
      reason: :selection("trigger"),
      bits: 61,
      made_exact: true,
    },
    Refinement { position: 1, field: :eta, reason: :out_of_range, bits: 61, made_exact: true },
  ]
  expect "{packer.breakdown}".lines() == [
    "                        bits  per event  exact values",
    "headers                   70      35.00",
    "kinds and charges         16       8.00",
    "coarse codes              48      24.00",
    "precision markers         76      38.00",
    "out of range: eta        122      61.00             2",
    "selection trigger: pt     58      29.00             2",
    "selection trigger: phi   122      61.00             2",
    "padding                    0       0.00",
    "total                    512     256.00",
  ]
}

test "a mass's bits go only to its own particles" {
  for event in simulate_events(50, 7) {
    for refinement in packer_after(mass_and_trigger(), [event]).refinements() {
      expect event[refinement.position].kind.abs() == 13 and refinement.bits > 0
    }
  }
}

test "the breakdowns of two runs add up to that of both" {
  events = simulate_events(50, 8)
  var sum = Breakdown {}
  sum.add(packer_after(mass_and_trigger(), events[..20]).breakdown)
  sum.add(packer_after(mass_and_trigger(), events[20..]).breakdown)
  expect sum == packer_after(mass_and_trigger(), events).breakdown
  expect sum.events == 50 and sum.particles == events.sum(event => event.size)
  expect sum.needs.any(need => need.reason == :mass("dimuon") and need.bits > 0)
}

// `pack_all` adds up a breakdown for every 1,024 events, on one core. Searching all the needs for
// each one would run past the test's time limit.
test "adding breakdowns of one plan takes time in proportion to its size" {
  needs = List.filled_by(200_000, i => Need { reason: :selection("path {i}"), field: :pt, bits: i })
  var sum = Breakdown { needs }
  sum.add(Breakdown { needs })
  expect sum.needs == needs.map(need => Need { ..need, bits: 2 * need.bits })
}

test "breakdowns of different plans add up by reason and field" {
  a = Need { reason: :mass("a"), field: :pt, bits: 1 }
  b = Need { reason: :mass("a"), field: :eta, bits: 10 }
  c = Need { reason: :selection("a"), field: :pt, bits: 100 }
  var sum = Breakdown { needs: [a, b] }
  sum.add(Breakdown { needs: [c, a, b] })
  expect sum.needs == [Need { ..a, bits: 2 }, Need { ..b, bits: 20 }, c]
}

fn needs_with_bits(plan: Plan, event: List<Particle>) -> List<Need> {
  packer_after(plan, [event]).breakdown.needs.filter(need => need.bits > 0)
}

test "with as_f32, a value without a code only counts as exact if it was an F32 already" {
  (eta, exact_values) = each((999.9, 0), (1000.0, 1))
  proton = Particle { kind: 2212, charge: 1, pt: 5.0, eta, phi: 1.0 }
  expect needs_with_bits(Plan(as_f32: true), [proton])
    == [Need { reason: :out_of_range, field: :eta, bits: 29, exact_values }]
}

test "selections of one name share a line, and their names don't change the bytes" {
  event = [muon(-1, 20.29, 1.0, 1.0), muon(1, 30.1, -0.7, 0.75)]
  name = each("a", "b")
  named = Plan(selections: [
    Selection { name: "a", condition: :particles(1, muons([Cut(:pt, :above, 20.3)])) },
    Selection { name, condition: :particles(1, muons([Cut(:pt, :above, 30.2)])) },
  ])
  expect codec.hex(pack(named, event)) == "88c427309e1a81947a9c78"
  expect round_trip(named, event).map(each => each.pt) == [20.25, 30.125]

  lines = needs_with_bits(named, event).map(need => "{need.reason}: {need.field} {need.bits}")
  if name == "a" {
    expect lines == ["selection a: pt 3"]
  } else {
    expect lines == ["selection a: pt 1", "selection b: pt 2"]
  }
}

test "a mass that's requested as a pair and as a decay is put down to the pair" {
  event = [muon(-1, 44.0, 0.31, 1.2), muon(1, 39.7, -0.52, -1.8)]
  tolerance = Tolerance { relative: 0.0001 }
  pair = MassRequest { name: "pair", pairs: Pairs { first: muons(), second: muons() }, tolerance }
  two_muons = Decay { parts: [:group(muons()), :group(muons())] }
  decay = DecayRequest { name: "decay", decay: two_muons, tolerance }
  both = Plan([pair], decays: [decay])
  for requests in [Plan([pair]), Plan(decays: [decay]), both] {
    expect codec.hex(pack(requests, event)) == "a8c4976e9ec4615324b53ecf02"
  }

  expect needs_with_bits(both, event) == [
    Need { reason: :mass("pair"), field: :pt, bits: 5 },
    Need { reason: :mass("pair"), field: :eta, bits: 3 },
  ]
}
