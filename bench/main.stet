// Times packing and reading. Its argument is how many million events to pack on all cores, which
// it does by packing the same million again and again.

import momenta {
  Decay, DecayCut, DecayRequest, Group, MassRequest, Packer, PairCut, Pairs, Part, Particle, Plan,
  Tolerance,
}
import ../demo/analysis { analysis_plan }
import ../demo/collisions { kaon_mass, muon_mass, pion_mass, simulate_events }

const million = 1_000_000

fn main() -> u8 {
  millions = match Env.args() {
    [] => 10
    [text] if text.to_int() is some(n) and n > 0 => n
    else => {
      Log.line("usage: bench [MILLIONS]")
      return 2
    }
  }

  events = simulate_events(million, 1)
  time_one_core("coarse only", Plan(), events)
  plan = analysis_plan()
  time_one_core("the demo's plan", plan, events)
  time_one_core("the same, as F32s", Plan(plan.masses, plan.selections, as_f32: true), events)
  time_one_core("every pair's mass", every_pair_plan(), events[..million / 10])
  time_one_core("the B+ mass", b_plus_plan(), events)
  time_busy_event()

  start = Clock.monotonic()
  var size = 0
  for _ in 0..millions { size += momenta.pack_all(plan, events).bytes.size }
  Console.print(
    "all cores: {millions} million events into {size.with_commas()} bytes in {Clock.monotonic() - start}"
  )
  0
}

fn every_pair_plan() -> Plan {
  pions = Group { rest_mass: pion_mass }
  pairs = Pairs { first: pions, second: pions }
  Plan([MassRequest { name: "all", pairs, tolerance: Tolerance { relative: 0.001 } }])
}

fn b_plus_plan() -> Plan {
  muons = Group { kinds: [13, -13], rest_mass: muon_mass }
  kaons = Group { kinds: [321, -321], rest_mass: kaon_mass }
  jpsi = Pairs {
    first: muons,
    second: muons,
    signs: :opposite,
    cuts: [PairCut(:mass, :above, 3.0), PairCut(:mass, :below, 3.2)],
  }

  decay = Decay { parts: [:pairs(jpsi), :group(kaons)] }
  Plan(decays: [DecayRequest { name: "B+", decay, tolerance: Tolerance { absolute: 0.001 } }])
}

fn time_busy_event() {
  event = List.filled_by(300, i => Particle {
    kind: if i % 2 == 0 { 211 } else { -211 },
    charge: if i % 2 == 0 { 1 } else { -1 },
    pt: 0.5 + F64(i % 17) / 4.0,
    eta: F64(i % 23) / 5.0 - 2.2,
    phi: F64(i % 29) / 5.0 - 2.8,
  })

  (kaons, pions) = (Group { rest_mass: kaon_mass }, Group { rest_mass: pion_mass })
  d0 = Part.pairs(Pairs {
    first: kaons,
    second: pions,
    signs: :opposite,
    cuts: [PairCut(:mass, :above, 1.85), PairCut(:mass, :below, 1.88)],
  })

  cuts = [DecayCut(:mass, :above, 5.2), DecayCut(:mass, :below, 5.4)]
  time_decay("two D0s", Decay { parts: [d0, d0] }, event)
  time_decay("three pions", Decay { parts: List.filled(3, :group(pions)), cuts }, event)
  time_decay("six pions", Decay { parts: List.filled(6, :group(pions)), cuts }, event[..40])
}

fn time_decay(label: Str, decay: Decay, event: [Particle]) {
  plan =
    Plan(decays: [DecayRequest { name: label, decay, tolerance: Tolerance { relative: 0.001 } }])
  start = Clock.monotonic()
  count = decay.find(event).size
  listed = Clock.monotonic()
  _ = momenta.pack(plan, event)
  Console.print(
    "{label} of {event.size} particles: {count} candidates, {listed - start} to list and {Clock.monotonic() - listed} to pack"
  )
}

fn time_one_core(label: Str, plan: Plan, events: [List<Particle>]) {
  var packer = Packer(plan), bytes = List<u8>()
  start = Clock.monotonic()
  for event in events { packer.pack(event, edit bytes) }
  packed = Clock.monotonic()

  var decoded = List<Particle>(), at = 0
  while at < bytes.size { at += momenta.unpack_first(bytes[at..], edit decoded) }
  finished = Clock.monotonic()

  size = (F64(bytes.size) / F64(events.size)).to_fixed(1)
  pack_time = (packed - start).micros() * 1000 / events.size
  read_time = (finished - packed).micros() * 1000 / events.size
  Console.print(
    "{label}: an event takes {size} bytes, {pack_time} ns to pack and {read_time} ns to read"
  )
}
