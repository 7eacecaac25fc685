// Times packing and reading. Its argument is how many million events to pack on all cores, which
// it does by packing the same million again and again.

import momenta { Group, MassRequest, Packer, Pairs, Particle, Plan, Tolerance }
import ../demo/analysis { analysis_plan }
import ../demo/collisions { pion_mass, simulate_events }

const million = 1_000_000

fn main() -> u8 {
  millions = match Env.args() {
    [] => 10
    [text] if text.to_int() is some(n) and n > 0 => n
    else => {
      Log.line("usage: bench [MILLIONS]")
      return 2
    }
  }

  events = simulate_events(million, 1)
  time_one_core("coarse only", Plan(), events)
  time_one_core("the demo's plan", analysis_plan(), events)
  time_one_core("every pair's mass", every_pair_plan(), events[..million / 10])

  plan = analysis_plan()
  start = Clock.monotonic()
  var size = 0
  for _ in 0..millions { size += momenta.pack_all(plan, events).bytes.size }
  Console.print(
    "all cores: {millions} million events into {size.with_commas()} bytes in {Clock.monotonic() - start}"
  )
  0
}

fn every_pair_plan() -> Plan {
  pions = Group { rest_mass: pion_mass }
  pairs = Pairs { first: pions, second: pions }
  Plan([MassRequest { name: "all", pairs, tolerance: Tolerance { relative: 0.001 } }])
}

fn time_one_core(label: Str, plan: Plan, events: [List<Particle>]) {
  var packer = Packer(plan), bytes = List<u8>()
  start = Clock.monotonic()
  for event in events { packer.pack(event, edit bytes) }
  packed = Clock.monotonic()

  var decoded = List<Particle>(), at = 0
  while at < bytes.size { at += momenta.unpack_first(bytes[at..], edit decoded) }
  finished = Clock.monotonic()

  size = (F64(bytes.size) / F64(events.size)).to_fixed(1)
  pack_time = (packed - start).micros() * 1000 / events.size
  read_time = (finished - packed).micros() * 1000 / events.size
  Console.print(
    "{label}: an event takes {size} bytes, {pack_time} ns to pack and {read_time} ns to read"
  )
}
