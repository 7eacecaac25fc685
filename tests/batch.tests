import momenta { Need, Packer, Particle, Plan, Tolerance, pack, pack_all }
import ../demo/collisions { simulate_events }
import ./helpers { dimuon_plan, muon }

fn plan() -> Plan { dimuon_plan(Tolerance { relative: 1e-3 }) }

test "a batch has the same bytes and breakdown as one packer, and each event can be read alone" {
  events = simulate_events(each(1, 1024, 2500), 9)
  batch = pack_all(plan(), events)

  var packer = Packer(plan()), bytes = List<u8>()
  for event in events { packer.pack(event, edit bytes) }
  expect batch.bytes == bytes and batch.breakdown == packer.breakdown

  for index, event in events { expect batch.packed(index) == pack(plan(), event)[..] }
  expect batch.packed(-1) is none and batch.packed(events.size) is none
}

test "a batch's breakdown counts the exact values of all its parts" {
  event: List<Particle> = [muon(-1, 0.0, 0.5, 1.0)]
  events = List.filled(10_000, event)
  var packer = Packer(Plan()), bytes = List<u8>()
  for _ in events { packer.pack(event, edit bytes) }

  breakdown = pack_all(Plan(), events).breakdown
  expect breakdown == packer.breakdown
  expect breakdown.needs.filter(need => need.bits > 0)
    == [Need { reason: :out_of_range, field: :pt, bits: 290_000, exact_values: 10_000 }]
}

test "an empty batch" {
  batch = pack_all(plan(), [])
  expect batch.bytes.is_empty() and batch.packed(0) is none and batch.breakdown.total_bits() == 0
}

test "a batch names its first bad event" {
  var events = simulate_events(3000, 10)
  for index in [2900, 2040] { events[index][3] = muon(1, -1.0, 0.0, 0.0) }
  _ = pack_all(plan(), events) catch e {
    expect "{e}" == "in event 2040, particle 3 has a negative pt, or a number that isn't finite"
    return
  }

  panic("the batch was accepted")
}
