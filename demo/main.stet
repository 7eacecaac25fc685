// Packs some made-up collisions, reads them back, and shows what that kept and what it cost.

import momenta { MassRequest, Particle, Plan }
import ./analysis { analysis_plan }
import ./collisions { simulate_events }

const event_count = 20_000

fn main() {
  plan = analysis_plan()
  events = simulate_events(event_count, 2027)
  batch = momenta.pack_all(plan, events)
  decoded =
    List.filled_by(events.size, i => momenta.unpack(batch.packed(i) else panic("it was packed")))
  Console.print("{batch.breakdown}")

  for request in plan.masses { show_masses(request, events, decoded) }
  for selection in plan.selections {
    before = events.map(event => selection.accepts(event))
    after = decoded.map(event => selection.accepts(event))
    verdict = if before == after { "the same ones" } else { "DIFFERENT ones" }
    Console.print(
      "{selection.name}: accepts {before.count(is_accepted => is_accepted)} events, and {verdict} after packing"
    )
  }

  // For comparison, give every value the same precision.
  Console.print("\nThis plan: {bytes_per_event(batch.bytes)} bytes an event")
  for coarse_bits in [4, 8, 12, 15] {
    uniform = momenta.pack_all(Plan(coarse_bits: coarse_bits), events)
    var broken = 0
    for i, event in events {
      read_back = momenta.unpack(uniform.packed(i) else panic("it was packed"))
      if not plan.is_faithful(event, read_back) { broken += 1 }
    }

    Console.print(
      "{coarse_bits} bits for all: {bytes_per_event(uniform.bytes)} bytes an event, and {broken.with_noun("event", "events")} spoiled"
    )
  }
}

fn show_masses(request: MassRequest, events: [List<Particle>], decoded: [List<Particle>]) {
  var count = 0, worst = 0.0
  for i, event in events {
    after = request.pairs.find(decoded[i])
    for k, pair in request.pairs.find(event) {
      count += 1
      worst = max(worst, (after[k].mass - pair.mass).abs() / request.tolerance.at(pair.mass))
    }
  }

  Console.print(
    "{request.name}: {count} masses, and the worst uses {(100.0 * worst).to_fixed(2)}% of its tolerance"
  )
}

fn bytes_per_event(bytes: [u8]) -> Text { (F64(bytes.size) / event_count).to_fixed(1) }
