test "the demo's plan is kept, in fewer bytes than a uniform precision that spoils events" {
  plan = analysis_plan()
  events = simulate_events(2000, 11)
  var uniform_size = 0, size = 0, spoiled = 0
  batch = momenta.pack_all(plan, events)
  for i, event in events {
    // A packer that's reused mustn't remember the events before.
    bytes = momenta.pack(plan, event)
    expect batch.packed(i) == bytes[..]
    expect plan.is_faithful(event, momenta.unpack(bytes))
    size += bytes.size

    uniform = momenta.pack(Plan(coarse_bits: 6), event)
    uniform_size += uniform.size
    if not plan.is_faithful(event, momenta.unpack(uniform)) { spoiled += 1 }
  }

  expect size < uniform_size and spoiled > 500
}
