// Why each event keeps its own bytes as a batch grows.

part of batch

proof fn earlier_events_stay(before: Batch, after: Batch, plan: Plan, events: [List<Particle>]) {
  require before.holds(plan, events),
    before.bytes.is_prefix_of(after.bytes),
    before.ends.is_prefix_of(after.ends)

  claim every i in 0..events.size { after.holds_at(i, plan, events[i]) } by {
    prove before.holds_at(i, plan, events[i])
    prove after.start_of(i) == before.start_of(i) and after.ends[i] == before.ends[i]
    prove after.bytes[after.start_of(i)..after.ends[i]]
      == before.bytes[before.start_of(i)..before.ends[i]]
  }
}

proof fn both_are_held(
  a: Batch,
  b: Batch,
  joined: Batch,
  plan: Plan,
  first: [List<Particle>],
  second: [List<Particle>],
) {
  require a.holds(plan, first), b.holds(plan, second), joined.is_join_of(a, b)

  claim joined.holds(plan, first + second)

  earlier_events_stay(a, joined, plan, first)
  prove every i in first.size..first.size + second.size {
    joined.holds_at(i, plan, second[i - first.size])
  } by {
    k = i - first.size
    prove b.holds_at(k, plan, second[k])
    prove joined.start_of(i) == a.bytes.size + b.start_of(k)
      and joined.ends[i] == a.bytes.size + b.ends[k]
    prove joined.bytes[joined.start_of(i)..joined.ends[i]] == b.bytes[b.start_of(k)..b.ends[k]]
  }
}

proof fn jobs_cover(events: [List<Particle>]) {
  spec jobs_are_valid = every job in 0..events.size.ceil_div(events_per_job) {
    are_valid(events_of(events, job))
  }

  claim if are_valid(events) { jobs_are_valid }
  claim if jobs_are_valid { are_valid(events) }

  if events.find_where(event => not is_valid(event)) is some(i) {
    job = i / events_per_job
    prove 0 <= job < events.size.ceil_div(events_per_job)
    prove identical(events_of(events, job)[i % events_per_job], events[i])
    prove not are_valid(events_of(events, job))
  }
}
