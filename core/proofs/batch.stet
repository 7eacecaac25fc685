// Why each event keeps its own bytes as a batch grows.

part of batch

proof fn earlier_events_stay(before: Batch, after: Batch, plan: Plan, events: [List<Particle>]) {
  require before.holds(plan, events),
    before.bytes.is_prefix_of(after.bytes),
    before.ends.is_prefix_of(after.ends)

  claim every i in 0..events.size { after.holds_at(i, plan, events[i]) }
}

proof fn jobs_cover(events: [List<Particle>]) {
  spec jobs_are_valid = every job in 0..events.size.ceil_div(events_per_job) {
    are_valid(events_of(events, job))
  }

  claim if are_valid(events) { jobs_are_valid }
  claim if jobs_are_valid { are_valid(events) }

  if events.find_where(event => not is_valid(event)) is some(i) {
    job = i / events_per_job
    prove 0 <= job < events.size.ceil_div(events_per_job)
  }
}
