// Packing many events on all cores.

part proofs/batch

import parallel
import ./breakdown { Breakdown, tally }
import ./packer as packing { BadParticle, Packer }
import ./particle { Particle }
import ./plan { Plan }
import ./promises { fits_columns, is_packing_of }

// This is enough to pay for setting up a packer, and few enough to keep every core busy.
const events_per_job = 1024

// `index` is the event's place in the batch.
pub data BadEvent { index: Int, problem: BadParticle }

pub BadEvent is Shown {
  fn text(self) -> Text { "in event {@index}, {@problem}" }
}

// `bytes` has the packed events end to end, just as one Packer would write them, and `ends` has the
// offset at which each one stops.
pub type Batch {
  pub readonly bytes: List<u8> = [],
  pub readonly ends: List<Int> = [],
  pub readonly breakdown: Breakdown = Breakdown {},
}

// Returns one event's bytes, or none if the batch has no such event.
pub fn Batch.packed(self, index: Int) -> [u8]? {
  end = try @ends.get(index)
  @bytes[if index == 0 { 0 } else { @ends[index - 1] }..end]
}

// Whether the batch is just these events, each packed in turn.
pub spec fn Batch.holds(self, plan: Plan, events: [List<Particle>]) -> Bool {
  opaque
  @ends.size == events.size
    and @start_of(events.size) == @bytes.size
    and every i, event in events { @holds_at(i, plan, event) }
}

spec fn Batch.holds_at(self, index: Int, plan: Plan, event: [Particle]) -> Bool {
  0 <= index < @ends.size
    and 0 <= @start_of(index) <= @ends[index] <= @bytes.size
    and is_packing_of(@bytes[@start_of(index)..@ends[index]], plan, event)
}

spec fn Batch.start_of(self, index: Int) -> Int {
  if 0 < index <= @ends.size { @ends[index - 1] } else { 0 }
}

pub spec fn are_valid(events: [List<Particle>]) -> Bool {
  opaque
  every event in events { is_valid(event) }
}

spec fn is_valid(event: [Particle]) -> Bool {
  opaque
  every particle in event { particle.is_valid() }
}

pub spec fn all_fit_columns(plan: Plan, events: [List<Particle>]) -> Bool {
  opaque
  every event in events { fits_columns(plan, event) }
}

// A claim that a parallel loop ends or doesn't panic can't have exceptions, so those claims are on
// `pack_part` and `join`.
pub fn pack_all(plan: Plan, events: [List<Particle>]) -> Batch fails BadEvent {
  claim if succeeds { are_valid(events) }
  claim if are_valid(events) and all_fit_columns(plan, events) { succeeds }
  claim if succeeds { result.holds(plan, events) }

  proof jobs_cover(events)
  parts = parallel.filled_by(
    events.size.ceil_div(events_per_job),
    job => pack_part(plan, events_of(events, job), job * events_per_job),
  )
  prove every job, part in parts {
    part.holds(plan, events_of(events, job)) and are_valid(events_of(events, job))
  }

  join(parts, proof_only(plan), events)
}

inline fn events_of(events: [List<Particle>], job: Int) -> [List<Particle>] {
  require 0 <= job < events.size.ceil_div(events_per_job)

  start = job * events_per_job
  events[start..min(start + events_per_job, events.size)]
}

fn pack_part(plan: Plan, events: [List<Particle>], first_index: Size) -> Batch fails BadEvent {
  claim never panics except [tally, "deep recursion"]
  claim terminates
  claim if succeeds { are_valid(events) }
  claim if are_valid(events) and all_fit_columns(plan, events) { succeeds }
  claim if succeeds { result.holds(plan, events) }

  var packer = Packer(plan), batch = Batch {}
  for i, event in events {
    invariant identical(packer.plan, plan)
      and batch.holds(plan, events[..i])
      and are_valid(events[..i])

    spec before = batch
    packer.pack(event, edit batch.bytes) catch problem {
      fail BadEvent { index: first_index + i, problem }
    }

    batch.ends.push(batch.bytes.size)

    // Appending leaves the earlier events' bytes where they were.
    proof earlier_events_stay(before, batch, plan, events[..i])
  }

  Batch { ..batch, breakdown: packer.breakdown }
}

fn join(parts: [Batch], plan: ProofOnly<Plan>, events: [List<Particle>]) -> Batch {
  proved require parts.size == events.size.ceil_div(events_per_job)
  proved require every job, part in parts { part.holds(plan, events_of(events, job)) }

  claim never panics except [tally]
  claim terminates
  claim result.holds(plan, events)

  var batch = Batch {}, size = 0
  for part in parts { tally(edit size, part.bytes.size) }
  batch.bytes.reserve(size)
  batch.ends.reserve(events.size)
  for _job, part in parts {
    invariant batch.holds(plan, events[..min(_job * events_per_job, events.size)])

    batch.append(part)
  }

  batch
}

fn Batch.append(edit self, part: Batch) {
  proved require every end in part.ends { 0 <= end <= part.bytes.size }

  claim never panics except [tally]
  claim @is_join_of(old self, part)

  for end in part.ends { @ends.push(@bytes.size + end) }
  @bytes.extend(part.bytes)
  @breakdown.add(part.breakdown)
}

spec fn Batch.is_join_of(self, a: Batch, b: Batch) -> Bool {
  @bytes == a.bytes + b.bytes and @ends == a.ends + b.ends.map(end => a.bytes.size + end)
}
