// Packing many events on all cores.

import parallel
import ./breakdown { Breakdown }
import ./packer as packing { BadParticle, Packer }
import ./particle { Particle }
import ./plan { Plan }

// This is enough to pay for setting up a packer, and few enough to keep every core busy.
const events_per_job = 1024

// `index` is the event's place in the batch.
pub data BadEvent { index: Int, problem: BadParticle }

pub BadEvent is Shown {
  fn text(self) -> Text { "in event {@index}, {@problem}" }
}

// `bytes` has the packed events end to end, just as one Packer would write them, and `ends` has the
// offset at which each one stops.
pub type Batch {
  pub readonly bytes: List<u8> = [],
  pub readonly ends: List<Int> = [],
  pub readonly breakdown: Breakdown = Breakdown {},
}

// Returns one event's bytes, or none if the batch has no such event.
pub fn Batch.packed(self, index: Int) -> [u8]? {
  end = try @ends.get(index)
  @bytes[if index == 0 { 0 } else { @ends[index - 1] }..end]
}

pub fn pack_all(plan: Plan, events: [List<Particle>]) -> Batch fails BadEvent {
  parts = parallel.filled_by(events.size.ceil_div(events_per_job), job => {
    start = job * events_per_job
    pack_part(plan, events[start..min(start + events_per_job, events.size)], start)
  })

  var batch = Batch {}
  batch.bytes.reserve(parts.sum(part => part.bytes.size))
  batch.ends.reserve(events.size)
  for part in parts {
    for end in part.ends { batch.ends.push(batch.bytes.size + end) }
    batch.bytes.extend(part.bytes)
    batch.breakdown.add(part.breakdown)
  }

  batch
}

fn pack_part(plan: Plan, events: [List<Particle>], first_index: Int) -> Batch fails BadEvent {
  var packer = Packer(plan), bytes = List<u8>(), ends = List<Int>()
  for i, event in events {
    packer.pack(event, edit bytes) catch problem {
      fail BadEvent { index: first_index + i, problem }
    }

    ends.push(bytes.size)
  }

  Batch { bytes, ends, breakdown: packer.breakdown }
}
