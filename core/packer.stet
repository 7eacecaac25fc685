// Packing one event after another.

import ./allocator { Allocator }
import ./particle { Particle }
import ./plan { Plan }
import ./reading
import ./writing

// A particle has a negative pt, or a number that isn't finite. `position` is its place in the
// event.
pub data BadParticle { position: Int }

pub BadParticle is Shown {
  fn text(self) -> Text {
    "particle {@position} has a negative pt, or a number that isn't finite"
  }
}

// A packer reuses its working space, so that it seldom allocates. An event's bytes depend only on
// that event and the plan.
pub type Packer { allocator: Allocator, buffer: List<u8> = [] }

pub fn Packer.new(plan: Plan) -> Packer { Packer { allocator: Allocator(plan) } }

// Adds the packed event to the end of `output`. If it fails, nothing has changed.
pub fn Packer.pack(edit self, event: [Particle], edit output: List<u8>) fails BadParticle {
  claim fails == event.any(particle => not particle.is_valid())
  claim if fails { output == old output and identical(self, old self) }

  if event.find_where(particle => not particle.is_valid()) is some(position) {
    fail BadParticle { position }
  }

  @allocator.allocate(event)
  size = writing.write(@allocator.allocation.draft, edit @buffer)
  output.extend(@buffer[..size])
}

// Packs a single event. For many, a Packer is faster.
pub fn pack(plan: Plan, event: [Particle]) -> List<u8> fails BadParticle {
  tested claim if succeeds { plan.is_faithful(event, reading.read_whole(result)) }

  var packer = Packer(plan), bytes = List<u8>()
  packer.pack(event, edit bytes)
  bytes
}
