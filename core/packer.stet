// Packing one event after another.

import ./allocation { Grant }
import ./allocator { Allocator }
import ./breakdown { Breakdown, Need, Refinement, tally }
import ./particle { Field, Particle }
import ./plan { Plan }
import ./promises { fits_columns, is_packing_of, protects_plan }
import ./writing

// `position` is the particle's place in the event.
pub data BadParticle { position: Int, problem: ParticleProblem = :invalid }

// Only a plan with `as_f32` finds a particle `too_wide`.
pub table ParticleProblem | description: Str {
  invalid                 | "has a negative pt, or a number that isn't finite"
  too_wide                | "needs more than 32 bits"
}

pub BadParticle is Shown {
  fn text(self) -> Text { "particle {@position} {@problem.description}" }
}

// Whether the particle that a refusal names could have that problem.
pub spec fn is_at_fault(position: Int, problem: ParticleProblem, event: [Particle]) -> Bool {
  0 <= position < event.size and match problem {
    :invalid => not event[position].is_valid()
    :too_wide => not event[position].is_f32s()
  }
}

// A packer reuses its working space, so that it seldom allocates. An event's bytes depend only on
// that event and the plan.
pub type Packer {
  // This covers every event so far. It has a Need for each reason, and within that each field.
  pub readonly breakdown: Breakdown,

  pub readonly plan: ProofOnly<Plan>,
  allocator: Allocator,
  buffer: List<u8> = [],

  // These are the last packed event's. The allocator may have worked on a refused one since.
  grants: List<Grant> = [],
}
  claim @breakdown.needs.size == Field.all.size * @allocator.targets.reasons.size
  claim @allocator.allocation.draft.as_f32 == @plan.as_f32
  claim @allocator.targets.coarse_bits == @plan.coarse_bits
  claim every before: List<Particle> {
    every after: List<Particle> {
      if @allocator.targets.are_met(before, after) { protects_plan(@plan, before, after) }
    }
  }

pub fn Packer.new(plan: Plan) -> Packer {
  claim never panics except ["deep recursion"]
  claim terminates
  claim identical(result.plan, plan)

  allocator = Allocator(plan)
  needs =
    allocator.targets.reasons.flat_map(reason => Field.all.map(field => Need { reason, field }))
  Packer { breakdown: Breakdown { needs }, plan: proof_only(plan), allocator }
}

// Adds the packed event to the end of `output`. If it fails, the output, the breakdown and the
// refinements are as they were.
pub fn Packer.pack(edit self, event: [Particle], edit output: List<u8>) fails BadParticle {
  claim never panics except [tally, "deep recursion"]
  claim terminates
  claim if event.any(particle => not particle.is_valid()) { fails and identical(self, old self) }
  claim if event.all(particle => particle.is_valid()) and fits_columns(@plan, event) { succeeds }
  claim if fails BadParticle { position, problem } { is_at_fault(position, problem, event) }

  // The last two are all that `refinements` reads.
  claim if fails {
    output == old output
      and identical(@breakdown, old @breakdown)
      and identical(@grants, old @grants)
      and identical(@allocator.targets, old @allocator.targets)
  }

  claim if succeeds {
    (old output).is_prefix_of(output) and is_packing_of(output[(old output).size..], @plan, event)
  }

  claim identical(@plan, old @plan)

  if event.find_where(particle => not particle.is_valid()) is some(position) {
    fail BadParticle { position }
  }

  if @allocator.allocate(event) is some(position) {
    fail BadParticle { position, problem: :too_wide }
  }

  proof promises.protection_is_enough(@plan, event, @allocator.allocation.draft.decoded())
  size = writing.write(@allocator.allocation.draft, edit @buffer, edit @breakdown)
  output.extend(@buffer[..size])
  @allocator.hand_over(edit @grants)
  for grant in @grants {
    edit need = @breakdown.needs[grant.cause * Field.all.size + Int(grant.field)]
    tally(edit need.bits, grant.bits)
    tally(edit need.exact_values, Int(grant.made_exact))
  }
}

// Says where the last event that was packed needed precision, in order of position and field.
pub fn Packer.refinements(self) -> List<Refinement> {
  grants = @grants.sorted_by(grant => (grant.at, Int(grant.field), grant.cause))
  grants.chunks_by(grant => (grant.at, grant.field, grant.cause)).map(run => Refinement {
    position: run[0].at,
    field: run[0].field,
    reason: @allocator.targets.reasons[run[0].cause],
    bits: run.sum(grant => grant.bits),
    made_exact: run.any(grant => grant.made_exact),
  })
}

// Packs a single event. For many, a Packer is faster.
pub fn pack(plan: Plan, event: [Particle]) -> List<u8> fails BadParticle {
  claim if succeeds { is_packing_of(result, plan, event) }

  var packer = Packer(plan), bytes = List<u8>()
  packer.pack(event, edit bytes)
  bytes
}
