// Packs collision events, with just enough precision for the masses and selections that you name.

pub module

import ./core/batch
import ./core/bit_reader
import ./core/breakdown { tally }
import ./core/decays
import ./core/kinematics
import ./core/layout
import ./core/packer
import ./core/particle
import ./core/plan
import ./core/promises { fits_columns, is_packing_of, keeps_promises }
import ./core/reading
import ./core/selection

pub type Particle = particle.Particle
pub type Field = particle.Field
pub type Quantity = kinematics.Quantity
pub type PairQuantity = kinematics.PairQuantity
pub type DecayQuantity = kinematics.DecayQuantity

pub type Comparison = selection.Comparison
pub type Cut = selection.Cut
pub type PairCut = selection.PairCut
pub type Charge = selection.Charge
pub type Group = selection.Group
pub type Signs = selection.Signs
pub type Pairs = selection.Pairs
pub type Pair = selection.Pair
pub type Condition = selection.Condition
pub type Selection = selection.Selection

pub type DecayCut = decays.DecayCut
pub type Part = decays.Part
pub type Decay = decays.Decay
pub type Candidate = decays.Candidate

pub type CoarseBits = layout.CoarseBits
pub type Tolerance = plan.Tolerance
pub type MassRequest = plan.MassRequest
pub type DecayRequest = plan.DecayRequest
pub type Plan = plan.Plan
pub type BadPlan = plan.BadPlan
pub type PlanProblem = plan.PlanProblem

pub type Packer = packer.Packer
pub type BadParticle = packer.BadParticle
pub type ParticleProblem = packer.ParticleProblem
pub type Batch = batch.Batch
pub type BadEvent = batch.BadEvent
pub type Damaged = bit_reader.Damaged

pub type Breakdown = breakdown.Breakdown
pub type Need = breakdown.Need
pub type Reason = breakdown.Reason
pub type Refinement = breakdown.Refinement

// Packs a single event. For many, a Packer is faster.
pub fn pack(plan: Plan, event: [Particle]) -> List<u8> fails BadParticle {
  claim never panics except [tally, "deep recursion"]
  claim terminates
  claim if event.any(each => not each.is_valid()) { fails }
  claim if event.all(each => each.is_valid()) and fits_columns(plan, event) { succeeds }
  claim if fails BadParticle { position, problem } { packer.is_at_fault(position, problem, event) }
  claim if succeeds { is_packing_of(result, plan, event) }

  // The bytes can be read, and what's read keeps every promise.
  claim if succeeds { keeps_promises(plan, event, unpack(result)) }
  claim if succeeds and unpack(result) returns decoded {
    if plan.is_faithful(event, decoded) returns is_faithful { is_faithful }
  }

  packer.pack(plan, event)
}

// Packs many events, on all cores.
pub fn pack_all(plan: Plan, events: [List<Particle>]) -> Batch fails BadEvent {
  claim if succeeds { batch.are_valid(events) }
  claim if batch.are_valid(events) and batch.all_fit_columns(plan, events) { succeeds }
  claim if succeeds { result.holds(plan, events) }

  // So `unpack` accepts each event's bytes alone, and what it reads keeps every promise.
  claim if succeeds {
    every i, event in events {
      result.packed(i) is some(bytes) and is_packing_of(bytes, plan, event)
    }
  }

  batch.pack_all(plan, events)
}

// Reads one packed event, which has to fill `bytes`.
pub fn unpack(bytes: [u8]) -> List<Particle> fails Damaged {
  claim never panics
  claim if succeeds {
    result.size <= 2 * bytes.size and result.all(each => each.is_valid())
  }

  claim terminates
  claim every packed_by: Plan {
    every original: List<Particle> {
      if is_packing_of(bytes, packed_by, original) {
        succeeds and keeps_promises(packed_by, original, result)
      }
    }
  }

  var event = List<Particle>()
  reading.read_whole(bytes, edit event)
  event
}

// Reads the first of a run of packed events into `event`, and returns how many bytes it took. After
// a failure, `event` may hold some of its particles.
pub fn unpack_first(bytes: [u8], edit event: List<Particle>) -> Size fails Damaged {
  claim never panics
  claim event.size <= 2 * bytes.size and event.all(each => each.is_valid())
  claim if fails { event.size <= 1 << 20 }
  claim terminates
  claim every size in 0..=bytes.size {
    every packed_by: Plan {
      every original: List<Particle> {
        if is_packing_of(bytes[..size], packed_by, original) {
          succeeds and result == size and keeps_promises(packed_by, original, event)
        }
      }
    }
  }

  reading.read_event(bytes, edit event)
}
