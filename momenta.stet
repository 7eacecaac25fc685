// Packs collision events, with just enough precision for the masses and selections that you name.

pub module

import ./core/batch
import ./core/bit_reader
import ./core/breakdown
import ./core/kinematics
import ./core/layout
import ./core/packer
import ./core/particle
import ./core/plan
import ./core/reading
import ./core/selection

pub type Particle = particle.Particle
pub type Field = particle.Field
pub type Quantity = kinematics.Quantity
pub type PairQuantity = kinematics.PairQuantity

pub type Comparison = selection.Comparison
pub type Cut = selection.Cut
pub type PairCut = selection.PairCut
pub type Charge = selection.Charge
pub type Group = selection.Group
pub type Signs = selection.Signs
pub type Pairs = selection.Pairs
pub type Pair = selection.Pair
pub type Condition = selection.Condition
pub type Selection = selection.Selection

pub type CoarseBits = layout.CoarseBits
pub type Tolerance = plan.Tolerance
pub type MassRequest = plan.MassRequest
pub type Plan = plan.Plan
pub type BadPlan = plan.BadPlan
pub type PlanProblem = plan.PlanProblem

pub type Packer = packer.Packer
pub type BadParticle = packer.BadParticle
pub type Batch = batch.Batch
pub type BadEvent = batch.BadEvent
pub type Damaged = bit_reader.Damaged

pub type Breakdown = breakdown.Breakdown
pub type Need = breakdown.Need
pub type Reason = breakdown.Reason
pub type Refinement = breakdown.Refinement

// Packs a single event. For many, a Packer is faster.
pub fn pack(plan: Plan, event: [Particle]) -> List<u8> fails BadParticle {
  packer.pack(plan, event)
}

// Packs many events, on all cores.
pub fn pack_all(plan: Plan, events: [List<Particle>]) -> Batch fails BadEvent {
  batch.pack_all(plan, events)
}

// Reads one packed event, which has to fill `bytes`.
pub fn unpack(bytes: [u8]) -> List<Particle> fails Damaged {
  claim never panics
  claim if succeeds {
    result.size <= 2 * bytes.size and result.all(each => each.is_valid())
  }

  reading.read_whole(bytes)
}

// Reads the first of a run of packed events into `event`, and returns how many bytes it took. After
// a failure, `event` may hold some of its particles.
pub fn unpack_first(bytes: [u8], edit event: List<Particle>) -> Size fails Damaged {
  claim never panics
  claim event.size <= 2 * bytes.size and event.all(each => each.is_valid())

  reading.read_event(bytes, edit event)
}
