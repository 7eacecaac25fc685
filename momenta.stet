// Packs collision events, with just enough precision for the masses and selections that you name.

pub module

import ./core/kinematics
import ./core/layout
import ./core/particle
import ./core/plan
import ./core/selection

pub type Particle = particle.Particle
pub type Field = particle.Field
pub type Quantity = kinematics.Quantity
pub type PairQuantity = kinematics.PairQuantity

pub type Comparison = selection.Comparison
pub type Cut = selection.Cut
pub type PairCut = selection.PairCut
pub type Charge = selection.Charge
pub type Group = selection.Group
pub type Signs = selection.Signs
pub type Pairs = selection.Pairs
pub type Pair = selection.Pair
pub type Condition = selection.Condition
pub type Selection = selection.Selection

pub type CoarseBits = layout.CoarseBits
pub type Tolerance = plan.Tolerance
pub type MassRequest = plan.MassRequest
pub type Plan = plan.Plan
pub type BadPlan = plan.BadPlan
pub type PlanProblem = plan.PlanProblem
