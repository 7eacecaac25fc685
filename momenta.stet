// Packs collision events, with just enough precision for the masses and selections that you name.

pub module

import ./core/kinematics
import ./core/particle

pub type Particle = particle.Particle
pub type Field = particle.Field
pub type Quantity = kinematics.Quantity
pub type PairQuantity = kinematics.PairQuantity
