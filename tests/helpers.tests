import momenta { Condition, Cut, Group, Packer, Particle, Plan, Refinement, Selection }
import ../demo/collisions { muon_mass }

pub fn round_trip(plan: Plan, event: [Particle]) -> List<Particle> {
  decoded = momenta.unpack(momenta.pack(plan, event))
  expect plan.is_faithful(event, decoded)
  decoded
}

pub fn refinements(plan: Plan, event: [Particle]) -> List<Refinement> {
  var packer = Packer(plan), bytes = List<u8>()
  packer.pack(event, edit bytes)
  packer.refinements()
}

pub fn muon(charge: i8, pt: F64, eta: F64, phi: F64) -> Particle {
  Particle { kind: -13 * i32(charge), charge, pt, eta, phi }
}

pub fn selecting(condition: Condition) -> Plan {
  Plan(selections: [Selection { name: "selection", condition }])
}

pub fn muons(cuts: [Cut] = []) -> Group { Group { kinds: [13, -13], rest_mass: muon_mass, cuts } }
