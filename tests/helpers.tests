// The particles, plans and functions that several tests use.

import momenta {
  Candidate, CoarseBits, Condition, Cut, Decay, DecayRequest, Group, MassRequest, Packer, PairCut,
  Pairs, Particle, Plan, Refinement, Selection, Tolerance,
}
import ../demo/collisions { muon_mass }

pub fn muon(charge: i8, pt: F64, eta: F64, phi: F64) -> Particle {
  Particle { kind: -13 * i32(charge), charge, pt, eta, phi }
}

pub fn pion(charge: i8, pt: F64, eta: F64, phi: F64) -> Particle {
  Particle { kind: 211 * i32(charge), charge, pt, eta, phi }
}

pub fn photon(pt: F64, eta: F64, phi: F64) -> Particle {
  Particle { kind: 22, charge: 0, pt, eta, phi }
}

pub fn narrowed(particle: Particle) -> Particle {
  Particle { ..particle, pt: F32(particle.pt), eta: F32(particle.eta), phi: F32(particle.phi) }
}

pub fn are_f32s(event: [Particle]) -> Bool {
  event.all(each => [each.pt, each.eta, each.phi].all(value => F64(F32(value)) == value))
}

pub fn muons(cuts: [Cut] = []) -> Group { Group { kinds: [13, -13], rest_mass: muon_mass, cuts } }

pub fn one_muon(cuts: [Cut]) -> Condition { :particles(1, muons(cuts)) }

pub fn selecting(condition: Condition, coarse_bits: CoarseBits = 4, as_f32: Bool = false) -> Plan {
  Plan([], [Selection { name: "selection", condition }], coarse_bits, as_f32: as_f32)
}

pub fn cutting(cuts: [Cut]) -> Plan { selecting(one_muon(cuts)) }

pub fn dimuon_plan(tolerance: Tolerance, cuts: [PairCut] = []) -> Plan {
  pairs = Pairs { first: muons(), second: muons(), cuts }
  Plan([MassRequest { name: "dimuon", pairs, tolerance }])
}

pub fn requesting(decay: Decay, tolerance: Tolerance, name: Str = "decay") -> Plan {
  Plan(decays: [DecayRequest { name, decay, tolerance }])
}

pub fn with_f32s(plan: Plan) -> Plan {
  Plan(plan.masses, plan.selections, plan.coarse_bits, plan.decays, as_f32: true)
}

pub fn accepts(condition: Condition, event: [Particle]) -> Bool {
  Selection { name: "part", condition }.accepts(event)
}

pub fn positions(candidates: [Candidate]) -> List<List<Int>> {
  candidates.map(candidate => candidate.positions)
}

pub fn refinements(plan: Plan, event: [Particle]) -> List<Refinement> {
  var packer = Packer(plan), bytes = List<u8>()
  packer.pack(event, edit bytes)
  packer.refinements()
}

pub fn total_pt(event: [Particle]) -> F64 { event.sum(particle => particle.pt) }

pub fn has_total_pt_above(event: [Particle], threshold: F64) -> Bool { total_pt(event) > threshold }

pub fn has_total_pt_of(event: [Particle], total: F64) -> Bool { total_pt(event) == total }

pub fn first_leads(event: [Particle]) -> Bool { event[0].pt > event[1].pt }
