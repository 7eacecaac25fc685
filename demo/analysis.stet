// What a collaboration might ask for. Momenta and masses are in GeV.

import momenta { Cut, Group, MassRequest, PairCut, Pairs, Particle, Plan, Selection, Tolerance }
import ./collisions { kaon_mass, muon_mass, pion_mass }

pub fn analysis_plan() -> Plan {
  in_detector = Cut(:abs_eta, :below, 2.4)
  muons = Group {
    kinds: [13, -13],
    rest_mass: muon_mass,
    cuts: [Cut(:pt, :above, 3.0), in_detector],
  }

  hard_muons = Group { ..muons, cuts: [Cut(:pt, :above, 25.0), in_detector] }
  photons = Group { kinds: [22], rest_mass: 0.0, cuts: [Cut(:pt, :above, 20.0), in_detector] }
  kaons = Group { kinds: [321, -321], rest_mass: kaon_mass, cuts: [Cut(:pt, :above, 1.0)] }
  pions = Group { kinds: [211, -211], rest_mass: pion_mass, cuts: [Cut(:pt, :above, 1.0)] }

  dimuons = Pairs { first: muons, second: muons, signs: :opposite }
  diphotons = Pairs { first: photons, second: photons }
  charm = Pairs { first: kaons, second: pions, signs: :opposite, cuts: mass_window(1.75, 2.0) }

  masses = [
    MassRequest { name: "dimuon", pairs: dimuons, tolerance: Tolerance { relative: 0.001 } },
    MassRequest { name: "diphoton", pairs: diphotons, tolerance: Tolerance { absolute: 0.05 } },
    MassRequest { name: "D0", pairs: charm, tolerance: Tolerance { absolute: 0.001 } },
  ]

  z_bosons = Pairs { ..dimuons, first: hard_muons, cuts: mass_window(88.0, 94.0) }
  separated = Pairs { ..diphotons, cuts: [PairCut(:delta_r, :above, 2.5)] }
  selections = [
    Selection { name: "single muon", condition: :particles(1, hard_muons) },
    Selection { name: "Z peak", condition: :pairs(1, z_bosons) },
    Selection {
      name: "Higgs",
      condition: :all_of([:pairs(1, separated), :none_of([:particles(1, muons)])]),
    },
    Selection { name: "busy", condition: :custom(has_total_pt_above(_, 100.0)) },
  ]

  Plan(masses, selections) catch e { panic("{e}") }
}

fn mass_window(low: F64, high: F64) -> List<PairCut> {
  [PairCut(:mass, :above, low), PairCut(:mass, :below, high)]
}

fn has_total_pt_above(event: [Particle], threshold: F64) -> Bool {
  event.sum(particle => particle.pt) > threshold
}
