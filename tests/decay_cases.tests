// The events and decays that several tests share.

import momenta { Decay, DecayCut, Group, PairCut, Pairs, Particle, Plan, Tolerance }
import ../demo/collisions { kaon_mass, pion_mass }
import ./helpers { muon, muons, photon, pion, requesting }

fn window(low: F64, high: F64) -> List<PairCut> {
  [PairCut(:mass, :above, low), PairCut(:mass, :below, high)]
}

pub fn dimuons(low: F64, high: F64) -> Pairs {
  Pairs { first: muons(), second: muons(), signs: :opposite, cuts: window(low, high) }
}

pub fn b_event() -> List<Particle> {
  [
    muon(-1, 6.3, 0.42, 0.31),
    muon(1, 4.1, 0.81, 0.77),
    Particle { kind: 321, charge: 1, pt: 2.9, eta: 0.13, phi: 1.07 },
    photon(20.0, 0.5, 1.0),
  ]
}

pub fn b_plus(cuts: [DecayCut] = []) -> Decay {
  kaons = Group { kinds: [321, -321], rest_mass: kaon_mass }
  Decay { parts: [:pairs(dimuons(3.0, 3.2)), :group(kaons)], cuts }
}

pub fn b_plus_plan() -> Plan { requesting(b_plus(), Tolerance { absolute: 0.001 }, "B+") }

pub fn four_muons() -> List<Particle> {
  [
    muon(-1, 45.2, 0.3, 0.1),
    muon(1, 14.3, 0.9, 1.4),
    muon(-1, 11.8, -0.4, -1.3),
    muon(1, 41.7, -0.3, 3.0),
  ]
}

// The window is the first dimuon's.
pub fn two_dimuons(low: F64, high: F64) -> Decay {
  Decay { parts: [:pairs(dimuons(low, high)), :pairs(dimuons(12.0, 120.0))] }
}

pub fn four_pions() -> List<Particle> {
  [
    pion(1, 3.1, 0.2, 0.1),
    pion(-1, 2.2, 0.5, 0.4),
    pion(1, 1.4, -0.1, 0.6),
    pion(1, 0.9, 0.7, -0.3),
  ]
}

pub fn as_kaon() -> Group { Group { charge: :charged, rest_mass: kaon_mass } }

pub fn as_pion() -> Group { Group { charge: :charged, rest_mass: pion_mass } }

pub fn kaon_and_two_pions() -> Decay {
  Decay { parts: [:group(as_kaon()), :group(as_pion()), :group(as_pion())], charges: [1, -1] }
}

pub fn resonance_and_pion() -> Decay {
  resonance = Decay {
    parts: [:group(as_kaon()), :group(as_pion())],
    charges: [0],
    cuts: [DecayCut(:mass, :below, 1.2)],
  }

  Decay { parts: [:decay(resonance), :group(as_pion())], charges: [1, -1] }
}

pub fn busy_event() -> List<Particle> {
  List.filled_by(
    300,
    i => pion(
      if i % 2 == 0 { 1 } else { -1 },
      0.5 + F64(i % 17) / 4.0,
      F64(i % 23) / 5.0 - 2.2,
      F64(i % 29) / 5.0 - 2.8,
    ),
  )
}

pub fn d0() -> Pairs {
  Pairs { first: as_kaon(), second: as_pion(), signs: :opposite, cuts: window(1.85, 1.88) }
}

pub fn two_d0s(cuts: [DecayCut] = []) -> Decay {
  Decay { parts: [:pairs(d0()), :pairs(d0())], cuts }
}
