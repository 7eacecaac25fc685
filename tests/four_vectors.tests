// Cuts that are judged by an analysis which keeps px, py and pz.

import momenta { Condition, Cut, Group, PairCut, Pairs, Particle, Plan, Selection }
import ./decay_cases { photon }
import ./helpers { muon, muons, round_trip }
import ./plain

// Returns the event as the analysis works it out again from its four-vectors.
fn analyzed(event: [Particle]) -> List<Particle> {
  event.map(each => {
    (px, py, pz) = (each.pt * each.phi.cos(), each.pt * each.phi.sin(), each.pt * each.eta.sinh())
    pt = (px * px + py * py).sqrt()
    Particle { ..each, pt, eta: (pz / pt).asinh(), phi: py.atan2(px) }
  })
}

fn analysis_accepts(condition: Condition, event: [Particle]) -> Bool {
  plain.accepts(condition, analyzed(event), 1.0)
}

fn plan_for(condition: Condition, as_f32: Bool, coarse_bits: momenta.CoarseBits = 4) -> Plan {
  Plan(
    selections: [Selection { name: "selection", condition }],
    coarse_bits: coarse_bits,
    as_f32: as_f32,
  )
}

fn one_muon(cut: Cut) -> Condition { :particles(1, muons([cut])) }

fn close_photons() -> Condition {
  photons = Group { kinds: [22], rest_mass: 0.0 }
  :pairs(1, Pairs { first: photons, second: photons, cuts: [PairCut(:delta_phi, :below, 0.5)] })
}

test "a value isn't rounded onto its threshold" {
  (cut, coarse_bits, particle) = each(
    (Cut(:pt, :above, 45.0), 4, muon(-1, 44.2, 0.31, 0.5)),
    (Cut(:eta, :above, 1.5), 0, muon(-1, 20.0, 1.2, 0.5)),
  )
  decoded = round_trip(plan_for(one_muon(cut), each(false, true), coarse_bits), [particle])
  expect not analysis_accepts(one_muon(cut), [particle])
  expect not analysis_accepts(one_muon(cut), decoded)
}

test "an original that's on its threshold keeps the analysis's answer" {
  cases: List<(Condition, List<Particle>, Bool)> = [
    (one_muon(Cut(:pt, :at_least, 25.0)), [muon(-1, 25.0, 0.31, 1.2)], false),
    (one_muon(Cut(:abs_eta, :at_most, 1.5)), [muon(-1, 20.0, 1.5, 1.2)], false),
    (close_photons(), [photon(10.0, 0.1, 0.25), photon(10.0, 0.2, 0.75)], true),
  ]
  (condition, event, answer) = each(cases)
  expect analysis_accepts(condition, event) == answer
  expect analysis_accepts(condition, round_trip(plan_for(condition, false), event)) == answer
}

test "one that F32s can't hold is still accepted, and keeps the answer of its stored values" {
  plan = plan_for(one_muon(Cut(:pt, :at_least, 25.0)), true)
  expect round_trip(plan, [muon(-1, 25.0, 0.31, 1.2)])[0].pt >= 25.0
}
