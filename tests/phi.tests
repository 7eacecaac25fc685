// A phi at the edge of its range.

import codec
import math { pi, tau }
import momenta { Cut, Need, Particle, Plan, pack, pack_all, unpack }
import ./checks { round_trip }
import ./helpers { cutting, muon }

fn event_at(phi: F64) -> List<Particle> { [muon(-1, 20.0, 0.5, phi)] }

test "an F32's pi comes back bit for bit, and is put down to being out of range" {
  phis = [3.1415927410125732, -3.1415927410125732, 3.1416015625, 6.2831854820251465]
  for phi in phis {
    expect round_trip(Plan(), event_at(phi)) == [muon(-1, 20.5, 0.53125, phi)]
  }

  breakdown = pack_all(Plan(), phis.map(event_at)).breakdown
  expect breakdown.needs.filter(need => need.bits > 0)
    == [Need { reason: :out_of_range, field: :phi, bits: 4 * 29, exact_values: 4 }]
  expect "{breakdown}".lines()
    .any(line => line.starts_with("out of range: phi") and line.ends_with(" 4"))
}

test "a phi that's further out, on the edge or just below 0 has the usual code" {
  expect [3.1418, pi, -0.00005].map(phi => codec.hex(pack(Plan(), event_at(phi))))
    == ["880408121a8400", "880488111a840f", "8804880f1a840f"]
  expect unpack(pack(Plan(), event_at(3.1418)))[0].phi.to_fixed(5) == "3.16614"
}

test "just the phis that are up to 0.0001 past an edge come back exactly, under any plan" {
  (edge, outward) = each((pi, 1.0), (-pi, -1.0), (tau, 1.0))
  limit = edge + outward * 0.0001
  plan = Plan(coarse_bits: each(0..=15))
  with_cut = cutting([Cut(:phi, :above, edge + outward * 0.00005)])
  past = List.filled_by(37, n => edge + outward * 0.0001 * 0.5.powi(n))
  for phi in past + [edge.nextafter(limit)] {
    expect round_trip(plan, event_at(phi))[0].phi == phi
    expect round_trip(with_cut, event_at(phi))[0].phi == phi
  }

  for phi in [edge, limit.nextafter(2.0 * limit)] {
    expect pack_all(plan, [event_at(phi)]).breakdown.needs.all(need => need.bits == 0)
  }
}
