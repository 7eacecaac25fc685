// Conditions that are nested very deeply.

import momenta { Condition, Packer, Particle, Plan, Selection, pack, pack_all, unpack }
import ./helpers { muon }

// The coarse codes tie these two pts.
fn event() -> List<Particle> { [muon(-1, 20.3, 0.1, 0.2), muon(1, 20.2, 0.3, 0.4)] }

fn first_leads(particles: [Particle]) -> Bool { particles[0].pt > particles[1].pt }

fn inside_all_ofs(depth: Int) -> Condition {
  var condition = Condition.custom(first_leads)
  for _ in 0..depth { condition = :all_of([condition]) }
  condition
}

fn deep_plan(take condition: Condition) -> Plan {
  Plan(selections: [
    Selection { name: "flat", condition: :all_of([]) },
    Selection { name: "deep", condition },
  ])
}

// What `pack`, a Packer and `pack_all` each give back.
fn round_trips(plan: Plan) -> List<List<Particle>> {
  var packer = Packer(plan), bytes = List<u8>()
  packer.pack(event(), edit bytes)
  batch = pack_all(plan, [event()])
  [unpack(pack(plan, event())), unpack(bytes), unpack(batch.bytes)]
}

test "a function inside 10,000 lists keeps its answer" {
  expect round_trips(deep_plan(inside_all_ofs(10_000))).all(decoded => first_leads(decoded))
}

test "a function inside a million lists is refused with its plan, or keeps its answer" {
  plan = deep_plan(inside_all_ofs(1_000_000)) catch e {
    expect e.name == "deep"
    return
  }

  var packer = Packer(plan), bytes = List<u8>()
  packer.pack(event(), edit bytes)
  expect first_leads(unpack(bytes))
}
