// Conditions that are nested very deeply.

import momenta {
  BadPlan, Condition, Packer, Pairs, Particle, Plan, Selection, pack, pack_all, unpack,
}
import random
import ./helpers { first_leads, muon, muons }

// The coarse codes tie these two pts.
fn event() -> List<Particle> { [muon(-1, 20.3, 0.1, 0.2), muon(1, 20.2, 0.3, 0.4)] }

fn inside_all_ofs(depth: Int) -> Condition {
  var condition = Condition.custom(first_leads)
  for _ in 0..depth { condition = :all_of([condition]) }
  condition
}

fn deep_plan(take condition: Condition) -> Plan {
  Plan(selections: [
    Selection { name: "flat", condition: :all_of([]) },
    Selection { name: "deep", condition },
  ])
}

// What `pack`, a Packer and `pack_all` each give back.
fn round_trips(plan: Plan) -> List<List<Particle>> {
  var packer = Packer(plan), bytes = List<u8>()
  packer.pack(event(), edit bytes)
  batch = pack_all(plan, [event()])
  [unpack(pack(plan, event())), unpack(bytes), unpack(batch.bytes)]
}

test "a function inside 10,000 lists keeps its answer" {
  set_time_limit(120s)
  plan = deep_plan(inside_all_ofs(10_000))
  expect round_trips(plan).all(decoded => first_leads(decoded))

  // This is enough to use another thread, which has its own stack.
  expect pack_all(plan, List.filled(1025, event())).packed(1024) == pack(plan, event())[..]
}

test "a function inside a million lists is refused when its plan is made" {
  expect deep_plan(inside_all_ofs(1_000_000)) fails BadPlan { name: "deep", problem: :too_deep }
}

// Each level is a list of a drawn sort. Its other part, if any, leaves the answer to the deep one.
fn inside_drawn_lists(take innermost: Condition, depth: Int, seed: Int) -> Condition {
  var rng = random.new(seed), condition = innermost
  for _ in 0..depth {
    join = rng.below(3)
    var parts: List<Condition> = [condition]
    if rng.chance(0.1) {
      parts.insert(rng.below(2), :particles(if join == 0 { 2 } else { 3 }, muons()))
    }

    condition = match join {
      0 => :all_of(parts)
      1 => :any_of(parts)
      else => :none_of(parts)
    }
  }

  condition
}

test "however conditions nest, a plan is refused past 10,000 deep, and otherwise packs" {
  set_time_limit(120s)
  depth = each(1, 100, 10_000, 10_001, 1_000_000)
  innermost = each(
    Condition.custom(first_leads),
    Condition.pairs(1, Pairs { first: muons(), second: muons() }),
  )
  plan = deep_plan(inside_drawn_lists(innermost, depth, each(0..2))) catch e {
    expect depth > 10_000 and "{e}" == "\"deep\" has conditions nested more than 10,000 deep"
    return
  }

  expect round_trips(plan).all(decoded => plan.is_faithful(event(), decoded))
  expect depth <= 10_000
}

test "a long list isn't a deep one" {
  plan = deep_plan(:all_of(List.filled(20_000, inside_all_ofs(1))))
  expect first_leads(unpack(pack(plan, event())))
}
