import math { pi }
import ./decays { DecayCut }
import ./selection { Cut, PairCut }

fn photons(cuts: [Cut] = []) -> Group { Group { kinds: [22], rest_mass: 0.0, cuts } }

fn request(tolerance: Tolerance, group: Group = photons()) -> MassRequest {
  MassRequest { name: "diphoton", pairs: Pairs { first: photons(), second: group }, tolerance }
}

// Two photons, back to back, whose mass is twice their pt.
fn event(pt: F64) -> List<Particle> {
  [0.0, pi].map(phi => Particle { kind: 22, charge: 0, pt, eta: 0.0, phi })
}

test "a plan with an impossible number is refused, by name" {
  bad = each(-1.0, F64.nan(), F64.infinity())
  expect Plan([request(Tolerance { absolute: bad })]) fails BadPlan { problem: :bad_tolerance, .. }
  expect Plan([request(Tolerance { relative: bad })]) fails BadPlan { problem: :bad_tolerance, .. }
  expect Plan([request(Tolerance {}, Group { rest_mass: bad })]) fails BadPlan {
    problem: :bad_rest_mass,
    ..,
  }

  condition = each(
    Condition.particles(1, photons([Cut(:pt, :above, F64.nan())])),
    Condition.pairs(1, Pairs {
      first: photons(),
      second: photons(),
      cuts: [PairCut(:mass, :below, F64.nan())],
    }),
  )
  _ = Plan(selections: [Selection { name: "veto", condition: :none_of([condition]) }]) catch e {
    expect "{e}" == "\"veto\" has a threshold that isn't a number"
    return
  }

  panic("the plan was accepted")
}

fn decay_plan(take decay: Decay, tolerance: Tolerance = Tolerance {}) -> Plan {
  Plan(decays: [DecayRequest { name: "peak", decay, tolerance }])
}

fn pair_part(cuts: [PairCut] = []) -> Part {
  :pairs(Pairs { first: photons(), second: photons(), cuts })
}

// Returns a decay of `depth` + 2 photons, with that many decays inside each other.
fn chain(depth: Int) -> Decay {
  var decay = Decay { parts: [:group(photons()), :group(photons())] }
  for _ in 0..depth {
    var parts: List<Part> = [:group(photons())]
    parts.push(:decay(decay))
    decay = Decay { parts }
  }

  decay
}

test "a decay that's too small, too large or has an impossible number is refused, at any level" {
  (one, two) = (Part.group(photons()), pair_part())
  choices: List<(Decay, PlanProblem)> = [
    (Decay { parts: [] }, :too_few_parts),
    (Decay { parts: [two] }, :too_few_parts),
    (Decay { parts: [two, two, two, one] }, :too_many_particles),
    (Decay { parts: List.filled(7, one) }, :too_many_particles),
    (Decay { parts: [:decay(chain(2)), :decay(chain(1))] }, :too_many_particles),
    (chain(5), :too_many_particles),
    (Decay { parts: [one, one], cuts: [DecayCut(:pt, :above, F64.nan())] }, :bad_threshold),
    (Decay { parts: [one, pair_part([PairCut(:mass, :above, F64.nan())])] }, :bad_threshold),
    (Decay { parts: [one, :group(photons([Cut(:pt, :above, F64.nan())]))] }, :bad_threshold),
    (Decay { parts: [one, :group(Group { rest_mass: -1.0 })] }, :bad_rest_mass),
  ]
  (bad, problem) = each(choices)
  decay = each(bad, Decay { parts: [one, :decay(bad)] })
  expect decay_plan(decay) fails BadPlan { name: "peak", problem }

  veto = Selection { name: "veto", condition: :none_of([:candidates(1, decay)]) }
  expect Plan(selections: [veto]) fails BadPlan { name: "veto", problem }
}

test "a decay with a bad tolerance, or a million levels, is refused" {
  tolerance = Tolerance { absolute: -0.001 }
  expect decay_plan(chain(0), tolerance) fails BadPlan { name: "peak", problem: :bad_tolerance }
  expect decay_plan(chain(1_000_000)) fails BadPlan { name: "peak", problem: :too_many_particles }
}

test "six particles are accepted, however they nest" {
  decay = each(
    chain(4),
    Decay { parts: List.filled(3, pair_part()) },
    Decay { parts: List.filled(6, :group(photons())) },
  )
  expect decay_plan(decay).decays.size == 1
}

test "the second opinion notices a lost particle, or a changed kind or charge" {
  plan = Plan()
  original = event(50.0)
  expect plan.is_faithful(original, event(51.0))
  expect not plan.is_faithful(original, original[..1])
  expect not plan.is_faithful(original, [original[0], Particle { ..original[1], kind: 11 }])
  expect not plan.is_faithful(original, [original[0], Particle { ..original[1], charge: 1 }])
}

test "the second opinion notices a mass that's out of tolerance, or a lost pair" {
  plan =
    Plan([request(Tolerance { absolute: 1.0, relative: 0.01 }, photons([Cut(:pt, :above, 40.0)]))])
  expect plan.is_faithful(event(50.0), event(each(49.01, 50.99)))
  expect not plan.is_faithful(event(50.0), event(each(48.99, 51.01)))
  expect not plan.is_faithful(event(40.1), event(39.9))
}

test "the second opinion notices a selection that changes either way" {
  condition = Condition.particles(2, photons([Cut(:pt, :above, 40.0)]))
  plan = Plan(selections: [Selection { name: "hard", condition }], coarse_bits: 0)
  expect plan.is_faithful(event(41.0), event(60.0)) and plan.is_faithful(event(39.0), event(20.0))
  expect not plan.is_faithful(event(41.0), event(39.0))
  expect not plan.is_faithful(event(39.0), event(41.0))
}

test "the second opinion notices a value that's outside the coarse precision, or isn't finite" {
  original = Particle { kind: 13, charge: -1, pt: 32.0, eta: 0.5, phi: 1.0 }
  expect Plan()
    .is_faithful([original], [Particle { ..original, pt: 33.0, eta: 0.53125, phi: 0.96875 }])
  expect Plan(coarse_bits: 0).is_faithful([original], [Particle { ..original, pt: 33.1 }])

  (field, value) = each(
    (Field.pt, 33.1),
    (Field.pt, 1.0),
    (Field.pt, F64.nan()),
    (Field.eta, 0.532),
    (Field.eta, -2.0),
    (Field.phi, 0.968),
    (Field.phi, F64.infinity()),
  )
  var spoiled = copy original
  spoiled.set(field, value)
  expect not Plan().is_faithful([original], [spoiled])
}

test "the second opinion allows each value its coarse precision, and no more" {
  (coarse_bits, field, at) = (each(0..=15), each(Field.all), each(0, 1))
  original = [
    Particle { kind: 22, charge: 0, pt: 0.75, eta: -3.0, phi: 0.0 },
    Particle { kind: 22, charge: 0, pt: 640.0, eta: 0.125, phi: 2.5 },
  ]
  value = original[at].get(field)
  limit = 0.5.powi(coarse_bits + 1) * if field == :pt { value } else { 1.0 }
  for scale in [0.0, 1.0, -1.0, 1.000001, -1.000001, F64.infinity(), -F64.infinity(), F64.nan()] {
    var other = copy original
    other[at].set(field, value + scale * limit)
    plan = Plan(coarse_bits: coarse_bits)
    expect plan.is_faithful(original, other) == (scale.abs() <= 1.0)
    if not scale.is_finite() {
      expect not plan.is_faithful(other, other) and not plan.is_faithful(other, original)
    }
  }
}
