import math { pi }
import ./selection { Cut, PairCut }

fn photons(cuts: [Cut] = []) -> Group { Group { kinds: [22], rest_mass: 0.0, cuts } }

fn request(tolerance: Tolerance, group: Group = photons()) -> MassRequest {
  MassRequest { name: "diphoton", pairs: Pairs { first: photons(), second: group }, tolerance }
}

// Two photons, back to back, whose mass is twice their pt.
fn event(pt: F64) -> List<Particle> {
  [0.0, pi].map(phi => Particle { kind: 22, charge: 0, pt, eta: 0.0, phi })
}

test "a plan with an impossible number is refused, by name" {
  bad = each(-1.0, F64.nan(), F64.infinity())
  expect Plan([request(Tolerance { absolute: bad })]) fails BadPlan { problem: :bad_tolerance, .. }
  expect Plan([request(Tolerance { relative: bad })]) fails BadPlan { problem: :bad_tolerance, .. }
  expect Plan([request(Tolerance {}, Group { rest_mass: bad })]) fails BadPlan {
    problem: :bad_rest_mass,
    ..,
  }

  condition = each(
    Condition.particles(1, photons([Cut(:pt, :above, F64.nan())])),
    Condition.pairs(1, Pairs {
      first: photons(),
      second: photons(),
      cuts: [PairCut(:mass, :below, F64.nan())],
    }),
  )
  _ = Plan(selections: [Selection { name: "veto", condition: :none_of([condition]) }]) catch e {
    expect "{e}" == "\"veto\" has a threshold that isn't a number"
    return
  }

  panic("the plan was accepted")
}

test "the second opinion notices a lost particle, or a changed kind or charge" {
  plan = Plan()
  original = event(50.0)
  expect plan.is_faithful(original, event(1.0))
  expect not plan.is_faithful(original, original[..1])
  expect not plan.is_faithful(original, [original[0], Particle { ..original[1], kind: 11 }])
  expect not plan.is_faithful(original, [original[0], Particle { ..original[1], charge: 1 }])
}

test "the second opinion notices a mass that's out of tolerance, or a lost pair" {
  plan =
    Plan([request(Tolerance { absolute: 1.0, relative: 0.01 }, photons([Cut(:pt, :above, 40.0)]))])
  expect plan.is_faithful(event(50.0), event(each(49.01, 50.99)))
  expect not plan.is_faithful(event(50.0), event(each(48.99, 51.01)))
  expect not plan.is_faithful(event(40.1), event(39.9))
}

test "the second opinion notices a selection that changes either way" {
  condition = Condition.particles(2, photons([Cut(:pt, :above, 40.0)]))
  plan = Plan(selections: [Selection { name: "hard", condition }])
  expect plan.is_faithful(event(41.0), event(90.0)) and plan.is_faithful(event(39.0), event(1.0))
  expect not plan.is_faithful(event(41.0), event(39.0))
  expect not plan.is_faithful(event(39.0), event(41.0))
}
