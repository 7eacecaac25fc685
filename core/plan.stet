// What has to survive packing.

import ./layout { CoarseBits }
import ./particle { Particle }
import ./promises { keeps_masses, keeps_promises }
import ./selection { Condition, Group, Pairs, Selection }

// A mass may move by `absolute + relative * mass`. If both are 0, it comes back exactly.
pub data Tolerance { absolute: F64 = 0.0, relative: F64 = 0.0 }

pub inline fn Tolerance.at(self, mass: F64) -> F64 { @absolute + @relative * mass }

pub data MassRequest { name: Text, pairs: Pairs, tolerance: Tolerance }

// How many lists a condition may be inside. Packing recurses through them, so they have to fit on
// the stack.
const max_nesting = 10_000

// `name` is that of the request or the selection.
pub data BadPlan { name: Text, problem: PlanProblem }

pub table PlanProblem | description: Str {
  bad_tolerance       | "a tolerance that's negative or isn't finite"
  bad_rest_mass       | "a rest mass that's negative or isn't finite"
  bad_threshold       | "a threshold that isn't a number"
  too_deep            | "conditions nested more than 10,000 deep"
}

pub BadPlan is Shown {
  fn text(self) -> Text { "\"{@name}\" has {@problem.description}" }
}

pub type Plan {
  pub readonly masses: List<MassRequest>,
  pub readonly selections: List<Selection>,
  pub readonly coarse_bits: CoarseBits,
}

// A value that nothing depends on is kept to within 2^-(coarse_bits + 1), as a fraction of pt, in
// eta, or in radians of phi.
pub fn Plan.new(
  take masses: List<MassRequest> = [],
  take selections: List<Selection> = [],
  coarse_bits: CoarseBits = 4,
) -> Plan fails BadPlan {
  for request in masses {
    if problem_in_request(request) is some(problem) { fail BadPlan { name: request.name, problem } }
  }

  for selection in selections {
    problem = problem_in_condition(selection.condition, 0) else continue
    fail BadPlan { name: selection.name, problem }
  }

  Plan { masses, selections, coarse_bits }
}

// Whether `decoded` keeps every promise that packing makes about `original`. The packer doesn't
// call this or take its shortcuts from it, so it serves as a second opinion.
pub fn Plan.is_faithful(self, original: [Particle], decoded: [Particle]) -> Bool {
  claim if keeps_promises(self, original, decoded) { result }

  original.map(identity) == decoded.map(identity)
    and @masses.all(request => request.is_met(original, decoded))
    and @selections.all(selection => selection.accepts(original) == selection.accepts(decoded))
}

fn identity(particle: Particle) -> (i32, i8) { (particle.kind, particle.charge) }

fn MassRequest.is_met(self, original: [Particle], decoded: [Particle]) -> Bool {
  claim if keeps_masses(self, original, decoded) { result }

  proof if keeps_masses(self, original, decoded) {
    promises.same_pairs_are_listed(@pairs, original, decoded, original.size, 0)
  }

  before = @pairs.find(original)
  after = @pairs.find(decoded)
  if before.size != after.size { return false }
  for i, was in before {
    now = after[i]
    if now.first != was.first or now.second != was.second { return false }

    // A mass that overflows has no tolerance, but it can still be unchanged.
    is_unchanged = now.mass.bits() == was.mass.bits()
    is_near = was.mass.is_finite() and (now.mass - was.mass).abs() <= @tolerance.at(was.mass)
    if not (is_unchanged or is_near) { return false }
  }

  true
}

fn problem_in_request(request: MassRequest) -> PlanProblem? {
  Tolerance { absolute, relative } = request.tolerance
  if is_amount(absolute) and is_amount(relative) {
    problem_in_pairs(request.pairs)
  } else {
    :bad_tolerance
  }
}

fn problem_in_condition(condition: Condition, depth: Size) -> PlanProblem? {
  if depth > max_nesting { return :too_deep }
  match condition {
    :particles(_, group) => problem_in_group(group)
    :pairs(_, pairs) => problem_in_pairs(pairs)
    :custom(_) => none
    :all_of(parts) | :any_of(parts) | :none_of(parts) =>
      parts.filter_map(part => problem_in_condition(part, depth + 1)).first()
  }
}

fn problem_in_pairs(pairs: Pairs) -> PlanProblem? {
  if pairs.cuts.any(cut => cut.threshold.is_nan()) { return :bad_threshold }
  problem_in_group(pairs.first) else problem_in_group(pairs.second)
}

fn problem_in_group(group: Group) -> PlanProblem? {
  if not is_amount(group.rest_mass) { return :bad_rest_mass }
  if group.cuts.any(cut => cut.threshold.is_nan()) { :bad_threshold } else { none }
}

fn is_amount(x: F64) -> Bool { x >= 0.0 and x.is_finite() }
