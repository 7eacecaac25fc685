// What has to survive packing.

import ./decays { Decay, Part }
import ./layout { CoarseBits, fits_f32, is_precise }
import ./particle { Field, Particle }
import ./promises { fits_columns, keeps_candidates, keeps_masses, keeps_precision, keeps_promises }
import ./selection { Condition, Group, Pairs, Selection }

// A mass may move by `absolute + relative * mass`. If both are 0, it comes back exactly.
pub data Tolerance { absolute: F64 = 0.0, relative: F64 = 0.0 }

pub inline fn Tolerance.at(self, mass: F64) -> F64 { @absolute + @relative * mass }

pub data MassRequest { name: Text, pairs: Pairs, tolerance: Tolerance }

// The tolerance is for each candidate's whole mass. A part's own mass needs its own request.
pub data DecayRequest { name: Text, decay: Decay, tolerance: Tolerance }

// How many particles a decay may have in all.
const max_particles = 6

// How many lists a condition may be inside. Packing recurses through them, so they have to fit on
// the stack.
const max_nesting = 10_000

// `name` is that of the request or the selection.
pub data BadPlan { name: Text, problem: PlanProblem }

pub table PlanProblem | description: Str {
  bad_tolerance       | "a tolerance that's negative or isn't finite"
  bad_rest_mass       | "a rest mass that's negative or isn't finite"
  bad_threshold       | "a threshold that isn't a number"
  too_deep            | "conditions nested more than 10,000 deep"
  too_few_parts       | "a decay of fewer than two parts"
  too_many_particles  | "a decay of more than six particles"
}

pub BadPlan is Shown {
  fn text(self) -> Text { "\"{@name}\" has {@problem.description}" }
}

pub type Plan {
  pub readonly masses: List<MassRequest>,
  pub readonly selections: List<Selection>,
  pub readonly coarse_bits: CoarseBits,
  pub readonly decays: List<DecayRequest>,
  pub readonly as_f32: Bool,
}

// A value that nothing depends on is kept to within 2^-(coarse_bits + 1), as a fraction of pt, in
// eta, or in radians of phi. With `as_f32`, every value comes back as exactly an F32, and an event
// is refused if the plan needs more than that of a value.
pub fn Plan.new(
  take masses: List<MassRequest> = [],
  take selections: List<Selection> = [],
  coarse_bits: CoarseBits = 4,
  take decays: List<DecayRequest> = [],
  as_f32: Bool = false,
) -> Plan fails BadPlan {
  for request in masses {
    problem =
      problem_in_tolerance(request.tolerance) else problem_in_pairs(request.pairs) else continue
    fail BadPlan { name: request.name, problem }
  }

  for request in decays {
    problem =
      problem_in_tolerance(request.tolerance) else problem_in_decay(request.decay, 0) else continue
    fail BadPlan { name: request.name, problem }
  }

  for selection in selections {
    problem = problem_in_condition(selection.condition, 0) else continue
    fail BadPlan { name: selection.name, problem }
  }

  Plan { masses, selections, coarse_bits, decays, as_f32 }
}

// Whether `decoded` keeps every promise that packing makes about `original`. The packer doesn't
// call this or take its shortcuts from it, so it serves as a second opinion.
pub fn Plan.is_faithful(self, original: [Particle], decoded: [Particle]) -> Bool {
  claim if keeps_promises(self, original, decoded) { result }
  claim if result {
    fits_columns(self, decoded) and keeps_precision(@coarse_bits, original, decoded)
  }

  original.map(identity) == decoded.map(identity)
    and are_precise(@coarse_bits, original, decoded)
    and (not @as_f32 or decoded.all(each => Field.all.all(field => fits_f32(each.get(field)))))
    and @masses.all(request => request.is_met(original, decoded))
    and @decays.all(request => request.is_met(original, decoded))
    and @selections.all(selection => selection.accepts(original) == selection.accepts(decoded))
}

fn identity(particle: Particle) -> (i32, i8) { (particle.kind, particle.charge) }

fn are_precise(coarse_bits: CoarseBits, original: [Particle], decoded: [Particle]) -> Bool {
  require original.size == decoded.size

  claim result == keeps_precision(coarse_bits, original, decoded)

  for i, was in original {
    if not Field.all.all(
      field => is_precise(field, coarse_bits, was.get(field), decoded[i].get(field))
    ) {
      return false
    }
  }

  true
}

fn MassRequest.is_met(self, original: [Particle], decoded: [Particle]) -> Bool {
  claim if keeps_masses(self, original, decoded) { result }

  proof if keeps_masses(self, original, decoded) {
    promises.same_pairs_are_listed(@pairs, original, decoded, original.size, 0)
  }

  before = @pairs.find(original)
  after = @pairs.find(decoded)
  if before.size != after.size { return false }
  for i, was in before {
    now = after[i]
    if now.first != was.first or now.second != was.second { return false }
    if not @tolerance.allows(was.mass, now.mass) { return false }
  }

  true
}

fn DecayRequest.is_met(self, original: [Particle], decoded: [Particle]) -> Bool {
  claim if keeps_candidates(self, original, decoded) { result }

  before = @decay.find(original)
  after = @decay.find(decoded)
  if before.size != after.size { return false }
  for i, was in before {
    now = after[i]
    if now.positions != was.positions or not @tolerance.allows(was.mass, now.mass) { return false }
  }

  true
}

// A mass that overflows has no tolerance, but it can still be unchanged.
fn Tolerance.allows(self, was: F64, now: F64) -> Bool {
  now.bits() == was.bits() or (was.is_finite() and (now - was).abs() <= @at(was))
}

fn problem_in_tolerance(tolerance: Tolerance) -> PlanProblem? {
  if is_amount(tolerance.absolute) and is_amount(tolerance.relative) {
    none
  } else {
    :bad_tolerance
  }
}

fn problem_in_condition(condition: Condition, depth: Size) -> PlanProblem? {
  if depth > max_nesting { return :too_deep }
  match condition {
    :particles(_, group) => problem_in_group(group)
    :pairs(_, pairs) => problem_in_pairs(pairs)
    :candidates(_, decay) => problem_in_decay(decay, 0)
    :custom(_) => none
    :all_of(parts) | :any_of(parts) | :none_of(parts) =>
      parts.filter_map(part => problem_in_condition(part, depth + 1)).first()
  }
}

// Each of the `depth` decays around this one has another part, so a deep one is refused unread.
fn problem_in_decay(decay: Decay, depth: Size) -> PlanProblem? {
  if decay.parts.size < 2 { return :too_few_parts }
  if depth + decay.parts.size > max_particles { return :too_many_particles }
  if decay.cuts.any(cut => cut.threshold.is_nan()) { return :bad_threshold }
  for part in decay.parts {
    problem = match part {
      :group(group) => problem_in_group(group)
      :pairs(pairs) => problem_in_pairs(pairs)
      :decay(inner) => problem_in_decay(inner, depth + 1)
    }

    if problem is not none { return problem }
  }

  if count_particles(decay.parts) > max_particles { :too_many_particles } else { none }
}

fn count_particles(parts: [Part]) -> Int {
  parts.sum(part => match part {
    :group(_) => 1
    :pairs(_) => 2
    :decay(inner) => count_particles(inner.parts)
  })
}

fn problem_in_pairs(pairs: Pairs) -> PlanProblem? {
  if pairs.cuts.any(cut => cut.threshold.is_nan()) { return :bad_threshold }
  problem_in_group(pairs.first) else problem_in_group(pairs.second)
}

fn problem_in_group(group: Group) -> PlanProblem? {
  if not is_amount(group.rest_mass) { return :bad_rest_mass }
  if group.cuts.any(cut => cut.threshold.is_nan()) { :bad_threshold } else { none }
}

fn is_amount(x: F64) -> Bool { x >= 0.0 and x.is_finite() }
