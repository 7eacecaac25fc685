// Keeps the masses of pairs and candidates within their tolerance.
//
// Working out a mass afresh for every bit would be slow. So a model of the error chooses the bits,
// and the real mass is only worked out to see whether they were enough. A poor model would cost
// bits and time, but it couldn't let a bad mass through.

import ./allocation { Allocation, Placed }
import ./close_calls { Measurement }
import ./codes
import ./combinations { Daughter, is_inside }
import ./draft { max_steps }
import ./kinematics { DecayQuantity, RestMasses, Total, Track, pair_mass }
import ./margins { combined_mass, is_within, mass_of }
import ./particle { Field }
import ./plan { Tolerance }

internal inline fn protect_mass(
  edit allocation: Allocation,
  first: Int,
  second: Int,
  rest_masses: RestMasses,
  tolerance: Tolerance,
) {
  proved require allocation.has(first), allocation.has(second)

  claim never panics
  claim terminates
  claim allocation.follows(old allocation)
  claim is_within(
    tolerance,
    mass_of(allocation.original_pair(first, second), rest_masses),
    mass_of(allocation.decoded_pair(first, second), rest_masses),
  )

  original =
    pair_mass(allocation.original_track(first), allocation.original_track(second), rest_masses)
  refine_until_within(
    edit allocation,
    [first, second],
    original,
    tolerance,
    decode: (current, two) => pair_mass(
      current.decoded_track(two[0]),
      current.decoded_track(two[1]),
      rest_masses,
    ),
    refine: (current, two, room) => refine_pair(
      edit current,
      two,
      rest_masses,
      original.value,
      room,
    ),
  )
}

internal fn protect_decay_mass(
  edit allocation: Allocation,
  daughters: [Daughter],
  tolerance: Tolerance,
) {
  proved require is_inside(daughters, allocation.draft.entries.size)

  claim never panics
  claim terminates
  claim allocation.follows(old allocation)
  claim is_within(
    tolerance,
    combined_mass(allocation.originals(daughters)),
    combined_mass(allocation.copies(daughters)),
  )

  total = allocation.original_total(daughters)
  original = DecayQuantity.mass.measure(total)
  refine_until_within(
    edit allocation,
    daughters,
    original,
    tolerance,
    decode: (current, all) => DecayQuantity.mass.measure(current.decoded_total(all)),
    refine: (current, all, room) => refine_decay(edit current, all, total, original.value, room),
  )
  proof if allocation.has_exact_for(:mass, daughters) {
    margins.exact_inputs_measure_alike(
      :mass,
      allocation.originals(daughters),
      allocation.copies(daughters),
    )
  }
}

// Adds bits to the particles until their mass is within the tolerance, with room for both its
// margins, or else they're all exact. `decode` measures the draft's mass, and `refine` adds at
// least one bit, aiming to be within a distance of the original.
inline fn refine_until_within<P: Placed>(
  edit allocation: Allocation,
  particles: [P],
  original: Measurement,
  tolerance: Tolerance,
  decode: fn(edit Allocation, [P]) -> Measurement,
  refine: fn(edit Allocation, [P], F64),
) {
  proved require allocation.has_all(particles), not (original.margin < 0.0)

  allowed = allowed_error(original, tolerance)
  loop {
    invariant allocation.follows(old allocation)
    decreases allocation.draft.steps_left()

    decoded = decode(edit allocation, particles)
    proof margin_only_tightens(original, decoded, tolerance)
    if (decoded.value - original.value).abs() + decoded.margin <= allowed { return }
    if allocation.are_exact(particles, _ => true) { return }

    room = allowed - original.margin
    if room > 0.0 {
      refine(edit allocation, particles, room)
    } else {
      allocation.make_exact(particles, _ => true)
    }
  }
}

// A mass that overflowed has no tolerance, though a fraction of it would be infinite.
inline fn allowed_error(mass: Measurement, tolerance: Tolerance) -> F64 {
  if mass.value.is_finite() { tolerance.at(mass.value) - mass.margin } else { -1.0 }
}

proof fn margin_only_tightens(original: Measurement, decoded: Measurement, tolerance: Tolerance) {
  require not (original.margin < 0.0), not (decoded.margin < 0.0)

  claim if (decoded.value - original.value).abs() + decoded.margin
      <= allowed_error(original, tolerance) {
    is_within(tolerance, original.value, decoded.value)
  }
}

// One of the values that a mass depends on. An error of e in it moves the square of the mass by
// `slope * e`, give or take `bend * e * e`. The bend matters where the slope is flat, as it is in
// phi for particles that are back to back, and in every value for particles of the same velocity.
data Input {
  slope: F64,
  bend: F64,
  error: F64,
  half_cell: F64,
  bits_to_exact: Int where 0 <= it <= max_steps,
  added: Size = 0,
}

inline fn Input.of(allocation: Allocation, at: Int, field: Field, slope: F64, bend: F64) -> Input {
  proved require allocation.has(at)

  claim never panics
  claim result.added == 0
    and result.bits_to_exact == allocation.draft.entries[at].bits_to_exact(field)

  entry = allocation.draft.entries[at]
  bits_to_exact = entry.bits_to_exact(field)
  match entry.storage(field) {
    :coded(extra) => Input {
      slope,
      bend,
      error: entry.decoded.get(field) - entry.original.get(field),
      half_cell: codes.half_cell(
        field,
        entry.codes[Int(field)],
        allocation.draft.coarse_bits + extra,
      ),
      bits_to_exact,
    }

    // A float has no cell to halve, so it has no effect. That puts a narrowed value after every
    // code that has one.
    :narrowed | :exact => Input { slope: 0.0, bend: 0.0, error: 0.0, half_cell: 0.0, bits_to_exact }
  }
}

inline fn Input.shift(self) -> F64 { @slope * @error }

inline fn Input.doubt(self) -> F64 { @bend * @error * @error }

// Returns a number that's larger the more this input's error matters, with the input's index in its
// low bits, so that the best can be found without a branch. It's -1 if the input is exact.
inline fn Input.rank(self, index: Int) -> Int {
  proved require 0 <= index < 8

  claim is_rank_of(result, self, index)

  effect = (@shift().abs() + @doubt()).abs()
  if @added < @bits_to_exact { (Int.wrap(effect.bits()) & ~7) | index } else { -1 }
}

spec fn is_rank_of(rank: Int, input: Input, index: Int) -> Bool {
  if input.added < input.bits_to_exact { rank >= 0 and rank & 7 == index } else { rank == -1 }
}

// The value is in one half of its cell, so the middle moves toward it.
inline fn Input.add_bit(edit self) {
  @half_cell *= 0.5
  @added += 1
  @error = if @added < @bits_to_exact { @error - @half_cell.copysign(@error) } else { 0.0 }
}

// Adds bits until the model has the mass within `room` of the original. It always adds at least
// one.
fn refine_pair(
  edit allocation: Allocation,
  pair: [Int],
  rest_masses: RestMasses,
  mass: F64,
  room: F64,
) {
  require pair.size == 2
  proved require allocation.has_all(pair), not allocation.are_exact(pair, _ => true)

  claim never panics
  claim terminates
  claim allocation.follows(old allocation)
  claim allocation.draft.steps_left() < (old allocation).draft.steps_left()

  (first, second) = (pair[0], pair[1])
  a = allocation.original_track(first)
  b = allocation.original_track(second)
  energy_ratio = b.energy(rest_masses.1) / a.energy(rest_masses.0)
  [pt_a, eta_a, phi_a] = inputs_of(allocation, first, a, rest_masses.0, b, energy_ratio)
  [pt_b, eta_b, phi_b] = inputs_of(allocation, second, b, rest_masses.1, a, 1.0 / energy_ratio)
  var inputs = [pt_a, eta_a, phi_a, pt_b, eta_b, phi_b]
  choose_bits(edit inputs, mass, room)
  allocation.refine_each(first, [inputs[0].added, inputs[1].added, inputs[2].added])
  allocation.refine_each(second, [inputs[3].added, inputs[4].added, inputs[5].added])
}

inline fn choose_bits(edit inputs: [Input; 6], mass: F64, room: F64) {
  proved require every input in inputs { input.added == 0 }
  proved require any input in inputs { input.bits_to_exact > 0 }

  claim never panics
  claim terminates
  claim any k in 0..6 { inputs[k].added > 0 and (old inputs)[k].bits_to_exact > 0 }

  (lowest, highest) = limits_on_shift(mass, room)
  var shift = 0.0, doubt = 0.0, ranks = [0; 6]
  for k, input in inputs {
    invariant every i in 0..k { is_rank_of(ranks[i], inputs[i], i) }

    shift += input.shift()
    doubt += input.doubt()
    ranks[k] = input.rank(k)
  }

  loop {
    invariant every k in 0..6 { is_rank_of(ranks[k], inputs[k], k) }
    invariant every k in 0..6 {
      inputs[k].added <= inputs[k].bits_to_exact
        and inputs[k].bits_to_exact == (old inputs)[k].bits_to_exact
    }

    decreases 6 * max_steps - inputs.sum(each => each.added)

    best = max(max(max(ranks[0], ranks[1]), max(ranks[2], ranks[3])), max(ranks[4], ranks[5]))
    if best < 0 { break }
    edit input = inputs[best & 7]
    shift -= input.shift()
    doubt -= input.doubt()
    input.add_bit()
    shift += input.shift()
    doubt += input.doubt()
    ranks[best & 7] = input.rank(best & 7)
    if (shift - doubt >= lowest) & (shift + doubt <= highest) { break }
  }
}

// How far the square of a mass can move down and up, if the mass is to stay within `room`.
inline fn limits_on_shift(mass: F64, room: F64) -> (F64, F64) {
  (
    if room < mass { room * (room - 2.0 * mass) } else { -F64.infinity() },
    room * (2.0 * mass + room),
  )
}

// Does what `refine_pair` does, by taking each daughter as a pair with all the others combined.
// Pairs can't use it, since it allocates, and its slopes round differently.
fn refine_decay(
  edit allocation: Allocation,
  daughters: [Daughter],
  total: Total,
  mass: F64,
  room: F64,
) {
  proved require is_inside(daughters, allocation.draft.entries.size)
  proved require not allocation.has_exact_for(:mass, daughters)

  claim never panics
  claim terminates
  claim allocation.follows(old allocation)
  claim allocation.draft.steps_left() < (old allocation).draft.steps_left()

  spec entries = allocation.draft.entries
  var inputs = List<Input>()
  inputs.reserve(3 * daughters.size)
  for _done, daughter in daughters {
    invariant inputs.size == 3 * _done and every i, input in inputs {
      input.added == 0
        and input.bits_to_exact == entries[daughters[i / 3].at].bits_to_exact(Field.all[i % 3])
    }

    own = allocation.original_track(daughter.at)
    energy = own.energy(daughter.rest_mass())
    Total { energy: other_energy, px, py, pz, .. } = total.without(own, daughter.rest_mass())

    // Only the bend reads `p`, and for it the others' energy stands in for their momentum.
    others = Track { ..own, px, py, pz, p: other_energy }
    inputs.extend(
      inputs_of(
        allocation,
        daughter.at,
        own,
        daughter.rest_mass(),
        others,
        if energy > 0.0 { other_energy / energy } else { 0.0 },
      )
    )
  }

  prove every k, daughter in daughters {
    inputs[3 * k].bits_to_exact + inputs[3 * k + 1].bits_to_exact + inputs[3 * k + 2].bits_to_exact
      == entries[daughter.at].steps_left()
  }

  choose_decay_bits(edit inputs, mass, room)
  for k, daughter in daughters {
    invariant allocation.draft.steps_left() < (old allocation).draft.steps_left()
      or (identical(allocation.draft, (old allocation).draft) and every i in 0..3 * k {
        inputs[i].added == 0 or entries[daughters[i / 3].at].is_exact(Field.all[i % 3])
      })

    allocation.refine_each(daughter.at, [
      inputs[3 * k].added,
      inputs[3 * k + 1].added,
      inputs[3 * k + 2].added,
    ])
  }
}

// This is `choose_bits` for any number of inputs. They stay apart because that one is tuned for
// six, and because merging them would change the bytes: that one keeps running sums, which round
// differently, and prefers the later of two inputs that matter equally.
fn choose_decay_bits(edit inputs: [Input], mass: F64, room: F64) {
  proved require every input in inputs { input.added == 0 }
  proved require any input in inputs { input.bits_to_exact > 0 }

  claim never panics
  claim terminates
  claim any k, input in inputs { input.added > 0 and (old inputs)[k].bits_to_exact > 0 }

  (lowest, highest) = limits_on_shift(mass, room)
  while inputs.find_max_by(input => input.rank(0)) is some(best) and inputs[best].rank(0) >= 0 {
    invariant every k, input in inputs {
      input.added <= input.bits_to_exact and input.bits_to_exact == (old inputs)[k].bits_to_exact
    }

    decreases inputs.sum(each => each.bits_to_exact - each.added)

    inputs[best].add_bit()
    (shift, doubt) = (inputs.sum(input => input.shift()), inputs.sum(input => input.doubt()))
    if shift - doubt >= lowest and shift + doubt <= highest { return }
  }
}

// The square of the mass is a constant plus 2 (E E' - p . p'), and these slopes are its
// derivatives. Each bend comes from a second derivative. `energy_ratio` is E' / E.
inline fn inputs_of(
  allocation: Allocation,
  at: Int,
  own: Track,
  rest_mass: F64,
  other: Track,
  energy_ratio: F64,
) -> [Input; 3] {
  proved require allocation.has(at)

  claim never panics
  claim every k in 0..3 {
    result[k].added == 0
      and result[k].bits_to_exact == allocation.draft.entries[at].bits_to_exact(Field.all[k])
  }

  pt = allocation.draft.entries[at].original.pt
  dot = own.px * other.px + own.py * other.py + own.pz * other.pz
  bend = own.p * other.p - own.pz * other.pz

  // A rest mass makes the energy curve as the momentum changes. This is (E' / E) (m / E)^2.
  square = rest_mass * rest_mass
  curve = if square > 0.0 { energy_ratio * square / (own.p * own.p + square) } else { 0.0 }
  stretch = own.p / pt
  [
    Input.of(
      allocation,
      at,
      :pt,
      2.0 * (energy_ratio * own.p * own.p - dot) / pt,
      curve * stretch * stretch,
    ),
    Input.of(
      allocation,
      at,
      :eta,
      2.0 * own.p * (energy_ratio * own.pz - other.pz),
      bend + curve * own.pz * own.pz,
    ),
    Input.of(allocation, at, :phi, 2.0 * (own.py * other.px - own.px * other.py), bend),
  ]
}
