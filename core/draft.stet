// An event on its way to being packed: the precision of each value so far, and what a reader would
// get back at that precision.

import ./codes { Code, Whole, fraction_bits, whole_limit }
import ./layout {
  CoarseBits, Frame, Marker, fits_f32, float_marker, float_size, is_precise, is_precise_copy,
}
import ./particle { Field, Particle, is_f32, is_just_outside }
import ./species { Species, common_species, species_of, uncommon }

// Adding this many bits makes any value exact.
internal const max_steps = float_marker

// How many bits a code has beyond the coarse ones.
type Extra = u8 where it < max_steps

// How a value is stored. The last two are both written as floats, and have no use for their codes.
//
// With `as_f32`, a value that has no code is `narrowed` to its nearest F32. Its next bit makes it
// exact, which gets the event refused, so it's only given one if no code's bit would help more.
internal type Storage = coded(Extra) | narrowed | exact

// The arrays are indexed by Field.
internal data Entry {
  original: Particle,
  decoded: Particle,
  codes: [Code; 3],
  storages: [Storage; 3],
  species: Species,
}

const blank_particle = Particle { kind: 0, charge: 0, pt: 0.0, eta: 0.0, phi: 0.0 }

const blank_entry = Entry {
  original: blank_particle,
  decoded: blank_particle,
  codes: [0; 3],
  storages: [Storage.exact; 3],
  species: 0,
}

internal inline fn Entry.storage(self, field: Field) -> Storage { @storages[Int(field)] }

internal inline fn Entry.is_coded(self, field: Field) -> Bool { @storage(field) is :coded(_) }

internal inline fn Entry.is_exact(self, field: Field) -> Bool { @storage(field) is :exact }

internal inline fn Entry.has_all_codes(self) -> Bool {
  @is_coded(:pt) and @is_coded(:eta) and @is_coded(:phi)
}

internal inline fn Entry.marker(self, field: Field) -> Marker {
  if @storage(field) is :coded(extra) { extra } else { float_marker }
}

internal inline fn Entry.markers(self) -> [Marker; 3] {
  [@marker(:pt), @marker(:eta), @marker(:phi)]
}

// The most bits that it can take to make a value exact.
internal inline fn Entry.bits_to_exact(self, field: Field) -> Int {
  claim 0 <= result <= max_steps

  match @storage(field) {
    :coded(extra) => max_steps - Int(extra)
    :narrowed => 1
    :exact => 0
  }
}

inline fn Entry.store(edit self, field: Field, storage: Storage, decoded: F64) {
  @storages[Int(field)] = storage
  @decoded.set(field, decoded)
}

// Whether the entry's species and codes are its original's, and each decoded value is within the
// coarse precision. It's also exact, in its coarse cell, or else the nearest F32 to one that has no
// code.
internal spec fn Entry.is_sound(self, coarse_bits: CoarseBits) -> Bool {
  opaque

  claim if result {
    @decoded.is_valid() and is_precise_copy(coarse_bits, @original, @decoded)
  }

  @original.is_valid()
    and @decoded.kind == @original.kind
    and @decoded.charge == @original.charge
    and @has_own_species()
    and @has_sound_value(:pt, coarse_bits)
    and @has_sound_value(:eta, coarse_bits)
    and @has_sound_value(:phi, coarse_bits)
}

internal spec fn Entry.fits(self, frames: [Frame; 3]) -> Bool {
  every k in 0..3 { @storages[k] is not :coded(_) or frames[k].covers(@codes[k]) }
}

internal spec fn Entry.has_own_species(self) -> Bool {
  @species == uncommon or common_species[@species] == (@original.kind, @original.charge)
}

internal spec fn Entry.has_sound_value(self, field: Field, coarse_bits: CoarseBits) -> Bool {
  (before, after) = (@original.get(field), @decoded.get(field))
  match @storage(field) {
    :coded(_) => has_code(field, before)
      and codes.rounds_to(field, before, @codes[Int(field)], coarse_bits, after)
      and is_precise(field, coarse_bits, before, after)
    :narrowed => not has_code(field, before)
      and not is_f32(before)
      and identical(after, F64(F32(before)))
      and is_precise(field, coarse_bits, before, after)
    :exact => identical(after, before)
  }
}

// A phi that's just outside its range has no code.
internal spec fn has_code(field: Field, value: F64) -> Bool {
  codes.encode(field, value) is not none and not (field == :phi and is_just_outside(value))
}

// The value that the format holds for a field.
internal spec fn Entry.stored(self, field: Field, coarse_bits: CoarseBits) -> F64 {
  :coded(extra) = @storage(field) else return @decoded.get(field)
  codes.decode(field, @codes[Int(field)], coarse_bits + extra)
}

internal spec fn Entry.stored_particle(self, coarse_bits: CoarseBits) -> Particle {
  opaque

  claim if @decoded.is_valid() { result.is_valid() }

  Particle {
    ..@original,
    pt: @stored(:pt, coarse_bits),
    eta: @stored(:eta, coarse_bits),
    phi: @stored(:phi, coarse_bits),
  }
}

// Whether each code is decoded as a reader would, and nothing is narrowed without `as_f32`.
internal spec fn Entry.reads_back(self, coarse_bits: CoarseBits, as_f32: Bool) -> Bool {
  opaque
  @value_reads_back(:pt, coarse_bits, as_f32)
    and @value_reads_back(:eta, coarse_bits, as_f32)
    and @value_reads_back(:phi, coarse_bits, as_f32)
}

spec fn Entry.value_reads_back(self, field: Field, coarse_bits: CoarseBits, as_f32: Bool) -> Bool {
  if not @is_coded(field) { return as_f32 or @is_exact(field) }
  identical(@decoded.get(field), codes.read_as(as_f32, @stored(field, coarse_bits)))
}

internal spec fn Entry.is_narrowed(self) -> Bool {
  any k in 0..3 { @storages[k] == :narrowed }
}

// Whether each of the chosen fields is exact.
internal spec fn Entry.has_exact(self, pt: Bool, eta: Bool, phi: Bool) -> Bool {
  (not pt or @is_exact(:pt)) and (not eta or @is_exact(:eta)) and (not phi or @is_exact(:phi))
}

// How many more times a bit could be added.
internal spec fn Entry.steps_left(self) -> Int {
  claim 0 <= result <= 3 * max_steps

  @bits_to_exact(:pt) + @bits_to_exact(:eta) + @bits_to_exact(:phi)
}

internal type Draft {
  internal readonly coarse_bits: CoarseBits,

  // Whether each value that isn't exact is rounded to an F32.
  internal readonly as_f32: Bool,

  internal readonly frames: [Frame; 3] = [Frame { lowest: 0, width: 0 }; 3],
  internal readonly entries: List<Entry> = [],
}
  claim every entry in @entries { entry.is_sound(@coarse_bits) and entry.fits(@frames) }
  claim every entry in @entries { entry.reads_back(@coarse_bits, @as_f32) }

internal spec fn Draft.original(self) -> [Particle] { @entries.map(entry => entry.original) }

internal spec fn Draft.decoded(self) -> [Particle] { @entries.map(entry => entry.decoded) }

// Whether a reader could get this draft. With `as_f32`, its exact values have to be F32s too.
internal spec fn Draft.is_readable(self) -> Bool {
  not @as_f32 or every entry in @entries { entry.decoded.is_f32s() }
}

// This is why packing ends: it falls whenever bits are added.
internal spec fn Draft.steps_left(self) -> Int {
  claim 0 <= result <= 3 * max_steps * @entries.size

  @entries.sum(entry => entry.steps_left())
}

internal fn Draft.new(coarse_bits: CoarseBits, as_f32: Bool = false) -> Draft {
  Draft { coarse_bits, as_f32 }
}

// Replaces the draft with a coarse one of this event. A value that has no code starts out exact, or
// with `as_f32` as its nearest F32 if that's precise enough.
internal simd fn Draft.start(edit self, event: [Particle]) {
  proved require every particle in event { particle.is_valid() }

  claim never panics
  claim identical(@original(), event)

  // Testing this for each value would make packing up to a tenth slower.
  if @as_f32 { @fill(event, true) } else { @fill(event, false) }
}

inline fn Draft.fill(edit self, event: [Particle], as_f32: Bool) {
  proved require as_f32 == @as_f32, every particle in event { particle.is_valid() }

  claim never panics
  claim identical(@original(), event)

  var lowest = [Whole(whole_limit - 1); 3], highest = [Whole(-whole_limit); 3]
  coarse_bits = @coarse_bits

  // Filling entries in place is much faster than building each one and pushing it.
  @entries.truncate(event.size)
  @entries.grow_to(event.size, blank_entry)
  for at, particle in event {
    // The entries so far are this event's, and the rest may be left from the last one.
    invariant every i in 0..at {
      identical(@entries[i].original, event[i]) and @entries[i].is_sound(coarse_bits)
    }

    invariant every i in 0..at { @entries[i].lies_within(lowest, highest) }

    @entries[at].start(particle, coarse_bits, as_f32, edit lowest, edit highest)
  }

  @frames = [
    Frame(lowest[0], highest[0]),
    Frame(lowest[1], highest[1]),
    Frame(lowest[2], highest[2]),
  ]
}

// Makes this a coarse entry for the particle, and widens the limits to take in its codes.
inline fn Entry.start(
  edit self,
  particle: Particle,
  coarse_bits: CoarseBits,
  as_f32: Bool,
  edit lowest: [Whole; 3],
  edit highest: [Whole; 3],
) {
  proved require particle.is_valid()

  claim identical(@original, particle) and @is_sound(coarse_bits) and @lies_within(lowest, highest)
  claim @reads_back(coarse_bits, as_f32)
  claim every k in 0..3 {
    lowest[k] <= (old lowest)[k] and highest[k] >= (old highest)[k]
  }

  @original = particle
  @decoded = particle
  @species = species_of(particle.kind, particle.charge)
  for k, field in Field.all {
    value = particle.get(field)
    encoded = code_of(field, value)
    if encoded is some(code)
        and round(field, value, code, coarse_bits, 0, as_f32) is some(rounded) {
      @store(field, :coded(0), rounded)
      @codes[k] = code
      lowest[k] = min(lowest[k], code >> fraction_bits)
      highest[k] = max(highest[k], code >> fraction_bits)
    } else if as_f32 and encoded is none and can_narrow(field, value, coarse_bits) {
      @store(field, :narrowed, F32(value))
    } else {
      @store(field, :exact, value)
    }
  }
}

inline fn code_of(field: Field, value: F64) -> Code? {
  if field == :phi and codes.is_past_edge(value) { none } else { codes.encode(field, value) }
}

// Returns what a reader gets from a value's code, unless that leaves its coarse cell or the coarse
// precision.
inline fn round(
  field: Field,
  value: F64,
  code: Code,
  coarse_bits: CoarseBits,
  extra: Extra,
  as_f32: Bool,
) -> F64? {
  rounded = try codes.round_inside(field, code, coarse_bits, coarse_bits + extra, as_f32)
  if is_precise(field, coarse_bits, value, rounded) { rounded } else { none }
}

// A value that's an F32 already is exact instead.
inline fn can_narrow(field: Field, value: F64, coarse_bits: CoarseBits) -> Bool {
  not fits_f32(value) and is_precise(field, coarse_bits, value, F32(value))
}

spec fn Entry.lies_within(self, lowest: [Whole; 3], highest: [Whole; 3]) -> Bool {
  every k in 0..3 {
    @storages[k] is not :coded(_) or lowest[k] <= @codes[k] >> fraction_bits <= highest[k]
  }
}

// Returns the position of the first particle that has a decoded value that isn't an F32.
internal fn Draft.find_wider_than_f32(self) -> Int? {
  claim (result is none) == every entry in @entries { entry.decoded.is_f32s() }
  claim if @as_f32 and result is some(at) {
    0 <= at < @entries.size and not @entries[at].original.is_f32s()
  }

  prove every entry in @entries {
    if @as_f32 and entry.original.is_f32s() { entry.decoded.is_f32s() }
  } by {
    f32s_stay_f32s(entry, @coarse_bits)
  }

  @entries.find_where(entry => not Field.all.all(field => fits_f32(entry.decoded.get(field))))
}

internal inline fn Draft.coarse_size(self, field: Field) -> Int {
  @frames[Int(field)].width + @coarse_bits
}

// How many bits a value takes.
internal inline fn Draft.size(self, at: Int, field: Field) -> Int {
  require 0 <= at < @entries.size

  entry = @entries[at]
  :coded(extra) = entry.storage(field) else return float_size(entry.decoded.get(field))
  @coarse_size(field) + extra
}

// Adds bits to a value. It becomes exact if no code is that fine, if that's no longer than the
// code, if the code's F32 would leave the coarse cell, or if it was narrowed.
internal inline fn Draft.refine(edit self, at: Int, field: Field, bits: Size) {
  spec before = (old self).entries[at]

  proved require 0 <= at < @entries.size

  claim never panics
  claim identical(@entries, (old @entries).with_item_at(at, @entries[at]))
  claim if bits > 0 and not before.is_exact(field) { @steps_left() < (old self).steps_left() }
  claim every k in 0..3 {
    k == Int(field) or @entries[at].storages[k] == before.storages[k]
  }

  claim identical(@entries[at].original, before.original)
  claim @entries[at].decoded.kind == before.decoded.kind
    and @entries[at].decoded.charge == before.decoded.charge
  claim @entries[at].is_exact(field)
    or (@entries[at].is_coded(field) and @entries[at].marker(field) == before.marker(field) + bits)
  claim if @entries[at].is_exact(field) {
    identical(@entries[at].decoded.get(field), before.original.get(field))
  }

  coarse_size = @coarse_size(field)
  edit entry = @entries[at]
  (original, code) = (entry.original.get(field), entry.codes[Int(field)])
  if entry.storage(field) is :coded(so_far)
      and Extra.of(so_far + bits) is some(extra)
      and coarse_size + extra < float_size(original)
      and round(field, original, code, @coarse_bits, extra, @as_f32) is some(rounded) {
    entry.store(field, :coded(extra), rounded)
  } else {
    entry.store(field, :exact, original)
  }
}

proof fn f32s_stay_f32s(entry: Entry, coarse_bits: CoarseBits) {
  claim if entry.is_sound(coarse_bits)
      and entry.reads_back(coarse_bits, true)
      and entry.original.is_f32s() {
    entry.decoded.is_f32s()
  }

  rounding_gives_f32(F32(entry.stored(:pt, coarse_bits)))
  rounding_gives_f32(F32(entry.stored(:eta, coarse_bits)))
  rounding_gives_f32(F32(entry.stored(:phi, coarse_bits)))
}

// The prover doesn't know that a conversion keeps the sign of 0, but no cell holds 0.
proof fn rounding_gives_f32(rounded: F32) {
  claim if F64(rounded).is_finite() and F64(rounded) != 0.0 { is_f32(F64(rounded)) }

  if F64(rounded).is_finite() {
    prove rounded.is_finite()
    prove F32(F64(rounded)) == rounded
  }
}

internal proof fn entry_stays_in_cell(entry: Entry, field: Field, coarse_bits: CoarseBits) {
  claim if entry.is_sound(coarse_bits) and not entry.is_narrowed() {
    entry.original.get(field).is_finite()
      and codes.may_round_to(
        field,
        entry.original.get(field),
        coarse_bits,
        entry.decoded.get(field),
      )
  }
}
