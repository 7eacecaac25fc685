// An event on its way to being packed: the precision of each value so far, and what a reader would
// get back at that precision.

import ./codes { Code, Level, fraction_bits, whole_limit }
import ./layout { CoarseBits, Extra, Frame, exact, exact_size }
import ./particle { Field, Particle }
import ./species { Species, species_of }

// Both arrays are indexed by Field. The code of an exact value means nothing.
internal data Entry {
  original: Particle,
  decoded: Particle,
  codes: [Code; 3],
  extras: [Extra; 3],
  species: Species,
}

const blank_particle = Particle { kind: 0, charge: 0, pt: 0.0, eta: 0.0, phi: 0.0 }

const blank_entry = Entry {
  original: blank_particle,
  decoded: blank_particle,
  codes: [0; 3],
  extras: [0; 3],
  species: 0,
}

internal inline fn Entry.is_exact(self, field: Field) -> Bool { @extras[Int(field)] == exact }

internal type Draft {
  internal readonly coarse_bits: CoarseBits,
  internal readonly frames: [Frame; 3] = [Frame { lowest: 0, width: 0 }; 3],
  internal readonly entries: List<Entry> = [],
}

internal fn Draft.new(coarse_bits: CoarseBits) -> Draft { Draft { coarse_bits } }

// Replaces the draft with a coarse one of this event. A value that has no code starts out exact.
internal simd fn Draft.start(edit self, event: [Particle]) {
  var lowest = [whole_limit - 1; 3], highest = [-whole_limit; 3]
  coarse_bits = @coarse_bits

  // Filling entries in place is much faster than building each one and pushing it.
  @entries.truncate(event.size)
  @entries.grow_to(event.size, blank_entry)
  for at, particle in event {
    edit entry = @entries[at]
    entry.original = particle
    entry.decoded = particle
    entry.extras = [0; 3]
    entry.species = species_of(particle.kind, particle.charge)
    for k, field in Field.all {
      if codes.encode(field, particle.get(field)) is some(code) {
        entry.codes[k] = code
        entry.decoded.set(field, codes.decode(field, code, coarse_bits))
        lowest[k] = min(lowest[k], code >> fraction_bits)
        highest[k] = max(highest[k], code >> fraction_bits)
      } else {
        entry.extras[k] = exact
      }
    }
  }

  for k in 0..3 {
    span = max(highest[k] - lowest[k], 0)
    @frames[k] = Frame { lowest: lowest[k], width: u64(span).bit_width() }
  }
}

// The level of a value that isn't exact.
internal inline fn Draft.level(self, at: Int, field: Field) -> Level {
  @coarse_bits + @entries[at].extras[Int(field)]
}

internal inline fn Draft.coarse_size(self, field: Field) -> Int {
  @frames[Int(field)].width + @coarse_bits
}

// How many bits a value takes.
internal inline fn Draft.size(self, at: Int, field: Field) -> Int {
  entry = @entries[at]
  if entry.is_exact(field) { return exact_size(entry.original.get(field)) }
  @coarse_size(field) + entry.extras[Int(field)]
}

// Adds bits to a value. It becomes exact if no code is that fine, or if that's no longer than the
// code. So adding `exact` bits always makes it exact.
internal inline fn Draft.refine(edit self, at: Int, field: Field, bits: Size) {
  spec before = (old self).entries[at]

  claim identical(@entries[at].original, before.original)
  claim @entries[at].decoded.kind == before.decoded.kind
    and @entries[at].decoded.charge == before.decoded.charge
  claim @entries[at].is_exact(field)
    or @entries[at].extras[Int(field)] == before.extras[Int(field)] + bits
  claim if @entries[at].is_exact(field) {
    identical(@entries[at].decoded.get(field), before.original.get(field))
  }

  k = Int(field)
  coarse_size = @coarse_size(field)
  edit entry = @entries[at]
  extra = entry.extras[k] + bits
  original = entry.original.get(field)
  if extra >= exact or coarse_size + extra >= exact_size(original) {
    entry.extras[k] = exact
    entry.decoded.set(field, original)
  } else {
    entry.extras[k] = u8(extra)
    entry.decoded.set(field, codes.decode(field, entry.codes[k], @coarse_bits + extra))
  }
}
