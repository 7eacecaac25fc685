# momenta
Packs collision events into few bytes, without disturbing the physics that you name. Every momentum and direction starts with a coarse code, and bits are added only where they're needed:

- Particle counts, order, kinds and charges come back exactly.
- Each requested mass, of a pair or of a decay of up to six particles, stays within its tolerance.
- Each selection accepts exactly the events that it did before, also if you work out its cuts from px, py and pz, with [one exception](#32-bit-values) for 32-bit values. A value that's too close to a threshold to round safely is stored exactly. So is a whole event, if a cut that's too close to call decides whether one of your functions is reached.
- Each packed event can be read alone, without the plan that packed it.

## Using it
Add it to your project with `stet add PATH/TO/THIS/FOLDER lab/momenta`.

```stet
import lab/momenta { Cut, Group, MassRequest, Packer, Pairs, Particle, Plan, Selection, Tolerance }

fn main() {
  muons = Group { kinds: [13, -13], rest_mass: 0.105658 }
  hard_muons = Group { ..muons, cuts: [Cut(:pt, :above, 44.0)] }
  dimuons = Pairs { first: muons, second: muons, signs: :opposite }
  plan = Plan(
    [MassRequest { name: "dimuon", pairs: dimuons, tolerance: Tolerance { relative: 0.001 } }],
    [Selection { name: "trigger", condition: :particles(1, hard_muons) }],
  )

  event = [
    Particle { kind: 13, charge: -1, pt: 44.0, eta: 0.31, phi: 1.2 },
    Particle { kind: -13, charge: 1, pt: 39.7, eta: -0.52, phi: -1.8 },
    Particle { kind: 211, charge: 1, pt: 0.83, eta: 1.9, phi: 0.4 },
  ]

  var packer = Packer(plan), bytes = List<u8>()
  packer.pack(event, edit bytes)
  decoded = momenta.unpack(bytes)

  Console.print("{dimuons.find(event)[0].mass} became {dimuons.find(decoded)[0].mass}")
  Console.print("{packer.breakdown}")
}
```

A particle has a `kind` (normally its PDG number), a `charge`, a transverse momentum `pt`, a pseudorapidity `eta` and an azimuth `phi`. Use one unit for all momenta and masses, **preferably GeV or MeV.** In eV the codes end at a pt of 4.3 GeV, and harder particles take about twice the bytes.

**Keep particles along the beam out of your groups,** as a cut such as `Cut(:pt, :above, 0.0)` does. They have a pt of 0, and often a stand-in eta such as 1e11. That makes their pairs' masses NaN, and from px, py and pz they have no direction. So their partners can be stored exactly, or with `as_f32` get the event refused.

| To say | Write |
|-|-|
| Which particles | A `Group` of kinds, a charge and `Cut`s on `:pt`, `:eta`, `:abs_eta`, `:phi` or `:momentum`. Its `rest_mass` is used for combined masses |
| Which pairs | `Pairs` from two groups, with their signs and `PairCut`s on `:mass`, `:pt`, `:delta_phi` or `:delta_r` |
| Which decays | A `Decay` of `:group`, `:pairs` and `:decay` parts, with the total `charges` that it allows and `DecayCut`s on `:mass` or `:pt` |
| How close a mass has to be | `Tolerance { absolute, relative }`, which add up |
| Which events | `:particles(n, group)`, `:pairs(n, pairs)` or `:candidates(n, decay)` for at least n, joined by `:all_of`, `:any_of` and `:none_of`. For anything else, `:custom(f)` takes a named function from an event to a Bool. Parts are tried in order until one settles the answer, so f can rely on those before it. Conditions may nest 10,000 deep, and `Plan(…)` refuses a deeper one, naming its selection |
| How precise the rest is | The plan's `coarse_bits`, from 0 to 15. With b bits, a pt is kept to 2^-(b+1) of its size, and an eta or a phi to 2^-(b+1). The default of 4 keeps pt to 3.2%, and eta and phi to 0.032 |
| That values have to fit 32-bit columns | The plan's `as_f32: true`, described [below](#32-bit-values) |

| Call | What it does |
|-|-|
| `pack(plan, event)` | Returns one event's bytes |
| `packer.pack(event, edit bytes)` | Appends them, and is faster for many |
| `pack_all(plan, events)` | Packs on all cores. `batch.packed(i)` is event i's bytes |
| `unpack(bytes)` | Reads one event |
| `unpack_first(bytes, edit event)` | Reads the first of a run of events, and returns its size |
| `pairs.find(event)`, `decay.find(event)` | Lists the pairs or the candidates, with their positions and masses |
| `packer.breakdown`, `batch.breakdown` | Where all the bits went, by request and field. It prints as a table |
| `packer.refinements()` | Which values of the last event needed bits, and why |
| `plan.is_faithful(event, decoded)` | Checks the first three promises, that every value is finite and within the coarse precision, and with `as_f32` that it's a 32-bit float, as you might before deleting the originals. It judges cuts by the stored values |

An analysis may keep px, py and pz as 64-bit floats, and take pt as sqrt(px² + py²), eta as asinh(pz / pt) and phi as atan2(py, px). For phis from -π to π, every cut keeps its answer by those formulas. To that end values are kept off their thresholds, and one that's on a threshold already is stored exactly, along with its particle's pt and phi.

Only what the plan names is protected. Errors in two particles may cancel, so an accurate mass doesn't mean that either pt is accurate, and two close pts may come back in the other order of size. Do your own calculations in 64-bit floats, since the margins are too narrow for 32. core/layout.stet describes the format.

There's no checksum, so damaged bytes can read as other particles unless whatever stores them checks. Refusing damaged bytes takes under 100 MB beyond the run itself, however long that is. But **damage that spells a whole valid event is read as one.** A particle takes 32 bytes of memory and as little as 5 bits of a run, so that could take 52 times the bytes that you pass, or about 52 GB for a run of 1 GB. To limit it, pass `unpack_first` no more bytes than your largest event could have.

## Decays
A decay has two or more parts, and six particles at most. This one is a B+ that goes to a J/ψ's two muons and a kaon:

```stet
import lab/momenta {
  Decay, DecayCut, DecayRequest, Group, PairCut, Pairs, Particle, Plan, Selection, Tolerance,
}

fn main() {
  muons = Group { kinds: [13, -13], rest_mass: 0.105658 }
  kaons = Group { kinds: [321, -321], rest_mass: 0.493677 }
  window = [PairCut(:mass, :above, 3.0), PairCut(:mass, :below, 3.2)]
  jpsi = Pairs { first: muons, second: muons, signs: :opposite, cuts: window }
  b_plus = Decay { parts: [:pairs(jpsi), :group(kaons)], charges: [1, -1] }
  hard_b_plus = Decay { ..b_plus, cuts: [DecayCut(:pt, :above, 10.0)] }
  plan = Plan(
    selections: [Selection { name: "hard B+", condition: :candidates(1, hard_b_plus) }],
    decays: [DecayRequest { name: "B+", decay: b_plus, tolerance: Tolerance { absolute: 0.001 } }],
  )

  event = [
    Particle { kind: 13, charge: -1, pt: 6.3, eta: 0.42, phi: 0.31 },
    Particle { kind: -13, charge: 1, pt: 4.1, eta: 0.81, phi: 0.77 },
    Particle { kind: 321, charge: 1, pt: 2.9, eta: 0.13, phi: 1.07 },
  ]

  decoded = momenta.unpack(momenta.pack(plan, event))
  for candidate in b_plus.find(decoded) {
    Console.print("{candidate.positions} has a mass of {candidate.mass}")
  }
}
```

The tolerance is for the whole mass, so the J/ψ's own mass would need its own request. A candidate uses no particle twice, but candidates may share particles. Ways of filling a decay that use the same particles, each with the same rest mass, are one candidate, with the positions of the first way that passes.

**Put narrow cuts on the parts.** Each part is found once, and then every combination of the parts is tried. So the time goes by the product of the parts' counts, and cuts on the whole don't shorten it. Without cuts on the parts, a decay of k particles in an event of n takes time that grows as n^k: with six, twice the particles take 64 times as long or more. Equal groups, or equal sets of pairs, are only tried in one order. Memory goes by the ways that pass, at each level.

**Packing searches for a decay even where its selection never reaches it.** An earlier part, such as a limit on the number of particles, spares `accepts` that search but not the packer. Any six of 80 particles takes minutes, so set such events aside before you pack them.

| Decay | Particles | Combinations | To list | To pack, to 0.1% |
|-|-:|-:|-:|-:|
| Two D0s, each a pair in a 30 MeV window | 300 | 11,392 | 7 ms | 11 ms |
| Any three, in a window on the whole | 300 | 4.5 million | 0.14 s | 1.2 s |
| Any six, in a window on the whole | 40 | 3.8 million | 0.19 s | 1.1 s |

## 32-bit values
If your files keep pt, eta and phi as 32-bit floats, give the plan `as_f32: true`, which is off by default. Particles still hold F64s, but each value that comes back is exactly a 32-bit float, so converting it loses nothing. Every other promise still holds, with the one limit below, and the values that go in needn't be 32-bit floats.

```stet
import lab/momenta { Particle, Plan }

fn main() {
  event = [Particle { kind: 13, charge: -1, pt: 44.0, eta: 0.31, phi: 1.2 }]
  phi = momenta.unpack(momenta.pack(Plan(as_f32: true), event))[0].phi
  Console.print("{F64(F32(phi)) == phi}")
}
```

The reader needs no telling, and a run may mix events with the option and without it. Versions from before the option can't read those with it. It costs two bits an event. Where a tolerance is very tight, an event may also come out a few bytes longer or shorter.

Some values have no code: a pt below 2^-32 or from 2^32 up, an eta beyond ±32, a phi beyond ±8π, or a phi that's up to 0.0001 past ±π or 2π, such as 3.1416. Without the option they come back bit for bit, and with it as their nearest 32-bit floats.

**An event is refused if a value that isn't a 32-bit float would have to be stored exactly.** The failure is a `BadParticle` with the particle's `position` and the `problem` `:too_wide`, and reads "particle 1 needs more than 32 bits". The output, the breakdown and the refinements stay as they were, and `pack_all` fails for the whole batch, naming the event. A valid event whose values are all 32-bit floats is never refused. Any other can be, where:
- A value has no code, and its nearest 32-bit float is outside the coarse precision or spoils a mass or a selection. An eta of 1e11 is 2,048 from its nearest.
- A mass's tolerance is about as small as what rounding to 32 bits does to it. That starts at around a millionth of the mass, or sooner for particles that are nearly parallel.
- A cut, or one of your functions, is too close to call in 32 bits. Such a tie can refuse an event even where the selection's answer isn't in doubt.

**An original that's right on a threshold may keep only the answer that its stored values give.** A pt of 25 under "at least 25" comes back as 25 or more, but the last digit of sqrt(px² + py²) depends on phi too. If the values that decide a cut from px, py and pz aren't all 32-bit floats, they can't be stored exactly, and the event isn't refused for that. So a four-vector analysis may select it differently afterward. The same goes for a pair that's on a cut in Δφ or ΔR, for an angle of a particle along the beam, and for the functions and masses that only such an analysis would reach, if keeping those would get the event refused. "On" means within about 1e-13, and an event of 32-bit floats is never affected.

The packer doesn't try every choice of 32-bit floats, so near those limits it may refuse an event that some choice would have kept. You can pack a refused event under a plan without the option, but its values won't fit your columns.

## The demo, size and speed
`stet build demo/main.stet -o tmp/demo && tmp/demo` packs 20,000 made-up events of about 20 particles, under three mass requests and four selections. They take 72.5 bytes each, where F32s with a 4-byte kind and a 1-byte charge would take 340. Giving every value 15 bits takes 153 bytes, and still spoils three events.

bench/main.stet measured these and the times above, on a 4-core AMD EPYC:

| Plan | Bytes an event | To pack, on one core | To read |
|-|-:|-:|-:|
| Nothing requested | 70 | 0.35 µs | 0.20 µs |
| The demo's | 72 | 1.5 µs | 0.22 µs |
| The demo's, with `as_f32` | 73 | 1.8 µs | 0.24 µs |
| A B+ mass to 1 MeV | 74 | 2.2 µs | 0.21 µs |
| Every pair's mass to 0.1% | 128 | 27 µs | 0.35 µs |

On all four cores, a billion events (the same million, repeated) took under 7 minutes with the demo's plan. Pairs take time that grows with the square of an event's size. If rounding changes a `:custom` function's answer, it's called at least three more times for each particle, and many more if another selection's function keeps undoing that work.

## What's proved, and what's tested
These are proved for every plan and event. Packing means `pack`, `Packer.pack` or `pack_all`, and the reader is `unpack` or `unpack_first`.

Which events are accepted:
- Packing refuses an event that has a negative pt or a number that isn't finite. It accepts every other, unless the plan has `as_f32` and one of the event's values isn't a 32-bit float.
- A refusal by `pack` or `Packer.pack` names a particle that's invalid, or for `:too_wide` one with a value that isn't a 32-bit float. It leaves a Packer's output, breakdown and refinements as they were.

What you read back from an accepted event's bytes:
- The reader accepts them and finds where they end. For `unpack_first`, other bytes may follow.
- The count, order, kinds and charges of the particles are exact.
- Every value is finite and within the coarse precision. The packer checks this of each code, and would store the value exactly if it failed.
- Each request has the same pairs or the same candidates, with the same positions, and each mass is within its tolerance, or else unchanged.
- Each selection gives the same answer, and so does each `:custom` function that it calls.
- Whatever a cut applies to, even inside a decay, stays on its side of the cut by the package's margin, or else the values that the cut reads come back bit for bit. A pt, an eta or a phi that's already inside the margin is only proved to stay on its side. Something that safely fails one of its cuts isn't held to the others.
- A phi that's above π, below -π or above 2π by no more than 0.0001, such as an F32's π, comes back bit for bit, or with `as_f32` as its nearest 32-bit float.
- With `as_f32`, every value is exactly a 32-bit float. The packer checks this of each event, and refuses one that fails.
- `is_faithful` accepts it. It rejects any event with a value that isn't finite, is outside the coarse precision, or with `as_f32` is wider than 32 bits.

Crashes and hangs:
- `pack` and `Packer.pack` end, and don't panic unless memory runs out, the stack fills, or a total in the breakdown passes 2^63. Only nested conditions and decays use much stack. That the 10,000 levels which a plan allows fit on it is only tested.
- Whatever the bytes, the reader ends and doesn't panic, short of running out of memory. It never returns more than two particles for each byte, a negative pt, or a number that isn't finite.
- A read that fails has stored at most 2^20 particles, which is 32 MiB. That it asks for no more memory than that is only tested.

The claims are in momenta.stet and core/packer.stet, and core/promises.stet, core/margins.stet and core/candidates.stet define their words. The packer adds bits until its own checks pass, and never reads its bytes back. It only gives up for `as_f32`.

Where the proofs stop:
- **The physics.** The proofs take masses, cuts and candidates as this package works them out, in `Pairs.find`, `Decay.find` and `Selection.accepts`. It's only tested that those use the right formulas and comparisons, match the right kinds and charges, and list just the candidates that NOTES.md describes.
- **Your own formulas.** The margins are meant to keep the promises when you use your own 64-bit formulas, even for a pair that only yours find or a function that only yours reach. That's only tested, and so is the margins' size. The tests put thresholds on and beside the values of random events, and judge by separately written textbook formulas, and from px, py and pz. It's also only tested that an original on a threshold has the values stored exactly that four-vectors need. A formula that loses digits, such as `acos(cos(Δφ))` at a tiny angle, can stray past the margins, and NOTES.md says where.
- **Which events `as_f32` accepts.** If an event's values aren't all 32-bit floats, nothing proves that it's accepted. That's tested on ordinary events, with phi from -π to π or 0 to 2π, and on masses at and near their threshold.
- **Your `:custom` functions.** One that panics or never ends takes the packer with it. It's also called on partly rounded copies of the event, so put whatever it relies on in an earlier part of its selection. It's only called where those parts allow, which is tested and not proved. Stet counts this package's proofs as covering just the functions that it has checked, so to cover yours, claim `plan.is_faithful` of a round trip in your own project.
- **`pack_all`'s threads.** Packing each part and joining the parts end and don't panic, with the exceptions above. For the few lines that hand out the parts, that's only tested.
- **Other versions.** The writer and the reader are proved to agree with each other. That stored events keep their meaning is tested, on the bytes in tests/stored.tests.

These are only tested too:
- The size of the coarse precision's limit, which the claims share with the code, and how few bits are used.
- The breakdown, and its accounting for every bit.
- Which plans are refused, and which event and particle `pack_all` names.
- That a reused Packer writes the same bytes as a new one.
- That `is_faithful` rejects an event with a changed kind, charge or count, or a spoiled request or selection.
