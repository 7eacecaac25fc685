# momenta
This package stores collision events in few bytes, without disturbing the physics that you name. You give it a plan, which lists the masses and the selections that matter to you. It rounds every momentum and direction coarsely, and then adds bits only where the plan needs them.

- Particle counts, order, kinds and charges come back exactly.
- Each mass that you request, of a pair or of a decay, stays within its tolerance.
- Each selection accepts exactly the events that it did before, with [one exception](#with-32-bit-values) for 32-bit values. A value that's too close to a threshold to round safely is stored exactly.
- Each packed event can be read alone, without the plan that packed it.

## Packing and reading events
Add the package to your project with `stet add PATH/TO/THIS/FOLDER lab/momenta`. This program keeps a dimuon's mass to 0.1%, and keeps a trigger's answer:

```stet
import lab/momenta { Cut, Group, MassRequest, Packer, Pairs, Particle, Plan, Selection, Tolerance }

fn main() {
  muons = Group { kinds: [13, -13], rest_mass: 0.105658 }
  hard_muons = Group { ..muons, cuts: [Cut(:pt, :above, 25.0)] }
  dimuons = Pairs { first: muons, second: muons, signs: :opposite }
  trigger = Selection { name: "trigger", condition: :particles(1, hard_muons) }
  plan = Plan(
    [MassRequest { name: "dimuon", pairs: dimuons, tolerance: Tolerance { relative: 0.001 } }],
    [trigger],
  )

  event = [
    Particle { kind: 13, charge: -1, pt: 44.0, eta: 0.31, phi: 1.2 },
    Particle { kind: -13, charge: 1, pt: 39.7, eta: -0.52, phi: -1.8 },
    Particle { kind: 211, charge: 1, pt: 0.83, eta: 1.9, phi: 0.4 },
  ]

  var packer = Packer(plan), bytes = List<u8>()
  packer.pack(event, edit bytes)
  decoded = momenta.unpack(bytes)

  (before, after) = (dimuons.find(event)[0].mass, dimuons.find(decoded)[0].mass)
  Console.print("The event takes {bytes.size} bytes.")
  Console.print("Its dimuon mass was {before.to_fixed(3)}, and is now {after.to_fixed(3)}.")
  Console.print("The trigger said {trigger.accepts(event)}, and says {trigger.accepts(decoded)}.")
  Console.print("{packer.breakdown}")
}
```

It prints this, and the table shows where the bits went:

```text
The event takes 16 bytes.
Its dimuon mass was 90.699, and is now 90.657.
The trigger said true, and says true.
                   bits  per event  exact values
headers              37      37.00
kinds and charges    12      12.00
coarse codes         60      60.00
precision markers    13      13.00
mass dimuon: pt       2       2.00             0
padding               4       4.00
total               128     128.00
```

A particle has a `kind` (normally its PDG number), a `charge`, a transverse momentum `pt`, a pseudorapidity `eta` and an azimuth `phi`. Read the [warnings and limits](#warnings-and-limits) before you delete any originals.

| Call | What it does |
|-|-|
| `pack(plan, event)` | It returns one event's bytes. |
| `packer.pack(event, edit bytes)` | It appends them, and is faster for many events. |
| `pack_all(plan, events)` | It packs on all cores, and `batch.packed(i)` is event i's bytes. |
| `unpack(bytes)` | It reads one event. |
| `unpack_first(bytes, edit event)` | It reads the first of a run of events, and returns its size. |
| `pairs.find(event)`, `decay.find(event)` | They list the pairs or the candidates, with their positions and masses. |
| `packer.breakdown`, `batch.breakdown` | They say where all the bits went. |
| `packer.refinements()` | It says which values of the last event needed bits, and why. |
| `plan.is_faithful(event, decoded)` | It checks the first three promises above, the coarse precision and `as_f32`. It judges cuts by the stored values. |

## Writing a plan
- A `Group` chooses particles by their kinds, their charge and `Cut`s on `:pt`, `:eta`, `:abs_eta`, `:phi` or `:momentum`. Its `rest_mass` is used in combined masses.
- `Pairs` come from two groups, and can have signs and `PairCut`s on `:mass`, `:pt`, `:delta_phi` or `:delta_r`.
- A `Tolerance` lets a mass move by its `absolute` part plus its `relative` part of the original mass.
- A selection asks for at least n with `:particles(n, group)`, `:pairs(n, pairs)` or `:candidates(n, decay)`, and `:custom(f)` calls your own named function from an event to a Bool. Join these with `:all_of`, `:any_of` and `:none_of`, whose parts are tried in order until one settles the answer.
- `coarse_bits`, from 0 to 15, sets the precision of everything else. With b bits, a pt is kept to 2^-(b+1) of its size, and an eta or a phi to 2^-(b+1). The default of 4 gives 3.2% and 0.032.
- With `as_f32: true`, each value that comes back is exactly a 32-bit float, so it fits a 32-bit column. The values that go in needn't be. The reader needs no telling, and a run may mix events with the option and without it.

Your analysis may use its own 64-bit formulas, or work out pt, eta and phi again from px, py and pz, for phis from -π to π. A cut that such formulas could decide either way is a *close call*, and its values are stored exactly. So is the whole event, if a close call decides whether one of your functions is reached.

A `Decay` has two or more `:group`, `:pairs` or `:decay` parts, and six particles at most. It can list the total `charges` that it allows, and have `DecayCut`s on `:mass` or `:pt`. This program keeps the mass of a B+ that goes to a J/ψ's two muons and a kaon, and prints `[0, 1, 2]: 5.389`:

```stet
import lab/momenta { Decay, DecayRequest, Group, PairCut, Pairs, Particle, Plan, Tolerance }

fn main() {
  muons = Group { kinds: [13, -13], rest_mass: 0.105658 }
  kaons = Group { kinds: [321, -321], rest_mass: 0.493677 }
  window = [PairCut(:mass, :above, 3.0), PairCut(:mass, :below, 3.2)]
  jpsi = Pairs { first: muons, second: muons, signs: :opposite, cuts: window }
  decay = Decay { parts: [:pairs(jpsi), :group(kaons)], charges: [1, -1] }
  request = DecayRequest { name: "B+", decay, tolerance: Tolerance { absolute: 0.001 } }

  event = [
    Particle { kind: 13, charge: -1, pt: 6.3, eta: 0.42, phi: 0.31 },
    Particle { kind: -13, charge: 1, pt: 4.1, eta: 0.81, phi: 0.77 },
    Particle { kind: 321, charge: 1, pt: 2.9, eta: 0.13, phi: 1.07 },
  ]

  decoded = momenta.unpack(momenta.pack(Plan(decays: [request]), event))
  for found in decay.find(decoded) { Console.print("{found.positions}: {found.mass.to_fixed(3)}") }
}
```

The tolerance is for the whole mass, so the J/ψ's own mass would need its own request.

## Size and speed
`stet build demo/main.stet -o tmp/demo && tmp/demo` packs 20,000 made-up events of about 20 particles, under three mass requests and four selections. They take 72.5 bytes each, where F32s with a 4-byte kind and a 1-byte charge would take 340. Giving every value 15 bits takes 153 bytes, and still spoils three events.

bench/main.stet measured these on a 4-core AMD EPYC:

| Plan | Bytes an event | To pack, on one core | To read |
|-|-:|-:|-:|
| Nothing requested | 70 | 0.35 µs | 0.20 µs |
| The demo's | 72 | 1.5 µs | 0.22 µs |
| The demo's, with `as_f32` | 73 | 1.8 µs | 0.24 µs |
| A B+ mass to 1 MeV | 74 | 2.2 µs | 0.21 µs |
| Every pair's mass to 0.1% | 128 | 27 µs | 0.35 µs |

On all four cores, a billion events took under 7 minutes with the demo's plan.

## What's proved, and what's only tested
These are proved for every plan and event, however you pack and read it:
- Packing refuses an event that has a negative pt or a number that isn't finite. It accepts every other, unless the plan has `as_f32` and a value isn't a 32-bit float. A refusal by `pack` or a Packer names a particle with such a value, and leaves the Packer's output, breakdown and refinements as they were.
- The reader accepts a packed event and finds its end. The count, order, kinds and charges are exact.
- Each request has the same pairs or candidates, at the same positions, and each mass is within its tolerance or unchanged.
- Each selection gives the same answer, and so does each function that it calls.
- Whatever a cut applies to, even inside a decay, stays on its side by the package's margin, or else the values that the cut reads come back bit for bit. A pt, an eta or a phi that's already inside the margin is only proved to stay on its side. Something that safely fails one cut isn't held to the others.
- Every value is finite and within the coarse precision. The packer checks this of each code, and otherwise stores the value exactly.
- A phi that's up to 0.0001 past ±π or 2π comes back bit for bit, or with `as_f32` as its nearest 32-bit float.
- With `as_f32`, every value is a 32-bit float. The packer checks this of each event, and refuses one that fails.
- `is_faithful` accepts what you read back. It rejects a value that isn't finite, is outside the coarse precision, or is too wide for `as_f32`.
- `pack`, `Packer.pack` and each part of `pack_all`'s work end, and don't panic unless memory runs out, the stack fills, or a total in the breakdown passes 2^63.
- Whatever the bytes, the reader ends and doesn't panic, short of running out of memory. It returns at most two particles for each byte, and no negative pt or number that isn't finite. A read that fails has stored at most 2^20 particles.

The claims are in momenta.stet and core/packer.stet, and core/promises.stet defines their words. They take masses, cuts and candidates as this package works them out. The packer adds bits until its own checks pass, and only gives up for `as_f32`.

These are only tested:
- The package uses the right formulas and comparisons, matches the right kinds and charges, and lists the candidates that NOTES.md describes.
- The margins are wide enough for your own formulas and for four-vectors, and a close call has the values stored that four-vectors need. The tests judge by separately written textbook formulas.
- `as_f32` accepts ordinary events whose values aren't 32-bit floats.
- Your function is only called where the earlier parts of its selection allow.
- The coarse precision's limit has the right size, few bits are used, and the breakdown accounts for them all.
- The right plans are refused, and the deepest that's allowed fits on the stack.
- `pack_all` names the right event and particle, and the lines that hand out its work end without a panic.
- A reused Packer writes the same bytes as a new one, and events that earlier versions stored read the same.
- A read that fails asks for no more memory than those 2^20 particles need, which is 32 MiB.
- `is_faithful` rejects a changed kind, charge or count, and a spoiled request or selection.

## Warnings and limits
**Only what the plan names is protected.** Errors in two particles may cancel, so an accurate mass doesn't mean that either pt is accurate. Two close pts may come back in the other order of size.

**Calculate in 64-bit floats,** even with `as_f32`, since the margins are too narrow for 32. A formula that loses digits, such as `acos(cos(Δφ))` at a tiny angle, can also stray past them, and NOTES.md says where.

**Use one unit for all momenta and masses, preferably GeV or MeV.** In eV the codes end at a pt of 4.3 GeV, and harder particles take about twice the bytes.

**Some values have no code:** a pt below 2^-32 or from 2^32 up, an eta beyond ±32, a phi beyond ±8π, or a phi that's up to 0.0001 past ±π or 2π, such as 3.1416. They come back bit for bit, or with `as_f32` as their nearest 32-bit floats.

**Keep particles along the beam out of your groups,** as `Cut(:pt, :above, 0.0)` does. They have a pt of 0, and often a stand-in eta such as 1e11, so their pairs' masses are NaN and their four-vectors have no direction. Their partners can then be stored exactly, or with `as_f32` get the event refused.

**There's no checksum,** so damaged bytes can read as other particles. Refusing damaged bytes takes under 100 MB beyond the run itself, but damage that spells a whole valid event is read as one. That could take 52 times the bytes that you pass, so pass `unpack_first` no more than your largest event could have.

**Your functions are also called on partly rounded copies of an event,** so test whatever one relies on, even the order of two pts, in an earlier part of its selection. One that panics or never ends takes the packer with it. If rounding changes its answer, it's called at least three more times for each particle, and many more if another selection's function keeps undoing that work. Stet counts the proofs as covering only the functions that it has checked, so to cover yours, claim `plan.is_faithful` of a round trip in your own project.

**Conditions may nest 10,000 deep.** `Plan(…)` refuses a deeper one, and names its selection.

### In busy events
Pairs take time that grows with the square of an event's size.

**Put narrow cuts on a decay's parts.** Every combination of the parts is tried, so cuts on the whole save no time. Without cuts on the parts, a decay of k particles in an event of n takes time that grows as n^k. Memory goes by the combinations that pass, at each level. Among 300 particles, two D0s in narrow windows take 11 ms to pack, and any three particles take 1.2 s. Any six of just 40 take 1.1 s.

**Packing searches for a decay even where its selection never reaches it.** An earlier limit on the number of particles doesn't spare the packer that search. Any six of 80 particles take minutes, so set such events aside first.

### With 32-bit values
The option costs two bits an event, and a very tight tolerance may cost or save a few bytes more. Versions from before the option refuse these events as a later format.

**An event is refused if a value that isn't a 32-bit float would have to be stored exactly.** The failure is a `BadParticle` with the particle's `position` and the `problem` `:too_wide`, and reads "particle 1 needs more than 32 bits". `pack_all` then fails for the whole batch, and names the event. It can happen in three ways:
- A value has no code, and its nearest 32-bit float is outside the coarse precision, as with an eta of 1e11, or spoils a mass or a selection.
- A mass's tolerance is about as small as what rounding to 32 bits does to it. That starts at around a millionth of the mass, or sooner for particles that are nearly parallel.
- A cut, or one of your functions, is too close to call in 32 bits, even where the selection's answer isn't in doubt.

The packer doesn't try every choice of 32-bit floats, so near those limits it may refuse an event that some choice would have kept. You can pack a refused event without the option, but its values won't fit your columns.

**A close call that only four-vectors have may keep just the answer that its stored values give.** A pt of 25 under "at least 25" comes back as 25 or more, but the last digit of sqrt(px² + py²) depends on phi too. If those values aren't all 32-bit floats, they can't be stored exactly, and the event isn't refused for that. So a four-vector analysis may select it differently afterward. This affects a value, a Δφ or a ΔR within about 1e-13 of its threshold, and the angles of a particle along the beam. It also affects the functions and masses that only such an analysis would reach, if keeping them would get the event refused. It never affects an event of 32-bit floats.
