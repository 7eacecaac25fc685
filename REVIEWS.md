# Reviews

## 2027-01-09, at b31072f
Two bugs, both of them events that `as_f32` refuses. No accepted event came back wrong, and nothing panicked. A particle is written as (kind, charge, pt, eta, phi).

### What I tried
- 200,000 made-up events, as F64s and rounded to decimals, with and without `as_f32`. The plans had pair masses, decays, cuts, and functions for total pt, missing pt, isolation and pt order. The masses of every pair and the cut on ΔR had 50,000 of the events.
- Pairs built from a known answer: parallel, equal, at threshold, back to back, and with one at rest. Each went in as a pair and as a decay.
- A run that mixes both formats, with refusals between events and reused Packers. Every cut and every flipped bit of 200 events. Phi's edges at every coarse precision.
- A million particles, every pair of 3,000 (also all equal), and busy events with a decay and a function.
- The random tests in tests/ with other seeds, and README.md's three examples from another project.

### Bugs
**1. With phi from 0 to 2π, `as_f32` refuses about one ordinary event in 3,000, and so nearly any large batch.**
- Input: `Plan(as_f32: true)`, and the event (13, -1, 44, 0.31, 3.14165). For a batch, take `simulate_events(100000, 77)` and add 2π to each negative phi.
- Right answer: they're accepted. The ticket says that "an ordinary event is accepted whether or not its own values are 32-bit floats", and NOTES.md allows phi from 0 to 2π. There 3.14165 is in the middle of the range, and nothing in this plan depends on it.
- What it did: "particle 0 needs more than 32 bits", though 3.1415 and 3.1418 are accepted. 31 of the 100,000 events are refused, and `pack_all` fails at event 2020 and returns nothing. With phi from -π to π, given to four decimal places, 24 of 200,000 were refused, for ±3.1416.
- README.md and NOTES.md list this refusal, since an earlier ticket has such a phi come back bit for bit under every plan. So two of the owner's rules meet here. I count it because that rule was for values at the edge of their range, and these users can't get their data into 32-bit columns.

**2. `as_f32` refuses a pair at its threshold mass, under a tolerance that 32 bits meet easily.** This is minor, as it takes two particles with the same velocity. With each value about 0.3% off that, none of 2,000 such pairs was refused.
- Input: (321, 1, 4.443093, 0.1, 1.2), (-211, -1, 1.25613, 0.1, 1.2). The plan has `as_f32`, and requests the mass of a kaon (0.493677) and a pion (0.13957) to a relative 0.0001.
- Right answer: it's accepted. The mass is 0.633247 and may move by 6e-5, and rounding all six values to 32 bits moves it by 1e-14. README.md and NOTES.md only allow a refusal where the tolerance is about as small as that rounding.
- What it did: it refused the event. Of 500 such pairs, it refused 25 at 0.0001 and 315 at 0.00001. Random ones were refused as a decay of two groups too.
- Without the option such a pair wastes bits. At 0.00001, (321, 1, 0.493677, 0.31, 1.2), (-211, -1, 0.13957, 0.31, 1.2) takes 46 bytes, with all four angles stored exactly.

### For the owner to decide
Each of these is as README.md or NOTES.md says, but could hurt a user.
1. **An earlier part of a selection doesn't spare the search for a decay.** Take all of: no more than 20 particles, and then a candidate of any six with a mass between 3.0 and 3.2. `accepts` rejects a busy event in microseconds. Packing it took 1 s for 40 particles, 49 s for 60 and 268 s for 80. A limit on multiplicity is the usual guard against this, and one busy event holds up a batch. Should a decay that the selection never reaches be protected?
2. **With `as_f32`, a tie refuses an event even if the selection's answer isn't in doubt.** Ask for one pair with a ΔR below 0.4. The photons (22, 0, 10, 0.1, 1.2), (22, 0, 10, 0.5, 1.2), (22, 0, 10, 0.1, 1.3) are refused for the first two, though the first and the third pass clearly. Of 50,000 events given to two decimal places, that selection refused 384.
3. **One refused event fails all of `pack_all`,** which names only the first. With `as_f32` that now happens to valid data. Should it return the rest?
4. **`is_faithful` doesn't check the coarse precision,** though it's offered as the check before deleting the originals. Under `Plan()`, it accepts (13, -1, 1, -2, 0) for (13, -1, 44, 0.31, 1.2).
5. **32-bit columns invite 32-bit arithmetic, which the margins don't cover.** Under the demo's plan with `as_f32`, 153 of 48,782 D0 masses moved by more than their 1 MeV when worked out in F32s, and the worst by 17 MeV.

An earlier ticket settled two more, and they still hold. With no checksum, 89% of flipped bits read as other particles. And under the demo's plan, `find_max_by` on pt picks another particle in 1.6% of events.

## 2027-01-09, a second review, at 58a6c62
Two more bugs: a selection changes its answer in an analysis that uses four-vectors, and a damaged header crashes the reader of a large run. The code is as the review above found it, so its findings still stand.

### What I tried
- Cuts on one particle, judged from px, py and pz, at every whole pt from 1 to 120 and at some lower coarse precisions, on 100,000 events.
- Damaged particle counts at the start of runs from 14 kB to 4.2 GB.
- Narrow decays built from a known mass (D*, φ, π0 and photon conversions), central and forward, in GeV, MeV and eV, with and without `as_f32`. No accepted mass left its tolerance.
- The breakdown against the refinements and the bytes, added breakdowns, reused Packers and the coarse precision. That was at all 16 precisions, with odd kinds, charges and values, and all were right.
- Plans of up to 20,000 selections or 1,000 functions, a function that follows a decay in a busy event, and particles along the beam. None took minutes.

### Bugs
**1. A cut on pt selects other events after decoding, if the analysis takes pt from a four-vector.** Most analyses do, as ROOT's TLorentzVector keeps px, py and pz.
- Input: the event (13, -1, 44.2, 0.31, 0.5), at the default coarse precision. The selection asks for one muon with `Cut(:pt, :above, 45.0)`. The analysis works in F64s, and takes pt as `sqrt(px² + py²)`, with `px = pt cos(phi)` and `py = pt sin(phi)`.
- Right answer: the analysis rejects the event after decoding too, since 44.2 is nowhere near 45. Rule 3 in NOTES.md covers "my own sound 64-bit formulas". This one is off by just its last bit, and isn't among the formulas that NOTES.md excepts.
- What it did: the pt came back as exactly 45, with a phi of 0.5154175447295755. The analysis gets 45.00000000000001, also by `hypot`, and accepts the event. `Selection.accepts` and `is_faithful` see nothing wrong, so the originals would be deleted.
- How often: of `simulate_events(100000, 77)`, 68 events changed their answer at `:above` 45, 87 at `:at_least` 45, and 391 at `:above` 47, where 8,025 pass. Every odd threshold from 35 to 63 changed some, by one of the two comparisons. At the default precision 20, 25 and 30 changed none, but 25 changed 54 with 3 coarse bits, and 30 changed 218 with 2.
- An original that's on the threshold can change too. Under `:at_least` 25, the analysis rejects (13, -1, 25, 0.31, 1.2), for 24.999999999999996, and accepts the decoded 25.5.

**2. Four damaged bytes in a large run end the reader's whole program.**
- Input: pack (13, -1, 44, 0.31, 1.2), (-13, 1, 39.7, -0.52, -1.8), (211, 1, 0.83, 1.9, 0.4) under `Plan()`, and repeat its 14 bytes 70 million times, which is 980 MB. Set bytes 4 to 7, counting from 0, to 00 00 00 40 in hex. Call `unpack_first` on the run.
- Right answer: it fails with `Damaged`, as it does when the run is 14 kB or 700 MB. Rule 5 in NOTES.md says that "damaged bytes never crash my reader", and with billions of collisions a run of a gigabyte is ordinary.
- What it did: it stopped with "The program ran out of memory" and exit code 102, which the caller's `catch` never sees. The machine has 24 GiB, and nearly all of it was free. Four zeros in those bytes do the same to a run of 4.2 GB. An undamaged run of 2.1 GB gives its first event as it should.
- README.md's proof excepts running out of memory. I count this because rule 5 has no such exception, and only the damage makes memory run out.

### For the owner to decide
Both are as NOTES.md says, but could hurt a user.
1. **One particle along the beam has all its partners stored exactly.** Such a particle has a pt of 0, and files give it a stand-in eta, such as 1e11 or -999. `Pairs.find` then gives its pairs a mass of NaN, which counts as an overflow. With every pair's mass held to 0.1%, an event of 21 particles took 369 bytes, against 133 with an eta of 0. Should README.md tell users to keep such particles out of their groups?
2. **README.md allows any unit, but in eV the codes end at a pt of 4.3 GeV.** A φ of about 100 GeV took 34 bytes in eV, and 17 in GeV or MeV. With `as_f32`, all 20,000 such events of F64s were refused. Should it recommend GeV or MeV?
