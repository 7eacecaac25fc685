# Reviews

## 2027-01-09, at b31072f
Two bugs, both of them events that `as_f32` refuses. No accepted event came back wrong, and nothing panicked. A particle is written as (kind, charge, pt, eta, phi).

### What I tried
- 200,000 made-up events, as F64s and rounded to decimals, with and without `as_f32`. The plans had pair masses, decays, cuts, and functions for total pt, missing pt, isolation and pt order. The masses of every pair and the cut on ΔR had 50,000 of the events.
- Pairs built from a known answer: parallel, equal, at threshold, back to back, and with one at rest. Each went in as a pair and as a decay.
- A run that mixes both formats, with refusals between events and reused Packers. Every cut and every flipped bit of 200 events. Phi's edges at every coarse precision.
- A million particles, every pair of 3,000 (also all equal), and busy events with a decay and a function.
- The random tests in tests/ with other seeds, and README.md's three examples from another project.

### Bugs
**1. With phi from 0 to 2π, `as_f32` refuses about one ordinary event in 3,000, and so nearly any large batch.**
- Input: `Plan(as_f32: true)`, and the event (13, -1, 44, 0.31, 3.14165). For a batch, take `simulate_events(100000, 77)` and add 2π to each negative phi.
- Right answer: they're accepted. The ticket says that "an ordinary event is accepted whether or not its own values are 32-bit floats", and NOTES.md allows phi from 0 to 2π. There 3.14165 is in the middle of the range, and nothing in this plan depends on it.
- What it did: "particle 0 needs more than 32 bits", though 3.1415 and 3.1418 are accepted. 31 of the 100,000 events are refused, and `pack_all` fails at event 2020 and returns nothing. With phi from -π to π, given to four decimal places, 24 of 200,000 were refused, for ±3.1416.
- README.md and NOTES.md list this refusal, since an earlier ticket has such a phi come back bit for bit under every plan. So two of the owner's rules meet here. I count it because that rule was for values at the edge of their range, and these users can't get their data into 32-bit columns.

**2. `as_f32` refuses a pair at its threshold mass, under a tolerance that 32 bits meet easily.** This is minor, as it takes two particles with the same velocity. With each value about 0.3% off that, none of 2,000 such pairs was refused.
- Input: (321, 1, 4.443093, 0.1, 1.2), (-211, -1, 1.25613, 0.1, 1.2). The plan has `as_f32`, and requests the mass of a kaon (0.493677) and a pion (0.13957) to a relative 0.0001.
- Right answer: it's accepted. The mass is 0.633247 and may move by 6e-5, and rounding all six values to 32 bits moves it by 1e-14. README.md and NOTES.md only allow a refusal where the tolerance is about as small as that rounding.
- What it did: it refused the event. Of 500 such pairs, it refused 25 at 0.0001 and 315 at 0.00001. Random ones were refused as a decay of two groups too.
- Without the option such a pair wastes bits. At 0.00001, (321, 1, 0.493677, 0.31, 1.2), (-211, -1, 0.13957, 0.31, 1.2) takes 46 bytes, with all four angles stored exactly.

### For the owner to decide
Each of these is as README.md or NOTES.md says, but could hurt a user.
1. **An earlier part of a selection doesn't spare the search for a decay.** Take all of: no more than 20 particles, and then a candidate of any six with a mass between 3.0 and 3.2. `accepts` rejects a busy event in microseconds. Packing it took 1 s for 40 particles, 49 s for 60 and 268 s for 80. A limit on multiplicity is the usual guard against this, and one busy event holds up a batch. Should a decay that the selection never reaches be protected?
2. **With `as_f32`, a tie refuses an event even if the selection's answer isn't in doubt.** Ask for one pair with a ΔR below 0.4. The photons (22, 0, 10, 0.1, 1.2), (22, 0, 10, 0.5, 1.2), (22, 0, 10, 0.1, 1.3) are refused for the first two, though the first and the third pass clearly. Of 50,000 events given to two decimal places, that selection refused 384.
3. **One refused event fails all of `pack_all`,** which names only the first. With `as_f32` that now happens to valid data. Should it return the rest?
4. **`is_faithful` doesn't check the coarse precision,** though it's offered as the check before deleting the originals. Under `Plan()`, it accepts (13, -1, 1, -2, 0) for (13, -1, 44, 0.31, 1.2).
5. **32-bit columns invite 32-bit arithmetic, which the margins don't cover.** Under the demo's plan with `as_f32`, 153 of 48,782 D0 masses moved by more than their 1 MeV when worked out in F32s, and the worst by 17 MeV.

An earlier ticket settled two more, and they still hold. With no checksum, 89% of flipped bits read as other particles. And under the demo's plan, `find_max_by` on pt picks another particle in 1.6% of events.
