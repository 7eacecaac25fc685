# Notes

## Open questions about the spec
None.

## Rules that must always hold
1. I get back the same number of particles, in the same order, with the same types and charges.
2. Every pair mass that I asked for is within its tolerance, and is of the same two particles. Every decay that I asked for has the same candidates, with the same positions, each with its mass within tolerance.
3. Each of my selections accepts exactly the events that it accepted before packing, whether it counts particles, pairs or candidates, and also when I work out its cuts with my own sound 64-bit formulas, or from px, py and pz for phis from -π to π. The one exception is an original on a threshold that `as_f32` can't hold exactly, which keeps the answer that its stored values give.
4. A value that's too close to a threshold to round safely comes back bit for bit, with that same exception.
5. I can read any packed event from its own bytes alone, and damaged bytes never crash my reader, short of spelling a valid event that's too large for memory. Refusing them takes under 100 MB beyond the run itself.
6. The breakdown accounts for every bit that was written.
7. Packing a valid event always ends, and doesn't crash.
8. An event that I've stored reads the same in every later version.
9. My `:custom` function is never called on an event, or a rounded copy of one, on which its selection wouldn't call it.
10. Under a plan with `as_f32`, every pt, eta and phi that I get back is exactly a 32-bit float.
11. A valid event whose values are all 32-bit floats is never refused, and without `as_f32` no valid event is.
12. Every value that I get back is finite and within the plan's coarse precision, and `is_faithful` rejects one that isn't. With b coarse bits, a pt may be off by 2^-(b+1) of its original size, and an eta or a phi by 2^-(b+1).

## Other rules
- Packing keeps more than a selection's answer: each group keeps its members, each set of pairs keeps its pairs, each decay keeps its candidates, and each `:custom` function that the selection calls keeps its answer. So does each part of a decay, even in an event where the whole has no candidate.
- A value is too close to a threshold if no finer code is both safe and shorter than the exact value, or if a calculated quantity is so near the threshold that another 64-bit formula could land on its other side.
- A calculated quantity is kept clear of a threshold, or of its tolerance's edge, by about 1e-13 of the largest number in its formula. If it can't be, its inputs are stored exactly. A `:custom` function gets no such margin.
- A pt is kept clear of its threshold by 1e-13 of that threshold, and an eta or a phi by 1e-13 more. An original that's nearer than that is on the threshold. For any cut that a particle or a pair is on, each pt and phi is stored exactly, and so is each eta if the quantity depends on it.
- From px, py and pz, a particle with a pt of 0 has an eta of NaN and a phi of 0 or ±π. So it counts as being on every cut on phi or Δφ, and on each cut on eta or ΔR that it passes. Any other pt that's under 1e-150 or over 1e150 puts its particle on every cut of its own, and on those on Δφ and ΔR.
- With `as_f32`, the values for a cut that only four-vectors could call either way are stored exactly if they're all 32-bit floats. Otherwise the original is brought no nearer to its threshold. If protecting such a cut, or what lies behind it, would get the event refused, all the event's such cuts are called by the stored values instead.
- Where a cut is too close to call, each function that the selection could reach either way keeps its answer. If the call could decide whether a function is reached, the packer doesn't ask that function, and stores the whole event exactly. The breakdown puts those bits down to the selection. That isn't needed where only four-vectors see the close call, and the stored values reach every function of the selection.
- How far a selection gets, for rule 9, is as `Selection.accepts` works it out.
- A pair or a candidate that's too close to a cut to call, at any level, has its mass protected, whichever side it's on.
- A pair or a candidate whose mass overflows, or has a tolerance of 0, is stored exactly.
- Without `as_f32`, a value outside the codes' range is stored exactly: a pt below 2^-32 or from 2^32 up, an eta beyond ±32, or a phi beyond ±8π.
- A phi that's within -π to π, or 0 to 2π, stays within that range.
- A phi that's above π, below -π or above 2π by no more than 0.0001 comes back bit for bit, under every plan without `as_f32`. The breakdown puts its bits down to "out of range". One that's just below 0 is rounded as usual.
- With `as_f32`, a value outside the codes' range, or a phi just past an edge, comes back as its nearest 32-bit float. The event is refused if that float is outside the coarse precision, or doesn't keep the plan. The breakdown puts its bits down to "out of range", and counts it as exact only if it was a 32-bit float already.
- Apart from those values and rule 3's exception, where these notes have a value stored exactly, and it isn't a 32-bit float, `as_f32` refuses the event.
- With `as_f32`, a code reads as the nearest 32-bit float to its middle, and a value is stored exactly if that float would leave its coarse cell. The packer tries no other floats, so where a tolerance or a threshold is within a few 32-bit roundings, it may refuse an event that some choice would have kept.
- A refusal for 32 bits names the first particle with such a value, unless the event also has an invalid particle, which is named instead. It leaves the output, the breakdown and the refinements as they were.
- An event that's packed with `as_f32` says so in its header, which takes two more bits. Earlier versions refuse it as a later format.
- A mass's tolerance is its absolute part plus its fraction of the original mass. Events hold no rest masses, so a request gives one for each of its groups. A decay's tolerance is for its whole mass, and a part's own mass needs its own request.
- A particle that no request mentions keeps the plan's coarse precision, unless a function needs more or its event is stored exactly. A decay adds no bits to a particle that none of its groups could take.
- Two particles that could each take either side of a pair count once if the sides have the same rest mass, and twice if they don't.
- A decay has two or more parts, each a group, a set of pairs or another decay, and six particles at most. It may list the total charges that it allows, and cut on the mass and the pt of all its particles.
- A candidate fills every part, uses no particle twice, and meets every cut and rule about charges at every level. Candidates may share particles. They're listed by first position, then second, and so on.
- Ways of filling a decay that use the same particles, each with the same rest mass, are one candidate. It's there if any of them passes, and has the positions of the passing way that sorts first. They all have the same mass and pt, bit for bit.
- A neutral particle is in neither `:opposite` nor `:same` pairs.
- Bits that serve several requests are put down to the one that asked first. Pairs ask before decays. Mass requests of the same name share a line of the breakdown, whether for pairs or decays, and so do selections of the same name.
- A plan is refused if it has a NaN threshold, or a tolerance or a rest mass that's negative or isn't finite, or a condition that's inside more than 10,000 lists, or a decay, at any level, of fewer than two parts or more than six particles. Outside a plan, such a decay just lists its candidates.
- An event's bytes depend only on that event and the plan. A later version may choose other bits for it.
- A selection can count particles, pairs or candidates that pass cuts, join such counts with all, any and not, and call functions of the user's.
- The margins are for sound 64-bit formulas alone. They don't cover arithmetic in 32-bit floats, even with `as_f32`, `acos(cos(Δφ))` within 0.0006 of 0 or π, `pt / sin(θ)` for an eta below -6.8, the law of cosines for a pair's pt that's under 0.2% of its particles', or a pz whose square overflows.
- There's no checksum, which is the job of whatever stores the bytes. An event that's cut short is refused, but most flipped bits read as other particles.
- An event of more than 2^20 particles is read twice, the first time only to look for damage.
- Particles keep their positions, but close pts needn't keep their order of size. A function that needs that order has to follow a part that tests it, or it may panic on a rounded copy.
- A decay takes time that goes by the product of its parts' counts, so without narrow cuts on the parts it grows as n^k, for k particles in an event of n. Nothing limits that time, and the packer searches for a decay even where its selection never reaches it.
- Events are short, so competing functions may be slow on thousands of particles. Two selections whose functions' thresholds lie within rounding of each other take about 1 s for 1,000, and that grows nearly with the cube.
