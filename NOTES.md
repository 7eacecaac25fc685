# Notes

## Open questions about the spec
None.

## Rules that must always hold
1. I get back the same number of particles, in the same order, with the same types and charges.
2. Every pair mass that I asked for is within its tolerance, and is of the same two particles. Every decay that I asked for has the same candidates, with the same positions, each with its mass within tolerance.
3. Each of my selections accepts exactly the events that it accepted before packing, whether it counts particles, pairs or candidates, and also when I work out its cuts with my own sound 64-bit formulas, or from px, py and pz for phis from -π to π. A value that's too close to a threshold to round safely comes back bit for bit. The one exception to both is a close call that only four-vectors have and that `as_f32` can't hold exactly, which keeps the answer that its stored values give.
4. I can read any packed event from its own bytes alone, and damaged bytes never crash my reader, short of spelling a valid event that's too large for memory. Refusing them takes under 100 MB beyond the run itself.
5. The breakdown accounts for every bit that was written.
6. Packing a valid event always ends, and doesn't crash.
7. An event that I've stored reads the same in every later version.
8. My `:custom` function is never called on an event, or a rounded copy of one, on which `Selection.accepts` wouldn't call it.
9. Under a plan with `as_f32`, every pt, eta and phi that I get back is exactly a 32-bit float.
10. A valid event whose values are all 32-bit floats is never refused, and without `as_f32` no valid event is.
11. Every value that I get back is finite and within the plan's coarse precision, and `is_faithful` rejects one that isn't. With b coarse bits, a pt may be off by 2^-(b+1) of its original size, and an eta or a phi by 2^-(b+1).

## Other rules
### What packing keeps
- Packing keeps more than a selection's answer: each group keeps its members, each set of pairs its pairs, each decay its candidates, and each function that the selection calls its answer. So does each part of a decay, even in an event where the whole has no candidate.
- A particle that no request mentions keeps the plan's coarse precision, unless a function needs more or its event is stored exactly. A decay adds no bits to a particle that none of its groups could take.
- A value is stored exactly if no finer code is both safe and shorter. So is a pair or a candidate whose mass overflows, or has a tolerance of 0.
- A phi that's within -π to π, or 0 to 2π, stays within that range. One that's just below 0 is rounded as usual.
- With `as_f32`, a code reads as the nearest 32-bit float to its middle, and a value is stored exactly if that float would leave its coarse cell.
- An event's bytes depend only on that event and the plan. A later version may choose other bits for it.

### Close calls
- **The margins.** A calculated quantity is kept clear of a threshold, or of its tolerance's edge, by about 1e-13 of the largest number in its formula, or else its inputs are stored exactly. A pt is kept clear by 1e-13 of its threshold, and an eta or a phi by 1e-13 more. A function gets no margin. The margins don't cover `acos(cos(Δφ))` within 0.0006 of 0 or π, `pt / sin(θ)` for an eta below -6.8, the law of cosines for a pair's pt that's under 0.2% of its particles', or a pz whose square overflows.
- **What's a close call.** An original that's inside a margin is one. From px, py and pz, a particle with a pt of 0 has an eta of NaN and a phi of 0 or ±π, so it's one for every cut on phi or Δφ, and for each cut on eta or ΔR that it passes. Any other pt that's under 1e-150 or over 1e150 makes one of every cut on its particle, and of those on Δφ and ΔR.
- **What's kept of one.** Each pt and phi is stored exactly, and so is each eta if the quantity depends on it. A pair or a candidate has its mass protected, at any level and whichever side it's on. Each function that the selection could reach either way keeps its answer. If the call decides whether a function is reached, the packer doesn't ask that function, and the whole event's bits are put down to the selection. The event isn't stored exactly where only four-vectors have the close call, and the stored values reach every function of the selection.
- **With `as_f32`.** The values of a close call that only four-vectors have are stored exactly if they're all 32-bit floats, and otherwise the original is brought no nearer to its threshold. If protecting that cut, or what lies behind it, would get the event refused, all the event's such cuts are called by the stored values instead.

### Pairs and candidates
- Two particles that could each take either side of a pair count once if the sides have the same rest mass, and twice if they don't.
- A neutral particle is in neither `:opposite` nor `:same` pairs.
- A candidate fills every part, uses no particle twice, and meets every cut and rule about charges at every level. Candidates may share particles. They're listed by first position, then second, and so on.
- Ways of filling a decay that use the same particles, each with the same rest mass, are one candidate. It's there if any of them passes, and has the positions of the passing way that sorts first. They all have the same mass and pt, bit for bit.

### The breakdown
- Bits that serve several requests are put down to the one that asked first, and pairs ask before decays. Mass requests of the same name share a line, whether for pairs or decays, and so do selections of the same name.
- The bits of a value that has no code are put down to "out of range". With `as_f32`, it only counts as exact if it was a 32-bit float already.

### Refusals and speed
- A plan is refused if it has a NaN threshold, a tolerance or a rest mass that's negative or isn't finite, or a decay, at any level, of fewer than two parts or more than six particles. Outside a plan, such a decay just lists its candidates.
- A refusal for 32 bits names the first particle with such a value, unless the event also has an invalid particle, which is named instead.
- A packed event that's cut short is refused. One of more than 2^20 particles is read twice, the first time only to look for damage.
- Equal groups in a decay, or equal sets of pairs, are only tried in one order. Nothing limits the time that a decay takes.
- Competing functions may be slow on thousands of particles. Two selections whose functions' thresholds lie within rounding of each other take about 1 s for 1,000, and that grows nearly with the cube.
