// Damaged bytes at the start of a long run. test/large_run.stet has one of a gigabyte.

import momenta { Particle, unpack_first }
import sim

const memory_limit = 100_000_000

test "a run that's damaged far into its first event is refused in little memory" {
  var run = List.filled(21_000_000, u8(0)), event = List<Particle>()
  run[7] = 0x02
  run[run.size - 100_000..].fill(0xff)
  used = sim.bytes_allocated(() => { expect unpack_first(run, edit event) fails _ })
  expect used < memory_limit
}
