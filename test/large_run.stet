// Reads the first event of a run of 980 MB, before and after four bytes of its header are damaged.

import codec
import ../core/particle { Particle }
import ../core/reading { read_event }

fn main() -> u8 {
  packed = codec.from_hex("e8dba76e64982924191f8ba27071") else panic("it's hex")
  var run = packed.repeat(70_000_000), event = List<Particle>()
  if read_event(run, edit event) != 14 or event.size != 3 {
    Log.line("the undamaged run was misread")
    return 1
  }

  run[4..8].copy_from([0x00, 0x00, 0x00, 0x40])
  _ = read_event(run, edit event) catch _ { return 0 }
  Log.line("the damaged run was accepted")
  1
}
