// Works a volume on a million pages, which is too many for the ordinary tests, with a table that's
// much smaller than an erase block. Then it closes it, opens it and checks every block.

import nameless { Device, Geometry, Volume }
import random

const geometry = Geometry { erase_blocks: 4096, page_size: 128 }

fn main() {
  var volume = Volume.new(Device.new(geometry, forwarding_limit: 16), 800_000)
  var model = List.filled(volume.size(), 0), rng = random.new(1)
  var page = List.filled(geometry.page_size, u8(0))
  for step in 1..=3_000_000 {
    block = rng.below(volume.size())
    page.store_le64(0, u64(step))
    volume.write(block, page)
    model[block] = step
  }

  var device = volume.close()
  while device.clean() is :erased {}
  if device.pending() != 16 { panic("cleaning should stop at a full table") }

  reopened = Volume.open(device)
  for block, step in model {
    expected = if step == 0 { none } else { u64(step) }
    if reopened.read(block)?.le64(0) != expected { panic("block {block} has the wrong data") }
  }
}
