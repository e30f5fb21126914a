// Writes a volume on 256 MiB of flash until it wears out. Then it fails to close it, and checks
// every block of the volume that comes back.
//
// It should peak below 300 MiB. Measure that by hand, since the peak that a process is told can be
// that of the program that started it. volume.tests checks that the flash isn't copied.

import nameless { CloseRefused, Device, Geometry, Volume }
import ../tests/support { page_of }

const geometry = Geometry { erase_blocks: 256, page_size: 4096, endurance: 0 }
const size = 50_000

fn main() {
  var worn = Volume.new(Device.new(geometry), size), last_writes = List.filled(size, 0), step = 0
  loop {
    worn.write(step % size, page_of(step, geometry.page_size)) catch :worn_out { break }
    last_writes[step % size] = step
    step += 1
  }

  if step != 65_281 { panic("{step} writes succeeded") }

  _ = worn.close() catch CloseRefused { reason: :worn_out, volume } {
    for block, last in last_writes {
      if volume.read(block) != page_of(last, geometry.page_size)[..] {
        panic("block {block} has the wrong data")
      }
    }

    return
  }

  panic("the close should have failed")
}
