// Cleans a short run of freed erase blocks that lies among a million cold ones, where the samples
// nearly always miss. That's far less work than filling the flash, unless the cleaner crosses the
// cold data again for each of them.

import nameless { Device, Geometry }

const geometry = Geometry { erase_blocks: 1_000_000, pages_per_erase_block: 1, page_size: 128 }
const freed = 20_000

fn main() {
  fill_start = Clock.monotonic()
  var device = Device.new(geometry)
  page = List.filled(geometry.page_size, u8(1))
  names = List.filled_by(device.capacity, _ => device.write(0, page))
  fill_time = Clock.monotonic() - fill_start

  for name in names.last_items(freed) { _ = device.free(name) }
  clean_start = Clock.monotonic()
  while device.clean() is :erased {}
  clean_time = Clock.monotonic() - clean_start

  if device.counts.erases != freed { panic("each freed erase block should be erased once") }

  // The extra second allows for a pause on a busy machine.
  if clean_time > fill_time + 1s { panic("cleaning took {clean_time}, and filling {fill_time}") }
}
