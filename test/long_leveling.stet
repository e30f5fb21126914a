// Has one write level a million erase blocks of cold data, for the sake of one that the samples
// nearly always miss. That's about as much work as filling the flash, unless the cleaner reads
// every header for each erase.

import nameless { Device, Geometry }

const geometry = Geometry { erase_blocks: 1_000_000, pages_per_erase_block: 1, page_size: 128 }

fn main() {
  fill_start = Clock.monotonic()
  var device = Device.new(geometry, forwarding_limit: geometry.pages(), wear_gap: 1)
  page = List.filled(geometry.page_size, u8(1))
  for _ in 0..device.capacity { _ = device.write(0, page) }
  fill_time = Clock.monotonic() - fill_start

  level_start = Clock.monotonic()
  while device.fewest_erases() == 0 { device.write_root(0, page) }
  level_time = Clock.monotonic() - level_start

  if device.counts.leveling_erases != device.capacity { panic("each cold block should move once") }

  // This allows for the samples and a busy machine. A search for each erase would take minutes.
  if level_time > fill_time * 10 + 5s {
    panic("leveling took {level_time}, and filling {fill_time}")
  }
}
