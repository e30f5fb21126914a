// Cleans a million erase blocks by name, with a table so small that each request has to wait.
// That's about as much work as filling the flash, unless a request reads other erase blocks'
// headers.

import nameless { Device, Geometry, Volume }

const geometry = Geometry { erase_blocks: 1_200_000, pages_per_erase_block: 3, page_size: 64 }
const filled = 1_000_000

fn main() {
  fill_start = Clock.monotonic()
  var volume = Volume.new(Device.new(geometry, forwarding_limit: 1, wear_gap: 1), 3 * filled)
  var page = List.filled(geometry.page_size, u8(0))
  for block in 0..volume.size() {
    page.store_le64(0, u64(block))
    volume.write(block, page)
    if block % 3 == 0 { volume.trim(block) }
  }

  fill_time = Clock.monotonic() - fill_start

  clean_start = Clock.monotonic()
  for erase_block in reverse 0..filled {
    while volume.clean_erase_block(erase_block) is :waiting { volume.repair() }
    if volume.device.usage_of(erase_block)?.written != 0 { panic("{erase_block} wasn't erased") }
  }

  clean_time = Clock.monotonic() - clean_start

  if volume.device.counts.erases != filled { panic("only the named ones should be erased") }
  for block in 0..volume.size() {
    expected = if block % 3 == 0 { none } else { u64(block) }
    if volume.read(block)?.le64(0) != expected { panic("block {block} has the wrong data") }
  }

  // This allows for a busy machine. Reading every header for each request would take minutes.
  if clean_time > fill_time * 10 + 5s {
    panic("cleaning took {clean_time}, and filling {fill_time}")
  }
}
