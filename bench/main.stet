// Overwrites a volume's blocks at random, and reports the speed and the write amplification, which
// is the number of pages that the flash writes for each one that the host does.

import nameless { Count, Device, Geometry, Volume, WearGap }
import random

fn overwrite(edit volume: Volume, edit rng: random.Rng, count: Size) {
  var page = List.filled(volume.device.geometry().page_size, u8(0))
  for _ in 0..count {
    block = rng.below(volume.size())
    page.store_le64(0, u64(block))
    volume.write(block, page)
  }
}

fn nanoseconds_each(start: MonotonicTime, count: Size) -> Int {
  (Clock.monotonic() - start).micros() * 1000 / count
}

fn measure(geometry: Geometry, percent_full: Int, samples: Count, wear_gap: WearGap?) {
  size = geometry.pages() * percent_full / 100
  device = Device.new(geometry, samples: samples, wear_gap: wear_gap)
  var volume = Volume.new(device, size), rng = random.new(1)
  var page = List.filled(geometry.page_size, u8(0))
  for block in 0..size {
    page.store_le64(0, u64(block))
    volume.write(block, page)
  }

  overwrite(edit volume, edit rng, 2 * size)  // This lets the cleaner reach a steady state.
  before = volume.device.counts
  write_start = Clock.monotonic()
  overwrite(edit volume, edit rng, size)
  write_time = nanoseconds_each(write_start, size)
  amplification = 1.0 + F64(volume.device.counts.moves - before.moves) / F64(size)

  read_start = Clock.monotonic()
  for _ in 0..size {
    block = rng.below(size)
    if volume.read(block)?.le64(0) != u64(block) { panic("block {block} has the wrong data") }
  }

  leveling = if wear_gap is some(gap) { "a gap of {gap}" } else { "no gap" }
  Console.print(
    "{geometry.pages()} pages of {geometry.page_size} bytes, {percent_full}% full, "
      + "{samples} samples, {leveling}: amplification {amplification.to_fixed(2)}, "
      + "write {write_time} ns, read {nanoseconds_each(read_start, size)} ns"
  )
}

fn compare(geometry: Geometry, percent_full: Int, samples: Count) {
  measure(geometry, percent_full, samples, none)
  measure(geometry, percent_full, samples, 16)
}

fn main() {
  // Small pages show the cost of the bookkeeping, and real ones add the cost of copying.
  for samples in [4, 32, 1024] {
    compare(Geometry { erase_blocks: 4096, page_size: 128 }, 80, samples)
  }

  compare(Geometry { erase_blocks: 4096, page_size: 128 }, 90, 32)
  compare(Geometry { erase_blocks: 65_536, page_size: 128 }, 80, 32)
  compare(Geometry { erase_blocks: 4096, page_size: 4096 }, 80, 32)
}
