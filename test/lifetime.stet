// Wears out a volume under four loads, and checks that a wear gap of 16 buys the lifetime that its
// users need.

import nameless { Device, Geometry, Volume }
import random

const geometry = Geometry {
  erase_blocks: 256,
  pages_per_erase_block: 64,
  page_size: 128,
  endurance: 300,
}

const size = 13_107
const hot = 1310
const wear_gap = 16

table Load   | fewest_writes: Int {
  even       | 1_800_000
  mostly_hot | 1_350_000
  only_hot   | 4_000_000
  one_block  | 4_000_000
}

fn Load.next_block(self, edit rng: random.Rng) -> Int {
  match self {
    :even => rng.below(size)
    :mostly_hot => if rng.below(10) < 9 { rng.below(hot) } else { hot + rng.below(size - hot) }
    :only_hot => rng.below(hot)
    :one_block => 0
  }
}

fn wear_out(load: Load) {
  var volume = Volume.new(Device.new(geometry, wear_gap: wear_gap), size), rng = random.new(1)
  var page = List.filled(geometry.page_size, u8(0)), last_writes = List.filled(size, 0), step = 0
  loop {
    block = if step < size { step } else { load.next_block(edit rng) }
    page.store_le64(0, u64(step))
    volume.write(block, page) catch :worn_out { break }
    last_writes[block] = step
    step += 1
  }

  if step < load.fewest_writes { panic("{load}: only {step} writes succeeded") }
  fewest = volume.device.fewest_erases()
  if fewest < geometry.endurance - wear_gap {
    panic("{load}: an erase block has only {fewest} erases")
  }

  for block, last in last_writes {
    if volume.read(block)?.le64(0) != u64(last) {
      panic("{load}: block {block} has the wrong data")
    }
  }
}

fn main() {
  for load in Load.all { wear_out(load) }
}
