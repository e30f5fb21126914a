// Draws flash, gaps, tables and loads, and checks that each lasts about as long when its host keeps
// up to two erase blocks of spare room as it does with none.

import nameless { Device, Geometry, Volume }
import random

data Run { pages_per_erase_block: Int, wear_gap: Int, forwarding_limit: Int, hot_percent: Int }

fn Run.lifetime(self, spare_room: Int) -> Int {
  geometry = Geometry {
    erase_blocks: 256,
    pages_per_erase_block: @pages_per_erase_block,
    page_size: 128,
    endurance: 100,
  }

  device = Device.new(geometry, @forwarding_limit, wear_gap: @wear_gap)
  var volume = Volume.new(device, geometry.pages() * 4 / 5), rng = random.new(1)
  page = List.filled(geometry.page_size, u8(0))
  for block in 0..volume.size() { volume.write(block, page) }

  hot = 1 + volume.size() * @hot_percent / 100
  loop {
    while volume.device.room() < spare_room and volume.clean() is not :nothing_to_clean {
      volume.repair()
    }

    volume.write(rng.below(hot), page) catch :worn_out { return volume.device.counts.writes }
  }
}

fn main() {
  var rng = random.new(1)
  for _ in 0..300 {
    run = Run {
      pages_per_erase_block: 1 + rng.below(48),
      wear_gap: 1 + rng.below(20),
      forwarding_limit: 1 + rng.below(100),
      hot_percent: rng.below(11),
    }

    spare_room = 1 + rng.below(2 * run.pages_per_erase_block + 1)
    with_room = run.lifetime(spare_room)
    without = run.lifetime(0)
    if with_room * 100 < without * 95 {
      panic("{run} took {with_room} writes with room for {spare_room}, and {without} without")
    }
  }
}
