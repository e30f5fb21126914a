// Wears out flash with a wear gap of 16 under hosts that keep spare room, and checks that they get
// the lifetime that the gap buys.

import nameless { Device, Geometry, Name, Volume }
import random

const geometry = Geometry {
  erase_blocks: 256,
  pages_per_erase_block: 64,
  page_size: 128,
  endurance: 300,
}

const size = 13_107
const fewest_writes = 4_000_000

fn repair(edit device: Device, edit names: [Name]) {
  while device.notice() is some(notice) {
    if names[Int(notice.tag)] == notice.old_name { names[Int(notice.tag)] = notice.new_name }
    device.acknowledge(notice)
  }
}

// Only the first `hot` blocks are ever replaced.
pub fn wear_out_device(spare_room: Size, hot: Int, forwarding_limit: Int = 1024) {
  var device = Device.new(geometry, forwarding_limit, wear_gap: 16), rng = random.new(1)
  var page = List.filled(geometry.page_size, u8(0))
  var last_writes = List.filled_by(size, at => u64(at))
  var names = last_writes.map(block => {
    page.store_le64(0, block)
    device.write(block, page)
  })

  loop {
    device.make_room(spare_room) catch _ {}
    repair(edit device, edit names)
    block = rng.below(hot)
    step = u64(device.counts.writes)
    page.store_le64(0, step)
    name = device.write(u64(block), page) catch error {
      if error is :waiting { continue }
      break
    }

    _ = device.free(replace(edit names[block], name))
    last_writes[block] = step
  }

  run = "a device with room for {spare_room} and {hot} hot blocks"
  if device.counts.writes < fewest_writes { panic("{run} took {device.counts.writes} writes") }
  for block, last in last_writes {
    if device.read(names[block])?.le64(0) != last { panic("{run} lost block {block}") }
  }
}

fn wear_out_volume(spare_room: Size) {
  var volume = Volume.new(Device.new(geometry, wear_gap: 16), size), rng = random.new(1)
  page = List.filled(geometry.page_size, u8(0))
  for block in 0..size { volume.write(block, page) }
  loop {
    while volume.device.room() < spare_room and volume.clean() is not :nothing_to_clean {
      volume.repair()
    }

    volume.write(rng.below(1310), page) catch :worn_out { break }
  }

  writes = volume.device.counts.writes
  if writes < fewest_writes {
    panic("a volume with room for {spare_room} took {writes} writes")
  }
}

fn main() {
  // With so small a table, this host writes many times while each erase block is being leveled.
  for forwarding_limit in [1, 4] { wear_out_device(32, 1310, forwarding_limit) }

  for spare_room in [32, 96] { wear_out_volume(spare_room) }
  for spare_room in [1, 2, 32, 48, 63, 64, 65, 66, 96, 128, 129] {
    for hot in [1310, 1] { wear_out_device(spare_room, hot) }
  }
}
