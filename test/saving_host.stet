// Runs hosts that save their repairs in a root before they acknowledge, and keep the margin of room
// that README.md advises.

import nameless { Device, Geometry, Name, WearGap }
import random

const large = Geometry { erase_blocks: 4096, pages_per_erase_block: 256, page_size: 16 }

// Each block's tag is its number, and its data is the round in which it was last written.
type Host { device: Device, names: List<Name>, last_writes: List<u64>, failed_saves: Int = 0 }

fn Host.new(take device: Device, percent_full: Int) -> Host {
  size = device.geometry().pages() * percent_full / 100
  names = List.filled_by(size, block => device.write(u64(block), page_of(block, 0)))
  Host { device, names, last_writes: List.filled(size, u64(0)) }
}

fn page_of(block: Int, round: u64) -> [u8; 16] {
  var page: [u8; 16] = [0; 16]
  page.store_le64(0, u64(block))
  page.store_le64(8, round)
  page
}

// Only the first `hot` blocks are ever replaced.
fn Host.run(edit self, rounds: u64, hot: Int) {
  var rng = random.new(1)
  for round in 1..=rounds {
    @keep_margin()
    block = rng.below(hot)
    name = @device.write(u64(block), page_of(block, round))
    _ = @device.free(replace(edit @names[block], name))
    @last_writes[block] = round
  }

  for block, round in @last_writes {
    if @device.read(@names[block]) != page_of(block, round)[..] { panic("block {block} was lost") }
  }
}

// Once a save has waited, this acknowledges without saving, and saves when it has the room.
fn Host.keep_margin(edit self) {
  var is_saved = true
  loop {
    @device.make_room(@device.geometry().pages_per_erase_block + 2) catch :waiting {
      @repair()
      if is_saved {
        @save() catch :waiting { is_saved = false }
      }

      while @device.notice() is some(notice) { @device.acknowledge(notice) }
      continue
    }

    break
  }

  if not is_saved {
    @failed_saves += 1
    @save()
  }
}

fn Host.repair(edit self) {
  for position in 0..@device.pending() {
    notice = @device.notice(position) else panic("pending counts the notices")
    if @names[Int(notice.tag)] == notice.old_name { @names[Int(notice.tag)] = notice.new_name }
  }
}

fn Host.save(edit self) { @device.write_root(0, page_of(0, 0)) }

fn always_saves(geometry: Geometry, wear_gap: WearGap?, hot_percent: Int, rounds: u64) {
  var host = Host.new(Device.new(geometry, wear_gap: wear_gap), 80)
  host.run(rounds, host.names.size * hot_percent / 100)
  if host.failed_saves > 0 {
    panic("a save waited on {geometry}, with a gap of {wear_gap else 0} and {hot_percent}% hot")
  }
}

// README.md says that the margin can run out on these devices.
fn goes_on_without_saving(take device: Device, percent_full: Int) {
  var host = Host.new(device, percent_full)
  host.run(1_000_000, host.names.size / 10)
  if host.failed_saves == 0 { panic("no save waited, so this tested nothing") }
}

fn main() {
  goes_on_without_saving(Device.new(large, wear_gap: 1), 80)
  goes_on_without_saving(Device.new(large, forwarding_limit: 4), 90)
  for wear_gap in [none, some(4), some(16)] { always_saves(large, wear_gap, 10, 10_000_000) }

  var rng = random.new(1)
  for _ in 0..100 {
    geometry = Geometry {
      ..large,
      erase_blocks: 512 + rng.below(1024),
      pages_per_erase_block: 32 + rng.below(225),
    }

    always_saves(geometry, 2 + rng.below(7), 1 + rng.below(50), u64(geometry.pages() * 10))
  }
}
