// Runs hosts that save their repairs in a root before they acknowledge, and keep the margin of room
// that README.md advises.

import nameless { Device, Geometry, WearGap }
import random
import ../tests/host { Host }
import ../tests/support { repair }

const large = Geometry { erase_blocks: 4096, pages_per_erase_block: 256, page_size: 16 }

// Replaces only the first `hot_percent` of its blocks. Returns how often it couldn't save first.
fn failed_saves(take device: Device, percent_full: Int, hot_percent: Int, rounds: Int) -> Int {
  size = device.geometry().pages() * percent_full / 100
  hot = size * hot_percent / 100
  var host = Host.new(device, size), rng = random.new(1), failures = 0
  for _ in 0..rounds {
    if not keep_margin(edit host) { failures += 1 }
    host.rewrite(rng.below(hot))
  }

  host.check_blocks()
  failures
}

// Returns false if a save had to wait. It then acknowledges without saving, and saves when it has
// the room.
fn keep_margin(edit host: Host) -> Bool {
  edit device = host.device
  var is_saved = true
  loop {
    device.make_room(device.geometry().pages_per_erase_block + 2) catch :waiting {
      for position in 0..device.pending() {
        repair(edit host.names, device.notice(position) else panic("pending counts the notices"))
      }

      if is_saved {
        device.write_root(0, host.page) catch :waiting { is_saved = false }
      }

      while device.notice() is some(notice) { device.acknowledge(notice) }
      continue
    }

    break
  }

  if not is_saved { device.write_root(0, host.page) }
  is_saved
}

fn always_saves(geometry: Geometry, wear_gap: WearGap?, hot_percent: Int, rounds: Int) {
  if failed_saves(Device.new(geometry, wear_gap: wear_gap), 80, hot_percent, rounds) > 0 {
    panic("a save waited on {geometry}, with a gap of {wear_gap else 0} and {hot_percent}% hot")
  }
}

// README.md says that the margin can run out on these devices.
fn goes_on_without_saving(take device: Device, percent_full: Int) {
  if failed_saves(device, percent_full, 10, 1_000_000) == 0 {
    panic("no save waited, so this tested nothing")
  }
}

fn main() {
  goes_on_without_saving(Device.new(large, wear_gap: 1), 80)
  goes_on_without_saving(Device.new(large, forwarding_limit: 4), 90)
  for wear_gap in [none, some(4), some(16)] { always_saves(large, wear_gap, 10, 10_000_000) }

  var rng = random.new(1)
  for _ in 0..100 {
    geometry = Geometry {
      ..large,
      erase_blocks: 512 + rng.below(1024),
      pages_per_erase_block: 32 + rng.below(225),
    }

    always_saves(geometry, 2 + rng.below(7), 1 + rng.below(50), geometry.pages() * 10)
  }
}
