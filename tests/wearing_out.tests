// Wears devices out, and checks from their pages that none gave up early.

import random
import ../device { Device }
import ../flash { Geometry }
import ./inspection { Few, garbage, ten_erase_blocks }
import ./support { repair_oldest }

test "flash is only worn out when no erase block is worth cleaning" (
  lives: Few,
  limit: Few,
  samples: Few,
  wear_gap: Few?,
  seed: u32,
) {
  geometry = Geometry { ..ten_erase_blocks, endurance: lives - 1 }
  var device = Device.new(geometry, limit, samples, wear_gap), rng = random.new(seed)
  var names = List.filled_by(1 + rng.below(device.capacity - 1), at => device.write(u64(at), "ab"))
  loop {
    at = rng.below(names.size)
    {
      if rng.below(4) == 0 { device.write_root(rng.below(4), "rr") }
      name = device.write(u64(at), "ab")
      expect device.free(replace(edit names[at], name))
    } catch error {
      if error is :worn_out { break }
      expect error == :waiting and garbage(device, is_worn_out: false) > 0
      expect device.pending() > 0
      repair_oldest(edit device, edit names)
    }
  }

  expect garbage(device, is_worn_out: false) == 0
  expect device.used + garbage(device, is_worn_out: true) > device.capacity
  expect names.all(name => device.read(name) == "ab".bytes)
}
