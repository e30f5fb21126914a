import random
import ./flash { Geometry }

const small = Geometry { erase_blocks: 8, pages_per_erase_block: 4, page_size: 16 }

fn page_of(value: u64) -> List<u8> { concat([value.le_bytes(), value.be_bytes()]) }

test "a block reads as its last write, until it's trimmed" {
  var volume = Volume.new(Device.new(small), 3)
  expect volume.size() == 3 and volume.read(2) is none
  volume.write(2, page_of(1))
  volume.write(2, page_of(2))
  expect volume.read(2) == page_of(2)[..] and volume.device.used == 1
  volume.trim(2)
  expect volume.read(2) is none and volume.device.used == 0
}

test "a volume has to fit, on a device that nobody else is using" {
  var device = Device.new(small)
  expect Volume.new(device, Volume.max_size(device) + 1) fails :too_large
  _ = device.write(0, page_of(1))
  expect Volume.new(device, 1) fails :in_use
}

test "a late notice doesn't undo a newer write" {
  var volume = Volume.new(Device.new(small), 2)
  for block in [0, 1, 1, 1] { volume.write(block, page_of(1)) }
  expect volume.clean() == :erased and volume.device.pending() == 2
  volume.write(0, page_of(2))
  volume.repair()
  expect volume.device.pending() == 0
  expect volume.read(0) == page_of(2)[..] and volume.read(1) == page_of(1)[..]
}

test "a write that fails leaves the block as it was" {
  var volume = Volume.new(Device.new(Geometry { ..small, endurance: 0 }), 1)
  while volume.device.room() > 0 { volume.write(0, page_of(1)) }
  expect volume.write(0, page_of(2)) fails :worn_out
  expect volume.write(0, "short") fails :wrong_size
  expect volume.read(0) == page_of(1)[..]
}

type Small = Int where 1 <= it <= 6

test "the largest volume acts like a plain array" (pages: Small, limit: Small, seed: u32) {
  device = Device.new(Geometry { ..small, erase_blocks: 12, pages_per_erase_block: pages }, limit)
  size = Volume.max_size(device)
  var volume = Volume.new(device, size), rng = random.new(seed)
  var model = List<u64?>.filled(size, none)
  for step in 0..500 {
    block = rng.below(size)
    match rng.below(30) {
      0 => {
        volume.trim(block)
        model[block] = none
      }
      1 => volume.repair()
      2 | 3 => _ = volume.clean()
      else => {
        volume.write(block, page_of(u64(step)))
        model[block] = u64(step)
      }
    }

    for at, value in model {
      expect volume.read(at).map(bytes => copy bytes) == value.map(page_of)
    }

    expect volume.device.used == model.count(value => value is not none)
  }
}
