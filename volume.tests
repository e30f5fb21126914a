import codec
import random
import sim
import ./flash { Geometry }
import ./tests/support { page_of, small, write_blocks }

test "a block reads as its last write, until it's trimmed" {
  var volume = Volume.new(Device.new(small), 3)
  expect volume.size() == 3 and volume.read(2) is none
  volume.write(2, page_of(1))
  volume.write(2, page_of(2))
  expect volume.read(2) == page_of(2)[..] and volume.device.used == 1
  volume.trim(2)
  expect volume.read(2) is none and volume.device.used == 0
}

test "trimming a block that has no data changes nothing" {
  var volume = Volume.new(Device.new(small), 3)
  for block in [0, 1] { volume.write(block, page_of(block)) }
  for block in [2, 1, 1] { volume.trim(block) }
  expect volume.read(0) == page_of(0)[..] and volume.read(1) is none and volume.read(2) is none
  expect volume.device.used == 1 and volume.device.room() == 27 and volume.device.counts.writes == 2
}

test "the largest volume grows with the names that fit in a page" {
  (page_size, size) = each((15, 0), (16, 9), (23, 9), (24, 12), (128, 17))
  expect Volume.max_size(Device.new(Geometry { ..small, page_size })) == size
}

test "a new volume is refused for small pages first, then for its size, and then for other data" {
  var device = Device.new(small), narrow = Device.new(Geometry { ..small, page_size: 15 })
  _ = write_blocks(edit device, 1)
  _ = write_blocks(edit narrow, 1)
  expect Volume.new(narrow, 10) fails DeviceRefused { reason: :small_pages, .. }
  expect Volume.new(device, 10) fails DeviceRefused { reason: :too_large, .. }
  expect Volume.new(device, 9) fails DeviceRefused { reason: :in_use, .. }
}

expect "{VolumeError.damaged}" == "the saved map doesn't match what's on the device"

test "a volume has to fit, on a device that nobody else is using" {
  var device = Device.new(small)
  expect Volume.new(device, Volume.max_size(device) + 1) fails DeviceRefused {
    reason: :too_large,
    ..,
  }

  expect Volume.new(Device.new(Geometry { ..small, page_size: 15 }), 0) fails DeviceRefused {
    reason: :small_pages,
    ..,
  }

  expect Volume.new(Volume.new(device, 0).close(), 1) fails DeviceRefused { reason: :in_use, .. }
  _ = device.write(0, page_of(1))
  expect Volume.new(device, 1) fails DeviceRefused { reason: :in_use, .. }
}

test "a late notice doesn't undo a newer write" {
  var volume = Volume.new(Device.new(small), 2)
  for block in [0, 1, 1, 1] { volume.write(block, page_of(1)) }
  expect volume.clean() == :erased and volume.device.pending() == 2
  volume.write(0, page_of(2))
  volume.repair()
  expect volume.device.pending() == 0
  expect volume.read(0) == page_of(2)[..] and volume.read(1) == page_of(1)[..]
}

test "a write that fails leaves the block as it was" {
  var volume = Volume.new(Device.new(Geometry { ..small, endurance: 0 }), 1)
  while volume.device.room() > 0 { volume.write(0, page_of(1)) }
  expect volume.write(0, page_of(2)) fails :worn_out
  expect volume.write(0, "short") fails :wrong_size
  expect volume.read(0) == page_of(1)[..]
}

test "worn-out flash can close a volume just as long as it has room for the map" {
  var volume = Volume.new(Device.new(Geometry { ..small, endurance: 0 }), 2)
  while volume.device.room() > 3 { volume.write(0, page_of(1)) }
  expect Volume.open(volume.close()).read(0) == page_of(1)[..]
  expect Volume.open(volume.close()).close() fails CloseRefused { reason: :worn_out, .. }
  volume.write(0, page_of(2))
  expect volume.close() fails CloseRefused { reason: :worn_out, .. }
  expect volume.read(0) == page_of(2)[..]
}

// Returns the volume that `close` hands back.
fn refused_close(take volume: Volume) -> Volume {
  _ = volume.close() catch refused {
    expect refused.reason == :worn_out
    expect "{refused}" == "the erase blocks that need cleaning can't be erased again"
    return refused.volume
  }

  panic("the close should have failed")
}

// On flash that can't be erased, writes 100 to block 1, and then each of 1 to `last` to block 0.
fn worn_volume(last: Int) -> Volume {
  var volume = Volume.new(Device.new(Geometry { ..small, endurance: 0 }), 2)
  volume.write(1, page_of(100))
  for value in 1..=last { volume.write(0, page_of(value)) }
  volume
}

test "a close that fails hands back a volume that still works" {
  var volume = refused_close(worn_volume(26))
  expect volume.read(0) == page_of(26)[..] and volume.read(1) == page_of(100)[..]
  expect volume.size() == 2 and volume.device.used == 2 and volume.device.room() == 2
  expect volume.device.counts.writes == 27 and volume.device.read_root(0) is none

  volume.write(0, page_of(27))
  volume.write(1, page_of(101))
  expect volume.write(0, page_of(28)) fails :worn_out
  volume = refused_close(volume)
  expect volume.read(0) == page_of(27)[..] and volume.read(1) == page_of(101)[..]
  volume.trim(0)
  expect volume.read(0) is none and volume.device.used == 1
}

test "a volume that was opened on worn flash, and can't close again, is handed back" {
  volume = refused_close(Volume.open(worn_volume(25).close()))
  expect volume.read(0) == page_of(25)[..] and volume.read(1) == page_of(100)[..]
}

test "a close that moves blocks and then fails loses none of them" {
  device = Device.new(Geometry { ..small, endurance: 1 }, forwarding_limit: 1)
  var volume = Volume.new(device, 9), rng = random.new(1), has_failed_after_moving = false
  for step in 0..100 {
    volume.write(rng.below(9), page_of(step)) catch :worn_out { break }
    _ = volume.close() catch refused {
      for block in 0..9 { expect refused.volume.read(block) == volume.read(block) }
      moves = refused.volume.device.counts.moves - volume.device.counts.moves
      if moves > 1 { has_failed_after_moving = true }  // The second move had to wait for a repair.
    }
  }

  expect has_failed_after_moving
}

// Its first erase block has two live blocks and two freed pages.
fn closed_volume() -> Device {
  var volume = Volume.new(Device.new(small), 3)
  for block in [0, 1, 1, 1] { volume.write(block, page_of(block)) }
  volume.close()
}

test "a closed volume is saved under root 0, in the documented layout" {
  var volume = Volume.new(Device.new(Geometry { ..small, page_size: 24 }), 3)
  for block in [2, 0] { volume.write(block, List.filled(24, u8(9))) }
  device = volume.close()

  root = codec.hex(try device.read_root(0))
  first_page = codec.hex(try device.read(Name.at(3, 1)))
  last_page = codec.hex(try device.read(Name.at(2, 1)))
  expect root == "6e6d6c7303000000" + "0300000001000000" + "0000000000000000"
  expect first_page == "0200000001000000" + "0100000001000000" + "0000000000000000"
  expect last_page == "0000000000000000" + "0000000001000000" + "0000000000000000"
}

test "a volume of no blocks is saved in its root alone" {
  device = Volume.new(Device.new(small), 0).close()
  expect device.counts.writes == 1 and device.used == 0 and device.read_root(0) is not none
  volume = Volume.open(device)
  expect volume.size() == 0 and volume.device.read_root(0) is none
}

test "a volume is found again after the device has cleaned without it" {
  var device = closed_volume()
  expect device.clean() == :erased and device.pending() == 2
  volume = Volume.open(device)
  expect volume.size() == 3 and volume.read(2) is none
  expect volume.read(0) == page_of(0)[..] and volume.read(1) == page_of(1)[..]
  expect Volume.open(volume.device) fails DeviceRefused { reason: :no_volume, .. }
}

test "a volume isn't opened if someone else acknowledged its moves" {
  var device = closed_volume()
  expect device.clean() == :erased
  device.acknowledge(try device.notice())
  expect Volume.open(device) fails DeviceRefused { reason: :damaged, .. }
}

test "a volume isn't opened beside someone else's blocks" {
  var device = closed_volume()
  _ = device.write(2, page_of(2))
  expect Volume.open(device) fails DeviceRefused { reason: :in_use, .. }
}

test "a root that the volume didn't write is refused" (size: u32, first: u64) {
  var device = Device.new(small)
  expect Volume.open(device) fails DeviceRefused { reason: :no_volume, .. }
  device.write_root(map_root, page_of(0))
  expect Volume.open(device) fails DeviceRefused { reason: :no_volume, .. }

  if size == 0 { return }
  device.write_root(map_root, concat([magic, size.le_bytes(), first.le_bytes()]))
  expect Volume.open(device) fails DeviceRefused { reason: :damaged, .. }
}

test "a map whose page is also one of its blocks is refused" {
  var device = Device.new(small)
  itself = Name.at(0, 1)
  expect device.write(0, concat([unwritten.bits().le_bytes(), itself.bits().le_bytes()])) == itself
  _ = device.write(5, page_of(5))  // This makes the count of blocks come out right.
  device.write_root(map_root, concat([magic, u32(1).le_bytes(), itself.bits().le_bytes()]))
  expect Volume.open(device) fails DeviceRefused { reason: :damaged, .. }
}

test "a map that goes on past the volume's size is refused" {
  var device = Volume.new(Device.new(small), 2).close()
  var root = copy try device.read_root(0)
  first_page = try device.read(Name.from_bits(root.load_le64(8)))
  expect device.free(Name.from_bits(first_page.load_le64(0)))
  root.store_le32(4, 1)
  device.write_root(0, root)
  expect Volume.open(device) fails DeviceRefused { reason: :damaged, .. }
}

test "a map whose page links to itself is refused" {
  var device = Device.new(small)
  itself = Name.at(0, 1)
  page = concat([itself.bits().le_bytes(), unwritten.bits().le_bytes()])
  expect device.write(map_tag, page) == itself
  _ = device.write(5, page_of(5))  // This makes the count of blocks come out right.
  device.write_root(map_root, concat([magic, u32(2).le_bytes(), itself.bits().le_bytes()]))
  expect Volume.open(device) fails DeviceRefused { reason: :damaged, .. }
}

// These two expect a refusal, and return the device that's handed back.
fn refused_open(take device: Device, reason: VolumeError) -> Device {
  _ = Volume.open(device) catch refused {
    expect refused.reason == reason and "{refused}" == "{reason}"
    return refused.device
  }

  panic("the device should have been refused")
}

fn refused_new(take device: Device, size: Size, reason: VolumeError) -> Device {
  _ = Volume.new(device, size) catch refused {
    expect refused.reason == reason and "{refused}" == "{reason}"
    return refused.device
  }

  panic("the device should have been refused")
}

// Expects the device to open as the volume that `closed_volume` saved.
fn expect_whole_volume(take device: Device) {
  volume = Volume.open(device)
  expect volume.size() == 3 and volume.read(2) is none
  expect volume.read(0) == page_of(0)[..] and volume.read(1) == page_of(1)[..]
}

test "a device that's refused for a stray block opens once that's freed" {
  var device = closed_volume()
  expect device.used == 5 and device.room() == 21 and device.counts.writes == 8
  stray = device.write(2, page_of(2))
  device = refused_open(device, :in_use)
  expect device.used == 6 and device.room() == 20 and device.counts.writes == 9
  expect device.free(stray)
  expect_whole_volume(device)
}

test "a device that's refused for a damaged root keeps its map, and opens once that's mended" {
  var device = closed_volume()
  root = copy try device.read_root(0)
  device.write_root(0, concat([magic, u32(2).le_bytes(), root[8..]]))
  before = copy device
  device = refused_open(device, :damaged)
  expect device.used == 5

  var link = Name.from_bits(root.load_le64(8))
  for _ in 0..3 {
    page = try device.read(link)
    expect before.read(link) == page
    link = Name.from_bits(page.load_le64(0))
  }

  device.write_root(0, root)
  expect_whole_volume(device)
}

test "a device that's refused for an acknowledged move keeps its blocks and its other notice" {
  var device = closed_volume()
  expect device.clean() == :erased and device.pending() == 2
  first = try device.notice(0)
  second = try device.notice(1)
  device.acknowledge(first)
  device = refused_open(device, :damaged)
  expect device.used == 5 and device.pending() == 1 and device.notice() == second
  expect device.read(first.new_name) == page_of(0)[..]
  expect device.read(second.new_name) == page_of(1)[..]
}

test "a new device can still be given a volume after two refusals" {
  var device = refused_open(Device.new(small), :no_volume)
  device = refused_new(device, 10, :too_large)
  expect Volume.new(device, 9).size() == 9
}

test "a closed volume still opens after a new one was refused in its place" {
  expect_whole_volume(refused_new(closed_volume(), 1, :in_use))
}

test "a device whose pages are too small for a volume keeps its blocks" {
  var device = Device.new(Geometry { ..small, page_size: 2 })
  name = device.write(0, "ab")
  expect refused_new(device, 0, :small_pages).read(name) == "ab"
}

test "making, opening and closing never copy the flash, whether they succeed or fail" {
  geometry = Geometry { erase_blocks: 16, pages_per_erase_block: 16, endurance: 0 }
  page = List.filled(geometry.page_size, u8(1))
  allocated = sim.bytes_allocated(() => {
    var device = refused_open(Device.new(geometry), :no_volume)
    device = refused_new(device, geometry.pages(), :too_large)
    device = refused_new(Volume.new(device, 2).close(), 1, :in_use)
    stray = device.write(2, page)
    device = refused_open(device, :in_use)
    expect device.free(stray)

    root = copy (device.read_root(0) else panic("a closed volume has a root"))
    device.write_root(0, concat([magic, page[magic.size..]]))
    device = refused_open(device, :damaged)
    device.write_root(0, root)

    var volume = Volume.open(device)
    while volume.device.room() > 0 { volume.write(0, page) }
    expect refused_close(volume).read(0) == page[..]
  })

  flash_size = geometry.pages() * geometry.page_size
  expect flash_size < allocated < flash_size + flash_size / 4
}

type PageSize = Int where min_page_size <= it <= 100

test "the largest volume can be closed when it's full" (page_size: PageSize) {
  device = Device.new(Geometry { ..small, page_size }, forwarding_limit: 1, wear_gap: each(none, 1))
  size = Volume.max_size(device)
  var volume = Volume.new(device, size)
  for round in 0..4 {
    for block in 0..size {
      volume.write(block, List.filled(page_size, u8(round + block)))
    }

    volume = Volume.open(volume.close())
    for block in 0..size {
      expect volume.read(block) == List.filled(page_size, u8(round + block))[..]
    }
  }
}

test "rewriting one block of a full volume doesn't keep erasing the same erase block" {
  // Nearly all of this flash holds cold data, and about 18 erase blocks are left to share the work.
  device = Device.new(Geometry { erase_blocks: 1024, pages_per_erase_block: 4, page_size: 512 })
  size = Volume.max_size(device)
  page = List.filled(512, u8(1))
  var volume = Volume.new(device, size)
  for block in 0..size { volume.write(block, page) }
  for _ in 0..4000 { volume.write(0, page) }
  expect volume.device.most_erases() < volume.device.counts.erases / 10
}

fn moves_with(samples: Count) -> Int {
  geometry = Geometry { ..small, erase_blocks: 32, pages_per_erase_block: 8 }
  var volume = Volume.new(Device.new(geometry, samples: samples), 110), rng = random.new(1)
  for _ in 0..5000 { volume.write(rng.below(volume.size()), page_of(1)) }
  volume.device.counts.moves
}

test "a cleaner with more samples moves fewer pages" {
  expect moves_with(1) > moves_with(4) > moves_with(32)
}

type Small = Int where 1 <= it <= 6

// If the flash is too worn for the map to be saved, returns the volume that `close` hands back.
fn Volume.reopened(self, cleanings: Size) -> Volume {
  var closed = @close() catch CloseRefused { reason, volume } {
    volume.expect_worn_out(reason, @size() + 1)  // Each page of this map holds one name.
    expect volume.device.counts.writes == @device.counts.writes
    expect volume.device.read_root(0) is none
    return volume
  }

  for _ in 0..cleanings { _ = closed.clean() }
  Volume.open(closed)
}

fn Volume.expect_worn_out(self, error: WriteError, pages: Size) {
  var trial = copy self
  expect error == :worn_out and @device.room() < pages and trial.clean() == :nothing_to_clean
  expect @device.most_erases() == @device.geometry().endurance
}

// Compares the largest volume with a plain array, beside a root that isn't the volume's. Returns
// the number of writes that were refused.
fn compare_with_array(geometry: Geometry, limit: Small, wear_gap: Small?, seed: u32) -> Int {
  var device = Device.new(geometry, limit, wear_gap: wear_gap)
  device.write_root(1, page_of(7))
  size = Volume.max_size(device)
  var volume = Volume.new(device, size), rng = random.new(seed)
  var model = List<Int?>.filled(size, none), refused = 0
  for step in 0..500 {
    block = rng.below(size)
    match rng.below(32) {
      0 => {
        volume.trim(block)
        model[block] = none
      }
      1 => volume.repair()
      2 | 3 => _ = volume.clean()
      4 => volume = volume.reopened(rng.below(4))
      5 | 6 => _ = volume.clean_erase_block(rng.below(geometry.erase_blocks)) catch _ {}
      else => {
        {
          volume.write(block, page_of(step))
          model[block] = step
        } catch error {
          volume.expect_worn_out(error, 1)
          refused += 1
        }
      }
    }

    for at, value in model {
      expect volume.read(at).map(bytes => copy bytes) == value.map(written => page_of(written))
    }

    expect volume.device.used == model.count(value => value is not none)
    expect volume.device.read_root(1) == page_of(7)[..]
  }

  refused
}

test "the largest volume acts like a plain array" (
  pages: Small,
  limit: Small,
  wear_gap: Small?,
  seed: u32,
) {
  geometry = Geometry { ..small, erase_blocks: 12, pages_per_erase_block: pages }
  expect compare_with_array(geometry, limit, wear_gap, seed) == 0
}

test "it still does as the flash wears out" (
  pages: Small,
  limit: Small,
  lives: Small,
  wear_gap: Small?,
  seed: u32,
) {
  geometry = Geometry {
    ..small,
    erase_blocks: 10,
    pages_per_erase_block: pages,
    endurance: lives - 1,
  }

  expect compare_with_array(geometry, limit, wear_gap, seed) > 0
}
