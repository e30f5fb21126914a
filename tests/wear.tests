// Where the wear goes, as a user of the package sees it.

import nameless { Device, Endurance, Geometry, Name, Volume, WearGap }
import ./support { page_of, repair_oldest, small, write_blocks }

fn wear_of(device: Device) -> List<Int> {
  List.filled_by(
    device.geometry().erase_blocks,
    at => device.erases_of(at) else panic("it's on the flash"),
  )
}

fn expect_within_gap(device: Device) {
  wear = wear_of(device)
  expect wear.max() == device.most_erases() and wear.min() == device.fewest_erases()
  if device.wear_gap() is some(gap) { expect device.most_erases() - device.fewest_erases() <= gap }
}

fn write_and_free_four(edit device: Device) {
  names = List.filled_by(4, _ => {
    name = device.write(9, page_of(9))
    expect_within_gap(device)
    name
  })

  for name in names { expect device.free(name) }
}

// Writes four blocks, frees them, and cleans until there's nothing to clean.
fn do_round(edit device: Device) {
  write_and_free_four(edit device)
  while device.clean() is :erased { expect_within_gap(device) }
  expect device.clean() == :nothing_to_clean
}

test "a gap costs one page of room, and no capacity" {
  level = Device.new(small, wear_gap: 1)
  plain = Device.new(small)
  expect level.capacity == 20 and level.room() == 28 and level.wear_gap() == 1
  expect plain.capacity == 20 and plain.room() == 29 and plain.wear_gap() is none
}

test "a new device has no wear" {
  device = Device.new(small, wear_gap: each(none, 1))
  expect device.fewest_erases() == 0 and device.erases_of(7) == 0
  expect device.erases_of(each(8, -1, 1 << 32, Int.min_value())) is none
}

test "with a gap, new erase blocks are written before one that was just erased" {
  var level = Device.new(small, wear_gap: 1), plain = Device.new(small)
  do_round(edit level)
  do_round(edit plain)
  expect "{level.write(0, page_of(0))}" == "4@1"
  expect "{plain.write(0, page_of(0))}" == "0@2"
}

test "without a gap, a host that cleans early wears one erase block" {
  var device = Device.new(small)
  for _ in 0..20 { do_round(edit device) }
  expect wear_of(device) == [20, 0, 0, 0, 0, 0, 0, 0]
  expect device.most_erases() == 20 and device.fewest_erases() == 0
  expect device.counts.leveling_erases == 0
}

test "with a gap, it wears them all in turn" {
  var device = Device.new(small, wear_gap: each(1, 3, Int.max_value()))
  for _ in 0..20 { do_round(edit device) }
  expect wear_of(device) == [3, 3, 3, 3, 2, 2, 2, 2]
  expect device.counts.moves == 0 and device.counts.leveling_erases == 0
}

// Fills erase block 0 with three blocks and root 1.
fn write_cold_data(edit device: Device) -> List<Name> {
  names = write_blocks(edit device, 3)
  device.write_root(1, page_of(7))
  names
}

fn expect_cold_data(device: Device, names: [Name]) {
  for at, name in names { expect device.read(name) == page_of(at)[..] }
  expect device.read_root(1) == page_of(7)[..]
}

test "leveling moves cold data with ordinary notices, and stops when the device is idle" {
  var device = Device.new(small, wear_gap: 1)
  names = write_cold_data(edit device)
  for _ in 0..8 { do_round(edit device) }

  counts = device.counts
  expect wear_of(device)[0] > 0 and counts.leveling_erases > 0
  expect counts.leveling_moves == 4 * counts.leveling_erases
  expect counts.moves == counts.leveling_moves and device.pending() == 3 * counts.leveling_erases
  expect_cold_data(device, names)

  for _ in 0..100 { expect device.clean() == :nothing_to_clean }
  expect device.counts == counts
}

test "leveling waits for a full table" {
  var device = Device.new(small, forwarding_limit: 1, wear_gap: 1)
  var names = write_cold_data(edit device), has_waited = false
  for _ in 0..8 {
    write_and_free_four(edit device)
    loop {
      cleaning = device.clean()
      expect_within_gap(device)
      expect_cold_data(device, names)
      if cleaning is :nothing_to_clean { break }
      if cleaning is :erased { continue }

      counts = device.counts
      expect device.pending() == 1 and (has_waited or device.erases_of(0) == 0)
      expect device.clean() == :waiting and device.counts == counts
      has_waited = true
      repair_oldest(edit device, edit names)
    }
  }

  expect has_waited and device.erases_of(0) == 1
  expect_cold_data(device, names.filter_map(name => device.locate(name)))
}

test "an erase still counts as leveling if one of its blocks is freed while it waits" {
  var device = Device.new(small, forwarding_limit: 1, wear_gap: 1)
  names = write_cold_data(edit device)
  while device.pending() == 0 {
    write_and_free_four(edit device)
    while device.clean() is :erased {}
  }

  expect device.free(names[1]) and device.free(names[2]) and device.clean() == :erased
  expect device.counts.leveling_erases == 1 and device.counts.leveling_moves == 2
}

// Erase block 0 has cold data and no erases. The others have one each, and erase block 1 is full
// of freed pages.
fn device_at_its_gap(endurance: Endurance = 9) -> Device {
  var device = Device.new(Geometry { ..small, endurance }, forwarding_limit: 1, wear_gap: 1)
  _ = write_cold_data(edit device)
  for erase_block in 1..8 {
    write_and_free_four(edit device)
    expect device.clean_erase_block(erase_block) == :erased
  }

  write_and_free_four(edit device)
  expect wear_of(device) == [0, 1, 1, 1, 1, 1, 1, 1]
  device
}

test "a named erase block that's the whole gap ahead is refused, until the least worn catches up" {
  var device = device_at_its_gap()
  counts = device.counts
  expect device.clean_erase_block(1) fails :ahead_in_wear
  expect device.counts == counts

  while device.clean() is :waiting { device.acknowledge(try device.notice()) }
  expect device.clean_erase_block(1) == :erased
  expect wear_of(device) == [1, 2, 1, 1, 1, 1, 1, 1]
}

test "the gap is the last of the reasons to refuse" {
  var device = device_at_its_gap(), worn = device_at_its_gap(endurance: 1)
  expect worn.clean_erase_block(1) fails :not_worth_cleaning
  expect device.clean_erase_block(2) fails :not_worth_cleaning
  expect device.clean() == :waiting
  expect device.clean_erase_block(1) fails :unfinished(0)
}

test "naming an erase block can't start leveling, but goes on with it" {
  var device = device_at_its_gap()
  expect device.clean_erase_block(0) fails :not_worth_cleaning
  expect device.clean() == :waiting
  while device.clean_erase_block(0) is :waiting { device.acknowledge(try device.notice()) }
  expect device.erases_of(0) == 1
  expect device.counts.leveling_erases == 1 and device.counts.leveling_moves == 4
}

// Fills erase block 0 with cold data, and wears the others until erase block 1, which is the next
// to be begun, is 2 erases ahead. Newer blocks fill erase block 6, and all but a page of 7.
fn wear_around_cold_data(edit device: Device) -> (List<Name>, List<Name>) {
  size = device.geometry().pages_per_erase_block
  cold = write_blocks(edit device, size)
  for _ in 0..12 {
    for name in write_blocks(edit device, size) { expect device.free(name) }
    expect device.clean() == :erased
  }

  expect wear_of(device) == [0, 2, 2, 2, 2, 2, 1, 1]
  (cold, write_blocks(edit device, 2 * size - 1))
}

test "cold data is leveled into a worn erase block, though another is partly written" {
  var device = Device.new(small, wear_gap: 2)
  (cold, newer) = wear_around_cold_data(edit device)
  expect device.free(newer[0]) and device.clean() == :erased
  expect wear_of(device) == [1, 2, 2, 2, 2, 2, 1, 1]
  for name in newer[1..] { expect device.locate(name) == name }

  expect "{cold.filter_map(name => device.locate(name))}" == "[4@3, 5@3, 6@3, 7@3]"
  expect "{write_blocks(edit device, 2)}" == "[31@2, 8@3]"
}

test "what the host writes while leveling waits is kept apart from the cold data" {
  var device = Device.new(small, forwarding_limit: 1, wear_gap: 2)
  (_, newer) = wear_around_cold_data(edit device)
  expect device.free(newer[0]) and device.clean() == :waiting
  if each(true, false) { device.write_root(0, page_of(9)) } else { _ = device.write(9, page_of(9)) }
  expect device.usage_of(7)?.written == 4 and device.usage_of(1)?.written == 1

  while device.clean() is :waiting { device.acknowledge(try device.notice()) }
  expect "{(try device.notice()).new_name}" == "7@3"
}

test "freed pages in two partly written erase blocks cost no capacity" {
  geometry = Geometry { ..small, pages_per_erase_block: 8 }
  var device = Device.new(geometry, forwarding_limit: 7, wear_gap: 2)
  (cold, newer) = wear_around_cold_data(edit device)
  expect device.free(newer[0]) and device.clean() == :waiting
  for name in cold + newer[1..14] { expect device.free(name) }

  // Erase blocks 1 and 7 each lack a page, and neither is padded while there's another way.
  device.make_room(42)
  expect device.room() == 42 and device.counts.moves == 7 and device.clean() == :nothing_to_clean

  expect device.capacity - device.used == 43
  expect device.make_room(43) fails :waiting
  device.acknowledge(try device.notice())
  device.make_room(43)
  expect device.erases_of(7) == 2 and device.counts.moves == 9 and device.counts.leveling_moves == 7
  expect device.read(newer[14]) == page_of(14)[..]
}

fn use_up_room(edit device: Device) {
  while device.room() > 0 { expect device.free(device.write(9, page_of(9))) }
}

test "leveling stops once there's an erase block that the gap lets the cleaner take" {
  var device = Device.new(Geometry { ..small, erase_blocks: 64 }, wear_gap: 2)
  names = write_blocks(edit device, 240)
  for erase_block in [60, 61, 62, 63, 60, 61, 62, 63] {
    use_up_room(edit device)
    expect device.clean_erase_block(erase_block) == :erased
  }

  use_up_room(edit device)
  expect device.clean() == :erased and device.erases_of(0) == 1 and device.pending() == 4
  while device.notice() is some(notice) { device.acknowledge(notice) }
  for name in names[236..] { expect device.free(name) }

  before = device.counts
  expect "{device.write(9, page_of(9))}" == "0@2"
  expect device.erases_of(59) == 1 and device.counts.erases == before.erases + 1
  expect device.counts.moves == before.moves
}

// Each of its nine blocks has been written once.
fn full_volume(geometry: Geometry, wear_gap: WearGap?) -> Volume {
  var volume = Volume.new(Device.new(geometry, wear_gap: wear_gap), 9)
  for block in 0..9 { volume.write(block, page_of(block)) }
  volume
}

test "with a gap, flash that has worn out has used nearly all of its erases" {
  wear_gap: WearGap? = each(none, 2)
  var volume = full_volume(Geometry { ..small, endurance: 20 }, wear_gap), last = 0
  loop {
    volume.write(0, page_of(last + 1)) catch :worn_out { break }
    last += 1
    expect_within_gap(volume.device)
  }

  fewest = volume.device.fewest_erases()
  expect volume.device.most_erases() == 20
  expect if wear_gap is none { fewest == 0 } else { fewest >= 18 }
  expect volume.read(0) == page_of(last)[..]
  for block in 1..9 { expect volume.read(block) == page_of(block)[..] }
}

test "a volume opens after much leveling was done without it" {
  var device = full_volume(small, 1).close()
  for value in 0..100 { device.write_root(1, page_of(value)) }
  expect device.fewest_erases() >= 2

  volume = Volume.open(device)
  expect volume.device.wear_gap() == 1
  for block in 0..9 { expect volume.read(block) == page_of(block)[..] }
}
