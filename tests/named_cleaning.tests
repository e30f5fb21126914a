// A host that picks the erase blocks to clean, as a user of the package sees it.

import nameless { CleanError, Counts, Device, DeviceRefused, Geometry, Name, Volume }
import ./support { page_of, small, write_blocks }

// Fills erase blocks 0, 1 and 2, and leaves 1, 3 and 4 of their pages live.
fn start(edit device: Device) -> List<Name> {
  names = write_blocks(edit device, 12)
  for at in [0, 1, 2, 5] { expect device.free(names[at]) }
  names
}

fn written_and_live(device: Device, erase_block: Int) -> (Int, Int) {
  usage = device.usage_of(erase_block) else panic("it's on the flash")
  (usage.written, usage.live)
}

test "a device says how many of an erase block's pages are written and live" {
  var device = Device.new(small)
  _ = start(edit device)
  expect List.filled_by(4, at => written_and_live(device, at)) == [(4, 1), (4, 3), (4, 4), (0, 0)]
  expect device.usage_of(each(8, -1, 1 << 32, Int.min_value())) is none
  expect device.room() == 17
}

test "a root's page is live until the root is replaced or cleared" {
  var device = Device.new(small)
  for value in 0..2 { device.write_root(1, page_of(value)) }
  expect written_and_live(device, 0) == (2, 1)
  device.clear_root(1)
  expect written_and_live(device, 0) == (2, 0)
}

fn notices_of(device: Device) -> List<Text> {
  List.filled_by(device.pending(), at => {
    notice = device.notice(at) else panic("pending counts the notices")
    "{notice.tag}: {notice.old_name} to {notice.new_name}"
  })
}

fn next_name(edit device: Device) -> Text { "{device.write(99, page_of(99))}" }

test "the named erase block is cleaned, though another is emptier" {
  var device = Device.new(small)
  names = start(edit device)
  expect device.clean_erase_block(1) == :erased
  expect written_and_live(device, 1) == (0, 0) and written_and_live(device, 0) == (4, 1)
  expect notices_of(device) == ["4: 4@1 to 12@1", "6: 6@1 to 13@1", "7: 7@1 to 14@1"]
  for at in [4, 6, 7] { expect device.read(names[at]) == page_of(at)[..] }
  expect device.counts == Counts { writes: 12, moves: 3, erases: 1 } and device.room() == 18
  expect next_name(edit device) == "15@1"
  expect next_name(edit device) == "4@2"
}

test "one that's outside the flash, all live, still being written or erased is refused" {
  var device = Device.new(small)
  _ = start(edit device)
  expect device.free(device.write(12, page_of(12)))
  for outside in [8, -1, 1 << 32, Int.min_value(), Int.max_value()] {
    expect device.clean_erase_block(outside) fails :outside_flash
  }

  for useless in [2, 3, 7] {
    expect device.clean_erase_block(useless) fails :not_worth_cleaning
  }

  expect device.counts == Counts { writes: 13 } and next_name(edit device) == "13@1"
}

test "one that's worn out isn't worth cleaning" {
  var device = Device.new(Geometry { ..small, endurance: 0 })
  _ = start(edit device)
  expect device.free(device.write(12, page_of(12)))
  expect device.clean_erase_block(0) fails :not_worth_cleaning
  expect device.counts == Counts { writes: 13 } and next_name(edit device) == "13@1"
}

test "a full table makes it wait, and either request goes on from where it stopped" {
  var device = Device.new(small, forwarding_limit: 2)
  _ = start(edit device)
  expect device.clean_erase_block(1) == :waiting
  expect device.pending() == 2 and written_and_live(device, 1) == (4, 1)

  counts = device.counts
  for other in [0, 2] { expect device.clean_erase_block(other) fails :unfinished(1) }
  expect device.clean_erase_block(8) fails :outside_flash
  expect device.clean_erase_block(1) == :waiting and device.counts == counts

  device.acknowledge(try device.notice())
  cleaning = if each(true, false) { device.clean_erase_block(1) } else { device.clean() }
  expect cleaning == :erased and notices_of(device) == ["6: 6@1 to 13@1", "7: 7@1 to 14@1"]
  expect device.erases_of(1) == 1 and written_and_live(device, 0) == (4, 1)
}

expect "{CleanError.unfinished(1)}" == "the cleaner hasn't finished erase block 1"

test "a write that has no room finishes the named erase block" {
  var device = Device.new(small, forwarding_limit: 2)
  _ = start(edit device)
  expect device.clean_erase_block(1) == :waiting
  while device.room() > 0 { device.write_root(0, page_of(0)) }
  expect device.write(12, page_of(12)) fails :waiting

  device.acknowledge(try device.notice())
  expect device.write(12, page_of(12)) succeeds
  expect device.erases_of(1) == 1 and device.counts.erases == 1
}

test "an erase block is taken even if it waits before its first move, whoever chose it" {
  var device = Device.new(small, forwarding_limit: 3)
  _ = start(edit device)
  expect device.clean_erase_block(1) == :erased
  cleaning = if each(true, false) { device.clean_erase_block(0) } else { device.clean() }
  expect cleaning == :waiting and written_and_live(device, 0) == (4, 1)
  expect device.clean_erase_block(2) fails :unfinished(0)

  device.acknowledge(try device.notice())
  expect device.clean_erase_block(0) == :erased and device.erases_of(0) == 1
}

test "a root in the named erase block moves with no notice" {
  var device = Device.new(small)
  device.write_root(1, page_of(7))
  expect device.free(write_blocks(edit device, 3)[0]) and written_and_live(device, 0) == (4, 3)
  expect device.clean_erase_block(0) == :erased and device.counts.moves == 3
  expect notices_of(device) == ["1: 2@1 to 5@1", "2: 3@1 to 6@1"]
  expect device.read_root(1) == page_of(7)[..]
}

test "with no room left, the fullest one that's worth cleaning can still be named" {
  var device = Device.new(small)
  names = write_blocks(edit device, 20)
  for name in names[..9] { expect device.free(name) }
  _ = write_blocks(edit device, 9)
  expect device.room() == 0 and device.clean_erase_block(2) == :erased and device.room() == 1
  expect notices_of(device) == ["9: 9@1 to 29@1", "10: 10@1 to 30@1", "11: 11@1 to 31@1"]
  expect device.erases_of(0) == 0 and device.erases_of(1) == 0 and device.erases_of(2) == 1
}

// Its first two erase blocks have 1 and 3 live pages.
fn trimmed_volume(take device: Device) -> Volume {
  var volume = Volume.new(device, 9)
  for block in 0..9 { volume.write(block, page_of(block)) }
  for block in [0, 1, 2, 5] { volume.trim(block) }
  volume
}

fn expect_kept_blocks(volume: Volume) {
  for block in [3, 4, 6, 7, 8] { expect volume.read(block) == page_of(block)[..] }
}

test "a volume cleans the named erase block, and keeps its blocks" {
  var volume = trimmed_volume(Device.new(small))
  expect volume.clean_erase_block(1) == :erased and volume.device.counts.moves == 3
  expect volume.device.erases_of(0) == 0 and volume.device.erases_of(1) == 1
  expect_kept_blocks(volume)
  expect_kept_blocks(Volume.open(volume.close()))
}

test "a closed volume's device that waits needs the volume opened, and not an acknowledgement" {
  var device = trimmed_volume(Device.new(small, forwarding_limit: 2)).close()
  expect device.clean_erase_block(1) == :waiting

  var acknowledged = copy device
  acknowledged.acknowledge(try acknowledged.notice())
  expect Volume.open(acknowledged) fails DeviceRefused { reason: :damaged, .. }

  var volume = Volume.open(device)
  volume.repair()
  expect volume.clean_erase_block(1) == :erased and volume.device.erases_of(1) == 1
  expect_kept_blocks(Volume.open(volume.close()))
}

test "a volume's request waits for a repair, and a refusal doesn't make one" {
  var volume = trimmed_volume(Device.new(small, forwarding_limit: 2))
  expect volume.clean_erase_block(1) == :waiting
  expect volume.clean_erase_block(0) fails :unfinished(1)
  expect volume.device.pending() == 2
  expect_kept_blocks(volume)

  // Closing repairs too, and leaves the erase block unfinished if there's room for the map.
  if each(true, false) { volume.repair() } else { volume = Volume.open(volume.close()) }
  expect volume.clean_erase_block(1) == :erased and volume.device.counts.moves == 3
  expect_kept_blocks(volume)
}
