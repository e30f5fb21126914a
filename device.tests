import bytes
import ./tests/support { page_of, small, write_blocks }

const tiny = Geometry { erase_blocks: 6, pages_per_erase_block: 4, page_size: 2 }

fn tiny_device(forwarding_limit: ForwardingLimit = 8) -> Device {
  Device.new(tiny, forwarding_limit)
}

// Writes blocks that are freed at once, to give the cleaner something to recover.
fn Device.write_garbage(edit self, count: Size) {
  for _ in 0..count { _ = @free(@write(0, "--")) }
}

// This lets tests/inspection.tests and the models read the flash.
pub fn flash_of(device: Device) -> read Flash { device.flash }

fn Device.oldest(self) -> Notice { @notice() else panic("no notice is waiting") }

test "a block is read by the name that the device chose" {
  var device = tiny_device()
  first = device.write(10, "ab")
  second = device.write(20, "cd")
  expect device.read(first) == "ab".bytes and device.tag(first) == 10
  expect device.read(second) == "cd".bytes and device.tag(second) == 20
  expect device.used == 2
}

test "a freed block's name is stale" {
  var device = tiny_device()
  name = device.write(0, "ab")
  expect device.free(name) and device.used == 0
  expect device.read(name) is none and device.tag(name) is none and not device.free(name)
}

test "a name that was never given finds nothing" (name: Name) {
  var device = tiny_device()
  if device.write(0, "ab") == name { return }
  expect device.read(name) is none and not device.free(name) and device.used == 1
}

test "data of the wrong size is refused" {
  var device = tiny_device()
  expect device.write(0, each("", "a", "abc")) fails :wrong_size
  expect device.used == 0
}

test "a full device refuses a write until a block is freed" {
  var device = tiny_device()
  names = List.filled_by(device.capacity, _ => device.write(0, "ab"))
  expect names.size == 12
  expect device.write(0, "ab") fails :full
  expect device.free(names[0]) and device.read(device.write(0, "cd")) == "cd".bytes
}

test "a full device checks the size first, and still grants room for no blocks" {
  var device = Device.new(small)
  _ = write_blocks(edit device, 20)
  expect device.write(0, page_of(0, 15)) fails :wrong_size
  expect device.write(0, page_of(0)) fails :full
  expect device.make_room(0) succeeds
  expect device.room() == 9
}

test "a request for room beyond the unused capacity is refused, though the room is there" {
  var device = tiny_device()
  _ = device.write(0, "ab")
  expect device.room() == 20 and device.capacity - device.used == 11
  expect device.make_room(11) succeeds
  expect device.make_room(12) fails :full
}

expect Device.new(Geometry { ..tiny, erase_blocks: 3 }) fails TooSmall {}
expect Device.new(Geometry { ..tiny, erase_blocks: 7, pages_per_erase_block: 1 }).capacity == 1

expect "{WriteError.full}" == "the device has no room for another block"
expect "{CleanError.ahead_in_wear}" == "another erase would take the erase block past the wear gap"
expect "{NotOldest {}}" == "only the oldest waiting notice can be acknowledged"

test "an old name works through two moves, until its own is acknowledged" {
  var device = tiny_device()
  first = device.write(7, "ab")
  for _ in 0..2 {
    device.write_garbage(3)
    expect device.clean() == :erased
  }

  second = device.oldest().new_name
  third = try device.locate(first)
  expect device.notice(0) == Notice { tag: 7, old_name: first, new_name: second }
  expect device.notice(1) == Notice { tag: 7, old_name: second, new_name: third }
  expect [first, second, third].all(name => device.read(name) == "ab".bytes)

  device.acknowledge(device.oldest())
  expect device.read(first) is none and device.read(second) == "ab".bytes
  device.acknowledge(device.oldest())
  expect device.read(second) is none and device.read(third) == "ab".bytes
  expect device.counts == Counts { writes: 7, moves: 2, erases: 2 }
}

test "a stale name can't read or free the block that has its page now" {
  var device = tiny_device()
  stale = device.write(1, "ab")
  device.write_garbage(3)
  expect device.clean() == :erased
  device.acknowledge(device.oldest())
  device.write_garbage(3)

  other = device.write(2, "cd")
  expect other.page == stale.page
  expect device.read(stale) is none and not device.free(stale)
  expect device.read(other) == "cd".bytes
}

test "freeing by an old name frees the block where it is, and keeps the notice" {
  var device = tiny_device()
  name = device.write(1, "ab")
  device.write_garbage(3)
  expect device.clean() == :erased and device.free(name)
  expect device.pending() == 1 and device.read(device.oldest().new_name) is none
}

test "cleaning waits for a full table, and then goes on from where it stopped" {
  var device = tiny_device(forwarding_limit: 2)
  names = List.filled_by(3, at => device.write(u64(at), "a{at}"))
  device.write_garbage(1)
  expect device.clean() == :waiting and device.clean() == :waiting
  expect device.pending() == 2 and device.counts.erases == 0

  // Writes go on until only the cleaner's own room is left.
  device.write_garbage(device.room())
  expect device.write(0, "cd") fails :waiting
  for at, name in names { expect device.read(name) == "a{at}".bytes }

  device.acknowledge(device.oldest())
  expect device.write(0, "cd") succeeds
  expect device.notice(0)?.old_name == names[1] and device.notice(1)?.old_name == names[2]
}

test "a notice can't be acknowledged out of turn, or twice" {
  var device = tiny_device()
  for tag in 0..2 { _ = device.write(u64(tag), "ab") }
  device.write_garbage(2)
  expect device.clean() == :erased

  first = device.oldest()
  expect device.acknowledge(try device.notice(1)) fails NotOldest {}
  device.acknowledge(first)
  expect device.acknowledge(first) fails NotOldest {}
  expect device.pending() == 1
}

test "a notice that has been altered can't be acknowledged" {
  var device = Device.new(small)
  names = write_blocks(edit device, 4)
  for name in names[..3] { expect device.free(name) }
  expect device.clean() == :erased
  notice = device.oldest()
  expect notice == Notice { tag: 3, old_name: Name.at(3, 1), new_name: Name.at(4, 1) }

  expect device.acknowledge(Notice { ..notice, tag: 9 }) fails NotOldest {}
  expect device.acknowledge(Notice { ..notice, new_name: Name.at(5, 1) }) fails NotOldest {}
  expect device.pending() == 1 and device.read(notice.old_name) == page_of(3)[..]
  device.acknowledge(notice)
  expect device.read(notice.old_name) is none
}

test "a root is moved with no notice, even while the table is full" {
  var device = tiny_device(forwarding_limit: 1)
  _ = device.write(0, "ab")
  device.write_root(3, "cd")
  device.write_garbage(2)
  expect device.clean() == :erased and device.counts.moves == 2 and device.pending() == 1
  expect device.read_root(3) == "cd".bytes and device.read_root(0) is none
}

test "a made-up name can't reach a root" {
  var device = tiny_device()
  device.write_root(0, "ab")
  guess = Name.at(try device.root_pages[0], 1)
  expect device.read(guess) is none and not device.free(guess)
}

test "every root can be replaced on a full device" {
  var device = tiny_device(forwarding_limit: 1000)
  for _ in 0..device.capacity { _ = device.write(0, "ab") }
  for round in 0..10 {
    for root in 0..root_count { device.write_root(root, "{round}{root}") }
  }

  expect device.write_root(0, "a") fails :wrong_size
  for root in 0..root_count { expect device.read_root(root) == "9{root}".bytes }
}

test "worn-out flash refuses writes, and still has its data" {
  var device = Device.new(Geometry { ..tiny, endurance: 2 })
  name = device.write(0, "ab")
  expect device.write_garbage(100) fails WriteError.worn_out
  expect device.most_erases() == 2 and device.read(name) == "ab".bytes
}

test "on its last erase, a block waits for the table before the flash is called worn out" {
  var device = Device.new(Geometry { ..tiny, endurance: 1 }, forwarding_limit: 1)
  names = List.filled_by(2, at => device.write(u64(at), "a{at}"))
  device.write_root(1, "rr")
  expect device.write_garbage(100) fails WriteError.waiting
  expect device.most_erases() == 1 and device.pending() == 1

  moved = device.oldest()
  device.acknowledge(moved)
  expect device.write(2, "a2") succeeds
  expect device.read(moved.new_name) == "a0".bytes and device.read(names[1]) == "a1".bytes
  expect device.read_root(1) == "rr".bytes
}

// All that a device holds, apart from its flash.
fn Device.memory(self) -> Int? {
  (try bytes.memory_size(self)) - (try bytes.memory_size(@flash))
}

test "the device's memory is the same for a thousand times the flash, and after use" {
  memory = try Device.new(tiny).memory()
  geometry = Geometry { ..tiny, erase_blocks: 600, pages_per_erase_block: 40 }
  var large = Device.new(geometry, wear_gap: each(none, 1))
  expect memory < 50_000 and large.memory() == memory

  for _ in 0..500 {
    _ = large.write(0, "ab")
    large.write_garbage(1)
  }

  while large.clean() is :erased {}
  expect large.pending() > 0 and large.memory() == memory
}
