fn small_device() -> Device {
  Device.new(Geometry { erase_blocks: 6, pages_per_erase_block: 4, page_size: 2 })
}

test "a block is read by the name that the device chose" {
  var device = small_device()
  first = device.write(10, "ab")
  second = device.write(20, "cd")
  expect device.read(first) == "ab".bytes and device.tag(first) == 10
  expect device.read(second) == "cd".bytes and device.tag(second) == 20
  expect device.used == 2
}

test "a freed block's name is stale" {
  var device = small_device()
  name = device.write(0, "ab")
  expect device.free(name) and device.used == 0
  expect device.read(name) is none and device.tag(name) is none and not device.free(name)
}

test "a name that was never given finds nothing" (name: Name) {
  var device = small_device()
  if device.write(0, "ab") == name { return }
  expect device.read(name) is none and not device.free(name) and device.used == 1
}

test "data of the wrong size is refused" {
  var device = small_device()
  expect device.write(0, each("", "a", "abc")) fails :wrong_size
  expect device.used == 0
}

test "a full device refuses a write" {
  var device = small_device()
  for _ in 0..24 { _ = device.write(0, "ab") }
  expect device.write(0, "ab") fails :full
}
