// A host that picks the erase blocks to clean, as a user of the package sees it.

import nameless { Device, Geometry, Name }

const small = Geometry { erase_blocks: 8, pages_per_erase_block: 4, page_size: 16 }

fn page_of(value: Int) -> List<u8> { concat([u64(value).le_bytes(), u64(value).be_bytes()]) }

// Each block's tag and data are its position in the result.
fn write_blocks(edit device: Device, count: Size) -> List<Name> {
  List.filled_by(count, at => device.write(u64(at), page_of(at)))
}

// Fills erase blocks 0, 1 and 2, and leaves 1, 3 and 4 of their pages live.
fn start(edit device: Device) -> List<Name> {
  names = write_blocks(edit device, 12)
  for at in [0, 1, 2, 5] { expect device.free(names[at]) }
  names
}

fn written_and_live(device: Device, erase_block: Int) -> (Int, Int) {
  usage = device.usage_of(erase_block) else panic("it's on the flash")
  (usage.written, usage.live)
}

test "a device says how many of an erase block's pages are written and live" {
  var device = Device.new(small)
  _ = start(edit device)
  expect List.filled_by(4, at => written_and_live(device, at)) == [(4, 1), (4, 3), (4, 4), (0, 0)]
  expect device.usage_of(each(8, -1, 1 << 32, Int.min_value())) is none
  expect device.room() == 17
}

test "a root's page is live until the root is replaced or cleared" {
  var device = Device.new(small)
  for value in 0..2 { device.write_root(1, page_of(value)) }
  expect written_and_live(device, 0) == (2, 1)
  device.clear_root(1)
  expect written_and_live(device, 0) == (2, 0)
}
