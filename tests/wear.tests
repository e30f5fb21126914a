// Where the wear goes, as a user of the package sees it.

import nameless { Device, Geometry }

const small = Geometry { erase_blocks: 8, pages_per_erase_block: 4, page_size: 16 }

fn page_of(value: u64) -> List<u8> { concat([value.le_bytes(), value.be_bytes()]) }

fn wear_of(device: Device) -> List<Int> {
  List.filled_by(
    device.geometry().erase_blocks,
    at => device.erases_of(at) else panic("it's on the flash"),
  )
}

// Writes four blocks, frees them, and cleans until there's nothing to clean.
fn do_round(edit device: Device) {
  names = List.filled_by(4, _ => device.write(9, page_of(9)))
  for name in names { expect device.free(name) }
  while device.clean() is :erased {}
}

test "a new device has no wear" {
  device = Device.new(small)
  expect device.fewest_erases() == 0 and device.erases_of(7) == 0
  expect device.erases_of(each(8, -1, 1 << 32, Int.min_value())) is none
}

test "without a gap, a host that cleans early wears one erase block" {
  var device = Device.new(small)
  for _ in 0..20 { do_round(edit device) }
  expect wear_of(device) == [20, 0, 0, 0, 0, 0, 0, 0]
  expect device.most_erases() == 20 and device.fewest_erases() == 0
}
