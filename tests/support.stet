// Helpers that the tests and the scripts share. They use only what the package's users can.

import nameless { Device, Geometry, Name, Notice }

pub const small = Geometry { erase_blocks: 8, pages_per_erase_block: 4, page_size: 16 }

// A page that has this value at both ends, and its low byte in between.
pub fn page_of(value: Int, page_size: Size = small.page_size) -> List<u8> {
  var page = List.filled(page_size, u8(value % 256))
  page.store_le64(0, u64(value))
  page.store_be64(page_size - 8, u64(value))
  page
}

// Each block's tag and data are its position in the result.
pub fn write_blocks(edit device: Device, count: Size) -> List<Name> {
  List.filled_by(count, at => device.write(u64(at), page_of(at, device.geometry().page_size)))
}

// Repairs a host's pointer from a notice, where each block's tag is its position in `names`.
pub fn repair(edit names: [Name], notice: Notice) {
  // If the names differ, the block was replaced after it moved.
  if names[Int(notice.tag)] == notice.old_name { names[Int(notice.tag)] = notice.new_name }
}

// Repairs from the oldest notice, if there is one, and acknowledges it.
pub fn repair_oldest(edit device: Device, edit names: [Name]) {
  notice = device.notice() else return
  repair(edit names, notice)
  device.acknowledge(notice)
}

pub fn repair_all(edit device: Device, edit names: [Name]) {
  while device.pending() > 0 { repair_oldest(edit device, edit names) }
}
