// A host of the bare device for the scripts, which remembers what each block should read as.

import nameless { Device, Name }
import ./support { page_of }

// Each block's tag is its number, and its data says how many writes came before it.
pub data Host { device: Device, names: List<Name>, last_writes: List<Int>, page: List<u8> }

// The device has to be new.
pub fn Host.new(take device: Device, size: Size) -> Host {
  var page = page_of(0, device.geometry().page_size)
  names = List.filled_by(size, block => {
    page.store_le64(0, u64(block))
    device.write(u64(block), page)
  })

  Host { device, names, last_writes: List.filled_by(size, block => Int(block)), page }
}

// Writes a new copy of a block, and frees the old one.
pub fn Host.rewrite(edit self, block: Int) {
  step = @device.counts.writes
  @page.store_le64(0, u64(step))
  name = @device.write(u64(block), @page)
  _ = @device.free(replace(edit @names[block], name))
  @last_writes[block] = step
}

pub fn Host.check_blocks(self) {
  var expected = copy @page
  for block, step in @last_writes {
    expected.store_le64(0, u64(step))
    if @device.read(@names[block]) != expected[..] { panic("block {block} has the wrong data") }
  }
}
