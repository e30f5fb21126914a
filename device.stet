// The device. It chooses where each block goes, and returns that place as the block's name.

import ./flash { Flash, Geometry }
import ./name { Name }

// Why a write was refused.
pub type WriteError = wrong_size | full

pub WriteError is Shown {
  fn text(self) -> Text {
    match self {
      :wrong_size => "the data isn't the size of a page"
      :full => "the device has no room for another block"
    }
  }
}

// Where the next page will be written. Pages go into the open erase block until it's full, and then
// into the first of the erased ones. `room` counts the erased pages in all of them.
type Frontier { open: u32?, first_erased: u32?, room: Size }

// Returns the erase block for the next page, which the caller has to write.
fn Frontier.advance(edit self, flash: Flash) -> u32 {
  erase_block = @open else {
    first = @first_erased else panic("a page is only written when there's room for it")
    @first_erased = flash.headers[first].next_erased
    first
  }

  is_last_page = flash.headers[erase_block].written + 1 == flash.geometry.pages_per_erase_block
  @open = if is_last_page { none } else { erase_block }
  @room -= 1
  erase_block
}

pub type Device {
  flash: Flash,
  frontier: Frontier,
  // The number of blocks that have been written and not freed.
  pub readonly used: Size = 0,
}

pub fn Device.new(geometry: Geometry) -> Device {
  Device {
    flash: Flash.new(geometry),
    frontier: Frontier { open: none, first_erased: 0, room: geometry.pages() },
  }
}

pub fn Device.geometry(self) -> Geometry { @flash.geometry }

// Stores one page of data, and returns its name. The tag is for the host to say which of its
// pointers this block belongs to.
pub fn Device.write(edit self, tag: u64, bytes: [u8]) -> Name fails WriteError {
  if bytes.size != @flash.geometry.page_size { fail :wrong_size }
  if @frontier.room == 0 { fail :full }
  @used += 1
  @flash.write(@frontier.advance(@flash), :named, tag, bytes)
}

// Returns a block's data without copying it, or none if the name is stale.
pub fn Device.read(self, name: Name) -> [u8]? { @flash.read((try @locate(name)).page) }

// Returns the tag that a block was written with, or none if the name is stale.
pub fn Device.tag(self, name: Name) -> u64? { @flash.spares[(try @locate(name)).page].tag }

// Gives up a block. Returns false, and changes nothing, if the name is stale.
pub fn Device.free(edit self, name: Name) -> Bool {
  current = @locate(name) else return false
  @flash.discard(current.page)
  @used -= 1
  true
}

// Returns the name that a block has now, or none if the given name is stale.
pub fn Device.locate(self, name: Name) -> Name? {
  if @flash.holds(name) { name } else { none }
}
