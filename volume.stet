// The host layer. It makes a device look like an ordinary disk of numbered blocks, by keeping the
// map from each number to its name, and repairing that map from the device's notices.

part volume/saved_map, proofs/volume

import ./counter { add_up }
import ./device { CleanError, Cleaning, Device, Root, WriteError }
import ./flash { Count }
import ./name { Name }

// No write is ever given this name.
const unwritten = Name.at(0, 0)

// Why a volume couldn't be made or opened.
pub type VolumeError = small_pages | too_large | in_use | no_volume | damaged

pub VolumeError is Shown {
  fn text(self) -> Text {
    match self {
      :small_pages => "a volume needs pages of at least {min_page_size} bytes"
      :too_large => "the volume doesn't fit on the device"
      :in_use => "the device has data that isn't the volume's"
      :no_volume => "the device has no closed volume"
      :damaged => "the saved map doesn't match what's on the device"
    }
  }
}

// A refusal to make or open a volume, with the device just as it was given.
pub data DeviceRefused { reason: VolumeError, device: Device }

pub DeviceRefused is Shown {
  fn text(self) -> Text { "{@reason}" }
}

// A close that failed, with the volume that it hands back.
pub data CloseRefused { reason: WriteError, volume: Volume }

pub CloseRefused is Shown {
  fn text(self) -> Text { "{@reason}" }
}

// The volume owns its device, so that nobody else can acknowledge its notices. Each block's tag is
// its number.
pub type Volume { pub readonly device: Device, names: List<Name> }
  claim fits(@names.size, @device)
  claim owns_blocks(@names, @device)
  claim every method { @size() == old @size() and @device.keeps_roots(old @device) }

// The most blocks that a volume on this device can have. It leaves room to save the map and its
// root, which is also room to write a block's new data before its old data is freed.
pub fn Volume.max_size(device: Device) -> Size {
  claim if device.geometry().page_size >= min_page_size {
    every size: Size { fits(size, device) == (size <= result) }
  }

  claim never panics

  if device.geometry().page_size < min_page_size { return 0 }
  pages = device.capacity - 1
  pages - pages.ceil_div(names_per_page(device) + 1)
}

pub fn Volume.new(take device: Device, size: Size) -> Volume fails DeviceRefused {
  claim succeeds
    == (fits(size, old device) and old device.used == 0 and (old device).root(map_root) is none)
  claim if succeeds {
    result.size() == size and every block in 0..size { result.contents(block) is none }
  }

  claim if succeeds { identical(result.device, old device) }
  claim if fails refused { identical(refused.device, old device) }
  claim never panics

  check_new_volume(device, size) catch reason { fail DeviceRefused { reason, device: take device } }
  Volume { device, names: List.filled(size, unwritten) }
}

fn check_new_volume(device: Device, size: Size) fails VolumeError {
  if device.geometry().page_size < min_page_size { fail :small_pages }
  if size > Volume.max_size(device) { fail :too_large }
  if device.used > 0 or device.read_root(map_root) is not none { fail :in_use }
}

pub fn Volume.size(self) -> Size { @names.size }

// Returns none if the block was never written, or has been trimmed.
pub fn Volume.read(self, block: Int) -> [u8]? {
  require 0 <= block < @size()
  claim result == @contents(block)
  claim never panics
  claim terminates

  if @names[block] == unwritten { return none }
  @device.read(@names[block]) else panic("a name works until its move is acknowledged")
}

// Replaces a block's data. It fails only with `:wrong_size` or `:worn_out`, and then the block
// keeps what it had.
pub fn Volume.write(edit self, block: Int, bytes: [u8]) fails WriteError {
  require 0 <= block < @size()
  claim if succeeds { @contents(block) is some(stored) and stored == bytes }
  claim every other in 0..@size() {
    (succeeds and other == block) or @contents(other) == (old self).contents(other)
  }

  claim if bytes.size != @device.geometry().page_size {
    fails :wrong_size
  } else if fails error {
    error is :worn_out and @device.is_held_up(error, 1)
  }

  claim never panics except [add_up]
  claim terminates

  loop {
    invariant @keeps_contents(old self)
    decreases @device.waits_left()

    name = @device.write(u64(block), bytes) catch :waiting {
      @repair()
      continue
    }

    free_replaced(edit @device, replace(edit @names[block], name))
    return
  }
}

// Frees a block's data, so that the cleaner doesn't have to move it.
pub fn Volume.trim(edit self, block: Int) {
  require 0 <= block < @size()
  claim @contents(block) is none
  claim every other in 0..@size() {
    other == block or @contents(other) == (old self).contents(other)
  }

  claim never panics
  claim terminates

  free_replaced(edit @device, replace(edit @names[block], unwritten))
}

// Frees the data that an entry of the map used to lead to.
inline fn free_replaced(edit device: Device, name: Name) {
  if name != unwritten and not device.free(name) {
    panic("a name works until its move is acknowledged")
  }
}

// Repairs the map from every waiting notice, and acknowledges them. `write` does this when the
// device is waiting, so calling it only changes when the work is done.
pub fn Volume.repair(edit self) {
  claim @keeps_contents(old self) and @device.notices().size == 0
  claim @device.work_left() == (old @device).work_left() and @device.room() == old @device.room()
  claim never panics except [add_up]
  claim terminates

  while @device.notice() is some(notice) {
    invariant @keeps_contents(old self)
    decreases @device.notices().size

    // If the names differ, the block was replaced or trimmed after it moved.
    if notice.tag < @names.size and @names[Int(notice.tag)] == notice.old_name {
      @names[Int(notice.tag)] = notice.new_name
    }

    @device.acknowledge(notice) catch _ { panic("this is the oldest notice") }
  }
}

// Has the device clean one erase block, as it might when idle. It doesn't repair the map, so it may
// return `:waiting`.
pub fn Volume.clean(edit self) -> Cleaning {
  claim @keeps_contents(old self)
  claim never panics except [add_up]
  claim terminates

  @device.clean()
}

// Has the device clean the erase block of this number. Like `clean`, it may return `:waiting`.
pub fn Volume.clean_erase_block(edit self, erase_block: Int) -> Cleaning fails CleanError {
  claim @keeps_contents(old self)
  claim if (old @device).refusal(erase_block) is some(reason) {
    fails error and error == reason and identical(self, old self)
  } else {
    succeeds
      and result is not :nothing_to_clean
      and @device.has_erased(old @device, if result is :erased { erase_block } else { none })
  }

  claim if succeeds and result is :waiting { @device.is_waiting_with(erase_block) }
  claim never panics except [add_up]
  claim terminates

  @device.clean_erase_block(erase_block)
}

// Saves the map on the device, and gives the device back. If the flash is too worn for that, it
// hands the volume back instead. It may then have cleaned and repaired, but has written nothing.
//
// The device may go on cleaning. As long as nobody acknowledges its notices, the saved names keep
// working, and `open` will find everything. If it waits, open the volume and `repair`.
pub fn Volume.close(take self) -> Device fails CloseRefused {
  claim if succeeds {
    (old self).is_saved_on(result) and keeps_other_roots(old @device, result)
  }

  claim if fails refused {
    refused.reason is :worn_out
      and refused.volume.device.is_held_up(:worn_out, map_pages(old @size(), old @device) + 1)
  }

  claim if fails refused {
    refused.volume.keeps_contents(old self)
      and refused.volume.device.keeps_roots(old @device)
      and refused.volume.device.used == old @device.used
      and refused.volume.device.counts.writes == old @device.counts.writes
  }

  claim never panics except [add_up]
  claim terminates

  @make_room_for_map() catch reason { fail CloseRefused { reason, volume: take self } }
  save_map(edit @device, @names) catch _ { panic("there's room for the map and its root") }
  @device
}

// All the cleaning comes first, because a repair couldn't reach names that were already saved.
fn Volume.make_room_for_map(edit self) fails WriteError {
  spec needed = map_pages(old @size(), old @device) + 1

  claim @keeps_contents(old self)
  claim @device.used == old @device.used and @device.counts.writes == old @device.counts.writes
  claim if fails error {
    error is :worn_out and @device.is_held_up(error, needed)
  } else {
    @device.room() >= needed
  }

  claim never panics except [add_up]
  claim terminates

  loop {
    invariant @keeps_contents(old self)
    decreases @device.waits_left()

    @device.make_room(pages_to_save(@names.size, @device)) catch :waiting {
      @repair()
      continue
    }

    break
  }

  @repair()
}

// Finds a closed volume from its root, and takes its map back into memory.
pub fn Volume.open(take device: Device) -> Volume fails DeviceRefused {
  claim succeeds == has_closed_volume(old device)
  claim if succeeds { result.is_saved_on(old device) }
  claim if succeeds { keeps_other_roots(old device, result.device) }
  claim if fails refused { identical(refused.device, old device) }
  claim never panics
  claim terminates

  SavedMap { names, pages } = find_closed_volume(device) catch reason {
    fail DeviceRefused { reason, device: take device }
  }

  free_map(edit device, pages)
  Volume { device, names }
}

// The claims above are written in terms of these definitions, which are never compiled.

// The data that a block has, if any.
pub spec fn Volume.contents(self, block: Int) -> [u8]? { data_of(try @names.get(block), @device) }

spec fn data_of(name: Name, device: Device) -> [u8]? { (try device.block(name)).bytes }

pub spec fn Volume.keeps_contents(self, before: Volume) -> Bool {
  @size() == before.size()
    and every block in 0..@size() { @contents(block) == before.contents(block) }
}

// Whether the device has the capacity for this many blocks, their saved map and one more page.
spec fn fits(size: Int, device: Device) -> Bool {
  device.geometry().page_size >= min_page_size
    and size + size.ceil_div(names_per_page(device)) < device.capacity
}

spec fn keeps_other_roots(before: Device, after: Device) -> Bool {
  every root: Root { root == 0 or after.root(root) == before.root(root) }
}

// Whether the device has a saved map, each block that it lists, and no others.
pub spec fn has_closed_volume(device: Device) -> Bool {
  saved_names(device) is some(names)
    and fits(names.size, device)
    and leads_to_blocks(names, device)
    and device.used == names.count(name => name != unwritten) + map_pages(names.size, device)
}

// Whether the device has a closed volume with this one's size and contents.
pub spec fn Volume.is_saved_on(self, device: Device) -> Bool {
  has_closed_volume(device)
    and saved_names(device) is some(names)
    and names.size == @size()
    and every block, name in names { data_of(name, device) == @contents(block) }
}
