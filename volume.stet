// The host layer. It makes a device look like an ordinary disk of numbered blocks, by keeping the
// map from each number to its name, and repairing that map from the device's notices.
//
// Closing a volume saves the map on the device. All its numbers are little-endian:
// - Root 0 has `magic`, the volume's size in 32 bits, and the name of the map's first page.
// - Each page of the map has the name of the next page, and then as many blocks' names as fit.
//   The last page has 0 for its next one.

part proofs/volume

import ./counter { add_up }
import ./device { CleanError, Cleaning, Device, Root, WriteError }
import ./flash { Count }
import ./name { Name }

// No write is ever given this name.
const unwritten = Name.at(0, 0)

const map_root: Root = 0
const magic = "nmls"
const name_size = 8

// This is what the root needs, and what a page of the map needs to hold one block's name.
const min_page_size = 16

// The tag of the map's own pages, which is no block's number.
const map_tag = u64.max_value()

// Why a volume couldn't be made or opened.
pub type VolumeError = small_pages | too_large | in_use | no_volume | damaged

pub VolumeError is Shown {
  fn text(self) -> Text {
    match self {
      :small_pages => "a volume needs pages of at least {min_page_size} bytes"
      :too_large => "the volume doesn't fit on the device"
      :in_use => "the device has data that isn't the volume's"
      :no_volume => "the device has no closed volume"
      :damaged => "the saved map doesn't match what's on the device"
    }
  }
}

// A refusal to make or open a volume, with the device just as it was given.
pub data DeviceRefused { reason: VolumeError, device: Device }

pub DeviceRefused is Shown {
  fn text(self) -> Text { "{@reason}" }
}

// A close that failed, with the volume that it hands back.
pub data CloseRefused { reason: WriteError, volume: Volume }

pub CloseRefused is Shown {
  fn text(self) -> Text { "{@reason}" }
}

// The volume owns its device, so that nobody else can acknowledge its notices. Each block's tag is
// its number.
pub type Volume { pub readonly device: Device, names: List<Name> }
  claim fits(@names.size, @device)
  claim owns_blocks(@names, @device)
  claim every method { @size() == old @size() and @device.keeps_roots(old @device) }

// The most blocks that a volume on this device can have. It leaves room to save the map and its
// root, which is also room to write a block's new data before its old data is freed.
pub fn Volume.max_size(device: Device) -> Size {
  claim if device.geometry().page_size >= min_page_size {
    every size: Size { fits(size, device) == (size <= result) }
  }

  claim never panics

  if device.geometry().page_size < min_page_size { return 0 }
  pages = device.capacity - 1
  pages - pages.ceil_div(names_per_page(device) + 1)
}

fn names_per_page(device: Device) -> Int { device.geometry().page_size / name_size - 1 }

pub fn Volume.new(take device: Device, size: Size) -> Volume fails DeviceRefused {
  claim succeeds
    == (fits(size, old device) and old device.used == 0 and (old device).root(map_root) is none)
  claim if succeeds {
    result.size() == size and every block in 0..size { result.contents(block) is none }
  }

  claim if succeeds { identical(result.device, old device) }
  claim if fails refused { identical(refused.device, old device) }
  claim never panics

  check_new_volume(device, size) catch reason { fail DeviceRefused { reason, device: take device } }
  Volume { device, names: List.filled(size, unwritten) }
}

fn check_new_volume(device: Device, size: Size) fails VolumeError {
  if device.geometry().page_size < min_page_size { fail :small_pages }
  if size > Volume.max_size(device) { fail :too_large }
  if device.used > 0 or device.read_root(map_root) is not none { fail :in_use }
}

pub fn Volume.size(self) -> Size { @names.size }

// Returns none if the block was never written, or has been trimmed.
pub fn Volume.read(self, block: Int) -> [u8]? {
  require 0 <= block < @size()
  claim result == @contents(block)
  claim never panics
  claim terminates

  if @names[block] == unwritten { return none }
  @device.read(@names[block]) else panic("a name works until its move is acknowledged")
}

// Replaces a block's data. It fails only with `:wrong_size` or `:worn_out`, and then the block
// keeps what it had.
pub fn Volume.write(edit self, block: Int, bytes: [u8]) fails WriteError {
  require 0 <= block < @size()
  claim if succeeds { @contents(block) is some(stored) and stored == bytes }
  claim every other in 0..@size() {
    (succeeds and other == block) or @contents(other) == (old self).contents(other)
  }

  claim if bytes.size != @device.geometry().page_size {
    fails :wrong_size
  } else if fails error {
    error is :worn_out and @device.is_held_up(error, 1)
  }

  claim never panics except [add_up]
  claim terminates

  loop {
    invariant @keeps_contents(old self)
    decreases @work_left()

    name = @device.write(u64(block), bytes) catch :waiting {
      @repair()
      continue
    }

    free_replaced(edit @device, replace(edit @names[block], name))
    return
  }
}

// Frees a block's data, so that the cleaner doesn't have to move it.
pub fn Volume.trim(edit self, block: Int) {
  require 0 <= block < @size()
  claim @contents(block) is none
  claim every other in 0..@size() {
    other == block or @contents(other) == (old self).contents(other)
  }

  claim never panics
  claim terminates

  free_replaced(edit @device, replace(edit @names[block], unwritten))
}

// Frees the data that an entry of the map used to lead to.
inline fn free_replaced(edit device: Device, name: Name) {
  if name != unwritten and not device.free(name) {
    panic("a name works until its move is acknowledged")
  }
}

// Repairs the map from every waiting notice, and acknowledges them. `write` does this when the
// device is waiting, so calling it only changes when the work is done.
pub fn Volume.repair(edit self) {
  claim @keeps_contents(old self) and @device.notices().size == 0
  claim @device.work_left() == (old @device).work_left() and @device.room() == old @device.room()
  claim never panics except [add_up]
  claim terminates

  while @device.notice() is some(notice) {
    invariant @keeps_contents(old self)
    decreases @device.notices().size

    // If the names differ, the block was replaced or trimmed after it moved.
    if notice.tag < @names.size and @names[Int(notice.tag)] == notice.old_name {
      @names[Int(notice.tag)] = notice.new_name
    }

    @device.acknowledge(notice) catch _ { panic("this is the oldest notice") }
  }
}

// Has the device clean one erase block, as it might when idle. It doesn't repair the map, so it may
// return `:waiting`.
pub fn Volume.clean(edit self) -> Cleaning {
  claim @keeps_contents(old self)
  claim never panics except [add_up]
  claim terminates

  @device.clean()
}

// Has the device clean the erase block of this number. Like `clean`, it may return `:waiting`.
pub fn Volume.clean_erase_block(edit self, erase_block: Int) -> Cleaning fails CleanError {
  claim @keeps_contents(old self)
  claim if (old @device).refusal(erase_block) is some(reason) {
    fails error and error == reason and identical(self, old self)
  } else {
    succeeds
      and result is not :nothing_to_clean
      and @device.has_erased(old @device, if result is :erased { erase_block } else { none })
  }

  claim if succeeds and result is :waiting { @device.is_waiting_with(erase_block) }
  claim never panics except [add_up]
  claim terminates

  @device.clean_erase_block(erase_block)
}

// Saves the map on the device, and gives the device back. If the flash is too worn for that, it
// hands the volume back instead. It may then have cleaned and repaired, but has written nothing.
//
// The device may go on cleaning. As long as nobody acknowledges its notices, the saved names keep
// working, and `open` will find everything. If it waits, open the volume and `repair`.
pub fn Volume.close(take self) -> Device fails CloseRefused {
  claim if succeeds {
    (old self).is_saved_on(result) and keeps_other_roots(old @device, result)
  }

  claim if fails refused {
    refused.reason is :worn_out
      and refused.volume.device.is_held_up(:worn_out, map_pages(old @size(), old @device) + 1)
  }

  claim if fails refused {
    refused.volume.keeps_contents(old self)
      and refused.volume.device.keeps_roots(old @device)
      and refused.volume.device.used == old @device.used
      and refused.volume.device.counts.writes == old @device.counts.writes
  }

  claim never panics except [add_up]
  claim terminates

  @make_room_for_map() catch reason { fail CloseRefused { reason, volume: take self } }
  {
    first = write_map(edit @device, @names)
    spec before = @device
    @device.write_root(map_root, root_page(@device.geometry().page_size, u32(@names.size), first))
    proof a_map_is_kept(before, @device, first, @names.size)
  } catch _ {
    panic("there's room for the map and its root")
  }

  @device
}

// All the cleaning comes first, because a repair couldn't reach names that were already saved.
fn Volume.make_room_for_map(edit self) fails WriteError {
  spec needed = map_pages(old @size(), old @device) + 1

  claim @keeps_contents(old self)
  claim @device.used == old @device.used and @device.counts.writes == old @device.counts.writes
  claim if fails error {
    error is :worn_out and @device.is_held_up(error, needed)
  } else {
    @device.room() >= needed
  }

  claim never panics except [add_up]
  claim terminates

  loop {
    invariant @keeps_contents(old self)
    decreases @work_left()

    @device.make_room(@names.size.ceil_div(names_per_page(@device)) + 1) catch :waiting {
      @repair()
      continue
    }

    break
  }

  @repair()
}

// Returns the name of the map's first page. The last is written first, since a page has no name
// until it's been written.
fn write_map(edit device: Device, names: [Name]) -> Name fails WriteError {
  proved require fits(names.size, device) and device.used <= names.size
  proved require device.room() > map_pages(names.size, device)
  claim succeeds and listed(device, result, names.size) is some(saved) and saved == names
  claim device.used == old device.used + map_pages(names.size, device) and device.room() > 0
  claim device.keeps_blocks(old device) and device.keeps_roots(old device)
  claim never panics except [add_up]
  claim terminates

  per_page = names_per_page(device)
  var page = List.filled(device.geometry().page_size, u8(0)), next = unwritten
  for index in reverse 0..names.size.ceil_div(per_page) {
    spec done = names[min(index * per_page, names.size)..]

    invariant listed(device, next, done.size) is some(saved) and saved == done
    invariant device.used + index == old device.used + map_pages(names.size, device)
    invariant device.room() > index

    spec before = device
    spec link = next
    rest = names[index * per_page..]
    fill_map_page(edit page, next, rest.first_items(per_page))
    next = device.write(map_tag, page)
    proof a_map_is_kept(before, device, link, max(rest.size - per_page, 0))
    proof a_page_extends_the_map(device, next, rest)
  }

  next
}

fn fill_map_page(edit page: [u8], next: Name, names: [Name]) {
  require (names.size + 1) * name_size <= page.size
  claim name_at(page, 0) == next and every at, name in names { name_at(page, at + 1) == name }
  claim never panics

  page.fill(0)
  page.store_le64(0, next.bits())
  for at, name in names {
    invariant name_at(page, 0) == next
    invariant every done in 0..at { name_at(page, done + 1) == names[done] }

    page.store_le64((at + 1) * name_size, name.bits())
  }
}

fn root_page(page_size: Count, size: u32, first: Name) -> List<u8> {
  require page_size >= min_page_size
  claim result.size == page_size and result.starts_with(magic)
  claim result.load_le32(4) == size and name_at(result, 1) == first
  claim never panics

  var page = List.filled(page_size, u8(0))
  page[..magic.size].copy_from(magic)
  page.store_le32(4, size)
  page.store_le64(8, first.bits())
  page
}

// Finds a closed volume from its root, and takes its map back into memory.
pub fn Volume.open(take device: Device) -> Volume fails DeviceRefused {
  claim succeeds == has_closed_volume(old device)
  claim if succeeds { result.is_saved_on(old device) }
  claim if succeeds { keeps_other_roots(old device, result.device) }
  claim if fails refused { identical(refused.device, old device) }
  claim never panics
  claim terminates

  SavedMap { names, pages } = find_closed_volume(device) catch reason {
    fail DeviceRefused { reason, device: take device }
  }

  free_map(edit device, pages)
  device.clear_root(map_root)
  Volume { device, names }
}

// The names that a saved map lists, and those of its own pages.
type SavedMap { names: List<Name>, pages: List<Name> }

fn find_closed_volume(device: Device) -> SavedMap fails VolumeError {
  claim succeeds == has_closed_volume(device)
  claim if succeeds { saved_names(device) is some(saved) and saved == result.names }
  claim if succeeds { result.has_its_pages(device) }
  claim never panics
  claim terminates

  root = device.read_root(map_root) else fail :no_volume
  if root.size < min_page_size or not root.starts_with(magic) { fail :no_volume }
  size = Int(root.load_le32(4))
  if size > Volume.max_size(device) { fail :damaged }

  map = read_map(device, Name.from_bits(root.load_le64(8)), size)
  for block, name in map.names {
    invariant leads_to_blocks(map.names[..block], device)

    if name != unwritten and device.tag(name) != u64(block) { fail :damaged }
  }

  if device.used != map.names.count(name => name != unwritten) + map.pages.size { fail :in_use }
  map
}

// Reads the saved map into memory.
fn read_map(device: Device, first: Name, size: Size) -> SavedMap fails VolumeError {
  proved require fits(size, device)

  spec whole = listed(device, first, size)

  claim if whole is some(saved) { succeeds and result.names == saved } else { fails :damaged }
  claim if succeeds { result.has_its_pages(device) }
  claim never panics
  claim terminates

  var next = first, names = List<Name>(), pages = List<Name>()
  names.reserve(size)
  pages.reserve(size.ceil_div(names_per_page(device)))
  spec var counts = List<Int>()  // How many names were left to read at each of `pages`.
  while names.size < size {
    invariant names.size <= size
    invariant if listed(device, next, size - names.size) is some(rest) {
      whole is some(saved) and saved == names + rest
    } else {
      whole is none
    }

    invariant pages.size + map_pages(size - names.size, device) == map_pages(size, device)
    invariant counts.size == pages.size
    invariant if whole is not none {
      are_map_pages(pages, device) and every at, earlier in pages {
        listed(device, earlier, counts[at]) is not none
          and size - names.size <= max(counts[at] - names_per_page(device), 0)
      }
    }

    decreases size - names.size

    spec done = names
    page = device.read(next) else fail :damaged
    if device.tag(next) != map_tag { fail :damaged }
    prove every at in 0..pages.size {
      whole is none or device.block(pages[at]) != device.block(next)
    } by {
      if whole is not none {
        map_pages_differ(device, pages[at], counts[at], next, size - names.size)
      }
    }

    proof one_page_fewer(size - names.size, names_per_page(device))
    spec counts += [size - names.size]
    pages.push(next)
    next = Name.from_bits(page.load_le64(0))
    for at in 0..min(names_per_page(device), size - names.size) {
      invariant names == done + names_in(page, at)

      names.push(Name.from_bits(page.load_le64((at + 1) * name_size)))
    }
  }

  if next != unwritten { fail :damaged }
  SavedMap { names, pages }
}

fn free_map(edit device: Device, pages: [Name]) {
  proved require are_map_pages(pages, device)
  claim device.used == old device.used - pages.size
  claim keeps_data(old device, device) and device.keeps_roots(old device)
  claim never panics
  claim terminates

  for at, page in pages {
    invariant every later in at..pages.size {
      device.block(pages[later]) == (old device).block(pages[later])
    }

    _ = device.free(page)
  }
}

// The claims above are written in terms of these definitions, which are never compiled.

// The data that a block has, if any.
pub spec fn Volume.contents(self, block: Int) -> [u8]? { data_of(try @names.get(block), @device) }

spec fn data_of(name: Name, device: Device) -> [u8]? { (try device.block(name)).bytes }

pub spec fn Volume.keeps_contents(self, before: Volume) -> Bool {
  @size() == before.size()
    and every block in 0..@size() { @contents(block) == before.contents(block) }
}

// Whether the device has the capacity for this many blocks, their saved map and one more page.
spec fn fits(size: Int, device: Device) -> Bool {
  device.geometry().page_size >= min_page_size
    and size + size.ceil_div(names_per_page(device)) < device.capacity
}

spec fn keeps_other_roots(before: Device, after: Device) -> Bool {
  every root: Root { root == 0 or after.root(root) == before.root(root) }
}

// Whether the device has a saved map, each block that it lists, and no others.
pub spec fn has_closed_volume(device: Device) -> Bool {
  saved_names(device) is some(names)
    and fits(names.size, device)
    and leads_to_blocks(names, device)
    and device.used == names.count(name => name != unwritten) + map_pages(names.size, device)
}

// Whether the device has a closed volume with this one's size and contents.
pub spec fn Volume.is_saved_on(self, device: Device) -> Bool {
  has_closed_volume(device)
    and saved_names(device) is some(names)
    and names.size == @size()
    and every block, name in names { data_of(name, device) == @contents(block) }
}
