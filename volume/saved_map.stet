// How a closed volume's map is saved on its device. All its numbers are little-endian:
// - Root 0 has `magic`, the volume's size in 32 bits, and the name of the map's first page.
// - Each page of the map has the name of the next page, and then as many blocks' names as fit.
//   The last page has 0 for its next one.
//
// proofs/volume.stet describes this layout again, with offsets of its own, for the claims to check
// the code against.

part of volume

const map_root: Root = 0
const magic = "nmls"
const name_size = 8

// The tag of the map's own pages, which is no block's number.
const map_tag = u64.max_value()

// This is what the root needs, and what a page of the map needs to hold one block's name.
const min_page_size = 16

// Where things are in the root.
const size_offset = 4
const first_page_offset = 8

// Where things are in a page of the map.
const next_page_offset = 0

fn name_offset(position: Int) -> Int { (position + 1) * name_size }

fn names_per_page(device: Device) -> Int { device.geometry().page_size / name_size - 1 }

// The pages that it takes to save a map of this many blocks, with its root.
fn pages_to_save(size: Size, device: Device) -> Int { size.ceil_div(names_per_page(device)) + 1 }

// Writes the map, and then the root that leads to it.
fn save_map(edit device: Device, names: [Name]) fails WriteError {
  proved require fits(names.size, device) and device.used <= names.size
  proved require device.room() > map_pages(names.size, device)
  claim succeeds and saved_names(device) is some(saved) and saved == names
  claim device.used == old device.used + map_pages(names.size, device)
  claim device.keeps_blocks(old device) and keeps_other_roots(old device, device)
  claim never panics except [add_up]
  claim terminates

  first = write_map(edit device, names)
  spec before = device
  device.write_root(map_root, root_page(device.geometry().page_size, u32(names.size), first))
  proof a_map_is_kept(before, device, first, names.size)
}

// Returns the name of the map's first page. The last is written first, since a page has no name
// until it's been written.
fn write_map(edit device: Device, names: [Name]) -> Name fails WriteError {
  proved require fits(names.size, device) and device.used <= names.size
  proved require device.room() > map_pages(names.size, device)
  claim succeeds and listed(device, result, names.size) is some(saved) and saved == names
  claim device.used == old device.used + map_pages(names.size, device) and device.room() > 0
  claim device.keeps_blocks(old device) and device.keeps_roots(old device)
  claim never panics except [add_up]
  claim terminates

  per_page = names_per_page(device)
  var page = List.filled(device.geometry().page_size, u8(0)), next = unwritten
  for index in reverse 0..names.size.ceil_div(per_page) {
    spec done = names[min(index * per_page, names.size)..]

    invariant listed(device, next, done.size) is some(saved) and saved == done
    invariant device.used + index == old device.used + map_pages(names.size, device)
    invariant device.room() > index

    spec before = device
    spec link = next
    rest = names[index * per_page..]
    fill_map_page(edit page, next, rest.first_items(per_page))
    next = device.write(map_tag, page)
    proof a_map_is_kept(before, device, link, max(rest.size - per_page, 0))
    proof a_page_extends_the_map(device, next, rest)
  }

  next
}

fn fill_map_page(edit page: [u8], next: Name, names: [Name]) {
  require (names.size + 1) * name_size <= page.size
  claim name_at(page, 0) == next and every at, name in names { name_at(page, at + 1) == name }
  claim never panics

  page.fill(0)
  page.store_le64(next_page_offset, next.bits())
  for at, name in names {
    invariant name_at(page, 0) == next
    invariant every done in 0..at { name_at(page, done + 1) == names[done] }

    page.store_le64(name_offset(at), name.bits())
  }
}

fn root_page(page_size: Count, size: u32, first: Name) -> List<u8> {
  require page_size >= min_page_size
  claim result.size == page_size and result.starts_with(magic)
  claim result.load_le32(4) == size and name_at(result, 1) == first
  claim never panics

  var page = List.filled(page_size, u8(0))
  page[..magic.size].copy_from(magic)
  page.store_le32(size_offset, size)
  page.store_le64(first_page_offset, first.bits())
  page
}

// The names that a saved map lists, and those of its own pages.
type SavedMap { names: List<Name>, pages: List<Name> }

fn find_closed_volume(device: Device) -> SavedMap fails VolumeError {
  claim succeeds == has_closed_volume(device)
  claim if succeeds { saved_names(device) is some(saved) and saved == result.names }
  claim if succeeds { result.has_its_pages(device) }
  claim never panics
  claim terminates

  root = device.read_root(map_root) else fail :no_volume
  if root.size < min_page_size or not root.starts_with(magic) { fail :no_volume }
  size = Int(root.load_le32(size_offset))
  if size > Volume.max_size(device) { fail :damaged }

  map = read_map(device, Name.from_bits(root.load_le64(first_page_offset)), size)
  for block, name in map.names {
    invariant leads_to_blocks(map.names[..block], device)

    if name != unwritten and device.tag(name) != u64(block) { fail :damaged }
  }

  if device.used != map.names.count(name => name != unwritten) + map.pages.size { fail :in_use }
  map
}

// Reads the saved map into memory.
fn read_map(device: Device, first: Name, size: Size) -> SavedMap fails VolumeError {
  proved require fits(size, device)

  spec whole = listed(device, first, size)

  claim if whole is some(saved) { succeeds and result.names == saved } else { fails :damaged }
  claim if succeeds { result.has_its_pages(device) }
  claim never panics
  claim terminates

  var next = first, names = List<Name>(), pages = List<Name>()
  names.reserve(size)
  pages.reserve(size.ceil_div(names_per_page(device)))
  spec var counts = List<Int>()  // How many names were left to read at each of `pages`.
  while names.size < size {
    invariant names.size <= size
    invariant if listed(device, next, size - names.size) is some(rest) {
      whole is some(saved) and saved == names + rest
    } else {
      whole is none
    }

    invariant pages.size + map_pages(size - names.size, device) == map_pages(size, device)
    invariant counts.size == pages.size
    invariant if whole is not none {
      are_map_pages(pages, device) and every at, earlier in pages {
        listed(device, earlier, counts[at]) is not none
          and size - names.size <= max(counts[at] - names_per_page(device), 0)
      }
    }

    decreases size - names.size

    spec done = names
    page = device.read(next) else fail :damaged
    if device.tag(next) != map_tag { fail :damaged }
    prove every at in 0..pages.size {
      whole is none or device.block(pages[at]) != device.block(next)
    } by {
      if whole is not none {
        map_pages_differ(device, pages[at], counts[at], next, size - names.size)
      }
    }

    proof one_page_fewer(size - names.size, names_per_page(device))
    spec counts += [size - names.size]
    pages.push(next)
    next = Name.from_bits(page.load_le64(next_page_offset))
    for at in 0..min(names_per_page(device), size - names.size) {
      invariant names == done + names_in(page, at)

      names.push(Name.from_bits(page.load_le64(name_offset(at))))
    }
  }

  if next != unwritten { fail :damaged }
  SavedMap { names, pages }
}

// Frees the map's pages, and clears its root.
fn free_map(edit device: Device, pages: [Name]) {
  proved require are_map_pages(pages, device)
  claim device.used == old device.used - pages.size
  claim keeps_data(old device, device) and keeps_other_roots(old device, device)
  claim device.root(map_root) is none
  claim never panics
  claim terminates

  for at, page in pages {
    invariant every later in at..pages.size {
      device.block(pages[later]) == (old device).block(pages[later])
    }

    _ = device.free(page)
  }

  device.clear_root(map_root)
}
