// What ties a volume's map to its device, in memory and once it's saved.

part of volume

// Each name leads to a block that's tagged with its number, and the device has no other blocks.
spec fn owns_blocks(names: [Name], device: Device) -> Bool {
  device.used == names.count(name => name != unwritten) and leads_to_blocks(names, device)
}

spec fn leads_to_blocks(names: [Name], device: Device) -> Bool {
  every block, name in names {
    name == unwritten or (device.block(name) is some(stored) and stored.tag == block)
  }
}

spec fn map_pages(size: Int, device: Device) -> Int {
  size.ceil_div(max(names_per_page(device), 1))
}

proof fn one_page_fewer(count: Int, per_page: Int) {
  require count > 0, per_page > 0
  claim (count - min(count, per_page)).ceil_div(per_page) == count.ceil_div(per_page) - 1
}

// Reads a page as a row of names.
spec fn name_at(page: [u8], slot: Int) -> Name {
  if 0 <= slot and (slot + 1) * name_size <= page.size {
    Name.from_bits(page.load_le64(slot * name_size))
  } else {
    unwritten
  }
}

// The map that the root leads to.
spec fn saved_names(device: Device) -> [Name]? {
  root = try device.root(map_root)
  if root.size < min_page_size or not root.starts_with(magic) { return none }
  listed(device, name_at(root, 1), root.load_le32(4))
}

// The names in the chain of map pages that starts at `link`, if it ends after this many.
spec fn listed(device: Device, link: Name, count: Int) -> [Name]? {
  decreases max(count, 0)
  claim if result is some(names) { names.size == max(count, 0) }

  if count <= 0 {
    return if link == unwritten { [] } else { none }
  }

  page = try device.block(link)
  here = min(count, names_per_page(device))
  if page.tag != map_tag or here < 1 { return none }
  later = try listed(device, name_at(page.bytes, 0), count - here)
  names_in(page.bytes, here) + later
}

spec fn names_in(page: [u8], count: Int) -> [Name] {
  range_list(0, count).map(at => name_at(page, at + 1))
}

proof fn a_page_extends_the_map(device: Device, link: Name, names: [Name]) {
  spec here = min(names.size, names_per_page(device))

  require here >= 1
  require device.block(link) is some(page)
    and page.tag == map_tag
    and (every at in 0..here { name_at(page.bytes, at + 1) == names[at] })
    and listed(device, name_at(page.bytes, 0), names.size - here) is some(later)
    and later == names[here..]

  claim listed(device, link, names.size) is some(saved) and saved == names
}

proof fn a_map_is_kept(before: Device, after: Device, link: Name, count: Int) {
  require after.keeps_blocks(before), after.geometry() == before.geometry()
  require listed(before, link, count) is not none
  decreases max(count, 0)
  claim listed(after, link, count) == listed(before, link, count)

  if count > 0 and before.block(link) is some(page) {
    a_map_is_kept(before, after, name_at(page.bytes, 0), count - min(count, names_per_page(before)))
  }
}

// No block has changed, except that pages of the map may have been freed.
spec fn keeps_data(before: Device, after: Device) -> Bool {
  every name: Name {
    after.block(name) == before.block(name)
      or (after.block(name) is none and before.block(name) is some(block) and block.tag == map_tag)
  }
}

// Two pages of a map always differ, since their links are at different distances from its end.
proof fn map_pages_differ(device: Device, first: Name, total: Int, later: Name, count: Int) {
  require listed(device, first, total) is not none, listed(device, later, count) is not none
  require 0 < count <= total - names_per_page(device)
  decreases count
  claim device.block(first) != device.block(later)

  per_page = names_per_page(device)
  if count > per_page and device.block(first) is some(page) and device.block(later) == page {
    next = name_at(page.bytes, 0)
    map_pages_differ(device, next, total - per_page, next, count - per_page)
  }
}

// Each name leads to a different page of a map, so freeing one leaves the others alone.
spec fn are_map_pages(pages: [Name], device: Device) -> Bool {
  every at, page in pages {
    device.block(page) is some(block)
      and block.tag == map_tag
      and every earlier in 0..at { device.block(pages[earlier]) != device.block(page) }
  }
}

spec fn SavedMap.has_its_pages(self, device: Device) -> Bool {
  @pages.size == map_pages(@names.size, device) and are_map_pages(@pages, device)
}

pub proof fn a_closed_volume_is_kept(volume: Volume, before: Device, after: Device) {
  require volume.is_saved_on(before), after.keeps_blocks(before), after.keeps_roots(before)
  require after.geometry() == before.geometry(), after.used == before.used
  claim volume.is_saved_on(after)

  if before.root(map_root) is some(root) {
    a_map_is_kept(before, after, name_at(root, 1), root.load_le32(4))
  }
}
