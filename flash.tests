fn small_flash() -> Flash {
  Flash.new(Geometry { erase_blocks: 3, pages_per_erase_block: 2, page_size: 2 })
}

test "an erase block's pages are written in order" {
  var flash = small_flash()
  expect flash.write(1, :named, 0, "ab") == Name.at(2, 1) and not flash.is_full(1)
  expect flash.write(1, :named, 0, "cd") == Name.at(3, 1) and flash.is_full(1)
  expect flash.read(2) == "ab" and flash.read(3) == "cd"
}

test "a move takes the bytes and the tag along, and discards the original" {
  var flash = small_flash()
  before = flash.write(0, :named, 77, "ab")
  after = flash.move(before.page, 2)
  expect flash.holds(after) and not flash.holds(before)
  expect flash.read(after.page) == "ab" and flash.spares[after.page].tag == 77
  expect flash.headers.map(header => header.live) == [0, 0, 1]
}

test "a page gets a new name each time that it's written" {
  var flash = small_flash()
  first = flash.write(0, :named, 0, "ab")
  flash.discard(first.page)
  flash.discard(flash.write(0, :named, 0, "cd").page)
  flash.erase(0, none)
  second = flash.write(0, :named, 0, "ef")
  expect second.page == first.page and second.cycle == flash.headers[0].erases + 1
  expect flash.holds(second) and not flash.holds(first)
}

test "new flash holds no name" (name: Name) { expect not small_flash().holds(name) }
