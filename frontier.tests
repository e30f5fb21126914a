import ./flash { Geometry }

const geometry = Geometry { erase_blocks: 5, pages_per_erase_block: 1, page_size: 1 }

// Writes this many pages that are discarded at once, and returns their numbers.
fn Frontier.fill(edit self, edit flash: Flash, count: Size) -> List<u32> {
  List.filled_by(count, _ => {
    name = @write(edit flash, :named, 0, "x")
    flash.discard(name.page)
    name.page
  })
}

test "erase blocks are written in the order that the frontier was given" {
  order = each(Order.all)
  var flash = Flash.new(geometry), frontier = Frontier.new(flash, order)
  expect frontier.fill(edit flash, 3) == [0, 1, 2]
  for erase_block in [1, 2, 0] { frontier.erase(edit flash, u32(erase_block)) }
  filled = frontier.fill(edit flash, 5)
  expect filled == if order is :oldest_first { [3, 4, 1, 2, 0] } else { [0, 2, 1, 3, 4] }

  // The chain starts again after it has run out.
  expect frontier.room == 0
  for erase_block in [4, 2] { frontier.erase(edit flash, u32(erase_block)) }
  expect frontier.fill(edit flash, 2) == if order is :oldest_first { [4, 2] } else { [2, 4] }
}

test "the candidates are the partly written erase blocks, and then the next to be begun" {
  var flash = Flash.new(Geometry { ..geometry, pages_per_erase_block: 2 })
  var frontier = Frontier.new(flash, :oldest_first)
  expect frontier.candidates() == [0, none]
  expect frontier.fill(edit flash, 1) == [0] and frontier.candidates() == [0, 1]
  frontier.swap_candidates()
  expect frontier.candidates() == [1, 0]
  expect frontier.fill(edit flash, 1) == [2] and frontier.candidates() == [1, 0]

  // Once one is full, the frontier goes back to the one that it set aside.
  expect frontier.fill(edit flash, 1) == [3] and frontier.candidates() == [0, 2]
}
