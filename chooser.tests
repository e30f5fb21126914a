import ./flash { Endurance, Geometry }

// Fills one erase block of four pages for each number, and leaves that many of its pages live.
fn flash_with(live: [Int], endurance: Endurance = 9) -> Flash {
  var flash =
    Flash.new(Geometry { erase_blocks: 8, pages_per_erase_block: 4, page_size: 1, endurance })
  for erase_block, count in live { fill(edit flash, u32(erase_block), count) }
  flash
}

fn fill(edit flash: Flash, erase_block: u32, live: Int) {
  for at in 0..4 {
    name = flash.write(erase_block, :named, 0, "x")
    if at >= live { flash.discard(name.page) }
  }
}

test "with enough samples, the emptiest erase block is chosen" {
  var chooser = Chooser.new(200)
  expect chooser.choose(flash_with([3, 4, 1, 2]), 9) == 2
}

type Live = Int where 0 <= it <= 4

test "the emptiest is chosen however the live pages are spread" (live: [Live; 8]) {
  counts = live.map(pages => Int(pages))
  var chooser = Chooser.new(200)
  chosen = chooser.choose(flash_with(counts), 9)
  expect chosen.map(erase_block => counts[erase_block]) == counts.filter(pages => pages < 4).min()
}

test "the only one that's worth cleaning is found, even if the samples miss it" {
  only = each(0..8)
  flash = flash_with(List.filled_by(8, at => if at == only { 3 } else { 4 }))
  var chooser = Chooser.new(1)
  for _ in 0..20 { expect chooser.choose(flash, 9) == u32(only) }
}

test "one that's all live, still being written or worn out isn't chosen" {
  var chooser = Chooser.new(200), flash = flash_with([4, 4])
  flash.discard(flash.write(2, :named, 0, "x").page)
  expect chooser.choose(flash, 9) is none
  expect chooser.choose(flash_with([0, 1], endurance: 0), 0) is none
}

test "erase blocks that are equally worth cleaning get like shares, wherever they lie" {
  live = List.filled_by(8, _ => each(4, 3))
  flash = flash_with(live)
  share = 200
  var chooser = Chooser.new(1)
  choices = List.filled_by(share * live.count(pages => pages == 3), _ => chooser.choose(flash, 9))
  for erase_block, pages in live {
    times = choices.count(choice => choice == u32(erase_block))
    expect if pages == 3 { (times - share).abs() < share / 4 } else { times == 0 }
  }
}

test "one that has reached the erase limit is only chosen for want of another" {
  live = each(3, 4)
  var flash = flash_with([4, live]), chooser = Chooser.new(each(1, 200))
  fill(edit flash, 5, 0)
  flash.erase(5, none)
  fill(edit flash, 5, 0)
  for _ in 0..20 {
    expect chooser.choose(flash, 1) == if live == 3 { 1 } else { 5 }
  }
}
