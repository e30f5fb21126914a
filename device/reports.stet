// What the device reports of its work and its wear.

part of device

// The pages that the host has written, the pages that cleaning has moved, and the erases. The
// leveling moves and erases are those of erase blocks that had no freed page when the cleaner took
// them. `moves` and `erases` include them, and `moves` includes any padding.
pub data Counts {
  writes: Int = 0,
  moves: Int = 0,
  erases: Int = 0,
  leveling_moves: Int = 0,
  leveling_erases: Int = 0,
}

// How many of an erase block's pages have been written since its last erase, and how many of those
// hold a block or a root.
pub data Usage { written: Int, live: Int }

// How many times the most worn erase block has been erased. It reads every header on the flash.
pub fn Device.most_erases(self) -> Int {
  claim any header in @flash.headers { header.erases == result }
  claim every header in @flash.headers { header.erases <= result }

  var most = 0
  for header in @flash.headers {
    invariant most == 0 or any worn in @flash.headers { worn.erases == most }

    most = max(most, Int(header.erases))
  }

  most
}

// How many times the least worn erase block has been erased. It reads every header on the flash.
pub fn Device.fewest_erases(self) -> Int {
  claim any header in @flash.headers { header.erases == result }
  claim every header in @flash.headers { header.erases >= result }

  var fewest = Int(@flash.headers[0].erases)
  for header in @flash.headers { fewest = min(fewest, Int(header.erases)) }

  fewest
}

// How many times one erase block has been erased, or none if the flash has none of that number.
pub fn Device.erases_of(self, erase_block: Int) -> Int? {
  claim never panics
  claim (result is not none) == (0 <= erase_block < @geometry().erase_blocks)

  Int((try @flash.headers.get(erase_block)).erases)
}

// How one erase block's pages are being used, or none if the flash has none of that number.
pub fn Device.usage_of(self, erase_block: Int) -> Usage? {
  claim never panics
  claim (result is not none) == (0 <= erase_block < @geometry().erase_blocks)
  claim if result is some(usage) {
    usage.live == @flash.spares_in(erase_block).count(spare => spare.use is not :unused)
      and 0 <= usage.written <= @geometry().pages_per_erase_block
      and every at, spare in @flash.spares_in(erase_block) {
        (at < usage.written) == (spare.cycle > @flash.headers[erase_block].erases)
      }
  }

  header = try @flash.headers.get(erase_block)
  Usage { written: header.written, live: header.live }
}
