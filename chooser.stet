// Chooses the erase block to clean next.
//
// The best one has the fewest live pages, but knowing which that is would take memory for every
// erase block. So this reads the headers of a few at random, and takes the best of those.

import random
import ./flash { Count, Endurance, Flash, Header }

// `last_found` is where the last search ended.
pub type Chooser {
  samples: Count,
  rng: random.Rng,
  last_found: u32 = 0,
  put_off: u32? = none,
  shortage: Shortage? = none,
}

// Says that no erase block below the erase limit has a freed page, apart from those in `unfilled`,
// which weren't full at the time.
type Shortage { erase_limit: Endurance, unfilled: [u32?; 2] }

fn Shortage.still_holds(self, flash: Flash, erase_limit: Endurance) -> Bool {
  erase_limit == @erase_limit
    and not @unfilled.any(entry => entry is some(at) and is_worth_cleaning(flash, at, erase_limit))
}

// The seed is fixed, so that an experiment can be repeated.
pub fn Chooser.new(samples: Count) -> Chooser { Chooser { samples, rng: random.new(0) } }

// Returns none only if no erase block is worth cleaning. It looks for one with fewer erases than
// `erase_limit`, and only returns another if it finds none of those.
pub fn Chooser.choose(edit self, flash: Flash, erase_limit: Endurance) -> u32? {
  proved require erase_limit <= flash.geometry.endurance and @is_for(flash, none)
  claim @is_for(flash, none)
  claim if result is some(chosen) {
    flash.can_recover(chosen)
  } else {
    every erase_block in 0..flash.headers.size { not flash.can_recover(erase_block) }
  }

  claim if result is some(chosen) and flash.headers[chosen].erases >= erase_limit {
    every at, header in flash.headers { header.erases >= erase_limit or not flash.can_recover(at) }
  }

  put_off = @put_off.take()
  shortage = @shortage.take()
  count = flash.geometry.erase_blocks
  var best: u32? = none, fewest_live = flash.geometry.pages_per_erase_block
  for _ in 0..@samples {
    candidate = u32(@rng.below(count))
    live = flash.headers[candidate].live
    if live < fewest_live and is_worth_cleaning(flash, candidate, erase_limit) {
      best = candidate
      fewest_live = live
    }
  }

  if best is not none { return best }

  // The samples all missed.
  is_short = shortage is some(known) and known.still_holds(flash, erase_limit)
  if not is_short and @find(flash, put_off, erase_limit) is some(found) { return found }
  endurance = flash.geometry.endurance
  if erase_limit < endurance { @find(flash, put_off, endurance) } else { none }
}

// Returns an erase block that's worth cleaning, and prefers the one that was put off.
fn Chooser.find(edit self, flash: Flash, put_off: u32?, erase_limit: Endurance) -> u32? {
  if put_off is some(earlier) and is_worth_cleaning(flash, earlier, erase_limit) { return earlier }

  // Going on from the last search gives every erase block its turn, and crosses a stretch of cold
  // data only once in each lap of the flash.
  start = (Int(@last_found) + 1) % flash.geometry.erase_blocks
  @last_found = try search(flash, start, erase_limit)
  @last_found
}

// Keeps a choice that wasn't cleaned for the next call, and whether it was for want of another.
// Leveling can put one off once for every erase block, and a search each time would take far longer
// than the leveling does. `unfilled` has to include every erase block that's partly written.
pub fn Chooser.keep(
  edit self,
  flash: Flash,
  chosen: u32,
  erase_limit: Endurance,
  unfilled: [u32?; 2],
) {
  @put_off = chosen
  if flash.headers[chosen].erases >= erase_limit { @shortage = Shortage { erase_limit, unfilled } }
}

// This has to be called for each page that the host gives up.
pub fn Chooser.note_freed(edit self, flash: Flash, page: u32) {
  shortage = @shortage else return
  header = flash.headers[page / u32(flash.geometry.pages_per_erase_block)]
  if header.erases < shortage.erase_limit { @shortage = none }
}

// Returns the first erase block from `start` on that's worth cleaning, wrapping around at the end.
fn search(flash: Flash, start: Int, erase_limit: Endurance) -> u32? {
  for candidate in start..flash.geometry.erase_blocks {
    if is_worth_cleaning(flash, u32(candidate), erase_limit) { return u32(candidate) }
  }

  for candidate in 0..start {
    if is_worth_cleaning(flash, u32(candidate), erase_limit) { return u32(candidate) }
  }

  none
}

// Whether erasing it would gain at least one page, and not take it past the limit.
pub fn is_worth_cleaning(flash: Flash, erase_block: u32, erase_limit: Endurance) -> Bool {
  flash.is_full(erase_block)
    and flash.headers[erase_block].live < flash.geometry.pages_per_erase_block
    and flash.headers[erase_block].erases < erase_limit
}

// Whether what it remembers is true of this flash, apart from the erase block that the cleaner has
// taken. This is never compiled.
pub spec fn Chooser.is_for(self, flash: Flash, taken: u32?) -> Bool {
  (if @put_off is some(earlier) { earlier < flash.headers.size })
    and if @shortage is some(shortage) { shortage.describes(flash.headers, taken) }
}

spec fn Shortage.describes(self, headers: [Header], taken: u32?) -> Bool {
  opaque

  (every entry in @unfilled {
    if entry is some(at) { at < headers.size }
  })
    and every at, header in headers {
      if header.erases < @erase_limit and header.live < header.written {
        is_at(taken, at) or is_at(@unfilled[0], at) or is_at(@unfilled[1], at)
      }
    }
}

spec fn is_at(erase_block: u32?, at: Int) -> Bool { erase_block is some(number) and number == at }
