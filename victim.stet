// Chooses the erase block to clean next.
//
// The best one has the fewest live pages, but knowing which that is would take memory for every
// erase block. So this reads the headers of a few at random, and takes the best of those.

import random
import ./flash { Count, Endurance, Flash }

// `last_found` is where the last search ended.
pub type Chooser { samples: Count, rng: random.Rng, last_found: u32 = 0, put_off: u32? = none }

// The seed is fixed, so that an experiment can be repeated.
pub fn Chooser.new(samples: Count) -> Chooser { Chooser { samples, rng: random.new(0) } }

// Returns none only if no erase block is worth cleaning. It looks for one with fewer erases than
// `erase_limit`, and only returns another if it finds none of those.
pub fn Chooser.choose(edit self, flash: Flash, erase_limit: Endurance) -> u32? {
  proved require erase_limit <= flash.geometry.endurance and @is_for(flash)
  claim @is_for(flash)
  claim if result is some(chosen) {
    flash.can_recover(chosen)
  } else {
    every erase_block in 0..flash.headers.size { not flash.can_recover(erase_block) }
  }

  claim if result is some(chosen) and flash.headers[chosen].erases >= erase_limit {
    every at, header in flash.headers { header.erases >= erase_limit or not flash.can_recover(at) }
  }

  put_off = @put_off.take()
  count = flash.geometry.erase_blocks
  var best: u32? = none, fewest_live = flash.geometry.pages_per_erase_block
  for _ in 0..@samples {
    candidate = u32(@rng.below(count))
    live = flash.headers[candidate].live
    if live < fewest_live and is_worth_cleaning(flash, candidate, erase_limit) {
      best = candidate
      fewest_live = live
    }
  }

  if best is not none { return best }

  // The samples all missed.
  endurance = flash.geometry.endurance
  if put_off is some(earlier) and is_worth_cleaning(flash, earlier, endurance) { return earlier }

  // Going on from the last search gives every erase block its turn, and crosses a stretch of cold
  // data only once in each lap of the flash.
  start = (Int(@last_found) + 1) % count
  var found = search(flash, start, erase_limit)
  if found is none and erase_limit < endurance { found = search(flash, start, endurance) }
  @last_found = try found
  @last_found
}

// Keeps a choice that wasn't cleaned for the next call. Leveling can put one off once for every
// erase block, and a search for it each time would take far longer than the leveling does.
pub fn Chooser.keep(edit self, erase_block: u32) { @put_off = erase_block }

// Returns the first erase block from `start` on that's worth cleaning, wrapping around at the end.
fn search(flash: Flash, start: Int, erase_limit: Endurance) -> u32? {
  for candidate in start..flash.geometry.erase_blocks {
    if is_worth_cleaning(flash, u32(candidate), erase_limit) { return u32(candidate) }
  }

  for candidate in 0..start {
    if is_worth_cleaning(flash, u32(candidate), erase_limit) { return u32(candidate) }
  }

  none
}

// Whether erasing it would gain at least one page, and not take it past the limit.
pub fn is_worth_cleaning(flash: Flash, erase_block: u32, erase_limit: Endurance) -> Bool {
  flash.is_full(erase_block)
    and flash.headers[erase_block].live < flash.geometry.pages_per_erase_block
    and flash.headers[erase_block].erases < erase_limit
}

// Whether the erase block that it remembers is on this flash. This is never compiled.
pub spec fn Chooser.is_for(self, flash: Flash) -> Bool {
  if @put_off is some(earlier) { earlier < flash.headers.size }
}
