// Chooses the erase block to clean next.
//
// The best one has the fewest live pages, but knowing which that is would take memory for every
// erase block. So this reads the headers of a few at random, and takes the best of those.

import random
import ./flash { Count, Flash }

// `last_found` is where the last search ended.
pub type Chooser { samples: Count, rng: random.Rng, last_found: u32 = 0 }

// The seed is fixed, so that an experiment can be repeated.
pub fn Chooser.new(samples: Count) -> Chooser { Chooser { samples, rng: random.new(0) } }

// Returns none only if no erase block is worth cleaning.
pub fn Chooser.choose(edit self, flash: Flash) -> u32? {
  claim if result is some(chosen) {
    flash.can_recover(chosen)
  } else {
    every erase_block in 0..flash.headers.size { not flash.can_recover(erase_block) }
  }

  count = flash.geometry.erase_blocks
  var best: u32? = none, fewest_live = flash.geometry.pages_per_erase_block
  for _ in 0..@samples {
    candidate = u32(@rng.below(count))
    live = flash.headers[candidate].live
    if live < fewest_live and is_worth_cleaning(flash, candidate) {
      best = candidate
      fewest_live = live
    }
  }

  if best is not none { return best }

  // The samples all missed. Going on from the last search gives every erase block its turn, and
  // crosses a stretch of cold data only once in each lap of the flash.
  @last_found = try search(flash, (Int(@last_found) + 1) % count)
  @last_found
}

// Returns the first erase block from `start` on that's worth cleaning, wrapping around at the end.
fn search(flash: Flash, start: Int) -> u32? {
  for candidate in start..flash.geometry.erase_blocks {
    if is_worth_cleaning(flash, u32(candidate)) { return u32(candidate) }
  }

  for candidate in 0..start {
    if is_worth_cleaning(flash, u32(candidate)) { return u32(candidate) }
  }

  none
}

// Whether erasing it is possible, and would gain at least one page.
fn is_worth_cleaning(flash: Flash, erase_block: u32) -> Bool {
  flash.is_full(erase_block)
    and flash.headers[erase_block].live < flash.geometry.pages_per_erase_block
    and not flash.is_worn_out(erase_block)
}
