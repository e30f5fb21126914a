// Chooses the erase block to clean next.
//
// The best one has the fewest live pages, but knowing which that is would take memory for every
// erase block. So this reads the headers of a few at random, and takes the best of those.

import random
import ./flash { Count, Flash }

pub type Chooser { samples: Count, rng: random.Rng }

// The seed is fixed, so that an experiment can be repeated.
pub fn Chooser.new(samples: Count) -> Chooser { Chooser { samples, rng: random.new(0) } }

// Returns none only if no erase block is worth cleaning.
pub fn Chooser.choose(edit self, flash: Flash) -> u32? {
  claim if result is some(chosen) {
    flash.can_recover(chosen)
  } else {
    every erase_block in 0..flash.headers.size { not flash.can_recover(erase_block) }
  }

  count = flash.geometry.erase_blocks
  var best: u32? = none, fewest_live = flash.geometry.pages_per_erase_block
  for _ in 0..@samples {
    candidate = u32(@rng.below(count))
    live = flash.headers[candidate].live
    if live < fewest_live and is_worth_cleaning(flash, candidate) {
      best = candidate
      fewest_live = live
    }
  }

  best else { search(flash, @rng.below(count)) }
}

// Looks at each erase block in turn. Starting at a random one avoids crossing the same stretch of
// cold data every time.
fn search(flash: Flash, start: Int) -> u32? {
  for candidate in start..flash.geometry.erase_blocks {
    if is_worth_cleaning(flash, u32(candidate)) { return u32(candidate) }
  }

  for candidate in 0..start {
    if is_worth_cleaning(flash, u32(candidate)) { return u32(candidate) }
  }

  none
}

// Whether erasing it is possible, and would gain at least one page.
fn is_worth_cleaning(flash: Flash, erase_block: u32) -> Bool {
  flash.is_full(erase_block)
    and flash.headers[erase_block].live < flash.geometry.pages_per_erase_block
    and not flash.is_worn_out(erase_block)
}
