// Chooses the erase block to clean next.
//
// The best one has the fewest live pages, but knowing which that is would take memory for every
// erase block. So this reads the headers of a few at random, and takes the best of those.

import random
import ./flash { Count, Endurance, Flash, Header }
import ./frontier { Frontier }

// `last_found` is where the last search ended.
pub type Chooser {
  samples: Count,
  rng: random.Rng,
  last_found: u32 = 0,
  postponed: Postponed? = none,
}

// A choice that leveling went ahead of, and what was learned in making it. No erase block with
// fewer erases than `searched_below` has a freed page, apart from those in `unfilled`, which
// weren't full at the time.
type Postponed { erase_block: u32, searched_below: Endurance, unfilled: [u32?; 2] }

// Whether a search is sure to find nothing below this limit.
fn Postponed.rules_out_search(self, flash: Flash, erase_limit: Endurance) -> Bool {
  erase_limit <= @searched_below
    and not @unfilled.any(entry => entry is some(at) and is_worth_cleaning(flash, at, erase_limit))
}

// The seed is fixed, so that an experiment can be repeated.
pub fn Chooser.new(samples: Count) -> Chooser { Chooser { samples, rng: random.new(0) } }

// Returns none only if no erase block is worth cleaning. It looks for one with fewer erases than
// `erase_limit`, and only returns another if it finds none of those.
pub fn Chooser.choose(edit self, flash: Flash, erase_limit: Endurance) -> u32? {
  proved require erase_limit <= flash.geometry.endurance and @is_up_to_date(flash, none)
  claim @is_up_to_date(flash, none)
  claim if result is some(chosen) {
    flash.can_recover(chosen)
  } else {
    every erase_block in 0..flash.headers.size { not flash.can_recover(erase_block) }
  }

  claim if result is some(chosen) and flash.headers[chosen].erases >= erase_limit {
    every at, header in flash.headers { header.erases >= erase_limit or not flash.can_recover(at) }
  }

  postponed = @postponed.take()
  if @sample(flash, erase_limit) is some(best) { return best }
  if @find(flash, postponed, erase_limit) is some(found) { return found }
  endurance = flash.geometry.endurance
  if erase_limit < endurance { @find(flash, postponed, endurance) } else { none }
}

// Returns the emptiest of the samples that are worth cleaning.
fn Chooser.sample(edit self, flash: Flash, erase_limit: Endurance) -> u32? {
  count = flash.geometry.erase_blocks
  var best: u32? = none, fewest_live = flash.geometry.pages_per_erase_block
  for _ in 0..@samples {
    candidate = u32(@rng.below(count))
    live = flash.headers[candidate].live
    if live < fewest_live and is_worth_cleaning(flash, candidate, erase_limit) {
      best = candidate
      fewest_live = live
    }
  }

  best
}

// Returns an erase block that's worth cleaning, and prefers the one that was postponed.
fn Chooser.find(edit self, flash: Flash, postponed: Postponed?, erase_limit: Endurance) -> u32? {
  if postponed is some(earlier) {
    if is_worth_cleaning(flash, earlier.erase_block, erase_limit) { return earlier.erase_block }
    if earlier.rules_out_search(flash, erase_limit) { return none }
  }

  // Going on from the last search gives every erase block its turn, and crosses a stretch of cold
  // data only once in each lap of the flash.
  start = (Int(@last_found) + 1) % flash.geometry.erase_blocks
  @last_found = try search(flash, start, erase_limit)
  @last_found
}

// Keeps what `choose` has just returned for its next call. Leveling can postpone a choice once for
// every erase block, and a search each time would take far longer than the leveling does.
pub fn Chooser.postpone(
  edit self,
  flash: Flash,
  frontier: Frontier,
  chosen: u32,
  erase_limit: Endurance,
) {
  was_last_resort = flash.headers[chosen].erases >= erase_limit
  @postponed = Postponed {
    erase_block: chosen,
    searched_below: if was_last_resort { erase_limit } else { 0 },
    unfilled: frontier.candidates(),
  }
}

// Discards a page that the host has given up, which may make its erase block worth cleaning.
pub fn Chooser.discard(edit self, edit flash: Flash, page: u32) {
  flash.discard(page)
  edit postponed = @postponed else return
  header = flash.headers[page / u32(flash.geometry.pages_per_erase_block)]
  if header.erases < postponed.searched_below { postponed.searched_below = header.erases }
}

// Returns the first erase block from `start` on that's worth cleaning, wrapping around at the end.
fn search(flash: Flash, start: Int, erase_limit: Endurance) -> u32? {
  for candidate in start..flash.geometry.erase_blocks {
    if is_worth_cleaning(flash, u32(candidate), erase_limit) { return u32(candidate) }
  }

  for candidate in 0..start {
    if is_worth_cleaning(flash, u32(candidate), erase_limit) { return u32(candidate) }
  }

  none
}

// Whether erasing it would gain at least one page, and not take it past the limit.
pub fn is_worth_cleaning(flash: Flash, erase_block: u32, erase_limit: Endurance) -> Bool {
  flash.is_full(erase_block)
    and flash.headers[erase_block].live < flash.geometry.pages_per_erase_block
    and flash.headers[erase_block].erases < erase_limit
}

// Whether what it remembers is true of this flash, apart from the erase block that the cleaner has
// taken. This is never compiled.
pub spec fn Chooser.is_up_to_date(self, flash: Flash, taken: u32?) -> Bool {
  if @postponed is some(earlier) {
    earlier.erase_block < flash.headers.size and earlier.describes(flash.headers, taken)
  }
}

spec fn Postponed.describes(self, headers: [Header], taken: u32?) -> Bool {
  opaque

  (every entry in @unfilled {
    if entry is some(at) { at < headers.size }
  })
    and every at, header in headers {
      if header.erases < @searched_below and header.live < header.written {
        is_at(taken, at) or is_at(@unfilled[0], at) or is_at(@unfilled[1], at)
      }
    }
}

spec fn is_at(erase_block: u32?, at: Int) -> Bool { erase_block is some(number) and number == at }
