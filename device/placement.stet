// Chooses the erase block that a page goes into.
//
// Pages usually fill one erase block and then begin the next, whoever writes them. The exception is
// while the cleaner empties the least worn erase block. Its data is cold, and can rest in one
// that's the whole wear gap ahead, but has to have that to itself. The host's newer blocks are soon
// freed, and their pages couldn't be recovered while the erase block is so far ahead.

part of device

type Writer = host | cleaner

// Points the frontier at the erase block for this writer's pages.
fn Device.steer(edit self, writer: Writer) {
  claim identical(self, Device { ..old self, frontier: @frontier })
  claim @frontier.room == old @frontier.room
  claim never panics

  victim = @victim else return
  leveler = @leveler else return
  if victim.erase_block != leveler.least_worn { return }
  [some(first), some(second)] = @frontier.candidates() else return

  // The gap may need one of the least worn to be erased, and so to be full. It's never set aside.
  if leveler.is_among_least_worn(@flash, first) { return }

  prefers_second = match writer {
    :cleaner => leveler.is_ahead(@flash, second) and not leveler.is_ahead(@flash, first)
    :host => leveler.is_ahead(@flash, first) and not leveler.is_ahead(@flash, second)
  }

  if prefers_second { @frontier.swap_candidates() }
}
