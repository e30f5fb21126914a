// The terms in which the device's calls make their claims, which other modules and the package's
// users may use too. None of them is compiled. One that only the device's own proofs need goes in
// proofs/device.stet.

part of device

pub spec data Block { tag: u64, bytes: List<u8> }

// The notices that haven't been acknowledged, oldest first.
pub spec fn Device.notices(self) -> [Notice] { @forwarding.notices() }

pub spec fn Device.forwarding_limit(self) -> Int { @forwarding.limit() }

// Where a name leads, after all the moves that the host has yet to acknowledge.
pub spec fn Device.destination(self, name: Name) -> Name { forwarded(@notices(), name) }

// The block that a name refers to, if any.
pub spec fn Device.block(self, name: Name) -> Block? {
  claim result is none or (@has_given(name) and name.cycle > 0)
  claim if result is some(block) { block.bytes.size == @flash.geometry.page_size }

  place = @destination(name)
  if place.page < @flash.spares.size and @flash.holds(place) {
    Block { tag: @flash.spares[place.page].tag, bytes: @flash.bytes_at(place.page) }
  } else {
    none
  }
}

pub spec fn Device.root(self, root: Int) -> [u8]? {
  if @root_pages.get(root) is some(some(page)) { @flash.bytes_at(page) } else { none }
}

// Whether the device is past giving out this name. That's so of every name that has ever worked.
pub spec fn Device.has_given(self, name: Name) -> Bool { @flash.has_given(name) }

// Whether any erase block is worth cleaning.
pub spec fn Device.can_clean(self) -> Bool {
  any erase_block in 0..@flash.headers.size { @flash.can_recover(erase_block) }
}

// The first reason to refuse a request to clean this erase block, if there is one.
pub spec fn Device.refusal(self, erase_block: Int) -> CleanError? {
  header = @flash.headers.get(erase_block) else return :outside_flash
  if @victim is some(taken) {
    if taken.erase_block == erase_block { none } else { :unfinished(taken.erase_block) }
  } else if not @flash.can_recover(erase_block) {
    :not_worth_cleaning
  } else if @wear_gap() is some(gap)
      and any other in @flash.headers { header.erases + 1 - other.erases > gap } {
    :ahead_in_wear
  } else {
    none
  }
}

// Whether the cleaner has taken this erase block, and the forwarding table is full.
pub spec fn Device.is_waiting_with(self, erase_block: Int) -> Bool {
  @victim is some(taken)
    and taken.erase_block == erase_block
    and @notices().size == @forwarding_limit()
}

pub spec fn Device.lost_pages(self) -> Int { @flash.lost_pages() }

// Whether this error is a true reason for having no room for this many blocks. Flash is only worn
// out once it has lost so many pages that they wouldn't fit in what's left of its capacity.
pub spec fn Device.is_held_up(self, error: WriteError, blocks: Int) -> Bool {
  @room() < blocks and match error {
    :waiting => @notices().size == @forwarding_limit()
    :worn_out => not @can_clean() and @lost_pages() > max(@capacity - @used - blocks, 0)
    :wrong_size | :full => false
  }
}

// A number that falls with each page that cleaning moves, and each erase. Its digits are the
// discarded pages outside the victim, the leveling that may follow the victim, and the victim's own
// work. Choosing an erase block lowers the first of those, or the second if it's for leveling.
pub spec fn Device.work_left(self) -> Int {
  claim result >= 0 by { discarded_pages_add_up(@frontier, @flash) }

  discarded = @flash.spares.size - @frontier.room - @flash.live_pages()
  leveling = if @leveler is some(leveler) { leveler.erases_left(@flash) } else { 0 }
  if @victim is some(victim) and @flash.headers.get(victim.erase_block) is some(header) {
    // An ordinary erase may make any amount of leveling due, so this allows for the most.
    later = if victim.is_leveling { leveling - 1 } else { page_limit }
    from_digits(discarded - (header.written - header.live), later, header.live + 1)
  } else {
    from_digits(discarded, leveling, 0)
  }
}

// A number that falls each time that a host is told to wait, and acknowledges a notice. Cleaning
// does work for each notice that it adds, and that counts double so as to outweigh the notice.
pub spec fn Device.waits_left(self) -> Int { 2 * @work_left() + @notices().size }

// Cleaning has made progress for each notice that it has added.
pub spec fn Device.has_worked(self, before: Device) -> Bool {
  @work_left() + @notices().size <= before.work_left() + before.notices().size
}

pub spec fn Device.has_not_cleaned(self, before: Device) -> Bool {
  @notices() == before.notices()
    and @counts.moves == before.counts.moves
    and @counts.erases == before.counts.erases
}

// Whether just this erase block has been erased since `before`, once, or else none has.
pub spec fn Device.has_erased(self, before: Device, erase_block: Int?) -> Bool {
  @flash.has_erased(before.flash, erase_block)
}

// No name can be given out a second time.
pub spec fn Device.keeps_names(self, before: Device) -> Bool {
  every name: Name {
    if before.has_given(name) { @has_given(name) }
  }
}

// Each name that worked still has the same block, and each one that was stale is still stale.
pub spec fn Device.keeps_blocks(self, before: Device) -> Bool {
  every name: Name {
    if before.has_given(name) { @has_given(name) and @block(name) == before.block(name) }
  }
}

// Notices have only been added, at the end of the queue, and only about blocks that are stored.
pub spec fn Device.keeps_notices(self, before: Device) -> Bool {
  @forwarding_limit() == before.forwarding_limit()
    and @notices().size >= before.notices().size
    and every position, notice in before.notices() { @notices()[position] == notice }
    and every position in before.notices().size..@notices().size {
      @block(@notices()[position].old_name) is not none
    }
}

pub spec fn Device.keeps_roots(self, before: Device) -> Bool {
  every root in 0..root_count { @root(root) == before.root(root) }
}
