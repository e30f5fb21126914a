// The cleaner. It takes one erase block at a time, moves the live pages out of it, and erases it.
// Its steps are in the order in which they happen.

part of device

// The erase block that's being cleaned, and the first of its pages that may still be live. It's
// leveling if it had no freed page when it was taken.
type Victim { erase_block: u32, next_page: u32, is_leveling: Bool }

fn Victim.new(flash: Flash, erase_block: u32) -> Victim {
  Victim {
    erase_block,
    next_page: flash.first_page(erase_block),
    is_leveling: flash.headers[erase_block].live == flash.geometry.pages_per_erase_block,
  }
}

// Only leveling takes an erase block whose pages are all live.
fn cleaners_room(geometry: Geometry, leveler: Leveler?) -> Size {
  geometry.pages_per_erase_block - Int(leveler is none)
}

fn Device.clean_until(edit self, blocks: Size) fails WriteError {
  proved require @used + blocks <= @capacity + 1
  claim if succeeds { @room() >= blocks }
  claim if old @room() >= blocks { succeeds and identical(self, old self) }
  claim if fails error { @is_held_up(error, blocks) }
  claim @has_worked(old self)
  claim never panics except [add_up]
  claim terminates
  claim @keeps_blocks(old self) and @keeps_notices(old self) and @keeps_roots(old self)

  while @room() < blocks {
    decreases @work_left()

    match @clean() {
      :erased => {}
      :waiting => fail :waiting
      :nothing_to_clean => if @has_overdrawn_reserve() {
        @take_partly_written()
      } else {
        proof only_wear_takes_room(self)
        fail :worn_out
      }
    }
  }
}

// Returns none only if no erase block is worth cleaning. Nothing is leveled then, so an idle device
// doesn't wear itself.
fn Device.choose_victim(edit self) -> Victim? {
  proved require @victim is none
  claim identical(self, Device { ..old self, chooser: @chooser })
  claim (result is none) == not @can_clean()
  claim if result is some(victim) {
    may_be_cleaned(victim, @flash, @leveler)
      and victim.next_page == @flash.first_page(victim.erase_block)
  }

  claim if result is some(victim) and @leveler is some(leveler) {
    if must_level(leveler, @flash, @frontier) {
      victim.erase_block == leveler.least_worn
    } else {
      not victim.is_leveling
    }
  }

  claim never panics
  claim terminates

  erase_limit = @leveler?.erase_limit(@flash) else @flash.geometry.endurance
  var erase_block = try @chooser.choose(@flash, erase_limit)
  if @leveler is some(leveler) and leveler.is_due(@flash, @frontier, erase_block) {
    @chooser.postpone(@flash, @frontier, erase_block, erase_limit)
    erase_block = leveler.least_worn
  }

  Victim.new(@flash, erase_block)
}

// This only reads the device, so a refusal changes nothing.
fn Device.named_victim(self, number: Int) -> Victim fails CleanError {
  if not (0 <= number < @flash.geometry.erase_blocks) { fail :outside_flash }
  erase_block = u32(number)
  if @victim is some(taken) {
    if taken.erase_block != erase_block { fail :unfinished(taken.erase_block) }
    return taken
  }

  if not is_worth_cleaning(@flash, erase_block, @flash.geometry.endurance) {
    fail :not_worth_cleaning
  }

  if @leveler is some(leveler) and leveler.is_ahead(@flash, erase_block) { fail :ahead_in_wear }
  Victim.new(@flash, erase_block)
}

// Takes the victim, or goes on with it. It's inline so that sharing it costs a write nothing.
inline fn Device.clean_victim(edit self, victim: Victim) -> Cleaning {
  proved require @victim == victim
    or (@victim is none
      and may_be_cleaned(victim, @flash, @leveler)
      and victim.next_page == @flash.first_page(victim.erase_block))
  claim never panics except [add_up]
  claim terminates
  claim @keeps_blocks(old self) and @keeps_notices(old self) and @keeps_roots(old self)
  claim match result {
    :erased => @victim is none
      and @flash.headers[victim.erase_block].written == 0
      and @work_left() < (old self).work_left()
    :waiting => @is_waiting_with(victim.erase_block) and @room() <= old @room()
    :nothing_to_clean => false
  }

  claim @has_erased(old self, if result is :erased { Int(victim.erase_block) } else { none })
  claim @counts.erases == old @counts.erases + Int(result is :erased)
  claim @has_worked(old self)
  claim @room() > old @room() - @geometry().pages_per_erase_block

  proof erase_blocks_are_apart(@flash.geometry, victim.erase_block)
  @victim = victim  // This lets `evacuate` use the room that's kept for the cleaner.
  if @flash.headers[victim.erase_block].live > 0 { @steer(:cleaner) }
  spec start = self
  end = @flash.first_page(victim.erase_block + 1)
  for page in victim.next_page..end {
    // Each move keeps what the host can read, and takes a page of the room that was kept for it.
    invariant @victim == victim and @flash.is_unused_before(victim.erase_block, page)
    invariant @has_worked(start) and @has_erased(old self, none)
    invariant @keeps_blocks(old self) and @keeps_notices(old self) and @keeps_roots(old self)
    invariant @frontier.room - @flash.headers[victim.erase_block].live
      == start.frontier.room - start.flash.headers[victim.erase_block].live

    if not @evacuate(u32(page)) {
      @victim = Victim { ..victim, next_page: u32(page) }
      return :waiting
    }
  }

  proof an_empty_erase_block_counts_none(@flash, victim.erase_block)
  @erase_victim(victim)
  :erased
}

// Moves a page if it's live. Returns false if that has to wait for room in the forwarding table.
fn Device.evacuate(edit self, page: u32) -> Bool {
  proved require @victim is some(victim)
    and @flash.erase_block_of(page) == victim.erase_block
    and page < @flash.spares.size
  claim if result { not @flash.is_in_use(page) }
  claim result or @flash.headers[@flash.erase_block_of(page)].live > 0

  // Nothing is moved into the victim.
  claim every other in 0..@flash.spares.size {
    if @flash.erase_block_of(other) == @flash.erase_block_of(page) and @flash.is_in_use(other) {
      (old @flash).is_in_use(other)
    }
  }

  claim @has_worked(old self) and @has_erased(old self, none)
  claim never panics except [add_up]
  claim @keeps_blocks(old self) and @keeps_notices(old self) and @keeps_roots(old self)
  claim result or @notices().size == @forwarding_limit()
  claim @room() <= old @room()

  spare = @flash.spares[page]
  prove if spare.use is not :unused { @flash.headers[@flash.erase_block_of(page)].live > 0 } by {
    a_live_page_is_counted(@flash, page)
  }

  match spare.use {
    :unused => return true
    :root => @root_pages[Int(spare.tag)] = @frontier.move(edit @flash, page).page
    :named => {
      if @forwarding.is_full() { return false }
      new_name = @frontier.move(edit @flash, page)
      @forwarding.push(Notice { tag: spare.tag, old_name: Name.at(page, spare.cycle), new_name })
    }
  }

  @counts.moves = add_up(@counts.moves, 1)
  if @victim is some(victim) and victim.is_leveling {
    @counts.leveling_moves = add_up(@counts.leveling_moves, 1)
  }

  true
}

fn Device.erase_victim(edit self, victim: Victim) {
  proved require @victim == victim and @flash.headers[victim.erase_block].live == 0
  claim @keeps_blocks(old self) and @keeps_notices(old self) and @keeps_roots(old self)
  claim @work_left() < (old self).work_left()
  claim @frontier.room == old @frontier.room + @geometry().pages_per_erase_block
  claim @counts.erases == old @counts.erases + 1 and @has_erased(old self, Int(victim.erase_block))
  claim @victim is none and @flash.headers[victim.erase_block].written == 0
  claim never panics except [add_up]

  spec before = @flash
  @frontier.erase(edit @flash, victim.erase_block)
  if edit @leveler is some(leveler) {
    leveler.note_erase(@flash, victim.erase_block, proof_only(before))
  }

  @victim = none
  @counts.erases = add_up(@counts.erases, 1)
  if victim.is_leveling { @counts.leveling_erases = add_up(@counts.leveling_erases, 1) }
}
