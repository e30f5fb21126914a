// The device. It chooses where each block goes, and returns that place as the block's name.
//
// This file has its state, the rules that the state keeps, and the calls with which a host stores
// blocks, hears of moves and asks for cleaning.

part device/cleaner, device/placement, device/padding
part device/errors, device/reports
part device/definitions, proofs/device

import ./chooser { Chooser, is_worth_cleaning }
import ./counter { add_up }
import ./flash {
  Count, Flash, Geometry, a_live_page_is_counted, an_empty_erase_block_counts_none,
  erase_blocks_are_apart,
}
import ./forwarding { Forwarding, ForwardingLimit, Notice, both_names_lead_to_one_place, forwarded }
import ./frontier { Frontier, discarded_pages_add_up, every_page_is_accounted_for }
import ./leveler { Leveler, WearGap }
import ./name { Name }

// One erase block's worth of pages is kept for the cleaner to move blocks into. Another may be
// tied up in partly written erase blocks, whose freed pages can't be recovered until they're full.
const reserved_erase_blocks = 2

const root_count = 4

// One of the few addresses that the host chooses, so that it has somewhere to start from. The
// device follows a root's moves itself, and sends no notice of them.
pub type Root = Int where 0 <= it < root_count

// How a request to clean ended. Only `clean` can find nothing to clean.
pub type Cleaning = erased | waiting | nothing_to_clean

// Every field but `flash` is the device's memory, and only `forwarding` holds a list.
pub type Device {
  flash: Flash,
  forwarding: Forwarding,
  frontier: Frontier,
  chooser: Chooser,
  leveler: Leveler?,
  victim: Victim? = none,
  root_pages: [u32?; root_count] = [none; root_count],

  // The most blocks that can be stored at once, apart from roots, and the number that are stored
  // now.
  pub readonly capacity: Size,
  pub readonly used: Size = 0,
  pub readonly counts: Counts = Counts {},
}
  claim forwards_only_old_names(@notices(), @flash)
  claim has_right_tags(@notices(), @flash)
  claim roots_match_flash(@root_pages, @flash)
  claim @frontier.tracks(@flash)
  // The capacity is all of the flash but two erase blocks and a page for each root.
  claim @capacity
    == @flash.geometry.pages() - 2 * @flash.geometry.pages_per_erase_block - root_count
  // `used` counts the blocks on the flash, and only they and the roots take up live pages.
  claim @used == @flash.named_pages() and @used <= @capacity and @capacity > 0
  claim @flash.live_pages() == @used + @root_pages.count(page => page is not none)
  claim can_finish_cleaning(@victim, @frontier.room, @flash, @leveler)
  claim @chooser.is_up_to_date(@flash, @victim?.erase_block)
  claim if @leveler is some(leveler) {
    leveler.tracks(@flash)
      and @frontier.order is :oldest_first
      and @frontier.is_in_wear_order(@flash, leveler.gap)
  } else {
    @frontier.aside is none
  }
  claim every method { @wear_gap() == (old self).wear_gap() }
  // Every erase is counted, and so is every erased page that's been used, as a write or as a move.
  claim @counts.erases == @flash.total_erases()
  claim @counts.writes + @counts.moves + @frontier.room
    == @flash.geometry.pages() + @counts.erases * @flash.geometry.pages_per_erase_block
  // The totals include leveling, and there's none without a gap.
  claim 0 <= @counts.leveling_moves <= @counts.moves
    and 0 <= @counts.leveling_erases <= @counts.erases
  claim if @leveler is none { @counts.leveling_moves == 0 and @counts.leveling_erases == 0 }
  claim every method except [write, write_root] { @counts.writes == old @counts.writes }
  // No name is given twice, or comes to mean another block, whatever methods are added.
  claim every method { @keeps_names(old self) }
  claim every method {
    every name: Name {
      if (old self).has_given(name) {
        @block(name) is none or @block(name) == (old self).block(name)
      }
    }
  }

// `forwarding_limit` is the most moves that can wait to be acknowledged. `samples` is the number of
// erase blocks that the cleaner compares each time that it chooses one. With a `wear_gap`, the
// erase counts of two erase blocks never differ by more than that.
pub fn Device.new(
  geometry: Geometry,
  forwarding_limit: ForwardingLimit = 1024,
  samples: Count = 32,
  wear_gap: WearGap? = none,
) -> Device fails TooSmall {
  claim if succeeds {
    result.notices().size == 0 and result.forwarding_limit() == forwarding_limit
  }

  claim if succeeds {
    every name: Name { result.block(name) is none }
  }

  claim if succeeds { result.used == 0 and result.geometry() == geometry }
  claim if succeeds { result.wear_gap() == wear_gap }
  claim if succeeds {
    every root in 0..root_count { result.root(root) is none }
  }

  claim succeeds == (geometry.pages() > 2 * geometry.pages_per_erase_block + root_count)

  reserve = reserved_erase_blocks * geometry.pages_per_erase_block + root_count
  capacity = geometry.pages() - reserve
  if capacity <= 0 { fail TooSmall {} }
  flash = Flash.new(geometry)
  frontier = Frontier.new(flash, if wear_gap is none { :newest_first } else { :oldest_first })
  Device {
    flash,
    forwarding: Forwarding.new(forwarding_limit),
    frontier,
    chooser: Chooser.new(samples),
    leveler: wear_gap.map(Leveler.new),
    capacity,
  }
}

pub fn Device.geometry(self) -> Geometry { @flash.geometry }

pub fn Device.wear_gap(self) -> WearGap? { @leveler?.gap }

// Stores one page of data, and returns its name. The tag comes back in each notice about the block,
// so that the host can tell which of its pointers to repair.
//
// It cleans first if it has to, so even a write that fails may leave new notices.
pub fn Device.write(edit self, tag: u64, bytes: [u8]) -> Name fails WriteError {
  claim never allocates
  claim never panics except [add_up]
  claim terminates
  claim if succeeds {
    @block(result) is some(block) and block.tag == tag and block.bytes == bytes
  }

  claim if bytes.size == @geometry().page_size and old @used < @capacity and old @room() > 0 {
    succeeds
  }

  claim if bytes.size != @geometry().page_size {
    fails :wrong_size
  } else if old @used == @capacity {
    fails :full
  } else if fails error {
    @is_held_up(error, 1)
  }

  claim @used == old @used + Int(succeeds)
  claim @counts.writes == old @counts.writes + Int(succeeds)
  claim if fails { @has_worked(old self) }
  claim if succeeds and old @room() > 0 { @room() == old @room() - 1 }
  claim if old @room() > 0 { @has_not_cleaned(old self) }
  claim if succeeds { @has_given(result) and not (old self).has_given(result) }
  claim if succeeds {
    every other: Name { (@destination(other) == result) == (other == result) }
  }

  claim @keeps_blocks(old self) and @keeps_notices(old self) and @keeps_roots(old self)

  if bytes.size != @flash.geometry.page_size { fail :wrong_size }
  @make_room(1)
  @steer(:host)
  @used += 1
  @counts.writes = add_up(@counts.writes, 1)
  @frontier.write(edit @flash, :named, tag, bytes)
}

// Returns a block's data without copying it, or none if the name is stale.
pub fn Device.read(self, name: Name) -> [u8]? {
  claim never allocates
  claim never panics
  claim terminates
  claim if @block(name) is some(block) {
    result is some(bytes) and bytes == block.bytes
  } else {
    result is none
  }

  @flash.read((try @locate(name)).page)
}

// Returns the tag that a block was written with, or none if the name is stale.
pub fn Device.tag(self, name: Name) -> u64? {
  claim never panics
  claim terminates
  claim if @block(name) is some(block) { result == block.tag } else { result is none }

  @flash.spares[(try @locate(name)).page].tag
}

// Gives up a block. Returns false, and changes nothing, if the name is stale. Notices about
// the block stay in the queue.
pub fn Device.free(edit self, name: Name) -> Bool {
  claim never allocates
  claim never panics
  claim terminates
  claim result == ((old self).block(name) is not none)
  claim result or identical(self, old self)
  claim @used == old @used - Int(result)

  // All of this block's names become stale, and no others do.
  claim every other: Name {
    if (old self).destination(other) == (old self).destination(name) {
      @block(other) is none
    } else {
      @block(other) == (old self).block(other)
    }
  }

  claim @notices() == (old self).notices() and @forwarding_limit() == (old self).forwarding_limit()
  claim @keeps_roots(old self)

  current = @locate(name) else return false
  @chooser.discard(edit @flash, current.page)
  @used -= 1
  true
}

// Returns the name that a block has now, or none if the given name is stale.
pub fn Device.locate(self, name: Name) -> Name? {
  claim never panics
  claim terminates
  claim result == if @block(name) is none { none } else { some(@destination(name)) }

  if @flash.holds(name) { return name }
  current = @forwarding.follow(name)
  if @flash.holds(current) { current } else { none }
}

// Stores one page of data in a root. If it fails, the root keeps what it had.
pub fn Device.write_root(edit self, root: Root, bytes: [u8]) fails WriteError {
  claim never allocates
  claim never panics except [add_up]
  claim terminates
  claim if succeeds { @root(root) is some(stored) and stored == bytes }
  claim if bytes.size != @geometry().page_size {
    fails :wrong_size
  } else if fails error {
    @is_held_up(error, 1)
  }

  claim if bytes.size == @geometry().page_size and old @room() > 0 { succeeds }
  claim if succeeds and old @room() > 0 { @room() == old @room() - 1 }
  claim if old @room() > 0 { @has_not_cleaned(old self) }
  claim @counts.writes == old @counts.writes + Int(succeeds)
  claim every other in 0..root_count {
    (succeeds and other == root) or @root(other) == (old self).root(other)
  }

  claim @keeps_blocks(old self) and @keeps_notices(old self)

  if bytes.size != @flash.geometry.page_size { fail :wrong_size }
  @clean_until(1)
  @steer(:host)
  @clear_root(root)
  @counts.writes = add_up(@counts.writes, 1)
  @root_pages[root] = @frontier.write(edit @flash, :root, u64(root), bytes).page
}

// Returns none if the root is empty.
pub fn Device.read_root(self, root: Root) -> [u8]? {
  claim never panics
  claim terminates
  claim result == @root(root)

  @flash.read(try @root_pages[root])
}

pub fn Device.clear_root(edit self, root: Root) {
  claim never allocates
  claim never panics
  claim terminates
  claim @root(root) is none
  claim every other in 0..root_count { other == root or @root(other) == (old self).root(other) }
  claim @keeps_blocks(old self) and @keeps_notices(old self)

  page = @root_pages[root].take() else return
  @chooser.discard(edit @flash, page)
}

// The number of notices that haven't been acknowledged.
pub fn Device.pending(self) -> Size {
  claim result == @notices().size and result <= @forwarding_limit()

  @forwarding.size
}

// Returns a notice that hasn't been acknowledged, and leaves it in the queue. The oldest is at 0.
pub fn Device.notice(self, position: Int = 0) -> Notice? {
  claim never panics
  claim terminates
  claim result == @notices().get(position)
  claim if result is some(notice) {
    notice.old_name != notice.new_name
      and notice.old_name.cycle > 0
      and @block(notice.new_name) == @block(notice.old_name)
      and (if @block(notice.old_name) is some(block) { block.tag == notice.tag })
  }

  prove if @notices().get(position) is some(notice) {
    @destination(notice.old_name) == @destination(notice.new_name)
  } by {
    both_names_lead_to_one_place(@notices(), position)
  }

  @forwarding.get(position)
}

// Says that the host no longer uses the notice's old name, which becomes stale. It has to be the
// oldest notice, since an earlier name of the same block would be forwarded through this one.
pub fn Device.acknowledge(edit self, notice: Notice) fails NotOldest {
  claim never allocates
  claim never panics except [add_up]
  claim terminates
  claim succeeds == ((old self).notices().first() == notice)
  claim if succeeds { @notices() == (old self).notices()[1..] } else { identical(self, old self) }
  claim @forwarding_limit() == (old self).forwarding_limit()
  claim @work_left() == (old self).work_left() and @room() == old @room()

  // The old name becomes stale, and no other name is affected.
  claim if succeeds { @block(notice.old_name) is none }
  claim every other: Name {
    other == notice.old_name or @block(other) == (old self).block(other)
  }

  claim @keeps_roots(old self)

  if @forwarding.get(0) != notice { fail NotOldest {} }
  @forwarding.remove_oldest()
  prove every other: Name {
    other == notice.old_name or @destination(other) == (old self).destination(other)
  } by {
    oldest_only_forwards_its_own((old self).notices(), other)
  }
}

// The number of pages that can be written before any cleaning is needed. It leaves out enough to
// move the live pages of any erase block that the cleaner may take, so it can always finish.
pub fn Device.room(self) -> Size {
  max(@frontier.room - cleaners_room(@flash.geometry, @leveler), 0)
}

// Cleans until this many blocks can be written with no further cleaning, and so with no moves.
// It fails with `:full` if they wouldn't fit in the capacity, even if the room is there.
pub fn Device.make_room(edit self, blocks: Size) fails WriteError {
  claim never allocates
  claim never panics except [add_up]
  claim terminates
  claim if succeeds { @room() >= blocks }
  claim if old @room() >= blocks { identical(self, old self) }
  claim if @used + blocks > @capacity {
    fails :full
  } else if fails error {
    @is_held_up(error, blocks)
  }

  claim @keeps_blocks(old self) and @keeps_notices(old self) and @keeps_roots(old self)
  claim @has_worked(old self)

  if blocks > @capacity - @used { fail :full }
  @clean_until(blocks)
}

// Moves the live pages out of one erase block, and erases it. If the forwarding table fills up, it
// returns `:waiting`, and the next call goes on from the same page. With a wear gap, the erase
// block may have had no freed page, and then it gains no room.
pub fn Device.clean(edit self) -> Cleaning {
  claim never allocates
  claim never panics except [add_up]
  claim terminates
  claim @keeps_blocks(old self) and @keeps_notices(old self) and @keeps_roots(old self)
  claim if result is :waiting { @notices().size == @forwarding_limit() }
  claim (result is :nothing_to_clean) == not (old self).can_clean()
  claim if result is :nothing_to_clean { not @can_clean() and @counts == old @counts }
  claim @counts.erases == old @counts.erases + Int(result is :erased)
  claim @has_worked(old self)
  claim if result is :erased { @work_left() < (old self).work_left() }
  claim result is :erased or @room() <= old @room()
  claim @room() > old @room() - @geometry().pages_per_erase_block

  victim = (@victim else @choose_victim()) else return :nothing_to_clean
  @clean_victim(victim)
}

// Does what `clean` does, to the erase block that the host has picked. It never starts leveling, so
// it refuses one that's the whole wear gap ahead, until the least worn have caught up.
pub fn Device.clean_erase_block(edit self, erase_block: Int) -> Cleaning fails CleanError {
  claim never allocates
  claim never panics except [add_up]
  claim terminates
  claim if (old self).refusal(erase_block) is some(reason) {
    fails error and error == reason and identical(self, old self)
  } else {
    succeeds and result is not :nothing_to_clean
  }

  claim @has_erased(old self, if succeeds and result is :erased { erase_block } else { none })
  claim if succeeds and result is :erased {
    @usage_of(erase_block) == Usage { written: 0, live: 0 } and @victim is none
  }

  claim if succeeds and result is :waiting { @is_waiting_with(erase_block) }
  claim @keeps_blocks(old self) and @keeps_notices(old self) and @keeps_roots(old self)
  claim @has_worked(old self)

  @clean_victim(@named_victim(erase_block))
}
