// The device. It chooses where each block goes, and returns that place as the block's name.

part proofs/device

import ./counter { add_up }
import ./flash {
  Count, Flash, Geometry, a_live_page_is_counted, an_empty_erase_block_counts_none,
  erase_blocks_are_apart,
}
import ./forwarding { Forwarding, ForwardingLimit, Notice, both_names_lead_to_one_place, forwarded }
import ./frontier { Frontier, discarded_pages_add_up, every_page_is_accounted_for }
import ./leveler { Leveler, Source, WearGap }
import ./name { Name }
import ./victim { Chooser, is_worth_cleaning }

// One erase block's worth of pages is kept for the cleaner to move blocks into. Another may be
// tied up in partly written erase blocks, whose freed pages can't be recovered until they're full.
const reserved_erase_blocks = 2

const root_count = 4

// One of the few addresses that the host chooses, so that it has somewhere to start from. The
// device follows a root's moves itself, and sends no notice of them.
pub type Root = Int where 0 <= it < root_count

// The geometry leaves no room for any block, once the device has taken its reserve.
pub data TooSmall {}

pub TooSmall is Shown {
  fn text(self) -> Text { "the flash is no larger than the device's own reserve" }
}

// Why a write was refused. After `:waiting`, acknowledge some notices and try again.
pub type WriteError = wrong_size | full | waiting | worn_out

pub WriteError is Shown {
  fn text(self) -> Text {
    match self {
      :wrong_size => "the data isn't the size of a page"
      :full => "the device has no room for another block"
      :waiting => "cleaning is waiting for the host to acknowledge a move"
      :worn_out => "the erase blocks that need cleaning can't be erased again"
    }
  }
}

// The notice that was acknowledged isn't the oldest one that's waiting.
pub data NotOldest {}

pub NotOldest is Shown {
  fn text(self) -> Text { "only the oldest waiting notice can be acknowledged" }
}

// How a request to clean ended. Only `clean` can find nothing to clean.
pub type Cleaning = erased | waiting | nothing_to_clean

// Why a named erase block wasn't cleaned. If several reasons apply, the first is given.
// `:unfinished` has the erase block that the cleaner has to finish before it takes another.
pub type CleanError = outside_flash | unfinished(Int) | not_worth_cleaning | ahead_in_wear

pub CleanError is Shown {
  fn text(self) -> Text {
    match self {
      :outside_flash => "the flash has no erase block of that number"
      :unfinished(taken) => "the cleaner hasn't finished erase block {taken}"
      :not_worth_cleaning => "the erase block isn't full, has no freed page or is worn out"
      :ahead_in_wear => "another erase would take the erase block past the wear gap"
    }
  }
}

// The pages that the host has written, the pages that cleaning has moved, and the erases. The
// leveling moves and erases are those of erase blocks that had no freed page when the cleaner took
// them. `moves` and `erases` include them, and `moves` includes any padding.
pub data Counts {
  writes: Int = 0,
  moves: Int = 0,
  erases: Int = 0,
  leveling_moves: Int = 0,
  leveling_erases: Int = 0,
}

// How many of an erase block's pages have been written since its last erase, and how many of those
// hold a block or a root.
pub data Usage { written: Int, live: Int }

// The erase block that's being cleaned, and the first of its pages that may still be live. It's
// leveling if it had no freed page when it was taken.
type Victim { erase_block: u32, next_page: u32, is_leveling: Bool }

fn Victim.new(flash: Flash, erase_block: u32) -> Victim {
  Victim {
    erase_block,
    next_page: flash.first_page(erase_block),
    is_leveling: flash.headers[erase_block].live == flash.geometry.pages_per_erase_block,
  }
}

// Every field but `flash` is the device's memory, and only `forwarding` holds a list.
pub type Device {
  flash: Flash,
  forwarding: Forwarding,
  frontier: Frontier,
  chooser: Chooser,
  leveler: Leveler?,
  victim: Victim? = none,
  root_pages: [u32?; root_count] = [none; root_count],

  // The most blocks that can be stored at once, apart from roots, and the number that are stored
  // now.
  pub readonly capacity: Size,
  pub readonly used: Size = 0,
  pub readonly counts: Counts = Counts {},
}
  claim forwards_only_old_names(@notices(), @flash)
  claim has_right_tags(@notices(), @flash)
  claim roots_match_flash(@root_pages, @flash)
  claim @frontier.tracks(@flash)
  // The capacity is all of the flash but two erase blocks and a page for each root.
  claim @capacity
    == @flash.geometry.pages() - 2 * @flash.geometry.pages_per_erase_block - root_count
  // `used` counts the blocks on the flash, and only they and the roots take up live pages.
  claim @used == @flash.named_pages() and @used <= @capacity and @capacity > 0
  claim @flash.live_pages() == @used + @root_pages.count(page => page is not none)
  claim can_finish_cleaning(@victim, @frontier.room, @flash, @leveler)
  claim @chooser.is_for(@flash, @victim?.erase_block)
  claim if @leveler is some(leveler) {
    leveler.tracks(@flash)
      and @frontier.order is :oldest_first
      and @frontier.fills_least_worn_first(@flash, leveler.gap)
  } else {
    @frontier.aside is none
  }
  claim every method { @wear_gap() == (old self).wear_gap() }
  // Every erase is counted, and so is every erased page that's been used, as a write or as a move.
  claim @counts.erases == @flash.total_erases()
  claim @counts.writes + @counts.moves + @frontier.room
    == @flash.geometry.pages() + @counts.erases * @flash.geometry.pages_per_erase_block
  // The totals include leveling, and there's none without a gap.
  claim 0 <= @counts.leveling_moves <= @counts.moves
    and 0 <= @counts.leveling_erases <= @counts.erases
  claim if @leveler is none { @counts.leveling_moves == 0 and @counts.leveling_erases == 0 }
  claim every method except [write, write_root] { @counts.writes == old @counts.writes }
  // A name that has been given never comes to mean another block, whatever methods are added.
  claim every method {
    every name: Name {
      if (old self).has_given(name) {
        @has_given(name) and (@block(name) is none or @block(name) == (old self).block(name))
      }
    }
  }

// `forwarding_limit` is the most moves that can wait to be acknowledged. `samples` is the number of
// erase blocks that the cleaner compares each time that it chooses one. With a `wear_gap`, the
// erase counts of two erase blocks never differ by more than that.
pub fn Device.new(
  geometry: Geometry,
  forwarding_limit: ForwardingLimit = 1024,
  samples: Count = 32,
  wear_gap: WearGap? = none,
) -> Device fails TooSmall {
  claim if succeeds {
    result.notices().size == 0 and result.forwarding_limit() == forwarding_limit
  }

  claim if succeeds {
    every name: Name { result.block(name) is none }
  }

  claim if succeeds { result.used == 0 and result.geometry() == geometry }
  claim if succeeds { result.wear_gap() == wear_gap }
  claim if succeeds {
    every root in 0..root_count { result.root(root) is none }
  }

  claim succeeds == (geometry.pages() > 2 * geometry.pages_per_erase_block + root_count)

  reserve = reserved_erase_blocks * geometry.pages_per_erase_block + root_count
  capacity = geometry.pages() - reserve
  if capacity <= 0 { fail TooSmall {} }
  flash = Flash.new(geometry)
  frontier = Frontier.new(flash, if wear_gap is none { :newest_first } else { :oldest_first })
  Device {
    flash,
    forwarding: Forwarding.new(forwarding_limit),
    frontier,
    chooser: Chooser.new(samples),
    leveler: wear_gap.map(Leveler.new),
    capacity,
  }
}

pub fn Device.geometry(self) -> Geometry { @flash.geometry }

pub fn Device.wear_gap(self) -> WearGap? { @leveler?.gap }

// Stores one page of data, and returns its name. The tag comes back in each notice about the block,
// so that the host can tell which of its pointers to repair.
//
// It cleans first if it has to, so even a write that fails may leave new notices.
pub fn Device.write(edit self, tag: u64, bytes: [u8]) -> Name fails WriteError {
  claim never allocates
  claim never panics except [add_up]
  claim terminates
  claim if succeeds {
    @block(result) is some(block) and block.tag == tag and block.bytes == bytes
  }

  claim if bytes.size == @geometry().page_size and old @used < @capacity and old @room() > 0 {
    succeeds
  }

  claim if bytes.size != @geometry().page_size {
    fails :wrong_size
  } else if old @used == @capacity {
    fails :full
  } else if fails error {
    @is_held_up(error, 1)
  }

  claim @used == old @used + Int(succeeds)
  claim @counts.writes == old @counts.writes + Int(succeeds)
  claim if fails { @has_worked(old self) }
  claim if succeeds and old @room() > 0 { @room() == old @room() - 1 }
  claim if old @room() > 0 { @has_not_cleaned(old self) }
  claim if succeeds { @has_given(result) and not (old self).has_given(result) }
  claim if succeeds {
    every other: Name { (@destination(other) == result) == (other == result) }
  }

  claim @keeps_blocks(old self) and @keeps_notices(old self) and @keeps_roots(old self)

  if bytes.size != @flash.geometry.page_size { fail :wrong_size }
  @make_room(1)
  @steer(:host)
  @used += 1
  @counts.writes = add_up(@counts.writes, 1)
  @frontier.write(edit @flash, :named, tag, bytes)
}

// Returns a block's data without copying it, or none if the name is stale.
pub fn Device.read(self, name: Name) -> [u8]? {
  claim never allocates
  claim never panics
  claim terminates
  claim if @block(name) is some(block) {
    result is some(bytes) and bytes == block.bytes
  } else {
    result is none
  }

  @flash.read((try @locate(name)).page)
}

// Returns the tag that a block was written with, or none if the name is stale.
pub fn Device.tag(self, name: Name) -> u64? {
  claim never panics
  claim terminates
  claim if @block(name) is some(block) { result == block.tag } else { result is none }

  @flash.spares[(try @locate(name)).page].tag
}

// Gives up a block. Returns false, and changes nothing, if the name is stale. Notices about
// the block stay in the queue.
pub fn Device.free(edit self, name: Name) -> Bool {
  claim never allocates
  claim never panics
  claim terminates
  claim result == ((old self).block(name) is not none)
  claim result or identical(self, old self)
  claim @used == old @used - Int(result)

  // All of this block's names become stale, and no others do.
  claim every other: Name {
    if (old self).destination(other) == (old self).destination(name) {
      @block(other) is none
    } else {
      @block(other) == (old self).block(other)
    }
  }

  claim @notices() == (old self).notices() and @forwarding_limit() == (old self).forwarding_limit()
  claim @keeps_names(old self) and @keeps_roots(old self)

  current = @locate(name) else return false
  @flash.discard(current.page)
  @chooser.note_freed(@flash, current.page)
  @used -= 1
  true
}

// Returns the name that a block has now, or none if the given name is stale.
pub fn Device.locate(self, name: Name) -> Name? {
  claim never panics
  claim terminates
  claim result == if @block(name) is none { none } else { some(@destination(name)) }

  if @flash.holds(name) { return name }
  current = @forwarding.follow(name)
  if @flash.holds(current) { current } else { none }
}

// Stores one page of data in a root. If it fails, the root keeps what it had.
pub fn Device.write_root(edit self, root: Root, bytes: [u8]) fails WriteError {
  claim never allocates
  claim never panics except [add_up]
  claim terminates
  claim if succeeds { @root(root) is some(stored) and stored == bytes }
  claim if bytes.size != @geometry().page_size {
    fails :wrong_size
  } else if fails error {
    @is_held_up(error, 1)
  }

  claim if bytes.size == @geometry().page_size and old @room() > 0 { succeeds }
  claim if succeeds and old @room() > 0 { @room() == old @room() - 1 }
  claim if old @room() > 0 { @has_not_cleaned(old self) }
  claim @counts.writes == old @counts.writes + Int(succeeds)
  claim every other in 0..root_count {
    (succeeds and other == root) or @root(other) == (old self).root(other)
  }

  claim @keeps_blocks(old self) and @keeps_notices(old self)

  if bytes.size != @flash.geometry.page_size { fail :wrong_size }
  @clean_until(1)
  @steer(:host)
  @clear_root(root)
  @counts.writes = add_up(@counts.writes, 1)
  @root_pages[root] = @frontier.write(edit @flash, :root, u64(root), bytes).page
}

// Returns none if the root is empty.
pub fn Device.read_root(self, root: Root) -> [u8]? {
  claim never panics
  claim terminates
  claim result == @root(root)

  @flash.read(try @root_pages[root])
}

pub fn Device.clear_root(edit self, root: Root) {
  claim never allocates
  claim never panics
  claim terminates
  claim @root(root) is none
  claim every other in 0..root_count { other == root or @root(other) == (old self).root(other) }
  claim @keeps_blocks(old self) and @keeps_notices(old self)

  page = @root_pages[root].take() else return
  @flash.discard(page)
  @chooser.note_freed(@flash, page)
}

// The number of notices that haven't been acknowledged.
pub fn Device.pending(self) -> Size {
  claim result == @notices().size and result <= @forwarding_limit()

  @forwarding.size
}

// Returns a notice that hasn't been acknowledged, and leaves it in the queue. The oldest is at 0.
pub fn Device.notice(self, position: Int = 0) -> Notice? {
  claim never panics
  claim terminates
  claim result == @notices().get(position)
  claim if result is some(notice) {
    notice.old_name != notice.new_name
      and notice.old_name.cycle > 0
      and @block(notice.new_name) == @block(notice.old_name)
      and (if @block(notice.old_name) is some(block) { block.tag == notice.tag })
  }

  prove if @notices().get(position) is some(notice) {
    @destination(notice.old_name) == @destination(notice.new_name)
  } by {
    both_names_lead_to_one_place(@notices(), position)
  }

  @forwarding.get(position)
}

// Says that the host no longer uses the notice's old name, which becomes stale. It has to be the
// oldest notice, since an earlier name of the same block would be forwarded through this one.
pub fn Device.acknowledge(edit self, notice: Notice) fails NotOldest {
  claim never allocates
  claim never panics except [add_up]
  claim terminates
  claim succeeds == ((old self).notices().first() == notice)
  claim if succeeds { @notices() == (old self).notices()[1..] } else { identical(self, old self) }
  claim @forwarding_limit() == (old self).forwarding_limit()
  claim @work_left() == (old self).work_left() and @room() == old @room()

  // The old name becomes stale, and no other name is affected.
  claim if succeeds { @block(notice.old_name) is none }
  claim every other: Name {
    other == notice.old_name or @block(other) == (old self).block(other)
  }

  claim @keeps_names(old self) and @keeps_roots(old self)

  if @forwarding.get(0) != notice { fail NotOldest {} }
  @forwarding.remove_oldest()
  prove every other: Name {
    other == notice.old_name or @destination(other) == (old self).destination(other)
  } by {
    oldest_only_forwards_its_own((old self).notices(), other)
  }
}

// The number of pages that can be written before any cleaning is needed. It leaves out enough to
// move the live pages of any erase block that the cleaner may take, so it can always finish.
pub fn Device.room(self) -> Size {
  max(@frontier.room - cleaners_room(@flash.geometry, @leveler), 0)
}

// Only leveling takes an erase block whose pages are all live.
fn cleaners_room(geometry: Geometry, leveler: Leveler?) -> Size {
  geometry.pages_per_erase_block - Int(leveler is none)
}

// Cleans until this many blocks can be written with no further cleaning, and so with no moves.
// It fails with `:full` if they wouldn't fit in the capacity, even if the room is there.
pub fn Device.make_room(edit self, blocks: Size) fails WriteError {
  claim never allocates
  claim never panics except [add_up]
  claim terminates
  claim if succeeds { @room() >= blocks }
  claim if old @room() >= blocks { identical(self, old self) }
  claim if @used + blocks > @capacity {
    fails :full
  } else if fails error {
    @is_held_up(error, blocks)
  }

  claim @keeps_blocks(old self) and @keeps_notices(old self) and @keeps_roots(old self)
  claim @has_worked(old self)

  if blocks > @capacity - @used { fail :full }
  @clean_until(blocks)
}

fn Device.clean_until(edit self, blocks: Size) fails WriteError {
  proved require @used + blocks <= @capacity + 1
  claim if succeeds { @room() >= blocks }
  claim if old @room() >= blocks { succeeds and identical(self, old self) }
  claim if fails error { @is_held_up(error, blocks) }
  claim @has_worked(old self)
  claim never panics except [add_up]
  claim terminates
  claim @keeps_blocks(old self) and @keeps_notices(old self) and @keeps_roots(old self)

  while @room() < blocks {
    decreases @work_left()

    match @clean() {
      :erased => {}
      :waiting => fail :waiting
      :nothing_to_clean => if @has_overdrawn_reserve() {
        @take_partly_written()
      } else {
        proof only_wear_takes_room(self)
        fail :worn_out
      }
    }
  }
}

// Whether more pages are tied up than the reserve allows for. That takes two partly written erase
// blocks, and so only happens after leveling has set one aside.
fn Device.has_overdrawn_reserve(self) -> Bool {
  empty_roots = root_count - @root_pages.count(page => page is not none)
  @frontier.tied_up_pages(@flash) >= @flash.geometry.pages_per_erase_block + empty_roots
}

// Makes a partly written erase block the victim, by padding it. Each page of that counts as a move,
// since the flash has to write it.
fn Device.take_partly_written(edit self) {
  proved require @victim is none and @has_overdrawn_reserve()
  claim @keeps_blocks(old self) and @notices() == (old self).notices() and @keeps_roots(old self)
  claim @work_left() < (old self).work_left()
  claim never panics except [add_up]
  claim terminates

  erased_before = @frontier.room
  erase_block = @frontier.pad(edit @flash)
  @victim = Victim.new(@flash, erase_block)
  @counts.moves = add_up(@counts.moves, erased_before - @frontier.room)
}

// Moves the live pages out of one erase block, and erases it. If the forwarding table fills up, it
// returns `:waiting`, and the next call goes on from the same page. With a wear gap, the erase
// block may have had no freed page, and then it gains no room.
pub fn Device.clean(edit self) -> Cleaning {
  claim never allocates
  claim never panics except [add_up]
  claim terminates
  claim @keeps_blocks(old self) and @keeps_notices(old self) and @keeps_roots(old self)
  claim if result is :waiting { @notices().size == @forwarding_limit() }
  claim (result is :nothing_to_clean) == not (old self).can_clean()
  claim if result is :nothing_to_clean { not @can_clean() and @counts == old @counts }
  claim @counts.erases == old @counts.erases + Int(result is :erased)
  claim @has_worked(old self)
  claim if result is :erased { @work_left() < (old self).work_left() }
  claim result is :erased or @room() <= old @room()
  claim @room() > old @room() - @geometry().pages_per_erase_block

  victim = (@victim else @choose_victim()) else return :nothing_to_clean
  @clean_victim(victim)
}

// Does what `clean` does, to the erase block that the host has picked. It never starts leveling, so
// it refuses one that's the whole wear gap ahead, until the least worn have caught up.
pub fn Device.clean_erase_block(edit self, erase_block: Int) -> Cleaning fails CleanError {
  claim never allocates
  claim never panics except [add_up]
  claim terminates
  claim if (old self).refusal(erase_block) is some(reason) {
    fails error and error == reason and identical(self, old self)
  } else {
    succeeds and result is not :nothing_to_clean
  }

  claim @has_erased(old self, if succeeds and result is :erased { erase_block } else { none })
  claim if succeeds and result is :erased {
    @usage_of(erase_block) == Usage { written: 0, live: 0 } and @victim is none
  }

  claim if succeeds and result is :waiting { @is_waiting_with(erase_block) }
  claim @keeps_blocks(old self) and @keeps_notices(old self) and @keeps_roots(old self)
  claim @has_worked(old self)

  @clean_victim(@named_victim(erase_block))
}

// Takes the victim, or goes on with it. It's inline so that sharing it costs a write nothing.
inline fn Device.clean_victim(edit self, victim: Victim) -> Cleaning {
  proved require @victim == victim
    or (@victim is none
      and may_be_cleaned(victim, @flash, @leveler)
      and victim.next_page == @flash.first_page(victim.erase_block))
  claim never panics except [add_up]
  claim terminates
  claim @keeps_blocks(old self) and @keeps_notices(old self) and @keeps_roots(old self)
  claim match result {
    :erased => @victim is none
      and @flash.headers[victim.erase_block].written == 0
      and @work_left() < (old self).work_left()
    :waiting => @is_waiting_with(victim.erase_block) and @room() <= old @room()
    :nothing_to_clean => false
  }

  claim @has_erased(old self, if result is :erased { Int(victim.erase_block) } else { none })
  claim @counts.erases == old @counts.erases + Int(result is :erased)
  claim @has_worked(old self)
  claim @room() > old @room() - @geometry().pages_per_erase_block

  proof erase_blocks_are_apart(@flash.geometry, victim.erase_block)
  @victim = victim  // This lets `evacuate` use the room that's kept for the cleaner.
  if @flash.headers[victim.erase_block].live > 0 { @steer(:least_worn) }
  spec start = self
  end = @flash.first_page(victim.erase_block + 1)
  for page in victim.next_page..end {
    // Each move keeps what the host can read, and takes a page of the room that was kept for it.
    invariant @victim == victim and @flash.is_unused_before(victim.erase_block, page)
    invariant @has_worked(start) and @has_erased(old self, none)
    invariant @keeps_blocks(old self) and @keeps_notices(old self) and @keeps_roots(old self)
    invariant @frontier.room - @flash.headers[victim.erase_block].live
      == start.frontier.room - start.flash.headers[victim.erase_block].live

    if not @evacuate(u32(page), victim.is_leveling) {
      @victim = Victim { ..victim, next_page: u32(page) }
      return :waiting
    }
  }

  proof an_empty_erase_block_counts_none(@flash, victim.erase_block)
  @erase_victim(victim)
  :erased
}

// While the least worn erase block is being cleaned, this sends its pages where they can rest, and
// keeps out those that the host writes during a wait.
fn Device.steer(edit self, source: Source) {
  claim identical(self, Device { ..old self, frontier: @frontier })
  claim @frontier.room == old @frontier.room
  claim never panics

  if @victim is some(victim)
      and @leveler is some(leveler)
      and victim.erase_block == leveler.least_worn
      and leveler.should_switch(@flash, @frontier, source) {
    @frontier.switch()
  }
}

fn Device.erase_victim(edit self, victim: Victim) {
  proved require @victim == victim and @flash.headers[victim.erase_block].live == 0
  claim @keeps_blocks(old self) and @keeps_notices(old self) and @keeps_roots(old self)
  claim @work_left() < (old self).work_left()
  claim @frontier.room == old @frontier.room + @geometry().pages_per_erase_block
  claim @counts.erases == old @counts.erases + 1 and @has_erased(old self, Int(victim.erase_block))
  claim @victim is none and @flash.headers[victim.erase_block].written == 0
  claim never panics except [add_up]

  spec before = @flash
  @frontier.erase(edit @flash, victim.erase_block)
  if edit @leveler is some(leveler) {
    leveler.note_erase(@flash, victim.erase_block, proof_only(before))
  }

  @victim = none
  @counts.erases = add_up(@counts.erases, 1)
  if victim.is_leveling { @counts.leveling_erases = add_up(@counts.leveling_erases, 1) }
}

// Returns none only if no erase block is worth cleaning. Nothing is leveled then, so an idle device
// doesn't wear itself.
fn Device.choose_victim(edit self) -> Victim? {
  proved require @victim is none
  claim identical(self, Device { ..old self, chooser: @chooser })
  claim (result is none) == not @can_clean()
  claim if result is some(victim) {
    may_be_cleaned(victim, @flash, @leveler)
      and victim.next_page == @flash.first_page(victim.erase_block)
  }

  claim if result is some(victim) and @leveler is some(leveler) {
    if must_level(leveler, @flash, @frontier) {
      victim.erase_block == leveler.least_worn
    } else {
      not victim.is_leveling
    }
  }

  claim never panics
  claim terminates

  erase_limit = @leveler?.erase_limit(@flash) else @flash.geometry.endurance
  var erase_block = try @chooser.choose(@flash, erase_limit)
  if @leveler is some(leveler) and leveler.is_due(@flash, @frontier, erase_block) {
    unfilled = [@frontier.next_erase_block(), @frontier.other_erase_block()]
    @chooser.keep(@flash, erase_block, erase_limit, unfilled)
    erase_block = leveler.least_worn
  }

  Victim.new(@flash, erase_block)
}

// This only reads the device, so a refusal changes nothing.
fn Device.named_victim(self, number: Int) -> Victim fails CleanError {
  if not (0 <= number < @flash.geometry.erase_blocks) { fail :outside_flash }
  erase_block = u32(number)
  if @victim is some(taken) {
    if taken.erase_block != erase_block { fail :unfinished(taken.erase_block) }
    return taken
  }

  if not is_worth_cleaning(@flash, erase_block, @flash.geometry.endurance) {
    fail :not_worth_cleaning
  }

  if @leveler is some(leveler) and leveler.is_ahead(@flash, erase_block) { fail :ahead_in_wear }
  Victim.new(@flash, erase_block)
}

// Moves a page if it's live. Returns false if that has to wait for room in the forwarding table.
fn Device.evacuate(edit self, page: u32, is_leveling: Bool) -> Bool {
  proved require @victim is some(victim)
    and @flash.erase_block_of(page) == victim.erase_block
    and page < @flash.spares.size
    and is_leveling == victim.is_leveling
  claim if result { not @flash.is_in_use(page) }
  claim result or @flash.headers[@flash.erase_block_of(page)].live > 0

  // Nothing is moved into the victim.
  claim every other in 0..@flash.spares.size {
    if @flash.erase_block_of(other) == @flash.erase_block_of(page) and @flash.is_in_use(other) {
      (old @flash).is_in_use(other)
    }
  }

  claim @has_worked(old self) and @has_erased(old self, none)
  claim never panics except [add_up]
  claim @keeps_blocks(old self) and @keeps_notices(old self) and @keeps_roots(old self)
  claim result or @notices().size == @forwarding_limit()
  claim @room() <= old @room()

  spare = @flash.spares[page]
  prove if spare.use is not :unused { @flash.headers[@flash.erase_block_of(page)].live > 0 } by {
    a_live_page_is_counted(@flash, page)
  }

  match spare.use {
    :unused => return true
    :root => @root_pages[Int(spare.tag)] = @frontier.move(edit @flash, page).page
    :named => {
      if @forwarding.is_full() { return false }
      new_name = @frontier.move(edit @flash, page)
      @forwarding.push(Notice { tag: spare.tag, old_name: Name.at(page, spare.cycle), new_name })
    }
  }

  @counts.moves = add_up(@counts.moves, 1)
  if is_leveling { @counts.leveling_moves = add_up(@counts.leveling_moves, 1) }
  true
}

// How many times the most worn erase block has been erased. It reads every header on the flash.
pub fn Device.most_erases(self) -> Int {
  claim any header in @flash.headers { header.erases == result }
  claim every header in @flash.headers { header.erases <= result }

  var most = 0
  for header in @flash.headers {
    invariant most == 0 or any worn in @flash.headers { worn.erases == most }

    most = max(most, Int(header.erases))
  }

  most
}

// How many times the least worn erase block has been erased. It reads every header on the flash.
pub fn Device.fewest_erases(self) -> Int {
  claim any header in @flash.headers { header.erases == result }
  claim every header in @flash.headers { header.erases >= result }

  var fewest = Int(@flash.headers[0].erases)
  for header in @flash.headers { fewest = min(fewest, Int(header.erases)) }

  fewest
}

// How many times one erase block has been erased, or none if the flash has none of that number.
pub fn Device.erases_of(self, erase_block: Int) -> Int? {
  claim never panics
  claim (result is not none) == (0 <= erase_block < @geometry().erase_blocks)

  Int((try @flash.headers.get(erase_block)).erases)
}

// How one erase block's pages are being used, or none if the flash has none of that number.
pub fn Device.usage_of(self, erase_block: Int) -> Usage? {
  claim never panics
  claim (result is not none) == (0 <= erase_block < @geometry().erase_blocks)
  claim if result is some(usage) {
    usage.live == @flash.spares_in(erase_block).count(spare => spare.use is not :unused)
      and 0 <= usage.written <= @geometry().pages_per_erase_block
      and every at, spare in @flash.spares_in(erase_block) {
        (at < usage.written) == (spare.cycle > @flash.headers[erase_block].erases)
      }
  }

  header = try @flash.headers.get(erase_block)
  Usage { written: header.written, live: header.live }
}

// The claims above are written in terms of these definitions, which are never compiled.

pub spec data Block { tag: u64, bytes: List<u8> }

// The notices that haven't been acknowledged, oldest first.
pub spec fn Device.notices(self) -> [Notice] { @forwarding.notices() }

pub spec fn Device.forwarding_limit(self) -> Int { @forwarding.limit() }

// Where a name leads, after all the moves that the host has yet to acknowledge.
pub spec fn Device.destination(self, name: Name) -> Name { forwarded(@notices(), name) }

// The block that a name refers to, if any.
pub spec fn Device.block(self, name: Name) -> Block? {
  claim result is none or (@has_given(name) and name.cycle > 0)
  claim if result is some(block) { block.bytes.size == @flash.geometry.page_size }

  place = @destination(name)
  if place.page < @flash.spares.size and @flash.holds(place) {
    Block { tag: @flash.spares[place.page].tag, bytes: @flash.bytes_at(place.page) }
  } else {
    none
  }
}

pub spec fn Device.root(self, root: Int) -> [u8]? {
  if @root_pages.get(root) is some(some(page)) { @flash.bytes_at(page) } else { none }
}

// Whether the device is past giving out this name. That's so of every name that has ever worked.
pub spec fn Device.has_given(self, name: Name) -> Bool { @flash.has_given(name) }

// Whether any erase block is worth cleaning.
pub spec fn Device.can_clean(self) -> Bool {
  any erase_block in 0..@flash.headers.size { @flash.can_recover(erase_block) }
}

// The first reason to refuse a request to clean this erase block, if there is one.
pub spec fn Device.refusal(self, erase_block: Int) -> CleanError? {
  header = @flash.headers.get(erase_block) else return :outside_flash
  if @victim is some(taken) {
    if taken.erase_block == erase_block { none } else { :unfinished(taken.erase_block) }
  } else if not @flash.can_recover(erase_block) {
    :not_worth_cleaning
  } else if @wear_gap() is some(gap)
      and any other in @flash.headers { header.erases + 1 - other.erases > gap } {
    :ahead_in_wear
  } else {
    none
  }
}

// Whether the cleaner has taken this erase block, and the forwarding table is full.
pub spec fn Device.is_waiting_with(self, erase_block: Int) -> Bool {
  @victim is some(taken)
    and taken.erase_block == erase_block
    and @notices().size == @forwarding_limit()
}

pub spec fn Device.lost_pages(self) -> Int { @flash.lost_pages() }

// Whether this error is a true reason for having no room for this many blocks. Flash is only worn
// out once it has lost so many pages that they wouldn't fit in what's left of its capacity.
pub spec fn Device.is_held_up(self, error: WriteError, blocks: Int) -> Bool {
  @room() < blocks and match error {
    :waiting => @notices().size == @forwarding_limit()
    :worn_out => not @can_clean() and @lost_pages() > max(@capacity - @used - blocks, 0)
    :wrong_size | :full => false
  }
}

// A number that falls with each page that cleaning moves, and each erase. Its digits are the
// discarded pages outside the victim, the leveling that may follow the victim, and the victim's own
// work. Choosing an erase block lowers the first of those, or the second if it's for leveling.
pub spec fn Device.work_left(self) -> Int {
  claim result >= 0 by { discarded_pages_add_up(@frontier, @flash) }

  discarded = @flash.spares.size - @frontier.room - @flash.live_pages()
  leveling = if @leveler is some(leveler) { leveler.erases_left(@flash) } else { 0 }
  if @victim is some(victim) and @flash.headers.get(victim.erase_block) is some(header) {
    later = if victim.is_leveling { leveling - 1 } else { 1 << 32 }
    from_digits(discarded - (header.written - header.live), later, header.live + 1)
  } else {
    from_digits(discarded, leveling, 0)
  }
}

spec fn from_digits(first: Int, second: Int, third: Int) -> Int {
  (first * (1 << 33) + second) * (1 << 33) + third
}

// Cleaning has made progress for each notice that it has added.
pub spec fn Device.has_worked(self, before: Device) -> Bool {
  @work_left() + @notices().size <= before.work_left() + before.notices().size
}

pub spec fn Device.has_not_cleaned(self, before: Device) -> Bool {
  @notices() == before.notices()
    and @counts.moves == before.counts.moves
    and @counts.erases == before.counts.erases
}

// Whether just this erase block has been erased since `before`, once, or else none has.
pub spec fn Device.has_erased(self, before: Device, erase_block: Int?) -> Bool {
  @flash.has_erased(before.flash, erase_block)
}

// No name can be given out a second time.
pub spec fn Device.keeps_names(self, before: Device) -> Bool {
  every name: Name {
    if before.has_given(name) { @has_given(name) }
  }
}

// Each name that worked still has the same block, and each one that was stale is still stale.
pub spec fn Device.keeps_blocks(self, before: Device) -> Bool {
  every name: Name {
    if before.has_given(name) { @has_given(name) and @block(name) == before.block(name) }
  }
}

// Notices have only been added, at the end of the queue, and only about blocks that are stored.
pub spec fn Device.keeps_notices(self, before: Device) -> Bool {
  @forwarding_limit() == before.forwarding_limit()
    and @notices().size >= before.notices().size
    and every position, notice in before.notices() { @notices()[position] == notice }
    and every position in before.notices().size..@notices().size {
      @block(@notices()[position].old_name) is not none
    }
}

pub spec fn Device.keeps_roots(self, before: Device) -> Bool {
  every root in 0..root_count { @root(root) == before.root(root) }
}
