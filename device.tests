import bytes
import random
import ./tests/support { page_of, repair, repair_oldest, small, write_blocks }

const tiny = Geometry { erase_blocks: 6, pages_per_erase_block: 4, page_size: 2 }

fn tiny_device(forwarding_limit: ForwardingLimit = 8) -> Device {
  Device.new(tiny, forwarding_limit)
}

// Writes blocks that are freed at once, to give the cleaner something to recover.
fn Device.write_garbage(edit self, count: Size) {
  for _ in 0..count { _ = @free(@write(0, "--")) }
}

fn Device.oldest(self) -> Notice { @notice() else panic("no notice is waiting") }

test "a block is read by the name that the device chose" {
  var device = tiny_device()
  first = device.write(10, "ab")
  second = device.write(20, "cd")
  expect device.read(first) == "ab".bytes and device.tag(first) == 10
  expect device.read(second) == "cd".bytes and device.tag(second) == 20
  expect device.used == 2
}

test "a freed block's name is stale" {
  var device = tiny_device()
  name = device.write(0, "ab")
  expect device.free(name) and device.used == 0
  expect device.read(name) is none and device.tag(name) is none and not device.free(name)
}

test "a name that was never given finds nothing" (name: Name) {
  var device = tiny_device()
  if device.write(0, "ab") == name { return }
  expect device.read(name) is none and not device.free(name) and device.used == 1
}

test "data of the wrong size is refused" {
  var device = tiny_device()
  expect device.write(0, each("", "a", "abc")) fails :wrong_size
  expect device.used == 0
}

test "a full device refuses a write until a block is freed" {
  var device = tiny_device()
  names = List.filled_by(device.capacity, _ => device.write(0, "ab"))
  expect names.size == 12
  expect device.write(0, "ab") fails :full
  expect device.free(names[0]) and device.read(device.write(0, "cd")) == "cd".bytes
}

test "a full device checks the size first, and still grants room for no blocks" {
  var device = Device.new(small)
  _ = write_blocks(edit device, 20)
  expect device.write(0, page_of(0, 15)) fails :wrong_size
  expect device.write(0, page_of(0)) fails :full
  expect device.make_room(0) succeeds
  expect device.room() == 9
}

test "a request for room beyond the unused capacity is refused, though the room is there" {
  var device = tiny_device()
  _ = device.write(0, "ab")
  expect device.room() == 20 and device.capacity - device.used == 11
  expect device.make_room(11) succeeds
  expect device.make_room(12) fails :full
}

expect Device.new(Geometry { ..tiny, erase_blocks: 3 }) fails TooSmall {}
expect Device.new(Geometry { ..tiny, erase_blocks: 7, pages_per_erase_block: 1 }).capacity == 1

expect "{WriteError.full}" == "the device has no room for another block"
expect "{CleanError.ahead_in_wear}" == "another erase would take the erase block past the wear gap"
expect "{NotOldest {}}" == "only the oldest waiting notice can be acknowledged"

test "an old name works through two moves, until its own is acknowledged" {
  var device = tiny_device()
  first = device.write(7, "ab")
  for _ in 0..2 {
    device.write_garbage(3)
    expect device.clean() == :erased
  }

  second = device.oldest().new_name
  third = try device.locate(first)
  expect device.notice(0) == Notice { tag: 7, old_name: first, new_name: second }
  expect device.notice(1) == Notice { tag: 7, old_name: second, new_name: third }
  expect [first, second, third].all(name => device.read(name) == "ab".bytes)

  device.acknowledge(device.oldest())
  expect device.read(first) is none and device.read(second) == "ab".bytes
  device.acknowledge(device.oldest())
  expect device.read(second) is none and device.read(third) == "ab".bytes
  expect device.counts == Counts { writes: 7, moves: 2, erases: 2 }
}

test "a stale name can't read or free the block that has its page now" {
  var device = tiny_device()
  stale = device.write(1, "ab")
  device.write_garbage(3)
  expect device.clean() == :erased
  device.acknowledge(device.oldest())
  device.write_garbage(3)

  other = device.write(2, "cd")
  expect other.page == stale.page
  expect device.read(stale) is none and not device.free(stale)
  expect device.read(other) == "cd".bytes
}

test "freeing by an old name frees the block where it is, and keeps the notice" {
  var device = tiny_device()
  name = device.write(1, "ab")
  device.write_garbage(3)
  expect device.clean() == :erased and device.free(name)
  expect device.pending() == 1 and device.read(device.oldest().new_name) is none
}

test "cleaning waits for a full table, and then goes on from where it stopped" {
  var device = tiny_device(forwarding_limit: 2)
  names = List.filled_by(3, at => device.write(u64(at), "a{at}"))
  device.write_garbage(1)
  expect device.clean() == :waiting and device.clean() == :waiting
  expect device.pending() == 2 and device.counts.erases == 0

  // Writes go on until only the cleaner's own room is left.
  device.write_garbage(device.room())
  expect device.write(0, "cd") fails :waiting
  for at, name in names { expect device.read(name) == "a{at}".bytes }

  device.acknowledge(device.oldest())
  expect device.write(0, "cd") succeeds
  expect device.notice(0)?.old_name == names[1] and device.notice(1)?.old_name == names[2]
}

test "a notice can't be acknowledged out of turn, or twice" {
  var device = tiny_device()
  for tag in 0..2 { _ = device.write(u64(tag), "ab") }
  device.write_garbage(2)
  expect device.clean() == :erased

  first = device.oldest()
  expect device.acknowledge(try device.notice(1)) fails NotOldest {}
  device.acknowledge(first)
  expect device.acknowledge(first) fails NotOldest {}
  expect device.pending() == 1
}

test "a notice that has been altered can't be acknowledged" {
  var device = Device.new(small)
  names = write_blocks(edit device, 4)
  for name in names[..3] { expect device.free(name) }
  expect device.clean() == :erased
  notice = device.oldest()
  expect notice == Notice { tag: 3, old_name: Name.at(3, 1), new_name: Name.at(4, 1) }

  expect device.acknowledge(Notice { ..notice, tag: 9 }) fails NotOldest {}
  expect device.acknowledge(Notice { ..notice, new_name: Name.at(5, 1) }) fails NotOldest {}
  expect device.pending() == 1 and device.read(notice.old_name) == page_of(3)[..]
  device.acknowledge(notice)
  expect device.read(notice.old_name) is none
}

test "a root is moved with no notice, even while the table is full" {
  var device = tiny_device(forwarding_limit: 1)
  _ = device.write(0, "ab")
  device.write_root(3, "cd")
  device.write_garbage(2)
  expect device.clean() == :erased and device.counts.moves == 2 and device.pending() == 1
  expect device.read_root(3) == "cd".bytes and device.read_root(0) is none
}

test "a made-up name can't reach a root" {
  var device = tiny_device()
  device.write_root(0, "ab")
  guess = Name.at(try device.root_pages[0], 1)
  expect device.read(guess) is none and not device.free(guess)
}

test "every root can be replaced on a full device" {
  var device = tiny_device(forwarding_limit: 1000)
  for _ in 0..device.capacity { _ = device.write(0, "ab") }
  for round in 0..10 {
    for root in 0..root_count { device.write_root(root, "{round}{root}") }
  }

  expect device.write_root(0, "a") fails :wrong_size
  for root in 0..root_count { expect device.read_root(root) == "9{root}".bytes }
}

test "worn-out flash refuses writes, and still has its data" {
  var device = Device.new(Geometry { ..tiny, endurance: 2 })
  name = device.write(0, "ab")
  expect device.write_garbage(100) fails WriteError.worn_out
  expect device.most_erases() == 2 and device.read(name) == "ab".bytes
}

test "on its last erase, a block waits for the table before the flash is called worn out" {
  var device = Device.new(Geometry { ..tiny, endurance: 1 }, forwarding_limit: 1)
  names = List.filled_by(2, at => device.write(u64(at), "a{at}"))
  device.write_root(1, "rr")
  expect device.write_garbage(100) fails WriteError.waiting
  expect device.most_erases() == 1 and device.pending() == 1

  moved = device.oldest()
  device.acknowledge(moved)
  expect device.write(2, "a2") succeeds
  expect device.read(moved.new_name) == "a0".bytes and device.read(names[1]) == "a1".bytes
  expect device.read_root(1) == "rr".bytes
}

// The pages that were written and are no longer in use, in full erase blocks that are worn out, or
// in those that aren't. It counts the pages themselves, and shares no code with the cleaner.
fn Device.garbage(self, is_worn_out: Bool) -> Int {
  var count = 0
  size = @geometry().pages_per_erase_block
  for page, spare in @flash.spares {
    erases = @flash.headers[page / size].erases
    is_full = @flash.spares[page / size * size + size - 1].cycle > erases
    if is_full and spare.use is :unused and (erases == @geometry().endurance) == is_worn_out {
      count += 1
    }
  }

  count
}

type Few = Int where 1 <= it <= 4

test "flash is only worn out when no erase block is worth cleaning" (
  lives: Few,
  limit: Few,
  samples: Few,
  wear_gap: Few?,
  seed: u32,
) {
  geometry = Geometry { ..tiny, erase_blocks: 10, endurance: lives - 1 }
  var device = Device.new(geometry, limit, samples, wear_gap), rng = random.new(seed)
  var names = List.filled_by(1 + rng.below(device.capacity - 1), at => device.write(u64(at), "ab"))
  loop {
    at = rng.below(names.size)
    {
      if rng.below(4) == 0 { device.write_root(rng.below(root_count), "rr") }
      name = device.write(u64(at), "ab")
      expect device.free(replace(edit names[at], name))
    } catch error {
      if error is :worn_out { break }
      expect error == :waiting and device.garbage(is_worn_out: false) > 0
      expect device.pending() > 0
      repair_oldest(edit device, edit names)
    }
  }

  expect device.garbage(is_worn_out: false) == 0
  expect device.used + device.garbage(is_worn_out: true) > device.capacity
  expect names.all(name => device.read(name) == "ab".bytes)
}

// A plain model of the rules for a wear gap, which watches the flash between calls. `erased` has
// the erase blocks that aren't full, in the order of their erases. `taken` is the flash as it was
// when the cleaner took the erase block that it's waiting to finish.
type WearModel {
  erased: List<Int>,
  taken: Flash? = none,
  moves: Int = 0,
  leveling_moves: Int = 0,
  leveling_erases: Int = 0,
}

// Erase blocks are begun in order, and at most two are partly written.
fn WearModel.check_order(edit self, device: Device) {
  begun = @erased.count(at => device.flash.headers[at].written > 0)
  expect @erased[begun..].all(at => device.flash.headers[at].written == 0)
  untouched = @erased.size - begun
  @erased.retain(at => not device.flash.is_full(u32(at)))
  expect @erased.size - untouched <= 2
}

// Checks the erase block that the cleaner would take now against README.md's rule for leveling.
fn WearModel.check_choice(self, device: Device, gap: Int) {
  if @taken is not none or device.garbage(is_worn_out: false) == 0 { return }
  headers = device.flash.headers
  fewest = device.fewest_erases()
  least_worn = headers.find_min_by(header => header.erases) else panic("flash isn't empty")

  // Moves go into an erase block that's partly written, or into the next one to be begun.
  begun = @erased.count(at => headers[at].written > 0)
  could_rest = @erased.first_items(begun + 1).any(at => headers[at].erases == fewest + gap)
  allowed = List
    .filled_by(headers.size, at => Int(at))
    .filter(at => device.expected_refusal(at, none) is none)
  if allowed.is_empty() or (could_rest and not @erased.has(least_worn)) {
    expect device.erased_next() == least_worn
  } else {
    expect allowed.has(device.erased_next())
  }
}

// Cleans the named erase block, or has the device choose if there's none or it's refused.
fn Device.clean_preferring(edit self, named: Int?) -> Cleaning {
  erase_block = named else return @clean()
  @clean_erase_block(erase_block) catch _ { @clean() }
}

fn WearModel.clean(edit self, edit device: Device, named: Int?) -> Cleaning {
  before = copy device
  cleaning = device.clean_preferring(named)
  @check_order(device)
  expect (cleaning is :nothing_to_clean) == (before.garbage(is_worn_out: false) == 0)
  expect device.counts.erases == before.counts.erases + Int(cleaning is :erased)
  if cleaning is :nothing_to_clean {
    expect device.counts == before.counts
    return cleaning
  }

  taken = @taken.take() else before.flash
  @moves += device.counts.moves - before.counts.moves
  if cleaning is :waiting {
    @taken = taken
    return cleaning
  }

  for erase_block, header in taken.headers {
    if device.erases_of(erase_block) == Int(header.erases) { continue }
    @erased.push(erase_block)
    if header.live == device.geometry().pages_per_erase_block {
      @leveling_erases += 1
      @leveling_moves += @moves
    }
  }

  @moves = 0
  expect device.counts.leveling_erases == @leveling_erases
  expect device.counts.leveling_moves == @leveling_moves
  cleaning
}

test "a device with a gap keeps its rules, with cold data and until it wears out" (
  pages: Few,
  limit: Few,
  samples: Few,
  gap: Few,
  picks_its_own: Bool,
  seed: u32,
) {
  geometry = Geometry { ..tiny, erase_blocks: 10, pages_per_erase_block: pages, endurance: 12 }
  var device = Device.new(geometry, limit, samples, gap), rng = random.new(seed)
  var model = WearModel { erased: List.filled_by(geometry.erase_blocks, at => Int(at)) }
  var names = List.filled_by(1 + rng.below(device.capacity), at => device.write(u64(at), "ab"))
  hot = 1 + rng.below(names.size)
  cleans_early = rng.below(2) == 0
  loop {
    model.check_order(device)
    model.check_choice(device, gap)
    expect device.most_erases() - device.fewest_erases() <= gap

    // One write erases no erase block twice.
    var trial = copy device
    trial.write_root(0, "rr") catch _ {}
    for at, header in device.flash.headers {
      expect trial.flash.headers[at].erases <= header.erases + 1
    }

    if device.room() == 0 or (cleans_early and rng.below(3) == 0) {
      named: Int? = if picks_its_own { rng.below(geometry.erase_blocks) } else { none }
      if model.clean(edit device, named) is :nothing_to_clean and device.room() == 0 { break }
    } else if rng.below(8) == 0 {
      device.write_root(rng.below(root_count), "rr")
    } else {
      at = rng.below(hot)
      expect device.free(names[at])
      names[at] = device.write(u64(at), "ab")
    }

    if rng.below(2) == 0 { repair_oldest(edit device, edit names) }
  }

  expect device.fewest_erases() >= geometry.endurance - gap
  expect names.all(name => device.read(name) == "ab".bytes)
}

// An erase block's usage, counted from its pages. Each is written once between two erases.
fn Device.counted_usage(self, erase_block: Int) -> Usage? {
  erases = try @erases_of(erase_block)
  size = @geometry().pages_per_erase_block
  spares = @flash.spares[erase_block * size..(erase_block + 1) * size]
  Usage {
    written: spares.count(spare => spare.cycle > erases),
    live: spares.count(spare => spare.use is not :unused),
  }
}

// A plain model of the reasons to refuse a named erase block, in their order.
fn Device.expected_refusal(self, named: Int, taken: Int?) -> CleanError? {
  usage = @counted_usage(named) else return :outside_flash
  if taken is some(other) {
    return if other == named { none } else { :unfinished(other) }
  }

  erases = try @erases_of(named)
  is_full = usage.written == @geometry().pages_per_erase_block
  if not is_full or usage.live == usage.written or erases == @geometry().endurance {
    return :not_worth_cleaning
  }

  if erases + 1 - @fewest_erases() > try @wear_gap() { :ahead_in_wear } else { none }
}

fn Device.refusal_of(edit self, named: Int) -> CleanError? {
  _ = @clean_erase_block(named) catch reason { return reason }
  none
}

// Finds which erase block a waiting cleaner has taken, by letting a copy of it finish.
fn Device.erased_next(self) -> Int {
  var trial = copy self
  while trial.clean() is :waiting { trial.acknowledge(trial.oldest()) }
  for at in 0..@geometry().erase_blocks {
    if trial.erases_of(at) != @erases_of(at) { return at }
  }

  panic("a cleaner that waited has an erase block to finish")
}

fn Device.expect_only_cleaned(self, before: Device, named: Int, cleaning: Cleaning) {
  for at in 0..@geometry().erase_blocks {
    erases = Int(before.flash.headers[at].erases) + Int(at == named and cleaning is :erased)
    expect @erases_of(at) == erases and @usage_of(at) == @counted_usage(at)
  }

  moves = @counts.moves - before.counts.moves
  expect @usage_of(named)?.live == before.usage_of(named).map(usage => usage.live - moves)
  expect cleaning != :nothing_to_clean and (cleaning is :erased) == (@usage_of(named)?.written == 0)
}

test "a named erase block is cleaned or refused by the rules, and a refusal leaves no trace" (
  pages: Few,
  lives: Few,
  limit: Few,
  samples: Few,
  wear_gap: Few?,
  seed: u32,
) {
  geometry = Geometry {
    ..tiny,
    erase_blocks: 10,
    pages_per_erase_block: pages,
    endurance: 2 * lives,
  }

  var device = Device.new(geometry, limit, samples, wear_gap), rng = random.new(seed)
  var names = List.filled_by(1 + rng.below(device.capacity), at => device.write(u64(at), "ab"))
  var twin = copy device  // This gets every call but those that are refused.
  var taken: Int? = none
  for _ in 0..600 {
    before = copy device
    var is_waiting = false
    match rng.below(10) {
      0..=3 => {
        named = rng.below(geometry.erase_blocks + 2) - 1
        if device.expected_refusal(named, taken) is some(reason) {
          expect device.refusal_of(named) == reason
        } else {
          cleaning = device.clean_erase_block(named)
          expect twin.clean_erase_block(named) == cleaning
          device.expect_only_cleaned(before, named, cleaning)
          is_waiting = cleaning is :waiting
        }
      }
      4 => {
        cleaning = device.clean()
        expect twin.clean() == cleaning
        is_waiting = cleaning is :waiting
      }
      5 => if device.notice() is some(notice) {
        repair(edit names, notice)
        device.acknowledge(notice)
        twin.acknowledge(notice)
      }
      else => if device.room() > 0 {
        at = rng.below(1 + rng.below(names.size))
        expect device.free(names[at]) and twin.free(names[at])
        names[at] = device.write(u64(at), "ab")
        expect twin.write(u64(at), "ab") == names[at]
      }
    }

    if device.counts.erases > before.counts.erases { taken = none }
    if is_waiting {
      expect device.pending() == limit
      taken = device.erased_next()
    }

    expect twin.counts == device.counts and twin.flash.spares == device.flash.spares
  }

  expect names.all(name => device.read(name) == "ab".bytes)
}

// All that a device holds, apart from its flash.
fn Device.memory(self) -> Int? {
  (try bytes.memory_size(self)) - (try bytes.memory_size(@flash))
}

test "the device's memory is the same for a thousand times the flash, and after use" {
  memory = try Device.new(tiny).memory()
  geometry = Geometry { ..tiny, erase_blocks: 600, pages_per_erase_block: 40 }
  var large = Device.new(geometry, wear_gap: each(none, 1))
  expect memory < 50_000 and large.memory() == memory

  for _ in 0..500 {
    _ = large.write(0, "ab")
    large.write_garbage(1)
  }

  while large.clean() is :erased {}
  expect large.pending() > 0 and large.memory() == memory
}
