// The forwarding table. Each entry is both the notice that waits for the host and the record that
// keeps an old name working, so neither can be dropped without the other.

import ./name { Name }

// Says that the block with this tag has moved from one name to another.
pub data Notice { tag: u64, old_name: Name, new_name: Name }

pub type ForwardingLimit = Int where 1 <= it < 1 << 32

// Notices are numbered from 0 as they're added. `earlier` is the number of the last one before this
// whose old name fell in the same bucket, or -1.
type Entry { notice: Notice, earlier: Int }

// A queue in a ring, with a hash index on the old names. Each bucket has the number of its newest
// notice. Nothing is ever unlinked from the index, since a search just stops at a number that has
// left the queue.
pub type Forwarding {
  ring: List<Entry>,
  buckets: List<Int>,
  oldest_slot: Size = 0,
  oldest_number: Int = 0,
  pub readonly size: Size = 0,
}

pub fn Forwarding.new(limit: ForwardingLimit) -> Forwarding {
  blank = Notice { tag: 0, old_name: Name.at(0, 0), new_name: Name.at(0, 0) }
  Forwarding {
    ring: List.filled(limit, Entry { notice: blank, earlier: -1 }),
    buckets: List.filled(limit, -1),
  }
}

pub fn Forwarding.is_full(self) -> Bool { @size == @ring.size }

// Returns the notice at a position in the queue, where the oldest is at 0.
pub fn Forwarding.get(self, position: Int) -> Notice? {
  if 0 <= position < @size { @ring[@slot(position)].notice } else { none }
}

pub fn Forwarding.push(edit self, notice: Notice) {
  require not @is_full()

  bucket = @bucket(notice.old_name)
  @ring[@slot(@size)] = Entry { notice, earlier: @buckets[bucket] }
  @buckets[bucket] = @oldest_number + @size
  @size += 1
}

pub fn Forwarding.remove_oldest(edit self) {
  require @size > 0

  @oldest_slot = @slot(1)
  @oldest_number += 1
  @size -= 1
}

// Follows a name through all the moves that are in the table, and returns the last name.
pub fn Forwarding.follow(self, name: Name) -> Name {
  var current = name
  while @find(current) is some(position) { current = @ring[@slot(position)].notice.new_name }
  current
}

// Returns the position of the notice that has this old name.
fn Forwarding.find(self, name: Name) -> Int? {
  var number = @buckets[@bucket(name)]
  while number >= @oldest_number {
    entry = @ring[@slot(number - @oldest_number)]
    if entry.notice.old_name == name { return number - @oldest_number }
    number = entry.earlier
  }

  none
}

fn Forwarding.slot(self, position: Int) -> Int {
  slot = @oldest_slot + position
  if slot < @ring.size { slot } else { slot - @ring.size }
}

// This is Fibonacci hashing, which spreads out the neighboring pages of one erase block.
fn Forwarding.bucket(self, name: Name) -> Int {
  hash = (name.bits() *% 0x9e37_79b9_7f4a_7c15) >> 32
  Int((hash * u64(@buckets.size)) >> 32)
}
