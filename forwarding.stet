// The forwarding table. Each entry is both the notice that waits for the host and the record that
// keeps an old name working, so neither can be dropped without the other.

part proofs/forwarding

import ./counter { add_up }
import ./name { Name }

// Says that the block with this tag has moved from one name to another.
pub data Notice { tag: u64, old_name: Name, new_name: Name }

pub type ForwardingLimit = Int where 1 <= it < 1 << 32

// Notices are numbered from 0 as they're added. `earlier` is the number of the last one before this
// whose old name fell in the same bucket, or -1.
type Entry { notice: Notice, earlier: Int }

// A queue in a ring, with a hash index on the old names. Each bucket has the number of its newest
// notice. Nothing is ever unlinked from the index, since a search just stops at a number that has
// left the queue.
pub type Forwarding {
  ring: List<Entry>,
  buckets: List<Int>,
  oldest_slot: Size = 0,
  oldest_number: Int = 0,
  pub readonly size: Size = 0,
}
  claim 1 <= @ring.size < 1 << 32 and @buckets.size == @ring.size
  claim @oldest_slot < @ring.size and @size <= @ring.size and @oldest_number >= 0
  claim @is_indexed()
  claim is_in_order(@notices())

pub fn Forwarding.new(limit: ForwardingLimit) -> Forwarding {
  claim result.size == 0 and result.limit() == limit

  blank = Notice { tag: 0, old_name: Name.at(0, 0), new_name: Name.at(0, 0) }
  Forwarding {
    ring: List.filled(limit, Entry { notice: blank, earlier: -1 }),
    buckets: List.filled(limit, -1),
  }
}

pub fn Forwarding.is_full(self) -> Bool {
  claim result == (@size == @limit())

  @size == @ring.size
}

// Returns the notice at a position in the queue, where the oldest is at 0.
pub fn Forwarding.get(self, position: Int) -> Notice? {
  claim result == @notices().get(position)

  if 0 <= position < @size { @ring[@slot(position)].notice } else { none }
}

pub fn Forwarding.push(edit self, notice: Notice) {
  require not @is_full()
  proved require is_in_order(@notices() + [notice])
  claim @notices() == (old self).notices() + [notice] and @limit() == (old self).limit()

  bucket = bucket_of(notice.old_name, @buckets.size)
  @ring[@slot(@size)] = Entry { notice, earlier: @buckets[bucket] }
  @buckets[bucket] = add_up(@oldest_number, @size)
  @size += 1
}

pub fn Forwarding.remove_oldest(edit self) {
  require @size > 0
  claim @notices() == (old self).notices()[1..] and @limit() == (old self).limit()

  @oldest_slot = @slot(1)
  @oldest_number = add_up(@oldest_number, 1)
  @size -= 1

  // Every other notice keeps its bucket, and moves up one position.
  prove every position in 0..@size { @bucket_at(position) == (old self).bucket_at(position + 1) }
  prove every position in 0..@size { @notices()[position] == (old self).notices()[position + 1] }
}

// Follows a name through all the moves that are in the table, and returns the last name.
pub fn Forwarding.follow(self, name: Name) -> Name {
  claim result == forwarded(@notices(), name)
  claim never panics
  claim terminates

  var current = name
  spec var passed = 0
  while @find(current) is some(position) {
    invariant forwarded(@notices(), current) == forwarded(@notices(), name)
    invariant every earlier in 0..passed { @notices()[earlier].old_name != current }
    decreases @size - passed

    spec passed = position + 1
    proof both_names_lead_to_one_place(@notices(), position)
    current = @ring[@slot(position)].notice.new_name
  }

  current
}

// Returns the position of the notice that has this old name.
fn Forwarding.find(self, name: Name) -> Int? {
  claim if result is some(position) {
    0 <= position < @size and @notices()[position].old_name == name
  } else {
    every notice in @notices() { notice.old_name != name }
  }

  var number = @buckets[bucket_of(name, @buckets.size)]
  while number >= @oldest_number {
    invariant number < @oldest_number + @size
    invariant number < @oldest_number
      or @bucket_at(number - @oldest_number) == bucket_of(name, @buckets.size)
    invariant every position in 0..@size {
      position <= number - @oldest_number or @entry(position).notice.old_name != name
    }

    entry = @ring[@slot(number - @oldest_number)]
    if entry.notice.old_name == name { return number - @oldest_number }
    number = entry.earlier
  }

  none
}

fn Forwarding.slot(self, position: Int) -> Int {
  slot = @oldest_slot + position
  if slot < @ring.size { slot } else { slot - @ring.size }
}

// This is Fibonacci hashing, which spreads out the neighboring pages of one erase block.
fn bucket_of(name: Name, buckets: Size) -> Int {
  require buckets < 1 << 32
  claim never panics

  hash = (name.bits() *% 0x9e37_79b9_7f4a_7c15) >> 32
  Int((hash * u64(buckets)) >> 32)
}

// The claims above are written in terms of these definitions, which are never compiled.

pub spec fn Forwarding.limit(self) -> Int { @ring.size }

// The queue, oldest first.
pub spec fn Forwarding.notices(self) -> [Notice] {
  claim result.size == @size

  range_list(0, @size).map(position => @entry(position).notice)
}

// Where a name leads once each of these moves has been applied to it in turn.
pub spec fn forwarded(notices: [Notice], name: Name) -> Name {
  claim result == name or any notice in notices { notice.new_name == result }
  claim result == name or any notice in notices { notice.old_name == name }

  last = notices.last() else return name
  before = forwarded(notices[..notices.size - 1], name)
  if before == last.old_name { last.new_name } else { before }
}

// Once a block has left a name, nothing leaves it again, and nothing arrives there.
pub spec fn is_in_order(notices: [Notice]) -> Bool {
  every later in 0..notices.size {
    notices[later].old_name != notices[later].new_name and every earlier in 0..later {
      notices[earlier].old_name != notices[later].old_name
        and notices[earlier].old_name != notices[later].new_name
    }
  }
}
