// Why the index finds every notice, and why following it agrees with `forwarded`.

part of forwarding

spec fn Forwarding.entry(self, position: Int) -> Entry {
  slot = @oldest_slot + position
  @ring.get(if slot < @ring.size { slot } else { slot - @ring.size }) else Entry {
    notice: Notice { tag: 0, old_name: Name.at(0, 0), new_name: Name.at(0, 0) },
    earlier: -1,
  }
}

spec fn Forwarding.bucket_at(self, position: Int) -> Int {
  bucket_of(@entry(position).notice.old_name, @buckets.size)
}

// Whether a link leads to the last of a bucket's notices before `end`, or out of the queue if it
// has none there.
spec fn Forwarding.is_link(self, number: Int, bucket: Int, end: Int) -> Bool {
  target = number - @oldest_number
  target < end
    and (target < 0 or @bucket_at(target) == bucket)
    and every position in 0..end { position <= target or @bucket_at(position) != bucket }
}

spec fn Forwarding.is_indexed(self) -> Bool {
  (every bucket, number in @buckets { @is_link(number, bucket, @size) })
    and every position in 0..@size {
      @is_link(@entry(position).earlier, @bucket_at(position), position)
    }
}

pub proof fn both_names_lead_to_one_place(notices: [Notice], position: Int) {
  require is_in_order(notices), 0 <= position < notices.size
  claim forwarded(notices, notices[position].old_name)
    == forwarded(notices, notices[position].new_name)

  if position < notices.size - 1 {
    both_names_lead_to_one_place(notices[..notices.size - 1], position)
  }
}
