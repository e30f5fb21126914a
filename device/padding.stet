// The cleaner's last resort. Keeping cold data apart can leave two erase blocks partly written, and
// their freed pages can't be recovered until they're full. So that this never costs capacity, the
// cleaner fills one with padding when nothing else would make the room.

part of device

// Whether more pages are tied up than the reserve allows for. That takes two partly written erase
// blocks, and so only happens after leveling has set one aside.
fn Device.has_overdrawn_reserve(self) -> Bool {
  empty_roots = root_count - @root_pages.count(page => page is not none)
  @frontier.tied_up_pages(@flash) >= @flash.geometry.pages_per_erase_block + empty_roots
}

// Makes a partly written erase block the victim, by padding it. Each page of that counts as a move,
// since the flash has to write it.
fn Device.take_partly_written(edit self) {
  proved require @victim is none and @has_overdrawn_reserve()
  claim @keeps_blocks(old self) and @notices() == (old self).notices() and @keeps_roots(old self)
  claim @work_left() < (old self).work_left()
  claim never panics except [add_up]
  claim terminates

  erased_before = @frontier.room
  erase_block = @frontier.pad(edit @flash)
  @victim = Victim.new(@flash, erase_block)
  @counts.moves = add_up(@counts.moves, erased_before - @frontier.room)
}
