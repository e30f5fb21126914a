// Chooses the erase block that a page goes into.

part of device

// While the least worn erase block is being cleaned, this sends its pages where they can rest, and
// keeps out those that the host writes during a wait.
fn Device.steer(edit self, source: Source) {
  claim identical(self, Device { ..old self, frontier: @frontier })
  claim @frontier.room == old @frontier.room
  claim never panics

  if @victim is some(victim)
      and @leveler is some(leveler)
      and victim.erase_block == leveler.least_worn
      and leveler.should_switch(@flash, @frontier, source) {
    @frontier.switch()
  }
}
