// What ties the device's memory to its flash. This has the lemmas, and the definitions that only
// this module uses. One that's public goes in device/definitions.stet.

part of device

// Both names in a notice have been used, and the block has left the old one.
spec fn forwards_only_old_names(notices: [Notice], flash: Flash) -> Bool {
  every notice in notices {
    notice.old_name.cycle > 0
      and flash.has_given(notice.old_name)
      and flash.has_given(notice.new_name)
      and not flash.holds(notice.old_name)
  }
}

// A notice has the tag of the block that its old name leads to, unless that has been freed.
spec fn has_right_tags(notices: [Notice], flash: Flash) -> Bool {
  every notice in notices {
    place = forwarded(notices, notice.old_name)
    if place.page < flash.spares.size and flash.holds(place) {
      flash.spares[place.page].tag == notice.tag
    }
  }
}

// The roots' pages are exactly those that the flash has marked as theirs.
spec fn roots_match_flash(root_pages: [u32?], flash: Flash) -> Bool {
  (every root, entry in root_pages {
    if entry is some(page) {
      page < flash.spares.size
        and flash.spares[page].use is :root
        and flash.spares[page].tag == root
    }
  })
    and every page, spare in flash.spares {
      if spare.use is :root {
        spare.tag < root_pages.size and root_pages[Int(spare.tag)] is some(at) and at == page
      }
    }
}

// There's room to move every live page of the victim, or of any erase block that may be chosen.
spec fn can_finish_cleaning(chosen: Victim?, room: Int, flash: Flash, leveler: Leveler?) -> Bool {
  size = flash.geometry.pages_per_erase_block
  victim = chosen else return room >= size - Int(leveler is none)
  may_be_cleaned(victim, flash, leveler)
    and room >= flash.headers[victim.erase_block].live
    and 0 <= victim.next_page - victim.erase_block * size < size
    and flash.is_unused_before(victim.erase_block, victim.next_page)
}

// The victim can be erased, within any gap. Either it's worth cleaning, or it's the least worn and
// is being leveled while another is.
spec fn may_be_cleaned(victim: Victim, flash: Flash, leveler: Leveler?) -> Bool {
  flash.headers.get(victim.erase_block) is some(header)
    and header.written == flash.geometry.pages_per_erase_block
    and header.erases < flash.geometry.endurance
    and (if leveler is some(wear) { wear.allows(flash, victim.erase_block) })
    and if victim.is_leveling {
      leveler is some(wear)
        and wear.least_worn == victim.erase_block
        and wear.erases_left(flash) > 0
        and any erase_block in 0..flash.headers.size { flash.can_recover(erase_block) }
    } else {
      flash.can_recover(victim.erase_block)
    }
}

// README.md's rule for taking the least worn. Either the gap allows none that's worth cleaning, or
// pages could move into one that's the whole gap ahead.
spec fn must_level(leveler: Leveler, flash: Flash, frontier: Frontier) -> Bool {
  (every at in 0..flash.headers.size { not (flash.can_recover(at) and leveler.allows(flash, at)) })
    or (flash.headers.get(leveler.least_worn) is some(least)
      and least.written == flash.geometry.pages_per_erase_block
      and any entry in frontier.candidates() {
        entry is some(at) and not leveler.allows(flash, at)
      })
}

// Flash has fewer pages than this, and so fewer erase blocks, and fewer pages in each.
const page_limit = 1 << 32

// Orders by the first digit, then the second and then the third. The lower two are at most
// `page_limit`, and the base is above that, so a fall in one outweighs any rise in those after it.
spec fn from_digits(first: Int, second: Int, third: Int) -> Int {
  base = 2 * page_limit
  (first * base + second) * base + third
}

proof fn oldest_only_forwards_its_own(notices: [Notice], name: Name) {
  require notices.size > 0
  claim name == notices[0].old_name or forwarded(notices, name) == forwarded(notices[1..], name)

  if notices.size > 1 {
    oldest_only_forwards_its_own(notices[..notices.size - 1], name)
  }
}

// When nothing is worth cleaning, each page is live, erased, lost to wear or tied up. The reserve
// covers those that are tied up, the roots and the cleaner's own room.
proof fn only_wear_takes_room(device: Device) {
  require not device.can_clean() and not device.has_overdrawn_reserve()
  claim device.room() > device.capacity - device.used - device.flash.lost_pages()

  every_page_is_accounted_for(device.frontier, device.flash)
}
