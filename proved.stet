// The promises of SPEC.md that are about any number of calls. Each is a function that makes those
// calls on the real device or volume. The package's users can't import this file.

import ./counter { add_up }
import ./device { Device, Root, WriteError }
import ./forwarding { Notice }
import ./name { Name }
import ./volume { Volume, a_closed_volume_is_kept }

// Every call that can change a device.
pub type Call =
  | write(u64, List<u8>)
  | free(Name)
  | write_root(Root, List<u8>)
  | clear_root(Root)
  | acknowledge(Notice)
  | make_room(Size)
  | clean
  | clean_erase_block(Int)

// The host carries on after a call that fails.
fn make_call(edit device: Device, call: Call) {
  match call {
    :write(tag, bytes) => _ = device.write(tag, bytes) catch _ { return }
    :free(name) => _ = device.free(name)
    :write_root(root, bytes) => device.write_root(root, bytes) catch _ {}
    :clear_root(root) => device.clear_root(root)
    :acknowledge(notice) => device.acknowledge(notice) catch _ {}
    :make_room(blocks) => device.make_room(blocks) catch _ {}
    :clean => _ = device.clean()
    :clean_erase_block(named) => _ = device.clean_erase_block(named) catch _ {}
  }
}

// Whatever anyone does, a name that has worked gives the same data or nothing, and a name that has
// gone stale stays stale.
pub fn never_gives_other_data(edit device: Device, name: Name, calls: [Call]) {
  claim if (old device).has_given(name) {
    device.read(name) is none or device.read(name) == (old device).read(name)
  }

  for call in calls {
    invariant if (old device).has_given(name) {
      device.has_given(name)
        and (device.block(name) is none or device.block(name) == (old device).block(name))
    }

    make_call(edit device, call)
  }
}

// A name works through any number of moves, until the host frees its block or acknowledges the
// notice that has it as the old name.
pub fn works_until_given_up(edit device: Device, name: Name, calls: [Call]) {
  claim if (old device).read(name) is not none { device.read(name) == (old device).read(name) }

  for call in calls {
    if call is :free(freed) and device.locate(freed) == device.locate(name) { continue }
    if call is :acknowledge(notice) and notice.old_name == name { continue }
    make_call(edit device, call)
  }
}

// If a block isn't where its name says, a notice about that name is waiting.
pub proof fn every_move_has_a_notice(device: Device, name: Name) {
  claim if device.locate(name) is some(current) and current != name {
    any notice in device.notices() { notice.old_name == name }
  }
}

// A host that replaces a notice's old name with its new one still has the same block.
pub proof fn a_repair_keeps_the_block(device: Device, position: Int) {
  claim if device.notice(position) is some(notice) {
    device.read(notice.new_name) == device.read(notice.old_name)
  }
}

// A notice has the tag that its block was written with. A block is stored when its notice is added,
// and freeing it later doesn't change the notice.
pub proof fn a_notice_has_its_blocks_tag(device: Device, position: Int) {
  claim if device.notice(position) is some(notice) and device.tag(notice.old_name) is some(tag) {
    notice.tag == tag
  }
}

// Only a write or a free changes the number of blocks, and nothing changes the room for them.
pub fn keeps_its_size(edit device: Device, call: Call) {
  claim call is :write(_, _) | :free(_) or device.used == old device.used
  claim device.capacity == old device.capacity and device.geometry() == (old device).geometry()

  make_call(edit device, call)
}

// A host that's within the capacity only has to acknowledge its notices, and its write goes
// through, unless wear has taken more pages than the capacity has left.
pub fn can_keep_writing(edit device: Device, tag: u64, bytes: [u8]) -> Name fails WriteError {
  require bytes.size == device.geometry().page_size, device.used < device.capacity
  claim if succeeds {
    device.read(result) == bytes
  } else {
    fails :worn_out and device.lost_pages() >= device.capacity - device.used
  }

  claim never panics except [add_up]
  claim terminates

  loop {
    decreases device.waits_left()

    return device.write(tag, bytes) catch :waiting {
      device.acknowledge(device.notice() else never) catch _ { never }
      continue
    }
  }
}

// A host that can't save its repairs only has to make them in memory and acknowledge. It then gets
// its room and can save, unless the flash wears out. Either way, each pointer still has its block.
pub fn goes_on_by_acknowledging(
  edit device: Device,
  edit pointer: Name,
  margin: Size,
  repairs: [u8],
) fails WriteError {
  require repairs.size == device.geometry().page_size, device.read(pointer) is not none
  require 0 < margin <= device.capacity - device.used
  claim device.read(pointer) == (old device).read(old pointer)
  claim if succeeds {
    device.read_root(0) == repairs and device.room() >= margin - 1
  } else {
    fails :worn_out and device.lost_pages() > device.capacity - device.used - margin
  }

  claim never panics except [add_up]
  claim terminates

  loop {
    invariant device.block(pointer) == (old device).block(old pointer)
    decreases device.waits_left()

    device.make_room(margin) catch :waiting {
      notice = device.notice() else never
      if pointer == notice.old_name { pointer = notice.new_name }
      device.acknowledge(notice) catch _ { never }
      continue
    }

    break
  }

  device.write_root(0, repairs)
}

// No page is lost until some erase block has been erased as often as it can be.
pub proof fn only_wear_loses_pages(device: Device) {
  claim if device.lost_pages() > 0 { device.most_erases() == device.geometry().endurance }
}

// Whatever anyone does, the most worn and least worn erase blocks stay within the device's gap.
pub fn keeps_its_gap(edit device: Device, calls: [Call]) {
  claim if (old device).wear_gap() is some(gap) {
    device.most_erases() - device.fewest_erases() <= gap
  }

  for call in calls {
    invariant device.wear_gap() == (old device).wear_gap()

    make_call(edit device, call)
  }
}

// Flash isn't called worn out while any erase block has more than the gap left of its endurance.
pub proof fn wears_out_evenly(device: Device, blocks: Int, erase_block: Int) {
  claim if device.is_held_up(:worn_out, blocks)
      and device.wear_gap() is some(gap)
      and device.erases_of(erase_block) is some(erases) {
    erases >= device.geometry().endurance - gap
  }
}

// A host that cleans and acknowledges always comes to an end, where nothing is worth cleaning.
pub fn cleaning_finishes(edit device: Device) {
  claim not device.can_clean()
  claim never panics except [add_up]
  claim terminates

  loop {
    decreases device.waits_left()

    match device.clean() {
      :erased => {}
      :waiting => device.acknowledge(device.notice() else never) catch _ { never }
      :nothing_to_clean => return
    }
  }
}

// Once a request has been accepted, a host that acknowledges and asks again is never refused, and
// gets that erase block erased once, and no other.
pub fn named_cleaning_finishes(edit device: Device, erase_block: Int) {
  proved require device.refusal(erase_block) is none
  claim device.has_erased(old device, erase_block)
  claim never panics except [add_up]
  claim terminates

  loop {
    invariant device.refusal(erase_block) is none and device.has_erased(old device, none)
    decreases device.waits_left()

    cleaning = device.clean_erase_block(erase_block) catch _ { never }
    if cleaning is :erased { return }
    device.acknowledge(device.notice() else never) catch _ { never }
  }
}

// A volume that was closed can always be opened, however much the device has cleaned without it,
// and every block is as it was. So is every block of a volume that `close` hands back. Each
// of `cleanings` names an erase block, or leaves the choice to the device.
pub fn reopened(volume: Volume, cleanings: [Int?]) -> Volume {
  claim result.keeps_contents(volume)
  claim never panics except [add_up]
  claim terminates

  var device = (copy volume).close() catch refused { return refused.volume }
  for named in cleanings {
    invariant volume.is_saved_on(device)

    spec before = device
    if named is some(erase_block) {
      _ = device.clean_erase_block(erase_block) catch _ {}
    } else {
      _ = device.clean()
    }

    proof a_closed_volume_is_kept(volume, before, device)
  }

  Volume.open(device) catch _ { never }
}

// Every call that can change a volume. A block number outside the volume is skipped.
pub type VolumeCall =
  | write(Size, List<u8>)
  | trim(Size)
  | repair
  | clean
  | clean_erase_block(Int)
  | reopen(List<Int?>)

// Returns the last thing that was written to a block, and claims that it's what the block reads as.
pub fn gives_the_last_write(edit volume: Volume, block: Size, calls: [VolumeCall]) -> List<u8>? {
  require block < volume.size()
  claim volume.read(block) == result
  claim never panics except [add_up]
  claim terminates

  var last = volume.read(block).map(bytes => copy bytes)
  for call in calls {
    invariant volume.size() == old volume.size() and volume.contents(block) == last

    match call {
      :write(at, bytes) => if at < volume.size() {
        volume.write(at, bytes) catch _ { continue }
        if at == block { last = bytes }
      }
      :trim(at) => if at < volume.size() {
        volume.trim(at)
        if at == block { last = none }
      }
      :repair => volume.repair()
      :clean => _ = volume.clean()
      :clean_erase_block(named) => _ = volume.clean_erase_block(named) catch _ {}
      :reopen(cleanings) => volume = reopened(volume, cleanings)
    }
  }

  last
}
