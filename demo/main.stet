// Follows one block through a move on the bare device, and then lets a Volume do that work.

import nameless { Device, Geometry, Name, Volume }

const geometry = Geometry { erase_blocks: 16, pages_per_erase_block: 4, page_size: 32 }

fn page(text: Str) -> Text { text.pad_end(geometry.page_size) }

fn shown(bytes: [u8]?) -> Text {
  if bytes is some(found) { "\"{found.utf8_lossy().trim()}\"" } else { "nothing" }
}

fn print_read(device: Device, name: Name) {
  Console.print("  {name} reads {shown(device.read(name))}")
}

// Writes blocks and frees them, so that an erase block fills up and is worth cleaning.
fn write_garbage(edit device: Device, count: Size) {
  for _ in 0..count { _ = device.free(device.write(0, page("garbage"))) }
}

fn follow_a_block() {
  var device = Device.new(geometry)
  name = device.write(7, page("heron"))
  Console.print("The device names a block {name}, which is page {name.page} in cycle {name.cycle}.")

  write_garbage(edit device, 3)
  _ = device.clean()
  notice = device.notice() else panic("cleaning moved the block")
  Console.print("Cleaning moves it to {notice.new_name}. For now, both names work.")
  print_read(device, name)
  print_read(device, notice.new_name)

  device.acknowledge(notice)
  write_garbage(edit device, 3)
  other = device.write(8, page("otter"))
  Console.print("The host acknowledges the move, and page {other.page} goes to another block.")
  print_read(device, name)
  print_read(device, other)
}

fn use_a_volume() {
  var volume = Volume.new(Device.new(geometry, forwarding_limit: 2), 36)
  for block in 0..volume.size() { volume.write(block, page("block {block}")) }
  for round in 1..=1000 { volume.write(round * round % 31, page("round {round}")) }
  counts = volume.device.counts
  Console.print(
    "A volume takes {counts.writes} writes, and repairs its map for {counts.moves} moves."
  )

  var device = volume.close()
  while device.clean() is :erased {}
  Console.print("It's closed, and the device cleans alone until {device.pending()} notices wait.")

  reopened = Volume.open(device)
  Console.print("Opened again, block 35 reads {shown(reopened.read(35))}.")
}

fn main() {
  follow_a_block()
  use_a_volume()
}
