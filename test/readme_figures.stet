// Checks the exact figures that README.md gives for its first program, for its lifetime experiment
// and for a host that only asks for room when it's low.

import nameless { Device, Geometry, Volume }
import random
import ../tests/experiment { Experiment, usual_flash }

fn check(found: Str, expected: Str) {
  if found != expected { panic("expected {expected}, but found {found}") }
}

fn first_program() -> Text {
  device = Device.new(Geometry { erase_blocks: 64, pages_per_erase_block: 32, page_size: 512 })
  var volume = Volume.new(device, 1600), rng = random.new(1)
  for step in 0..20_000 {
    volume.write(rng.below(1600), List.filled(512, u8(step % 256)))
  }

  counts = volume.device.counts
  "{counts.writes} writes, {counts.moves} moves, {counts.erases} erases"
}

fn wear_of(device: Device) -> Text {
  "{device.counts.writes} writes, {device.counts.leveling_moves} leveling moves, "
    + "{device.fewest_erases()} to {device.most_erases()} erases"
}

fn writes_when_asking_for(spare_room: Size) -> Text {
  experiment = Experiment { geometry: Geometry { ..usual_flash, page_size: 16 }, spare_room }
  "{experiment.wear_out_device(least_room: 32).counts.writes} writes"
}

fn main() {
  check(first_program(), "20000 writes, 24380 moves, 1324 erases")

  without_gap = Experiment { wear_gap: none }.wear_out_volume()
  with_gap = Experiment { wear_gap: 16 }.wear_out_volume()
  check(wear_of(without_gap), "1315079 writes, 0 leveling moves, 0 to 300 erases")
  check(wear_of(with_gap), "4371364 writes, 210816 leveling moves, 288 to 300 erases")

  check(writes_when_asking_for(64), "4352124 writes")
  check(writes_when_asking_for(96), "2645487 writes")
}
