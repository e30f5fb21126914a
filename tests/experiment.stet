// README.md's lifetime experiment, which the scripts vary.

import nameless { Device, ForwardingLimit, Geometry, Volume, WearGap }
import random
import ./host { Host }
import ./support { page_of, repair_all }

// Where the writes go once every block has been written: only to the first so many blocks, or to
// those nine times in ten.
pub type Load = only(Int) | mostly(Int)

pub const usual_flash = Geometry {
  erase_blocks: 256,
  pages_per_erase_block: 64,
  page_size: 128,
  endurance: 300,
}

// The host fills four fifths of the flash, and then cleans for `spare_room` before each write.
pub data Experiment {
  geometry: Geometry = usual_flash,
  wear_gap: WearGap? = 16,
  forwarding_limit: ForwardingLimit = 1024,
  load: Load = :only(1310),
  spare_room: Size = 0,
}

pub fn Experiment.size(self) -> Size { @geometry.pages() * 4 / 5 }

// Writes a volume until the flash wears out, checks every block, and returns the worn device.
pub fn Experiment.wear_out_volume(self) -> Device {
  var volume = Volume.new(@new_device(), @size()), rng = random.new(1)
  var page = page_of(0, @geometry.page_size)
  var last_writes = List.filled_by(@size(), block => {
    page.store_le64(0, u64(block))
    volume.write(block, page)
    Int(block)
  })

  loop {
    while volume.device.room() < @spare_room and volume.clean() is not :nothing_to_clean {
      volume.repair()
    }

    block = @next_block(edit rng)
    step = volume.device.counts.writes
    page.store_le64(0, u64(step))
    volume.write(block, page) catch :worn_out { break }
    last_writes[block] = step
  }

  for block, last in last_writes {
    if volume.read(block)?.le64(0) != u64(last) { panic("{self} lost block {block}") }
  }

  volume.device
}

// Does the same with a host of its own, which only asks for room once it has less than
// `least_room`. Unlike a volume's user, it goes on to write even if that request has to wait.
pub fn Experiment.wear_out_device(self, least_room: Size) -> Device {
  var host = Host.new(@new_device(), @size()), rng = random.new(1)
  loop {
    if host.device.room() < least_room {
      host.device.make_room(@spare_room) catch _ {}
    }

    repair_all(edit host.device, edit host.names)
    host.rewrite(@next_block(edit rng)) catch error {
      if error is not :waiting { break }
    }
  }

  host.check_blocks()
  host.device
}

fn Experiment.new_device(self) -> Device {
  Device.new(@geometry, @forwarding_limit, wear_gap: @wear_gap)
}

fn Experiment.next_block(self, edit rng: random.Rng) -> Int {
  match @load {
    :only(hot) => rng.below(hot)
    :mostly(hot) => if rng.below(10) < 9 { rng.below(hot) } else { hot + rng.below(@size() - hot) }
  }
}
