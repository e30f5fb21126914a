// The host layer. It makes a device look like an ordinary disk of numbered blocks, by keeping the
// map from each number to its name, and repairing that map from the device's notices.

import ./device { Cleaning, Device, WriteError }
import ./name { Name }

// No write is ever given this name.
const unwritten = Name.at(0, 0)

// Why a volume couldn't be put on a device.
pub type VolumeError = too_large | in_use

pub VolumeError is Shown {
  fn text(self) -> Text {
    match self {
      :too_large => "the volume doesn't fit on the device"
      :in_use => "the device has data that isn't the volume's"
    }
  }
}

// The volume owns its device, so that nobody else can acknowledge its notices. Each block's tag is
// its number.
pub type Volume { pub readonly device: Device, names: List<Name> }

// The most blocks that a volume on this device can have. A block's new data is written before its
// old data is freed, which takes one more.
pub fn Volume.max_size(device: Device) -> Size { device.capacity - 1 }

pub fn Volume.new(take device: Device, size: Size) -> Volume fails VolumeError {
  if size > Volume.max_size(device) { fail :too_large }
  if device.used > 0 { fail :in_use }
  Volume { device, names: List.filled(size, unwritten) }
}

pub fn Volume.size(self) -> Size { @names.size }

// Returns none if the block was never written, or has been trimmed.
pub fn Volume.read(self, block: Int) -> [u8]? {
  require 0 <= block < @size()

  if @names[block] == unwritten { return none }
  @device.read(@names[block]) else panic("a name works until its move is acknowledged")
}

// Replaces a block's data. It fails only with `:wrong_size` or `:worn_out`, and then the block
// keeps what it had.
pub fn Volume.write(edit self, block: Int, bytes: [u8]) fails WriteError {
  require 0 <= block < @size()

  loop {
    name = @device.write(u64(block), bytes) catch :waiting {
      @repair()
      continue
    }

    @trim(block)
    @names[block] = name
    return
  }
}

// Frees a block's data, so that the cleaner doesn't have to move it.
pub fn Volume.trim(edit self, block: Int) {
  require 0 <= block < @size()

  name = replace(edit @names[block], unwritten)
  if name != unwritten and not @device.free(name) {
    panic("a name works until its move is acknowledged")
  }
}

// Repairs the map from every waiting notice, and acknowledges them. `write` does this when the
// device is waiting, so calling it only changes when the work is done.
pub fn Volume.repair(edit self) {
  while @device.notice() is some(notice) {
    // If the names differ, the block was replaced or trimmed after it moved.
    if notice.tag < @names.size and @names[Int(notice.tag)] == notice.old_name {
      @names[Int(notice.tag)] = notice.new_name
    }

    @device.acknowledge(notice) catch _ { panic("this is the oldest notice") }
  }
}

// Has the device clean one erase block, as it might when idle. It doesn't repair the map, so it may
// return `:waiting`.
pub fn Volume.clean(edit self) -> Cleaning { @device.clean() }
