// What the models share. It works out a device's state from the pages themselves, and shares no
// code with the cleaner.

import ../device { Device, Usage, flash_of }
import ../flash { Geometry }

pub const ten_erase_blocks = Geometry { erase_blocks: 10, pages_per_erase_block: 4, page_size: 2 }

pub type Few = Int where 1 <= it <= 4

// An erase block's usage, counted from its pages. Each is written once between two erases.
pub fn counted_usage(device: Device, erase_block: Int) -> Usage? {
  erases = try device.erases_of(erase_block)
  size = device.geometry().pages_per_erase_block
  spares = flash_of(device).spares[erase_block * size..(erase_block + 1) * size]
  Usage {
    written: spares.count(spare => spare.cycle > erases),
    live: spares.count(spare => spare.use is not :unused),
  }
}

// Whether an erase block is full, has a freed page and can be erased again.
pub fn is_recoverable(device: Device, erase_block: Int) -> Bool {
  usage = counted_usage(device, erase_block) else panic("it's on the flash")
  usage.written == device.geometry().pages_per_erase_block
    and usage.live < usage.written
    and device.erases_of(erase_block) != device.geometry().endurance
}

// The pages that were written and are no longer in use, in full erase blocks that are worn out, or
// in those that aren't.
pub fn garbage(device: Device, is_worn_out: Bool) -> Int {
  flash = flash_of(device)
  size = flash.geometry.pages_per_erase_block
  var count = 0
  for page, spare in flash.spares {
    erases = flash.headers[page / size].erases
    is_full = flash.spares[page / size * size + size - 1].cycle > erases
    if is_full and spare.use is :unused and (erases == flash.geometry.endurance) == is_worn_out {
      count += 1
    }
  }

  count
}

// Finds the erase block that `clean` would erase next, by letting a copy of the device do it.
// That's the one that the cleaner has taken if it's waiting, and otherwise the one that it would
// choose.
pub fn erased_next(device: Device) -> Int {
  var trial = copy device
  while trial.clean() is :waiting {
    trial.acknowledge(trial.notice() else panic("only a full table makes it wait"))
  }

  for at in 0..device.geometry().erase_blocks {
    if trial.erases_of(at) != device.erases_of(at) { return at }
  }

  panic("there was nothing to clean")
}
