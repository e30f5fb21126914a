// Compares the device with a plain model of the rules for a wear gap, which watches the flash
// between calls.

import random
import ../device { Cleaning, Device, flash_of }
import ../flash { Flash, Geometry }
import ./inspection { Few, erased_next, garbage, is_recoverable, ten_erase_blocks }
import ./support { repair_oldest }

// `erased` has the erase blocks that aren't full, in the order of their erases. `taken` is the
// flash as it was when the cleaner took the erase block that it's waiting to finish.
type WearModel {
  erased: List<Int>,
  taken: Flash? = none,
  moves: Int = 0,
  leveling_moves: Int = 0,
  leveling_erases: Int = 0,
}

// Erase blocks are begun in order, and at most two are partly written.
fn WearModel.check_order(edit self, device: Device) {
  begun = @erased.count(at => flash_of(device).headers[at].written > 0)
  expect @erased[begun..].all(at => flash_of(device).headers[at].written == 0)
  untouched = @erased.size - begun
  @erased.retain(at => not flash_of(device).is_full(u32(at)))
  expect @erased.size - untouched <= 2
}

// Checks the erase block that the cleaner would take now against README.md's rule for leveling.
fn WearModel.check_choice(self, device: Device, gap: Int) {
  if @taken is not none or garbage(device, is_worn_out: false) == 0 { return }
  headers = flash_of(device).headers
  fewest = device.fewest_erases()
  least_worn = headers.find_min_by(header => header.erases) else panic("flash isn't empty")

  // Moves go into an erase block that's partly written, or into the next one to be begun.
  begun = @erased.count(at => headers[at].written > 0)
  could_rest = @erased.first_items(begun + 1).any(at => headers[at].erases == fewest + gap)
  allowed = List
    .filled_by(headers.size, at => Int(at))
    .filter(at => is_recoverable(device, at) and headers[at].erases + 1 - fewest <= gap)
  if allowed.is_empty() or (could_rest and not @erased.has(least_worn)) {
    expect erased_next(device) == least_worn
  } else {
    expect allowed.has(erased_next(device))
  }
}

// Cleans the named erase block, or has the device choose if there's none or it's refused.
fn Device.clean_preferring(edit self, named: Int?) -> Cleaning {
  erase_block = named else return @clean()
  @clean_erase_block(erase_block) catch _ { @clean() }
}

fn WearModel.clean(edit self, edit device: Device, named: Int?) -> Cleaning {
  before = copy device
  cleaning = device.clean_preferring(named)
  @check_order(device)
  expect (cleaning is :nothing_to_clean) == (garbage(before, is_worn_out: false) == 0)
  expect device.counts.erases == before.counts.erases + Int(cleaning is :erased)
  if cleaning is :nothing_to_clean {
    expect device.counts == before.counts
    return cleaning
  }

  taken = @taken.take() else flash_of(before)
  @moves += device.counts.moves - before.counts.moves
  if cleaning is :waiting {
    @taken = taken
    return cleaning
  }

  for erase_block, header in taken.headers {
    if device.erases_of(erase_block) == Int(header.erases) { continue }
    @erased.push(erase_block)
    if header.live == device.geometry().pages_per_erase_block {
      @leveling_erases += 1
      @leveling_moves += @moves
    }
  }

  @moves = 0
  expect device.counts.leveling_erases == @leveling_erases
  expect device.counts.leveling_moves == @leveling_moves
  cleaning
}

test "a device with a gap keeps its rules, with cold data and until it wears out" (
  pages: Few,
  limit: Few,
  samples: Few,
  gap: Few,
  picks_its_own: Bool,
  seed: u32,
) {
  geometry = Geometry { ..ten_erase_blocks, pages_per_erase_block: pages, endurance: 12 }
  var device = Device.new(geometry, limit, samples, gap), rng = random.new(seed)
  var model = WearModel { erased: List.filled_by(geometry.erase_blocks, at => Int(at)) }
  var names = List.filled_by(1 + rng.below(device.capacity), at => device.write(u64(at), "ab"))
  hot = 1 + rng.below(names.size)
  cleans_early = rng.below(2) == 0
  loop {
    model.check_order(device)
    model.check_choice(device, gap)
    expect device.most_erases() - device.fewest_erases() <= gap

    // One write erases no erase block twice.
    var trial = copy device
    trial.write_root(0, "rr") catch _ {}
    for at, header in flash_of(device).headers {
      expect flash_of(trial).headers[at].erases <= header.erases + 1
    }

    if device.room() == 0 or (cleans_early and rng.below(3) == 0) {
      named: Int? = if picks_its_own { rng.below(geometry.erase_blocks) } else { none }
      if model.clean(edit device, named) is :nothing_to_clean and device.room() == 0 { break }
    } else if rng.below(8) == 0 {
      device.write_root(rng.below(4), "rr")
    } else {
      at = rng.below(hot)
      expect device.free(names[at])
      names[at] = device.write(u64(at), "ab")
    }

    if rng.below(2) == 0 { repair_oldest(edit device, edit names) }
  }

  expect device.fewest_erases() >= geometry.endurance - gap
  expect names.all(name => device.read(name) == "ab".bytes)
}
