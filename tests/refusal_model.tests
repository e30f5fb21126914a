// Compares the device with a plain model of the reasons to refuse a named erase block.

import random
import ../device { CleanError, Cleaning, Device, flash_of }
import ../flash { Geometry }
import ./inspection { Few, counted_usage, erased_next, is_recoverable, ten_erase_blocks }
import ./support { repair }

// The first reason to refuse this erase block, where `taken` is the one that the cleaner has taken.
fn Device.expected_refusal(self, named: Int, taken: Int?) -> CleanError? {
  erases = @erases_of(named) else return :outside_flash
  if taken is some(other) {
    return if other == named { none } else { :unfinished(other) }
  }

  if not is_recoverable(self, named) { return :not_worth_cleaning }
  if erases + 1 - @fewest_erases() > try @wear_gap() { :ahead_in_wear } else { none }
}

fn Device.refusal_of(edit self, named: Int) -> CleanError? {
  _ = @clean_erase_block(named) catch reason { return reason }
  none
}

fn Device.expect_only_cleaned(self, before: Device, named: Int, cleaning: Cleaning) {
  for at in 0..@geometry().erase_blocks {
    erases = Int(flash_of(before).headers[at].erases) + Int(at == named and cleaning is :erased)
    expect @erases_of(at) == erases and @usage_of(at) == counted_usage(self, at)
  }

  moves = @counts.moves - before.counts.moves
  expect @usage_of(named)?.live == before.usage_of(named).map(usage => usage.live - moves)
  expect cleaning != :nothing_to_clean and (cleaning is :erased) == (@usage_of(named)?.written == 0)
}

test "a named erase block is cleaned or refused by the rules, and a refusal leaves no trace" (
  pages: Few,
  lives: Few,
  limit: Few,
  samples: Few,
  wear_gap: Few?,
  seed: u32,
) {
  geometry = Geometry { ..ten_erase_blocks, pages_per_erase_block: pages, endurance: 2 * lives }

  var device = Device.new(geometry, limit, samples, wear_gap), rng = random.new(seed)
  var names = List.filled_by(1 + rng.below(device.capacity), at => device.write(u64(at), "ab"))
  var twin = copy device  // This gets every call but those that are refused.
  var taken: Int? = none
  for _ in 0..600 {
    before = copy device
    var is_waiting = false
    match rng.below(10) {
      0..=3 => {
        named = rng.below(geometry.erase_blocks + 2) - 1
        if device.expected_refusal(named, taken) is some(reason) {
          expect device.refusal_of(named) == reason
        } else {
          cleaning = device.clean_erase_block(named)
          expect twin.clean_erase_block(named) == cleaning
          device.expect_only_cleaned(before, named, cleaning)
          is_waiting = cleaning is :waiting
        }
      }
      4 => {
        cleaning = device.clean()
        expect twin.clean() == cleaning
        is_waiting = cleaning is :waiting
      }
      5 => if device.notice() is some(notice) {
        repair(edit names, notice)
        device.acknowledge(notice)
        twin.acknowledge(notice)
      }
      else => if device.room() > 0 {
        at = rng.below(1 + rng.below(names.size))
        expect device.free(names[at]) and twin.free(names[at])
        names[at] = device.write(u64(at), "ab")
        expect twin.write(u64(at), "ab") == names[at]
      }
    }

    if device.counts.erases > before.counts.erases { taken = none }
    if is_waiting {
      expect device.pending() == limit
      taken = erased_next(device)
    }

    expect twin.counts == device.counts and flash_of(twin).spares == flash_of(device).spares
  }

  expect names.all(name => device.read(name) == "ab".bytes)
}
