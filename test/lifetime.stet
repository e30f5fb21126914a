// Wears out a volume under four loads, and checks that a wear gap of 16 buys the lifetime that its
// users need.

import ../tests/experiment { Experiment, Load }

const wear_gap = 16

fn check_lifetime(load: Load, fewest_writes: Int) {
  device = Experiment { wear_gap, load }.wear_out_volume()
  writes = device.counts.writes
  if writes < fewest_writes { panic("{load}: only {writes} writes succeeded") }
  fewest = device.fewest_erases()
  if fewest < device.geometry().endurance - wear_gap {
    panic("{load}: an erase block has only {fewest} erases")
  }
}

fn main() {
  check_lifetime(:only(Experiment {}.size()), 1_800_000)
  check_lifetime(:mostly(1310), 1_350_000)
  check_lifetime(:only(1310), 4_000_000)
  check_lifetime(:only(1), 4_000_000)
}
