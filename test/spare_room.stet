// Wears out flash with a wear gap of 16 under hosts that keep spare room, and checks that they get
// the lifetime that the gap buys.

import nameless { Device }
import ../tests/experiment { Experiment }

fn check_lifetime(experiment: Experiment, host: Str, worn: Device) {
  writes = worn.counts.writes
  if writes < 4_000_000 { panic("{experiment} took {writes} writes with {host}") }
}

// This host asks for its room before each write.
pub fn check_own_host(experiment: Experiment) {
  worn = experiment.wear_out_device(least_room: experiment.spare_room)
  check_lifetime(experiment, "a host of its own", worn)
}

fn main() {
  // With so small a table, this host writes many times while each erase block is being leveled.
  for forwarding_limit in [1, 4] {
    check_own_host(Experiment { forwarding_limit, spare_room: 32 })
  }

  for spare_room in [32, 96] {
    experiment = Experiment { spare_room }
    check_lifetime(experiment, "a volume", experiment.wear_out_volume())
  }

  for spare_room in [1, 2, 32, 48, 63, 64, 65, 66, 96, 128, 129] {
    for hot in [1310, 1] { check_own_host(Experiment { load: :only(hot), spare_room }) }
  }
}
