// Runs test/spare_room.stet's own host with every amount of spare room up to two erase blocks.

import ../test/spare_room { check_own_host }
import ../tests/experiment { Experiment }

fn main() {
  for spare_room in 1..=129 {
    for hot in [1310, 1] { check_own_host(Experiment { load: :only(hot), spare_room }) }
  }
}
