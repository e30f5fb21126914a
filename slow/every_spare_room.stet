// Runs test/spare_room.stet's device with every amount of spare room up to two erase blocks.

import ../test/spare_room { wear_out_device }

fn main() {
  for room in 1..=129 {
    for hot in [1310, 1] { wear_out_device(room, hot) }
  }
}
