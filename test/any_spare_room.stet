// Draws flash, gaps, tables and loads, and checks that each lasts about as long when its host keeps
// up to two erase blocks of spare room as it does with none.

import nameless { Geometry }
import random
import ../tests/experiment { Experiment, usual_flash }

// Up to a tenth of its blocks are hot.
fn draw_experiment(edit rng: random.Rng) -> Experiment {
  var experiment = Experiment {
    geometry: Geometry { ..usual_flash, pages_per_erase_block: 1 + rng.below(48), endurance: 100 },
    wear_gap: 1 + rng.below(20),
    forwarding_limit: 1 + rng.below(100),
  }

  experiment.load = :only(1 + experiment.size() * rng.below(11) / 100)
  experiment.spare_room = 1 + rng.below(2 * experiment.geometry.pages_per_erase_block + 1)
  experiment
}

fn main() {
  var rng = random.new(1)
  for _ in 0..300 {
    experiment = draw_experiment(edit rng)
    with_room = experiment.wear_out_volume().counts.writes
    without = Experiment { ..experiment, spare_room: 0 }.wear_out_volume().counts.writes
    if with_room * 100 < without * 95 {
      panic("{experiment} took {with_room} writes, and {without} with no spare room")
    }
  }
}
