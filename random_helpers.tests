// The settings and the gaps that the random streams are drawn with.

import random
import ./lull { Costs, Layout, Settings }

pub fn any_settings(edit rng: random.Rng) -> Settings {
  Settings {
    layout: Layout { pages: rng.between(2, 4), roots: 4 },
    costs: Costs { mark: rng.between(1, 9), sweep: rng.between(1, 9), clear: rng.between(1, 9) },
    reserve: rng.below(100),
    margin: rng.below(40),
    collect_after: rng.below(150),
    chore_units: rng.between(1, 30),
    yield_units: rng.between(1, 8),
    window: rng.between(1, 20),
    confidence: rng.between(0, 100),
    pace: if rng.chance(0.4) { 0 } else { rng.between(1, 8) },
    forced_limit: if rng.chance(0.4) { none } else { rng.below(1 << rng.below(10)) },
  }
}

pub fn any_gap(edit rng: random.Rng) -> Int {
  if rng.chance(0.1) { rng.below(1500) } else { rng.below(25) }
}
