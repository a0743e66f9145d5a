import random

import ./gait { Side }

fn as_drawn(prints: [Print]) -> List<Print> { drawing_order(prints).map(i => prints[i]) }

test "a heap of prints is drawn the same, whatever order they were made in" (seed: Int) {
  var rng = random.new(seed), prints = List<Print>()
  for _ in 0..rng.below(12) {
    side = if rng.chance(0.5) { Side.left } else { :right }
    prints.push(Print { side, x: rng.below(2), y: 780 * rng.below(2), angle: 359 * rng.below(2) })
  }

  drawn = as_drawn(prints)
  rng.shuffle(edit prints)
  expect as_drawn(prints) == drawn
}
