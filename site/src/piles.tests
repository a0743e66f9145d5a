import random

import ./gait { Side }

fn at(x: Int, y: Int, side: Side = :left) -> Print { Print { side, x, y, angle: x % 360 } }
fn sizes(prints: [Print]) -> List<Int> { piles(prints).map(pile => pile.size) }

expect sizes([]) == []
expect sizes([at(100, 100), at(106, 108, side: :right)]) == [2]
expect sizes([at(100, 100), at(101, 110)]) == [1, 1]

// The first two are only joined by the last, which is drawn after both.
expect sizes([at(100, 100), at(100, 116), at(106, 108)]) == [3]

test "the piles and their middles are the same, whatever order the prints were made in" (
  seed: Int,
) {
  var rng = random.new(seed)
  var prints = List.filled_by(rng.below(20), _ => at(rng.below(50), rng.below(50)))
  middles = piles(prints).map(pile => (middle(pile), pile.size))
  rng.shuffle(edit prints)
  expect piles(prints).map(pile => (middle(pile), pile.size)) == middles
}
