// Makes up new dances, for as long as anyone wants to dig for them.
import random

import ./collection { centered }
import ./gait { Move }
import ./matching { squared_distance }
import ./run { Run }
import ./steering { pace_notch, turn_notch }

const most_tries = 300

// Prints that are closer than this many centimeters are hard to tell apart.
const elbow_room = 32

// Gives the first flawless dance that it thinks of, or else the best.
pub fn dig(seed: Int) -> Run {
  var rng = random.new(seed)
  var best = improvise(edit rng)
  for _ in 0..most_tries {
    if flaws(best) == 0 { break }
    other = improvise(edit rng)
    if flaws(other) < flaws(best) { best = other }
  }

  best
}

// A short phrase that's repeated, and sometimes turns the other way, looks like a dance and not a
// stagger.
fn improvise(edit rng: random.Rng) -> Run {
  var phrase = List<Move>(), bend = rng.below(3)
  for _ in 0..4 + rng.below(3) {
    // The animal slows down for its tighter turns.
    speed = 7 - bend.abs() / 2 - rng.below(3)
    phrase.push(Move { pace: speed * pace_notch, turn: bend * turn_notch })
    bend = (bend + rng.below(7) - 2).clamp(-6, 6)
  }

  var moves = List<Move>(), turns_the_other_way = rng.chance(0.5)
  for _ in 0..4 {
    for move in phrase {
      moves.push(if turns_the_other_way { move.mirrored() } else { move })
    }

    if rng.chance(0.4) { turns_the_other_way = not turns_the_other_way }
  }

  centered(rng.below(24) * turn_notch, moves)
}

// Counts the steps that the slab's edge cuts short, and the pairs of prints that crowd each other.
fn flaws(slab: Run) -> Int {
  var count = 0
  for i, step in slab.steps {
    traveled = (step.to.place().point - step.from.place().point).length()
    if not traveled.is_near(F64(step.move.pace), 1.0) { count += 1 }
    count += slab.steps[..i].count(
      other => squared_distance(step.print, other.print) < elbow_room * elbow_room
    )
  }

  count
}
