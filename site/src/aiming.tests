import random

import ./attempt { Attempt, replay }
import ./coach { is_any_in_reach }
import ./collection { Exhibit }
import ./run { Run }

// Every move that lights a print, with that print's position, found by trying them all.
fn lighting_moves(attempt: Attempt) -> List<(Move, Int)> {
  var found = List<(Move, Int)>()
  fossils = attempt.slab.prints()
  for pace in 20..=140 {
    for turn in -120..=120 {
      move = Move { pace, turn }
      if choose(attempt.walk.end().footfall(move), fossils, attempt.claimed) is some(fossil) {
        found.push((move, fossil))
      }
    }
  }

  found
}

fn misfit(foot: Print, fossil: Print) -> Int {
  degrees = (foot.angle - fossil.angle + 540) % 360 - 180
  (foot.x - fossil.x).pow(2) + (foot.y - fossil.y).pow(2) + 2 * degrees.pow(2)
}

// Returns how many moves light a print.
fn expect_as_if_all_were_tried(attempt: Attempt) -> Int {
  all = lighting_moves(attempt)
  expect is_any_in_reach(attempt) == not all.is_empty()

  from = attempt.walk.end()
  fossils = attempt.slab.prints()
  for i, fossil in fossils {
    least = all.filter(pair => pair.1 == i).map(pair => misfit(from.footfall(pair.0), fossil)).min()
    best = best_move(from, fossils, attempt.claimed, i, 2.0)
    expect best.map(move => misfit(from.footfall(move), fossil)) == least
  }

  all.size
}

type Dance = List<Move> where 1 <= it.size <= 12
type Walk = List<Move> where it.size <= 3

test "on any slab, the search finds what trying every pace and turn does" (
  start: Pose,
  dance: Dance,
  walk: Walk,
) {
  set_time_limit(120s)
  _ = expect_as_if_all_were_tried(replay(Run.record(start, dance), walk))
}

test "so it does on either side of the pace at which a stray puts every print out of reach" {
  set_time_limit(120s)
  var rng = random.new(1), counts = List<Int>()
  while counts.size < 100 {
    slab = Exhibit.all[rng.below(8)].slab()
    moves = slab.moves()[..rng.below(6)].list()
    turn = Turn(rng.below(241) - 120)
    ends = List.filled_by(121, i => replay(slab, moves + [Move { pace: 20 + i, turn }]))
    is_warned = ends.map(end => not is_any_in_reach(end))
    at = is_warned.find(not is_warned[0]) else continue
    for end in ends[at - 1..=at] { counts.push(expect_as_if_all_were_tried(end)) }
  }

  expect counts.count(count => count == 0) == 50 and counts.has(1)
}
