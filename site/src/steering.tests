import random

import ./attempt { Attempt }
import ./collection { Exhibit }
import ./geometry { toward }

const facing_down = Pose { x: 500, y: 300, heading: 90 }

test "a farther lure makes for a faster pace, up to a limit" {
  paces = [300.0, 445.0, 505.0, 700.0].map(y => chase(facing_down, Point { x: 500.0, y }).pace)
  expect paces == [20, 60, 100, 140]
}

test "the animal turns toward the lure, as tightly as it can if that's behind it" {
  expect chase(facing_down, Point { x: 400.0, y: 473.2 }).turn == 39
  expect chase(facing_down, Point { x: 600.0, y: 473.2 }).turn == -39
  expect chase(facing_down, Point { x: 490.0, y: 100.0 }).turn == 120
}

test "a nudge goes to the next notch, and stops at the limit" {
  between = Move { pace: 93, turn: -7 }
  expect Nudge.all.map(nudge => nudged(between, nudge)).map(move => (move.pace, move.turn))
    == [(100, -7), (80, -7), (93, -15), (93, 0)]
  utmost = Move { pace: 140, turn: -120 }
  expect nudged(utmost, :faster) == utmost and nudged(utmost, :left) == utmost
  expect nudged(nudged(utmost, :slower), :right) == Move { pace: 120, turn: -105 }
}

test "the keys can make every move of every exhibit" {
  for move in each(Exhibit.all).slab().moves() {
    expect move.pace % pace_notch == 0 and move.turn % turn_notch == 0
  }
}

// Returns how many prints are lit by a player who aims at each in turn, and is always a little out.
fn play_unsteadily(exhibit: Exhibit, seed: Int) -> Int {
  var rng = random.new(seed), attempt = Attempt(exhibit.slab())
  for fossil in exhibit.slab().prints() {
    pose = attempt.walk.end()
    wanted = fossil.place().point + toward(rng.float() * 360.0) * 8.0

    // The player moves the lure until the outline seems to be on the print.
    var lure = fossil.place().offset(lead, 0.0)
    for _ in 0..12 {
      lure += (wanted - pose.footfall(chase(pose, lure)).place().point) * 0.6
    }

    attempt.step(chase(pose, lure))
  }

  attempt.lit_count()
}

test "a player who is 8 cm out at every step can still match every exhibit" {
  exhibit = each(Exhibit.all)
  for seed in 0..100 {
    expect play_unsteadily(exhibit, seed) == exhibit.slab().steps.size
  }
}
