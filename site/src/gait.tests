const facing_east = Pose { x: 500, y: 400, heading: 0 }

// stone.tests checks that the stone's ragged edge is drawn outside these bounds.
fn is_on_stone(foot: Print) -> Bool { 45 <= foot.x <= 1055 and 45 <= foot.y <= 735 }

test "a straight step puts the foot ahead of the hips, on its own side, with the toes out" {
  move = Move { pace: 100, turn: 0 }
  expect facing_east.footfall(move) == Print { side: :left, x: 650, y: 376, angle: 352 }

  next = facing_east.after(move)
  expect next == Pose { x: 600, y: 400, heading: 0, next_foot: :right }
  expect next.footfall(move) == Print { side: :right, x: 750, y: 424, angle: 8 }
}

test "a faster pace takes a longer stride" (pace: Pace, turn: Turn) {
  faster = Pace.of(pace + 3) else return
  hips = facing_east.place().point
  short = facing_east.footfall(Move { pace, turn }).place().point - hips
  long = facing_east.footfall(Move { pace: faster, turn }).place().point - hips
  expect long.length() > short.length()
}

test "in a tight right turn, the left foot lands to the right of the hips" {
  move = Move { pace: 100, turn: 90 }

  // The animal ends up facing down the screen, where its right is toward a smaller x.
  expect facing_east.after(move) == Pose { x: 571, y: 471, heading: 90, next_foot: :right }
  expect facing_east.footfall(move) == Print { side: :left, x: 552, y: 521, angle: 82 }
}

test "only the outer foot crosses, and only in a tight turn" (move: Move) {
  expect move.crosses(:left) == (move.turn > 50)
  expect move.crosses(:right) == (move.turn < -50)
}

test "the hips stop at the margin, and the feet stay on the stone" (pose: Pose, move: Move) {
  hips = pose.after(move)
  expect 120 <= hips.x <= 980 and 120 <= hips.y <= 660
  expect is_on_stone(pose.footfall(move))
  expect Side.all.all(side => is_on_stone(pose.standing_foot(side)))
}

test "in the farthest corners, the feet stay on the stone whichever way the animal faces" {
  x = each(brink, slab_width - brink)
  y = each(brink, slab_height - brink)
  for heading in 0..360 {
    for side in Side.all {
      pose = Pose { x, y, heading, next_foot: side }
      expect is_on_stone(pose.standing_foot(side))
      for turn in -120..=120 by 10 {
        expect is_on_stone(pose.footfall(Move { pace: fastest, turn }))
      }
    }
  }
}
