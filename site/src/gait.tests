const facing_east = Pose { x: 500, y: 400, heading: 0 }

// stone.tests checks that the stone's ragged edge is drawn outside these bounds.
fn is_on_stone(foot: Print) -> Bool { 45 <= foot.x <= 1055 and 45 <= foot.y <= 735 }

test "a straight step puts the foot ahead of the hips, on its own side, with the toes out" {
  move = Move { pace: 100, turn: 0 }
  expect facing_east.footfall(move) == Print { side: :left, x: 650, y: 376, angle: 352 }

  next = facing_east.after(move)
  expect next == Pose { x: 600, y: 400, heading: 0, next_foot: :right }
  expect next.footfall(move) == Print { side: :right, x: 750, y: 424, angle: 8 }
}

test "a faster pace takes a longer stride" (pace: Pace, turn: Turn) {
  faster = Pace.of(pace + 3) else return
  hips = facing_east.place().point
  short = facing_east.footfall(Move { pace, turn }).place().point - hips
  long = facing_east.footfall(Move { pace: faster, turn }).place().point - hips
  expect long.length() > short.length()
}

test "a stride from one print to the next of that foot is two paces, in any direction" {
  for heading in 0..360 {
    // From this far behind the middle, three steps stay clear of the margin.
    behind = Point { x: 550.0, y: 390.0 } - toward(F64(heading)) * 200.0
    start = Pose { x: behind.x.to_int_clamped(), y: behind.y.to_int_clamped(), heading }
    for pace in slowest..=fastest {
      move = Move { pace, turn: 0 }
      first = start.footfall(move).place().point
      third = start.after(move).after(move).footfall(move).place().point
      expect (third - first).length().is_near(2.0 * F64(pace), 3.0)
    }
  }
}

// How far to the right of the body's middle line a footfall is, judged from where things end up.
fn offset_to_the_right(pose: Pose, move: Move) -> F64 {
  hips = pose.after(move)
  foot = pose.footfall(move)
  facing = F64(hips.heading).to_radians()
  F64(foot.y - hips.y) * facing.cos() - F64(foot.x - hips.x) * facing.sin()
}

// Rounding to whole centimeters blurs the turns between 46 and 54 degrees.
test "the outer foot really lands across the body in a tight turn" (pose: Pose, move: Move) {
  is_left = pose.next_foot == :left
  outward = offset_to_the_right(pose, move) * (if is_left { -1.0 } else { 1.0 })
  turn_away = if is_left { move.turn } else { -move.turn }
  if turn_away <= 0 { expect outward.is_near(24.0, 1.5) }
  if turn_away <= 46 { expect outward > 0.0 }
  if turn_away >= 54 { expect outward < 0.0 }
  if turn_away >= 100 { expect outward.is_near(-24.0, 1.5) }
}

test "a step turns the animal by just its turn, and the toes point outward" (
  pose: Pose,
  move: Move,
) {
  heading = (pose.heading + move.turn + 360) % 360
  expect pose.after(move).heading == heading
  expect pose.footfall(move).angle
    == (heading + if pose.next_foot == :left { 352 } else { 8 }) % 360
}

test "before the first step, the feet stand on either side of the hips" {
  expect facing_east.standing_foot(:left) == Print { side: :left, x: 500, y: 376, angle: 352 }
  expect facing_east.standing_foot(:right) == Print { side: :right, x: 500, y: 424, angle: 8 }
}

test "in a tight right turn, the left foot lands to the right of the hips" {
  move = Move { pace: 100, turn: 90 }

  // The animal ends up facing down the screen, where its right is toward a smaller x.
  expect facing_east.after(move) == Pose { x: 571, y: 471, heading: 90, next_foot: :right }
  expect facing_east.footfall(move) == Print { side: :left, x: 552, y: 521, angle: 82 }
}

test "only the outer foot crosses, and only in a tight turn" (move: Move) {
  expect move.crosses(:left) == (move.turn > 50)
  expect move.crosses(:right) == (move.turn < -50)
}

test "the hips stop at the margin, and the feet stay on the stone" (pose: Pose, move: Move) {
  hips = pose.after(move)
  expect 120 <= hips.x <= 980 and 120 <= hips.y <= 660
  expect is_on_stone(pose.footfall(move))
  expect Side.all.all(side => is_on_stone(pose.standing_foot(side)))
}

test "in the farthest corners, the feet stay on the stone whichever way the animal faces" {
  x = each(brink, slab_width - brink)
  y = each(brink, slab_height - brink)
  for heading in 0..360 {
    for side in Side.all {
      pose = Pose { x, y, heading, next_foot: side }
      expect is_on_stone(pose.standing_foot(side))
      for turn in -120..=120 by 10 {
        expect is_on_stone(pose.footfall(Move { pace: fastest, turn }))
      }
    }
  }
}

test "a mirror image's step is the plain one, but for rounding" (pose: Pose, move: Move) {
  (plain, mirrored) = (Pose { ..pose, is_mirrored: false }, Pose { ..pose, is_mirrored: true })
  for (a, b) in [
    (plain.after(move).place(), mirrored.after(move).place()),
    (plain.footfall(move).place(), mirrored.footfall(move).place()),
  ] {
    expect (a.point - b.point).length() < 1.5 and a.angle == b.angle
  }
}

test "on a mirror image, the standing feet are flipped too, whichever way the animal faces" {
  for heading in 0..360 {
    pose = Pose { ..facing_east, heading }
    for side in Side.all {
      expect pose.mirrored().standing_foot(side.other()) == pose.standing_foot(side).mirrored()
    }
  }
}
