const start = Pose { x: 200, y: 400, heading: 0 }
const moves = [Move { pace: 40, turn: 0 }, Move { pace: 140, turn: 0 }, Move { pace: 80, turn: 0 }]

test "a run leaves a print for each move, with alternate feet" {
  run = Run.record(start, moves)
  expect run.moves() == moves
  expect run.prints().map(print => (print.side, print.x))
    == [(:left, 260), (:right, 450), (:left, 500)]
  expect run.end() == Pose { x: 460, y: 400, heading: 0, next_foot: :right }
}

test "stepping back undoes a step, and does nothing at the start" {
  var run = Run.record(start, moves)
  run.step_back()
  expect run == Run.record(start, moves[..2])
  for _ in 0..3 { run.step_back() }
  expect run == Run(start)
}

test "a mirror image starts on the other side and the other foot, and turns the other way" {
  mirror = Run.record(start, [Move { pace: 100, turn: 90 }]).mirrored()
  expect mirror.start == Pose { x: 900, y: 400, heading: 180, next_foot: :right, is_mirrored: true }
  expect mirror.moves() == [Move { pace: 100, turn: -90 }]
  expect mirror.prints() == [Print { side: :right, x: 848, y: 521, angle: 98 }]
}

fn expect_an_exact_flip(run: Run) {
  mirror = run.mirrored()
  expect mirror.steps.size == run.steps.size and mirror.mirrored() == run
  for i, print in run.prints() {
    flipped = mirror.steps[i].print
    expect flipped.x + print.x == 1100 and flipped.y == print.y and flipped.side != print.side
    expect (flipped.angle + print.angle) % 360 == 180
  }
}

test "any run's prints are flipped exactly, and twice gives it back" (
  from: Pose,
  dance: List<Move>,
) {
  expect_an_exact_flip(Run.record(from, dance))
}

// Rounded the same way on both sides, the last print at 60° would be 27 cm out.
test "a mirror image doesn't drift where every step ends on half a centimeter" {
  from = Pose { x: 300, y: 120, heading: each(0, 30, 60, 120) }
  expect_an_exact_flip(Run.record(from, [Move { pace: 21, turn: 0 }; 28]))
}
