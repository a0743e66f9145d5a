const start = Pose { x: 200, y: 400, heading: 0 }
const moves = [Move { pace: 40, turn: 0 }, Move { pace: 140, turn: 0 }, Move { pace: 80, turn: 0 }]

test "a run leaves a print for each move, with alternate feet" {
  run = Run.record(start, moves)
  expect run.moves() == moves
  expect run.prints().map(print => (print.side, print.x))
    == [(:left, 260), (:right, 450), (:left, 500)]
  expect run.end() == Pose { x: 460, y: 400, heading: 0, next_foot: :right }
}

test "stepping back undoes a step, and does nothing at the start" {
  var run = Run.record(start, moves)
  run.step_back()
  expect run == Run.record(start, moves[..2])
  for _ in 0..3 { run.step_back() }
  expect run == Run(start)
}
