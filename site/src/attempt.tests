import ./gait { Pose }

const ahead = Move { pace: 100, turn: 0 }
const slab = Run.record(Pose { x: 200, y: 400, heading: 0 }, [ahead, ahead, ahead])

test "steps that are a little out still match the slab" {
  var attempt = Attempt(slab)
  attempt.step(Move { pace: 110, turn: 3 })
  attempt.step(Move { pace: 90, turn: -8 })
  expect attempt.lit_count() == 2 and not attempt.is_matched()
  attempt.step(Move { pace: 100, turn: 5 })
  expect attempt.is_matched() and attempt.stray_count() == 0
}

test "a stray step lights nothing, and stepping back puts a print out again" {
  var attempt = Attempt(slab)
  attempt.step(ahead)
  attempt.step(Move { pace: 100, turn: 60 })
  expect attempt.claimed == [0, none] and attempt.stray_count() == 1
  attempt.step_back()
  expect attempt.is_lit(0) and attempt.stray_count() == 0
  attempt.step_back()
  expect attempt == Attempt(slab)
}

test "prints can be lit out of order" {
  var attempt = Attempt(slab)
  attempt.step(Move { pace: 70, turn: 0 })
  attempt.step(Move { pace: 120, turn: 0 })
  expect attempt.claimed == [none, 1]
}

test "prints that lie on top of each other need a footfall each" {
  spin = Move { pace: 40, turn: 90 }
  var attempt = Attempt(Run.record(slab.start, [spin; 8]))
  for _ in 0..4 { attempt.step(spin) }
  expect attempt.slab.prints()[..4] == attempt.slab.prints()[4..]
  expect attempt.lit_count() == 4
  for _ in 0..4 { attempt.step(spin) }
  expect attempt.is_matched()
}
