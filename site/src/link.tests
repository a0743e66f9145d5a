test "a link gives back its slab" (x: X, y: Y, heading: Degrees, moves: List<Move>) {
  slab = Run.record(Pose { x, y, heading }, moves)
  expect decode(encode(slab)) == (if 4 <= moves.size <= 40 { some(slab) } else { none })
}

test "a damaged link gives no slab" {
  start = "012c0190005a"
  steps = "6478".repeat(4)
  expect decode(start + steps)
    == Run.record(Pose { x: 300, y: 400, heading: 90 }, [Move { pace: 100, turn: 0 }; 4])
  expect decode(start + steps.repeat(10)) is not none

  expect decode("") is none and decode("fossil") is none and decode(start) is none
  expect decode("ffff0190005a" + steps) is none
  expect decode(start + steps + each("64", "ff78", "64ff")) is none
  expect decode(start + steps.repeat(10) + "6478") is none
}
