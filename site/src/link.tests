test "a link gives back its slab" (x: HipX, y: HipY, heading: Degrees, moves: List<Move>) {
  slab = Run.record(Pose { x, y, heading }, moves)
  expect decode(encode(slab)) == (if 4 <= moves.size <= 40 { some(slab) } else { none })
}

test "a damaged link gives no slab" {
  start = "012c0190005a"
  steps = "6478".repeat(4)
  expect decode(start + steps)
    == Run.record(Pose { x: 300, y: 400, heading: 90 }, [Move { pace: 100, turn: 0 }; 4])
  expect decode(start + steps.repeat(10)) is not none

  expect decode("") is none and decode("fossil") is none and decode(start) is none
  expect decode("ffff0190005a" + steps) is none
  expect decode(start + steps + each("64", "ff78", "64ff")) is none
  expect decode(start + steps.repeat(10) + "6478") is none
}

test "a link that's cut between two moves gives the slab as far as the cut" {
  (start, moves) = (Pose { x: 300, y: 400, heading: 0 }, [Move { pace: 50, turn: 15 }; 8])
  kept = each(0..8)
  expect decode(encode(Run.record(start, moves)).first_bytes(12 + 4 * kept))
    == (if kept >= 4 { some(Run.record(start, moves[..kept])) } else { none })
}

test "a link that would stand the animal off the stone gives no slab" {
  expect decode("0000000000e18c788c788c788c78") is none

  // These start at (70, 70) and (1030, 710), and the rest are a centimeter farther out.
  heading_and_steps = "00e1" + "8c78".repeat(4)
  expect decode(each("00460046", "040602c6") + heading_and_steps) is not none
  expect decode(each("00450046", "00460045", "040702c6", "040602c7") + heading_and_steps) is none
}

// The quarry once dug up slabs such as this one, and people may have sent them to each other.
test "a link that starts outside the margin, but on the stone, keeps its start" {
  slab = decode("01320051000f8c8778698c8778a528d2" + "8c6978878c69784b281e".repeat(3))
  expect slab?.start == Pose { x: 306, y: 81, heading: 15 }
}
