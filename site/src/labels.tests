import ./gait { X, Y }

fn at(x: X, y: Y) -> Print { Print { side: :left, x, y, angle: 0 } }

test "a number gives way to the nearest spot that no other pile needs" {
  room = Room { x: 40, y: 30 }
  expect spots_for([at(500, 400), at(511, 400), at(520, 365)], room)
    == [Spot { x: 500, y: 400 }, Spot { x: 511, y: 430 }, Spot { x: 520, y: 365 }]
}

test "twenty numbers find room on the slab, even in a corner" (room: Room, x: X, y: Y) {
  // No print is within 46 cm of the edge, so a number that stays on its own is on the slab.
  inset = max(30, max(room.x, room.y) / 2)
  homes = List.filled_by(
    20,
    i => at(
      (x + i % 5 * 11).clamp(inset, 1100 - inset),
      (y + i / 5 * 11).clamp(inset, 780 - inset),
    ),
  )
  for spot in spots_for(homes, room) {
    expect room.x / 2 <= spot.x <= 1100 - room.x / 2 and room.y / 2 <= spot.y <= 780 - room.y / 2
  }
}
