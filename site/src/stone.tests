test "the stone's edge runs all the way round the ground that feet can reach" {
  numbers =
    outline[1..outline.size - 1].replace("L", " ").words().list().filter_map(n => n.to_int())
  corners = List.filled_by(numbers.size / 2, i => (numbers[2 * i], numbers[2 * i + 1]))

  for i, (from_x, from_y) in corners {
    (to_x, to_y) = corners[(i + 1) % corners.size]
    for part in 0..=100 {
      x = from_x + (to_x - from_x) * part / 100
      y = from_y + (to_y - from_y) * part / 100
      expect x < 45 or x > 1055 or y < 45 or y > 735
    }
  }

  expect corners.any(((x, y)) => x < 100 and y < 100)
    and corners.any(((x, y)) => x > 1000 and y < 100)
  expect corners.any(((x, y)) => x < 100 and y > 680)
    and corners.any(((x, y)) => x > 1000 and y > 680)
}
