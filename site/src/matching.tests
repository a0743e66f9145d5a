const foot = Print { side: :left, x: 100, y: 100, angle: 10 }

test "a foot fits within 22 cm and 30 degrees, either way round" {
  expect fits(foot, Print { ..foot, x: 122 }) and not fits(foot, Print { ..foot, x: 123 })
  expect fits(foot, Print { ..foot, x: 85, y: 115 })
  expect not fits(foot, Print { ..foot, x: 84, y: 116 })
  expect fits(foot, Print { ..foot, angle: 40 }) and not fits(foot, Print { ..foot, angle: 41 })
  expect fits(foot, Print { ..foot, angle: 340 }) and not fits(foot, Print { ..foot, angle: 339 })
}

test "a left foot passes over a right print, however exactly it lands" {
  right = Print { ..foot, side: :right }
  expect choose(foot, [right], []) is none
  expect choose(foot, [right, Print { ..foot, x: 120 }], []) == 1
}

test "the nearest print that fits is chosen, and then the next nearest" {
  fossils = [
    Print { ..foot, x: 115 },
    Print { ..foot, angle: 90 },
    Print { ..foot, y: 95 },
    Print { ..foot, x: 90 },
  ]

  expect choose(foot, fossils, []) == 2
  expect choose(foot, fossils, [2, none]) == 3
  expect choose(foot, fossils, [2, 3]) == 0
  expect choose(foot, fossils, [2, 3, 0]) is none
}

test "a tie goes to the earlier print, and a bare slab has none to claim" {
  expect choose(foot, [Print { ..foot, x: 110 }, Print { ..foot, x: 90 }], []) == 0
  expect choose(foot, [], []) is none
}
