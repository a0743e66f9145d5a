import ./collection { Exhibit }

test "the coach says why a footfall wouldn't light a print" {
  var attempt = Attempt(Exhibit.stroll.slab())
  first = attempt.slab.steps[0]
  expect judge(attempt, first.print) == :fit
  expect judge(attempt, Print { ..first.print, angle: 90 }) == :wrong_angle
  expect judge(attempt, Print { ..first.print, side: :right }) == :wrong_foot
  expect judge(attempt, Print { ..first.print, y: 50 }) == :bare_stone
  attempt.step(first.move)
  expect judge(attempt, first.print) == :already_lit
}
