import ./collection { Exhibit }

test "a foot comes down in its print, and stays there while the other one swings" {
  run = each(Exhibit.all).slab()
  for i, step in run.steps {
    (landing, _) = foot_at(step.print.side, run, F64(i) + 0.99)
    expect (landing.point - step.print.place().point).length() < 1.0
    for later in [1.0, 1.5, 1.99] {
      expect foot_at(step.print.side, run, F64(i) + later) == (step.print.place(), 0.0)
    }
  }
}

test "the tail swings to both sides of the hips" {
  run = Exhibit.dash.slab()

  // The wave takes a while to reach the tip, which is farthest out near these two moments.
  tips = [pi, 2.0 * pi].map(sway => Posture(run, 0.0, Poise { sway, swing: 60.0 }).spine[0].point)
  expect tips[0].y < F64(run.start.y) - 30.0 and tips[1].y > F64(run.start.y) + 30.0
}
