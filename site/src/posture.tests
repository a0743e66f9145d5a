import ./collection { Exhibit }
import ./gait { Move, Pose }

test "a foot comes down in its print, and stays there while the other one swings" {
  run = each(Exhibit.all).slab()
  for i, step in run.steps {
    (landing, _) = foot_at(step.print.side, run, F64(i) + 0.99)
    expect (landing.point - step.print.place().point).length() < 1.0
    for later in [1.0, 1.5, 1.99] {
      expect foot_at(step.print.side, run, F64(i) + later) == (step.print.place(), 0.0)
    }
  }
}

test "the tail swings to both sides of the hips" {
  run = Exhibit.dash.slab()

  // The wave takes a while to reach the tip, which is farthest out near these two moments.
  tips = [pi, 2.0 * pi].map(sway => Posture(run, 0.0, Poise { sway, swing: 60.0 }).spine[0].point)
  expect tips[0].y < F64(run.start.y) - 30.0 and tips[1].y > F64(run.start.y) + 30.0
}

fn joints(run: Run, beat: F64) -> List<Point> {
  posture = Posture(run, beat, Poise {})
  posture.spine.map(joint => joint.point) + posture.legs.map(leg => leg.foot.point)
}

// The quickest thing is a foot, which swings less than 8 cm in a hundredth of a beat.
test "no part of the animal jumps, from where it first stands to where it ends" (
  start: Pose,
  moves: [Move; 3],
) {
  run = Run.record(start, moves)
  var before = joints(Run(start), 0.0)
  for hundredth in 0..=300 {
    now = joints(run, F64(hundredth) / 100.0)
    for i, joint in now { expect (joint - before[i]).length() < 8.0 }
    before = now
  }
}
