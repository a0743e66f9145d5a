import ./attempt { retrace }
import ./gait { Move, Pose }

type Dance = List<Move> where 1 <= it.size <= 40
type FrameRate = Int where 10 <= it <= 60

test "any slab's performance takes every step in turn, and ends in the last two prints" (
  start: Pose,
  dance: Dance,
  rate: FrameRate,
) {
  slab = Run.record(start, dance)
  var show = Performance(retrace(slab)), landings = List<Int>()

  // That's 0.55 s a step, and two seconds for the overture.
  for _ in 0..rate * (dance.size * 55 + 200) / 100 {
    if show.advance(1.0 / F64(rate)) { landings.push(show.steps_done()) }
  }

  expect landings == List.filled_by(dance.size, i => i + 1) and show.is_over()
  for print in slab.prints()[max(dance.size - 2, 0)..] {
    expect show.posture().legs.any(leg => leg.side == print.side and leg.foot == print.place())
  }
}
