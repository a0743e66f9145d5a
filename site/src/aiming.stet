// Finds the pace and the turn that put a foot in a print.
import ./gait { Move, Pose, Print, Turn, fastest, slowest }
import ./matching { choose, is_over, reach, squared_distance, twist }

// A centimeter more of pace moves the foot by no more than this, apart from rounding, which can add
// less than `rounding` in all.
const travel_per_pace = 1.5
const rounding = 2.0

// Of all the moves that light `target`, the one whose foot is the best fit. That's the least sum of
// its squared distance, and of `toe_weight` times the square of the degrees that it's out by.
pub fn best_move(from: Pose, fossils: [Print], lit: [Int?], target: Int, toe_weight: F64) -> Move? {
  require 0 <= target < fossils.size
  claim never panics
  claim terminates
  claim if result is some(move) { choose(from.footfall(move), fossils, lit) == some(target) }

  fossil = fossils[target]
  if fossil.side != from.next_foot { return none }

  // The toes turn just as the hips do, whatever the pace.
  straight = from.footfall(Move { pace: slowest, turn: 0 })
  true_turn = (fossil.angle - straight.angle + 180).floor_mod(360) - 180

  var best: Move? = none, least_misfit = F64.infinity()
  for i in 0..=2 * twist {
    // These go 0, 1, -1, 2, -2 and so on, so that the toes only get worse.
    out_by = if i % 2 == 1 { (i + 1) / 2 } else { -i / 2 }
    toe_misfit = toe_weight * F64(out_by * out_by)
    if toe_misfit >= least_misfit { break }
    turn = Turn.of(true_turn + out_by) else continue

    var pace = slowest
    while pace <= fastest {
      move = Move { pace, turn }
      foot = from.footfall(move)
      gap = F64(squared_distance(foot, fossil))
      if gap + toe_misfit < least_misfit
          and is_over(foot, fossil)
          and choose(foot, fossils, lit) == some(target) {
        best = move
        least_misfit = gap + toe_misfit
      }

      // It passes over the paces that can't bring the foot near enough to do better.
      too_far_by = gap.sqrt() - rounding - min(F64(reach), (least_misfit - toe_misfit).sqrt())
      pace += (too_far_by / travel_per_pace).to_int_clamped(1, fastest)
    }
  }

  best
}
