// Turns what the player does into a pace and a turn.
import ./gait { Move, Pose, fastest, slowest, tightest }
import ./geometry { Point, turn_between }

// The keys go by notches, and the museum's dances keep to them.
pub const pace_notch = 20
pub const turn_notch = 15

// The lure stays about this far ahead of the footfall, so that a finger doesn't hide the print.
const lead = 55.0

// The animal goes faster the farther off the lure is, and turns toward it.
pub fn chase(pose: Pose, lure: Point) -> Move {
  away = lure - pose.place().point

  // A foot lands one and a half paces off. The turn is wider than the lure's bearing, since the
  // animal gets there along a curve.
  pace = (away.length() - lead) / 1.5
  turn = turn_between(F64(pose.heading), away.angle()) * 1.3
  Move {
    pace: pace.round().to_int_clamped(slowest, fastest),
    turn: turn.round().to_int_clamped(-tightest, tightest),
  }
}

pub type Nudge = faster | slower | left | right

// Goes to the next notch, even from between two.
pub fn nudged(move: Move, nudge: Nudge) -> Move {
  claim match nudge {
    :faster => result.turn == move.turn and is_next_notch(move.pace, result.pace, 20, 140)
    :slower => result.turn == move.turn and is_next_notch(-move.pace, -result.pace, 20, -20)
    :left => result.pace == move.pace and is_next_notch(-move.turn, -result.turn, 15, 120)
    :right => result.pace == move.pace and is_next_notch(move.turn, result.turn, 15, 120)
  }

  match nudge {
    :faster => Move { ..move, pace: min(notch_above(move.pace, pace_notch), fastest) }
    :slower => Move { ..move, pace: max(notch_below(move.pace, pace_notch), slowest) }
    :left => Move { ..move, turn: max(notch_below(move.turn, turn_notch), -tightest) }
    :right => Move { ..move, turn: min(notch_above(move.turn, turn_notch), tightest) }
  }
}

spec fn is_next_notch(from: Int, to: Int, notch: Int, limit: Int) -> Bool {
  if from == limit { to == limit } else { to % notch == 0 and from < to <= from + notch }
}

fn notch_above(value: Int, notch: Int) -> Int { (value.floor_div(notch) + 1) * notch }
fn notch_below(value: Int, notch: Int) -> Int { -notch_above(-value, notch) }
