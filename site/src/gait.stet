// The walking model. The dinosaur takes one step to a beat, and its pace and turn decide where the
// foot comes down. Poses and prints are rounded to whole centimeters and degrees, so that a run can
// be repeated exactly.
import json { Json }

import ./geometry { Place, Point, toward }

pub const slab_width = 1100
pub const slab_height = 780

// The hips stay this far inside the slab, which keeps even the longest stride on the stone.
pub const margin = 120

// A link may start the hips outside the margin, but only this near the edge, where both feet still
// stand on the stone.
const brink = 70

pub const slowest = 20
pub const fastest = 140
pub const tightest = 120

// On a straight line, each foot lands this far to its own side.
const straddle = 24.0

// In any tighter turn than this, the outer foot crosses the middle of the body.
const crossing_turn = 50

const toe_out = 8.0

pub type X = Int where 0 <= it <= slab_width
pub type Y = Int where 0 <= it <= slab_height
pub type HipX = Int where brink <= it <= slab_width - brink
pub type HipY = Int where brink <= it <= slab_height - brink
pub type Degrees = Int where 0 <= it < 360

// How many centimeters the hips travel in a beat.
pub type Pace = Int where slowest <= it <= fastest

// How many degrees the heading changes in a beat.
pub type Turn = Int where -tightest <= it <= tightest

pub table Side | sign: F64 {
  left         | -1.0
  right        | 1.0
}

pub fn Side.other(self) -> Side {
  if self == :left { :right } else { :left }
}

// All that a player controls.
pub data Move { pace: Pace, turn: Turn }
pub Move is Json

// The hips between two steps, and the foot that will step next.
pub data Pose {
  x: HipX,
  y: HipY,
  heading: Degrees,
  next_foot: Side = :left,

  // Rounding favors one side, by up to a centimeter a step. On a mirror image it has to favor the
  // other, or the two trails would drift apart. So there a step is worked out on the first slab,
  // and flipped.
  is_mirrored: Bool = false,
}

// The mark that a foot makes, whether today or long ago.
pub data Print { side: Side, x: X, y: Y, angle: Degrees }

pub fn Move.mirrored(self) -> Move {
  claim result.pace == @pace and result.turn + @turn == 0

  Move { pace: @pace, turn: -@turn }
}

pub fn Pose.mirrored(self) -> Pose {
  claim result.x + @x == 1100 and result.y == @y and (result.heading + @heading) % 360 == 180
  claim result.next_foot != @next_foot and result.is_mirrored != @is_mirrored

  Pose {
    x: slab_width - @x,
    y: @y,
    heading: mirrored_angle(@heading),
    next_foot: @next_foot.other(),
    is_mirrored: not @is_mirrored,
  }
}

pub fn Print.mirrored(self) -> Print {
  claim result.x + @x == 1100 and result.y == @y and (result.angle + @angle) % 360 == 180
  claim result.side != @side

  Print { side: @side.other(), x: slab_width - @x, y: @y, angle: mirrored_angle(@angle) }
}

fn mirrored_angle(angle: Degrees) -> Degrees { (180 - angle).floor_mod(360) }

pub fn Pose.place(self) -> Place {
  Place { point: Point { x: F64(@x), y: F64(@y) }, angle: F64(@heading) }
}

pub fn Print.place(self) -> Place {
  Place { point: Point { x: F64(@x), y: F64(@y) }, angle: F64(@angle) }
}

// Where the hips are when `part` of a step is done, from 0 to 1. At the margin they slide along it,
// so every move can be made from every pose.
pub fn Pose.during(self, move: Move, part: F64) -> Place {
  from = @place()
  turn = F64(move.turn) * part
  free = from.point + toward(from.angle + turn / 2.0) * (F64(move.pace) * part)

  // Hips that start outside the margin take the whole step to come inside it.
  outside = from.point - within_margin(from.point)
  Place { point: within_margin(free) + outside * (1.0 - part), angle: from.angle + turn }
}

fn within_margin(point: Point) -> Point {
  Point {
    x: point.x.clamp(F64(margin), F64(slab_width - margin)),
    y: point.y.clamp(F64(margin), F64(slab_height - margin)),
  }
}

pub fn Pose.after(self, move: Move) -> Pose {
  claim result.next_foot != @next_foot
  claim 120 <= result.x <= 980 and 120 <= result.y <= 660

  if @is_mirrored {
    @mirrored().plain_after(move.mirrored()).mirrored()
  } else {
    @plain_after(move)
  }
}

fn Pose.plain_after(self, move: Move) -> Pose {
  (x, y, heading) = rounded(@during(move, 1.0), inset: margin)
  Pose { x, y, heading, next_foot: @next_foot.other() }
}

pub fn Pose.footfall(self, move: Move) -> Print {
  claim result.side == @next_foot

  if @is_mirrored {
    @mirrored().plain_footfall(move.mirrored()).mirrored()
  } else {
    @plain_footfall(move)
  }
}

// The foot lands half a step ahead of the hips, which pass over it during the next step.
fn Pose.plain_footfall(self, move: Move) -> Print {
  plant(@next_foot, @during(move, 1.0), F64(move.pace) / 2.0, spread(@next_foot, move))
}

// The same step on the other side lands in just the mirrored place, to the centimeter.
pub proof fn steps_alike_in_the_mirror(pose: Pose, move: Move) {
  claim pose.mirrored().footfall(move.mirrored()) == pose.footfall(move).mirrored()
  claim pose.mirrored().after(move.mirrored()) == pose.after(move).mirrored()
}

// Where a foot is before the first step.
pub fn Pose.standing_foot(self, side: Side) -> Print { plant(side, @place(), 0.0, straddle) }

pub fn Move.crosses(self, foot: Side) -> Bool { spread(foot, self) < 0.0 }

// How far to its own side a foot lands. A turn draws the outer foot inward, as far as the other
// foot's line.
fn spread(foot: Side, move: Move) -> F64 {
  turn_away = max(0.0, -foot.sign * F64(move.turn))
  straddle * max(-1.0, 1.0 - turn_away / F64(crossing_turn))
}

fn plant(side: Side, hips: Place, ahead: F64, outward: F64) -> Print {
  point = hips.offset(ahead, outward * side.sign)
  (x, y, angle) = rounded(Place { point, angle: hips.angle + toe_out * side.sign })
  Print { side, x, y, angle }
}

fn rounded(place: Place, inset: Int = 0) -> (X, Y, Degrees) {
  (
    place.point.x.round().to_int_clamped(inset, slab_width - inset),
    place.point.y.round().to_int_clamped(inset, slab_height - inset),
    place.angle.round().to_int_clamped().floor_mod(360),
  )
}
