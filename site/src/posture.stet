// Where each part of the animal is at a moment of its walk.
import math { pi }

import ./gait { Move, Side }
import ./geometry { Place, Point, toward, turn_between }
import ./run { Run }

// How the animal carries itself. None of this moves its feet.
pub data Poise {
  // The spine curls into a turn, and the head looks toward the next one. Both are in degrees.
  curl: F64 = 0.0,
  gaze: F64 = 0.0,

  // The tail's place in its swing, in radians, and how many degrees its tip swings by.
  sway: F64 = 0.0,
  swing: F64 = 10.0,

  // How far the wings and the tail's fan are spread, from 0 to 1.
  display: F64 = 0.0,
}

pub Poise is vector

pub fn Poise.ease_toward(edit self, wanted: Poise, seconds: F64) {
  self += (wanted - self) * min(1.0, seconds * 5.0)
}

// While the player steers, the tail keeps time with any step that's under way, and otherwise idles.
pub fn Poise.follow_the_walk(edit self, under_way: Move?, next: Move, seconds: F64, beats: F64) {
  wanted = Poise {
    curl: F64(under_way?.turn else 0),
    gaze: F64(next.turn) * 0.6,
    sway: @sway,
    swing: if under_way is none { 14.0 } else { 30.0 },
  }

  @ease_toward(wanted, seconds)
  @sway += if under_way is none { seconds * 1.5 } else { beats * pi }
}

// `lift` is 0 on the ground, and 1 at the top of a swing.
pub data Leg { key side: Side, hip: Point, knee: Point, foot: Place, lift: F64 }

// The spine runs from the tip of the tail to the back of the head.
pub data Posture { spine: List<Place>, legs: List<Leg> }

pub const tail_joints = 14
const front_joints = 8
const joint_length = 11.0

// `beat` counts the steps that are done, so 2.5 is halfway through the third.
pub fn Posture.new(run: Run, beat: F64, poise: Poise) -> Posture {
  hips = hips_at(run, beat)
  Posture {
    spine: tail(hips, poise).reversed() + [hips] + front(hips, poise),
    legs: Side.all.map(side => leg(side, hips, run, beat)),
  }
}

pub fn hips_at(run: Run, beat: F64) -> Place {
  (done, part) = split(run, beat)
  step = run.steps.get(done) else return run.end().place()

  // The body surges in the middle of a step, which gives the walk a strut.
  step.from.during(step.move, (part + smooth(part)) / 2.0)
}

fn split(run: Run, beat: F64) -> (Int, F64) {
  done = beat.floor().to_int_clamped(0, run.steps.size)
  (done, beat - F64(done))
}

fn smooth(part: F64) -> F64 { part * part * (3.0 - 2.0 * part) }

fn tail(hips: Place, poise: Poise) -> List<Place> {
  var joints = List<Place>(), point = hips.point
  for i in 1..=tail_joints {
    along = F64(i) / F64(tail_joints)
    wave = poise.swing * (poise.sway - along * 2.6).sin()
    angle = hips.angle + (wave - poise.curl * 1.3) * along
    point -= toward(angle) * joint_length
    joints.push(Place { point, angle })
  }

  joints
}

fn front(hips: Place, poise: Poise) -> List<Place> {
  var joints = List<Place>(), point = hips.point
  for i in 1..=front_joints {
    along = F64(i) / F64(front_joints)
    nod = poise.swing * 0.3 * poise.sway.cos()
    angle = hips.angle + poise.curl * 0.3 * along + (poise.gaze + nod) * along * along
    point += toward(angle) * joint_length
    joints.push(Place { point, angle })
  }

  joints
}

fn leg(side: Side, hips: Place, run: Run, beat: F64) -> Leg {
  (foot, lift) = foot_at(side, run, beat)
  hip = hips.offset(0.0, 14.0 * side.sign)
  knee = (hips.offset(30.0, 52.0 * side.sign) + foot.offset(-14.0, 0.0)) / 2.0
  Leg { side, hip, knee, foot, lift }
}

fn foot_at(side: Side, run: Run, beat: F64) -> (Place, F64) {
  (done, part) = split(run, beat)
  last_step = run.steps[..done].last_where(step => step.print.side == side)
  from = (last_step?.print else run.start.standing_foot(side)).place()
  step = run.steps.get(done) else return (from, 0.0)
  if step.print.side != side { return (from, 0.0) }

  to = step.print.place()
  point = from.point + (to.point - from.point) * smooth(part)
  angle = from.angle + turn_between(from.angle, to.angle) * smooth(part)
  (Place { point, angle }, (part * pi).sin())
}
