// The recovered dance, which the animal performs once its slab is matched.
import math { pi }

import ./attempt { Attempt }
import ./geometry { Point }
import ./posture { Poise, Posture, hips_at }
import ./run { Run }

const seconds_a_beat = 0.55

// The animal spreads its feathers for this many beats before its first step.
const overture = 2.5

// The ribbon shows where the tip of the tail has been for this many beats.
const ribbon_beats = 2.0

data Mark { beat: F64, point: Point }

pub type Performance {
  pub readonly slab: Run,
  pub readonly poise: Poise = Poise {},
  beat: F64 = -overture,
  marks: List<Mark> = [],
}

// It's the dance that made the slab, whatever walk lit the prints, and nobody sees it any sooner.
pub fn Performance.new(attempt: Attempt) -> Performance {
  proved require attempt.is_matched() and not attempt.slab.is_mud()
  claim result.slab == attempt.slab and result.steps_done() == 0

  Performance { slab: attempt.slab }
}

pub fn Performance.steps_done(self) -> Int { @beat.floor().to_int_clamped(0, @slab.steps.size) }
pub fn Performance.is_over(self) -> Bool { @steps_done() == @slab.steps.size }
pub fn Performance.posture(self) -> Posture { Posture(@slab, max(0.0, @beat), @poise) }
pub fn Performance.ribbon(self) -> List<Point> { @marks.map(mark => mark.point) }

// The line that the hips have drawn so far, at four points to a step.
pub fn Performance.figure(self) -> List<Point> {
  beat = @beat.clamp(0.0, F64(@slab.steps.size))
  quarters = (beat * 4.0).ceil().to_int_clamped(0, @slab.steps.size * 4)
  List.filled_by(quarters + 1, i => hips_at(@slab, min(beat, F64(i) / 4.0)).point)
}

// Returns whether a foot landed.
pub fn Performance.advance(edit self, seconds: F64) -> Bool {
  claim @slab == old @slab
  claim identical(@beat, old @beat + seconds / seconds_a_beat)
  claim result == (@steps_done() > (old self).steps_done())

  done_before = @steps_done()
  beats = seconds / seconds_a_beat
  @beat += beats
  @poise.ease_toward(@wanted_poise(), seconds)
  @poise.sway += beats * pi * (if @is_over() { 0.35 } else { 1.0 })

  now = @beat
  if now > 0.0 and not @is_over() {
    @marks.push(Mark { beat: now, point: @posture().spine[0].point })
  }

  @marks.retain(mark => now - mark.beat < ribbon_beats)
  @steps_done() > done_before
}

fn Performance.wanted_poise(self) -> Poise {
  if @beat < 0.0 or @is_over() {
    return Poise { sway: @poise.sway, swing: 45.0, display: 1.0 }
  }

  turn = F64(@slab.steps[@steps_done()].move.turn)
  next_turn = F64(@slab.steps.get(@steps_done() + 1).map(step => step.move.turn) else 0)
  flap = 0.3 * (@beat * pi).sin()
  Poise {
    curl: turn,
    gaze: next_turn * 0.6,
    sway: @poise.sway,
    swing: 75.0,
    display: min(1.0, 0.5 + flap + turn.abs() / 120.0),
  }
}
