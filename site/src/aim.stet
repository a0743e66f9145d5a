// Who has the aim, which is the pace and the turn of the next step. Only this file changes it.
//
// The mouse or a finger has it by a lure, which the animal chases. The keys, the sliders, a hint
// and the start of a walk have it by setting a move. Whichever came last wins, except that a
// shaking hand can't undo a move that was set.
import ./framing
import ./gait { Move }
import ./game
import ./geometry { Point }
import ./steering { Nudge, chase, nudged }

const first_move = Move { pace: 60, turn: 0 }

// In pixels of the window.
const shake = 5.0

type Source = lure(Point) | set(Move)

var source = Source.set(first_move)

// Where the mouse was last seen, and where it has rested since a move was set. Events are kept
// whole, since reading each one's position would send every page test to Chromium.
var last_seen: PointerEvent? = none
var resting_at: PointerEvent? = none

pub live lure: Point? = if @source is :lure(point) { point } else { none }

pub live move = match @source {
  :lure(point) => chase(game.rehearsal.planned.walk.end(), point)
  :set(chosen) => chosen
}

pub fn set(chosen: Move) {
  @source = :set(chosen)
  @resting_at = @last_seen
}

pub fn reset() { set(first_move) }
pub fn nudge(way: Nudge) { set(nudged(@move, way)) }

pub fn follow_finger(event: PointerEvent) { @source = :lure(framing.point_under(event)) }

pub fn follow_mouse(event: PointerEvent) {
  if @resting_at is some(spot) and framing.pixels_between(spot, event) <= shake { return }
  @resting_at = none
  @source = :lure(framing.point_under(event))
}

// The move stays as the lure last had it.
pub fn drop_lure() { @source = :set(@move) }

// This hears the whole page, since the mouse may come to rest anywhere on it.
pub fn watch_mouse(event: PointerEvent) {
  if not event.touch { @last_seen = event }
}
