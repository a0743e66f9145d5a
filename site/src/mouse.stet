// Where the mouse rests. A hand shakes, and that mustn't undo an aim that was set by other means.

// In pixels of the window.
const shake = 5.0

// Events are kept whole, since reading each one's position would send every page test to Chromium.
var latest: PointerEvent? = none
var rest: PointerEvent? = none

pub fn follow(event: PointerEvent) {
  if not event.touch { @latest = event }
}

// The mouse counts as resting from now until it's moved by more than a shake.
pub fn settle() { @rest = @latest }

// Ends the rest if this move is more than a shake, and returns whether the mouse is awake.
pub fn stir(event: PointerEvent) -> Bool {
  from = @rest else return true
  if (event.client_x - from.client_x).hypot(event.client_y - from.client_y) > shake { @rest = none }
  @rest is none
}
