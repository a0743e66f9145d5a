// The first half of a double click can uncover something that the second was never meant for.
import browser
import page
import router

import ./framing
import ./venue

// In milliseconds, and in pixels of the window.
const longest_gap = 500.0
const farthest = 30.0

// The end of a click or a tap, and how the page stood before that had any effect.
data Click { event: PointerEvent, was_in_dialog: Bool, slab: Text? }

var recent = List<Click>()

// A press is judged once, as it begins, however long it's then held.
type Verdict = unjudged | first | second
var latest = Verdict.unjudged

// The class of whatever a second press mustn't work after the first has gone to another slab.
pub const guarded: Literal = "guarded"

// Keeps such a second press from the controls inside it. One that acts as soon as it's pressed
// hears of it before the Guard does, so it has to ask `is_second`.
pub view Guard(children: view()) {
  <div
    style.display="contents"
    on.mount={listen(element)}
    on.pointerdown={_ = is_second(event)}
    on.pointerup={remember(event)}
  >
    children()
  </div>
}

pub fn is_second(press: PointerEvent) -> Bool {
  if @latest == :unjudged { @latest = judge(press) }
  @latest == :second
}

fn judge(press: PointerEvent) -> Verdict {
  follows_another = @recent.any(
    first => is_soon_after(first, press) and has_uncovered(first, press) and is_near(first, press)
  )

  if follows_another { :second } else { :first }
}

fn remember(event: PointerEvent) {
  if @latest == :second { return }
  @recent.retain(first => is_soon_after(first, event))
  @recent.push(Click {
    event,
    was_in_dialog: page.exists("dialog"),
    slab: router.query(venue.parameter),
  })
}

fn is_soon_after(first: Click, event: PointerEvent) -> Bool {
  event.time_stamp - first.event.time_stamp <= longest_gap
}

fn is_near(first: Click, event: PointerEvent) -> Bool {
  framing.pixels_between(first.event, event) <= farthest
}

// Closing a dialog can uncover anything. Going to another slab scrolls to the top, which can put
// the slab or its buttons under the finger.
fn has_uncovered(first: Click, press: PointerEvent) -> Bool {
  if first.was_in_dialog and not page.exists("dialog") { return true }
  if first.slab == router.query(venue.parameter) { return false }
  target = browser.event_of(press.handle)?.target?.as<browser.Element>()
  target?.closest(".{guarded}") is not none
}

// These hear each event before any control does.
fn listen(element: HTMLElement) {
  // A press on a dialog's backdrop stays unjudged, since it never gets to the Guard's own handler.
  element.on_pointerdown(_ => @latest = :unjudged, capture: true)
  element.on_mousedown(event => ignore_if_second(event), capture: true)
  element.on_click(event => ignore_if_second(event), capture: true)

  // If a key finds a dialog open, no click has closed that one.
  element.on_keydown(_ => if page.exists("dialog") { @recent.clear() }, capture: true)
}

// A slider follows the touch itself. Only they are listened to, since this can delay scrolling.
pub fn guard_sliders(element: HTMLElement) {
  element.on_touchstart(event => if @latest == :second { event.prevent_default() }, passive: false)
}

fn ignore_if_second(event: MouseEvent) {
  // The count of clicks is 0 if a key pressed the button.
  if @latest != :second or event.detail == 0 { return }
  event.prevent_default()
  event.stop_immediate_propagation()
}
