// What the mouse and the fingers do on the slab. A pen counts as a mouse.
import browser

import ./aim
import ./double_click
import ./game
import ./touch { Touch }

// A pointer is `gone` once it has left the slab, or the browser has taken it over.
pub type Phase = moved | down | up | gone

var touch = Touch()

pub fn handle(phase: Phase, event: PointerEvent) {
  if phase == :down and double_click.is_second(event) { return }
  if event.touch { handle_finger(phase, event) } else { handle_mouse(phase, event) }
}

// A mouse aims by hovering, and pressing it takes the step that's shown, whatever aimed that.
fn handle_mouse(phase: Phase, event: PointerEvent) {
  match phase {
    :moved => aim.follow_mouse(event)
    :down => {
      // Some pens can't hover.
      if event.pen and aim.lure is none { aim.follow_mouse(event) }
      if event.button == 0 { game.hold(:mouse_button) }
    }
    :up => game.let_go(:mouse_button)
    :gone => {
      game.let_go(:mouse_button)
      aim.drop_lure()
    }
  }
}

// A finger can't hover, so it aims while it's down, and steps when it's lifted. Sliding it off the
// slab first calls the step off, and so does a second finger.
fn handle_finger(phase: Phase, event: PointerEvent) {
  match phase {
    :moved => if @touch.is_steered_by(event.id) { aim.follow_finger(event) }
    :down => {
      // A lift that was never reported mustn't call off every touch after it.
      if is_only_finger(event) { @touch = Touch() }
      @touch.put_down(event.id)
      if @touch.is_steered_by(event.id) { aim.follow_finger(event) } else { aim.drop_lure() }
    }
    :up => {
      is_on_slab = 0.0 <= event.x <= event.width and 0.0 <= event.y <= event.height
      if @touch.is_steered_by(event.id) and is_on_slab and aim.lure is not none { game.step() }
      end_touch(event.id)
    }
    :gone => end_touch(event.id)
  }
}

fn end_touch(finger: Int) {
  @touch.lift(finger)
  aim.drop_lure()
}

// Whether no other finger was anywhere on the screen when this one came down.
fn is_only_finger(event: PointerEvent) -> Bool {
  browser.event_of(event.handle)?.as<browser.PointerEvent>()?.is_primary == true
}
