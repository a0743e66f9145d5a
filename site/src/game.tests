// What the page shows and does while a foot is in the air. The straight slab's prints are at
// x = 450, 550, 650 and 750, and a step takes 900 ms.
import test_tabs { BrowserTab, css, wait }

import ./playing { let_a_foot_land, open_page, open_straight_slab, readings, tally, transform }

with test_tabs

test "the next step is aimed from where the one in the air will end" {
  tab = open_straight_slab(100)
  tab.type("Pace", "100")
  tab.click("Step")
  wait(300ms)
  expect tally(tab) == "0 of 4 prints lit, 0 stray steps"
  expect tab.is_visible("Next is the right foot") and tab.is_visible("That fits. Take the step.")
  expect transform(tab, ".aim.fit .outline")
    == "translate(550.0 424.0) rotate(8.0) scale(1 1) scale(1.1)"

  // This is 205 cm ahead of where the hips will be.
  tab.point_at(css(".scene"), 605.0, 400.0)
  expect readings(tab) == "100 cm, straight"
}

test "a print that a step in the air will light isn't offered again" {
  tab = open_straight_slab(100)
  tab.type("Pace", "100")
  tab.click("Step")
  tab.type("Pace", "20")
  tab.click("Step")
  expect transform(tab, ".outline").starts_with("translate(450.0 376.0)")
  expect tab.count(css(".lit")) == 0 and tab.count(css(".aim.fit")) == 0
  expect tab.is_visible("That print is already lit.")
}

test "the animal walks the player's steps, and a stray leaves its mark when it lands" {
  tab = open_straight_slab(100)
  expect transform(tab, ".pelvis") == "translate(300.0 400.0) rotate(0.0)"
  tab.click("Step")
  wait(500ms)
  x = transform(tab, ".pelvis").strip_prefix("translate(")?.cut(' ').0.to_float() else panic("no x")
  expect 320.0 < x < 345.0 and tab.count(css(".scuff")) == 0
  wait(1s)
  expect transform(tab, ".pelvis") == "translate(360.0 400.0) rotate(0.0)"
  expect transform(tab, ".foot.left").starts_with("translate(390.0 376.0) rotate(352.0)")
  expect transform(tab, ".foot.right").starts_with("translate(300.0 424.0) rotate(8.0)")
  expect tab.count(css(".scuff")) == 1
}

test "in the mud, a step in the air is counted, but has left no print" {
  tab = open_page("/?slab=mud")
  tab.click("Step")
  expect tab.has_text(css("aside"), "1 step so far.") and tab.count(css(".fossil")) == 0
  let_a_foot_land()
  expect tab.count(css(".fossil")) == 1
}

test "stepping back or starting over halts the animal, even if Space is still held" {
  tab = open_straight_slab(100)
  tab.type("Pace", "100")
  tab.key_down("space")
  wait(2200ms)
  (key, lit) = each(("z", 2), ("r", 0))
  tab.press(key)
  wait(3s)
  expect tally(tab) == "{lit} of 4 prints lit, 0 stray steps"
}

test "a step waits while its tab is hidden" {
  tab = open_straight_slab(100)
  tab.type("Pace", "100")
  tab.click("Step")
  tab.hide()
  wait(10s)
  tab.show()
  wait(300ms)
  expect tab.count(css(".lit")) == 0
  wait(1s)
  expect tab.count(css(".lit")) == 1
}

type Gesture = space | button | leave_slab | tap_slab

data Held { space: Bool = false, button: Bool = false }

// Space and the mouse's button are pressed if they're up, and let go if they're down.
fn Held.make(edit self, tab: BrowserTab, gesture: Gesture) {
  match gesture {
    :space => {
      if @space { tab.key_up("space") } else { tab.key_down("space") }
      @space = not @space
    }
    :button => {
      tab.hover(css(".scene"))
      if @button { tab.pointer_up() } else { tab.pointer_down() }
      @button = not @button
    }
    :leave_slab => {
      tab.hover(css(".scene"))
      tab.hover("Step")
    }
    :tap_slab => tab.tap(css(".scene"))
  }
}

test "after any gesture, the animal walks on just if Space or the mouse is still held" {
  set_time_limit(120s)
  tab = open_page("/?slab=mud")
  tab.resize(560, 400)
  tab.click("Quick")
  var held = Held {}
  if each(true, false) { held.make(tab, :space) }
  if each(true, false) { held.make(tab, :button) }

  // The toggles come in pairs, so each gesture begins with the same things held.
  for gesture in [Gesture.leave_slab, :tap_slab, :space, :space, :button, :button] {
    held.make(tab, gesture)
    steps_so_far = tab.texts(css("aside > [role=status]"))
    wait(1300ms)
    expect (tab.texts(css("aside > [role=status]")) != steps_so_far) == (held.space or held.button)
  }
}

test "an animal that starts outside the margin walks in from where it stands" {
  // This starts at (70, 70), and heads for the middle at 100 cm a step.
  tab = open_page("/?slab=00460046002d6478647864786478")
  tab.type("Pace", "100")
  tab.click("Step")
  expect transform(tab, ".pelvis") == "translate(70.0 70.0) rotate(45.0)"
  let_a_foot_land()
  expect transform(tab, ".pelvis") == "translate(141.0 141.0) rotate(45.0)"
}
