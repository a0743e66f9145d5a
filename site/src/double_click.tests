import test_tabs { BrowserTab, css, wait }

import ./gait { Move }
import ./geometry { Point }
import ./playing {
  Device, dance, let_a_foot_land, move_mouse, open_on_touch_screen, open_page, press_at, stroll,
  tally,
}

with test_tabs

const the_dash: Text = css("nav a:nth-child(2)")

fn open_for(device: Device, address: Str = "/") -> BrowserTab {
  if device == :mouse { open_page(address) } else { open_on_touch_screen(390, 800, address) }
}

fn middle_of(tab: BrowserTab, target: Str) -> Point {
  box = tab.bounding_box(target)
  Point { x: (box.x + box.width / 2.0).round(), y: (box.y + box.height / 2.0).round() }
}

// Waits a second afterward, and returns where it pressed.
fn press_twice(tab: BrowserTab, device: Device, target: Str) -> Point {
  point = middle_of(tab, target)
  press_at(tab, device, point)
  wait(100ms)
  press_at(tab, device, point)
  wait(1s)
  point
}

test "double-clicking a slab opens it with no step, and a later click there takes one" {
  device = each(Device.all)
  tab = open_for(device)
  tab.click("Slabs")
  point = press_twice(tab, device, the_dash)
  expect tally(tab) == "0 of 11 prints lit, 0 stray steps" and tab.is_disabled("Step back")
  press_at(tab, device, point)
  expect tab.is_enabled("Step back")
}

test "double-clicking Dig up a new slab leaves no stray" {
  tab = open_page()
  tab.click("Slabs")
  _ = press_twice(tab, :mouse, "Dig up a new slab")
  expect tab.is_visible("A New Find") and tab.is_disabled("Step back")
}

test "double-clicking an answer adds no step to the mud, and the keys work at once" {
  tab = open_page("/?slab=mud")
  dance(tab, [Move { pace: 60, turn: 30 }; 4])
  tab.click("Start over")
  _ = press_twice(tab, :mouse, "Keep the dance")
  expect tab.is_visible("4 steps so far. There's room for 36 more.")
  tab.click("Start over")
  _ = press_twice(tab, :mouse, "Wipe the mud")
  expect tab.is_visible("0 steps so far. A dance needs at least 4.")

  dance(tab, [Move { pace: 60, turn: 30 }])
  tab.click("Start over")
  tab.click("Keep the dance")
  tab.press("space")
  expect tab.is_visible("2 steps so far. A dance needs at least 4.")
}

fn expect_no_effect(tab: BrowserTab, device: Device, point: Point) {
  // Hovering still aims.
  if device == :mouse { move_mouse(tab, point.x, point.y) }
  before = tab.screen()
  press_at(tab, device, point)
  let_a_foot_land()
  expect tab.screen() == before
}

test "whichever button closes a dialog, the second half of a double click does nothing" {
  set_time_limit(120s)
  device = each(Device.all)
  tab = open_for(device, "/?slab=mud")
  for (opener, closer) in [
    ("Start over", "Keep the dance"),
    ("Start over", "Wipe the mud"),
    ("Help", "Back to the slab"),
    ("Slabs", "Close"),
    ("Slabs", "Dig up a new slab"),
    ("Slabs", the_dash[..]),
  ] {
    dance(tab, [Move { pace: 60, turn: 30 }])
    tab.click(opener)
    tab.hover(closer)
    point = middle_of(tab, closer)
    press_at(tab, device, point)
    expect tab.count(css("dialog")) == 0
    wait(400ms)
    expect_no_effect(tab, device, point + Point { x: -20.0, y: -20.0 })
  }
}

test "nor does it work a control, when a click outside the dialog has closed it" {
  set_time_limit(120s)
  device = each(Device.all)
  tab = if device == :mouse { open_page() } else { open_on_touch_screen(1280, 800) }
  dance(tab, [Move { pace: 120, turn: 30 }])
  tab.set_frame_rate(1)
  for beneath in [
    "Step", "Step back", "Start over", "Hint", "Pace", "Turn", "Quick", "Mirror", "Make your own",
    "Slabs", "Sound", "Help",
  ] {
    point = middle_of(tab, beneath)
    tab.press_in("Help", "enter")
    press_at(tab, device, point)
    expect tab.count(css("dialog")) == 0
    wait(100ms)
    expect_no_effect(tab, device, point + Point { x: 0.0, y: 4.0 })
  }
}

test "just the clicks within half a second and 30 pixels of the one that closed it are ignored" {
  set_time_limit(120s)
  device = each(Device.all)
  tab = if device == :mouse { open_page() } else { open_on_touch_screen(1280, 800) }
  point = Point { x: 200.0, y: 400.0 }
  for (delay, x, y, steps) in [
    (490ms, 18.0, 24.0, false),
    (510ms, 0.0, 0.0, true),
    (0ms, 22.0, -22.0, true),
    (0ms, -31.0, 0.0, true),
  ] {
    tab.click("Help")
    press_at(tab, device, point)
    wait(delay)
    press_at(tab, device, point + Point { x, y })
    expect tab.is_enabled("Step back") == steps
    tab.press("z")
    wait(1s)
  }
}

test "a click that left its dialog open holds nothing up" {
  tab = open_page()
  tab.click("Help")
  point = middle_of(tab, css("dialog p:nth-of-type(2)"))
  press_at(tab, :mouse, point)
  tab.press("escape")
  press_at(tab, :mouse, point)
  expect tab.is_enabled("Step back")
}

// Going to a slab scrolls to the top, which can put it under the finger.
test "choosing a slab outside a dialog takes no step either, however the page was scrolled" {
  set_time_limit(120s)
  chooser = each("Mirror", "Next slab", "Turn it to stone")
  tab = open_on_touch_screen(
    800,
    700,
    if chooser == "Turn it to stone" { "/?slab=mud" } else { "/" },
  )
  if chooser != "Mirror" { dance(tab, stroll) }
  tab.scroll_by(css(".scene"), 0.0, 2000.0)
  address = tab.address()
  point = press_twice(tab, :finger, chooser)
  expect tab.address() != address and tab.is_disabled("Step back")
  press_at(tab, :finger, point)
  expect tab.is_enabled("Step back")
}
