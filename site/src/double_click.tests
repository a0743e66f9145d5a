import test_tabs { BrowserTab, css, wait }

import ./gait { Move }
import ./geometry { Point }
import ./playing { Device, dance, open_on_touch_screen, open_page, press_at, tally }

with test_tabs

const the_dash: Text = css("nav a:nth-child(2)")

fn open_for(device: Device, address: Str = "/") -> BrowserTab {
  if device == :mouse { open_page(address) } else { open_on_touch_screen(390, 800, address) }
}

fn middle_of(tab: BrowserTab, target: Str) -> Point {
  box = tab.bounding_box(target)
  Point { x: (box.x + box.width / 2.0).round(), y: (box.y + box.height / 2.0).round() }
}

// Waits a second afterward, and returns where it pressed.
fn press_twice(tab: BrowserTab, device: Device, target: Str) -> Point {
  point = middle_of(tab, target)
  press_at(tab, device, point)
  wait(100ms)
  press_at(tab, device, point)
  wait(1s)
  point
}

test "double-clicking a slab opens it with no step, and a later click there takes one" {
  device = each(Device.all)
  tab = open_for(device)
  tab.click("Slabs")
  point = press_twice(tab, device, the_dash)
  expect tally(tab) == "0 of 11 prints lit, 0 stray steps" and tab.is_disabled("Step back")
  press_at(tab, device, point)
  expect tab.is_enabled("Step back")
}

test "double-clicking Dig up a new slab leaves no stray" {
  tab = open_page()
  tab.click("Slabs")
  _ = press_twice(tab, :mouse, "Dig up a new slab")
  expect tab.is_visible("A New Find") and tab.is_disabled("Step back")
}

test "double-clicking an answer adds no step to the mud, and the keys work at once" {
  tab = open_page("/?slab=mud")
  dance(tab, [Move { pace: 60, turn: 30 }; 4])
  tab.click("Start over")
  _ = press_twice(tab, :mouse, "Keep the dance")
  expect tab.is_visible("4 steps so far. There's room for 36 more.")
  tab.click("Start over")
  _ = press_twice(tab, :mouse, "Wipe the mud")
  expect tab.is_visible("0 steps so far. A dance needs at least 4.")

  dance(tab, [Move { pace: 60, turn: 30 }])
  tab.click("Start over")
  tab.click("Keep the dance")
  tab.press("space")
  expect tab.is_visible("2 steps so far. A dance needs at least 4.")
}
