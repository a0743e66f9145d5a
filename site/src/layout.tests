// What shows on screens of each size.
import test_tabs { BrowserTab, css }

import ./playing { dance, moves_of, offer, open_on_touch_screen, readings }

with test_tabs

// The panel is 16 pixels from each side of a narrow window. In a wide one it's a column of 304.
fn expect_within_margins(tab: BrowserTab, target: Str, width: Int) {
  (left, right) = if width <= 800 { (16, width - 16) } else { (width - 328, width - 24) }
  for box in tab.bounding_boxes(target) {
    expect box.x > F64(left) - 0.1 and box.x + box.width < F64(right) + 0.1
  }

  expect not tab.overflows_horizontally(target)
}

test "on a narrow phone, the readings, the buttons, the caption and the strays show whole" {
  set_time_limit(120s)
  (width, height) = each((320, 568), (344, 700), (390, 800))
  tab = open_on_touch_screen(width, height)
  tab.type("Pace", "140")
  tab.type("Turn", "120")
  expect readings(tab) == "140 cm, 120° right"
  for target in [css(".reading"), "Start over", "Quick", css("hgroup p"), css(".strays")] {
    expect_within_margins(tab, target, width)
  }
}

test "on a narrow phone, a hint's way back shows whole" {
  set_time_limit(120s)
  tab = open_on_touch_screen(320, 568, "/?slab=pirouette")
  dance(tab, moves_of([(120, 15), (120, -15), (140, 0), (80, 45), (120, -30), (120, 0), (100, 15)]))
  tab.click("Hint")
  expect offer(tab) == ["Go back 4 steps"]
  expect_within_margins(tab, "Go back 4 steps", 320)
}
