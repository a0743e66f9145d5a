import test_tabs { css, wait }

import ./playing { open_page, readings }

with test_tabs

test "the help lists the keys, which don't steer while it's open" {
  tab = open_page()
  tab.click("Help")
  expect tab.has_text(css("dialog"), "within 22 cm and 30°") and tab.is_visible("Turn left")
  tab.press("up")
  tab.click("Back to the slab")
  expect readings(tab) == "60 cm, straight"
  tab.press("up")
  expect readings(tab) == "80 cm, straight"
}

test "an arrow key goes one notch, even when a slider has the focus" {
  tab = open_page()
  tab.press_in("Pace", "up")
  tab.press_in("Turn", "left")
  expect readings(tab) == "80 cm, 15° left"
  tab.press_in("Turn", "down")
  expect readings(tab) == "60 cm, 15° left"
}

test "the page survives random use" {
  set_time_limit(120s)
  tab = open_page()
  for _ in 0..4 {
    tab.run_random_steps(15)
    wait(1s)
  }
}
