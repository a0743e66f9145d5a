import test_tabs

import ./playing { open_page }

test "the notes run from the slowest left turn to the fastest right turn" {
  expect pitch(Move { pace: 40, turn: -90 }) == 220.0
  expect pitch(Move { pace: 80, turn: 0 }) == 440.0
  expect pitch(Move { pace: 140, turn: 90 }).is_near(1046.5, 0.01)
}

test "sound stays off after a reload" with test_tabs {
  tab = open_page()
  expect tab.attribute("Sound", "aria-pressed") == "true"
  tab.click("Sound")
  tab.reload()
  expect tab.attribute("Sound", "aria-pressed") == "false"
}
