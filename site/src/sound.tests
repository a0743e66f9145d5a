import test_tabs { css, open_tab, wait }

import ./playing { dance, open_straight_slab }

test "the notes run from the slowest left turn to the fastest right turn" {
  expect pitch(Move { pace: 20, turn: -120 }) == 220.0
  expect pitch(Move { pace: 80, turn: 0 }) == 440.0
  expect pitch(Move { pace: 140, turn: 120 }).is_near(1046.5, 0.01)
}

test "sound stays off after a reload" with test_tabs {
  tab = open_tab("/")
  expect tab.attribute("Sound", "aria-pressed") == "true"
  tab.click("Sound")
  tab.reload()
  expect tab.attribute("Sound", "aria-pressed") == "false"
}

test "a slab can be matched and performed with the sound on" with test_tabs {
  set_time_limit(120s)
  tab = open_straight_slab(100)
  tab.click("Sound")
  dance(tab, [Move { pace: 100, turn: 0 }; 4])
  wait(4s)
  expect tab.texts(css(".order")) == ["1", "2", "3", "4"]
}
