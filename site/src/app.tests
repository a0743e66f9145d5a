import test_tabs { css, wait }

import ./gait { Move }
import ./playing { dance, open_page, open_straight_slab, readings }

with test_tabs

test "an arrow key goes one notch, even when a slider has the focus" {
  tab = open_page()
  tab.press_in("Pace", "up")
  tab.press_in("Turn", "left")
  expect readings(tab) == "80 cm, 15° left"
  tab.press_in("Turn", "down")
  expect readings(tab) == "60 cm, 15° left"
}

// The notches can't match every slab that was danced with a mouse, without a stray step.
test "with Shift, an arrow key moves a slider by one" {
  tab = open_page()
  tab.press_in("Pace", "shift+up")
  tab.press_in("Turn", "shift+left")
  expect readings(tab) == "61 cm, 1° left"
}

type Screen = walk | mud | gallery | help | performance

test "on every screen, whatever a tooltip says can be reached by the keys" {
  tab = open_straight_slab(100)
  match each(Screen.all) {
    :walk => {}
    :mud => tab.click("Make your own")
    :gallery => tab.click("Slabs")
    :help => tab.click("Help")
    :performance => dance(tab, [Move { pace: 100, turn: 0 }; 4])
  }

  // A tooltip shows on focus. If its element can't have that, the words have to be written out.
  if tab.count(css("summary")) > 0 { tab.press_in(css("summary"), "enter") }
  var hover_only = "[data-tip]:not(button):not(a[href]):not([tabindex='0'])"
  for words in tab.texts(css("li")) { hover_only.add(":not([data-tip='{words}'])") }
  expect tab.count(css(hover_only)) == 0
}

test "the page survives random use" {
  set_time_limit(120s)
  tab = open_page()
  for _ in 0..4 {
    tab.run_random_steps(15)
    wait(1s)
  }
}
