import test_tabs { css }

import ./playing { open_page, readings, ring }

with test_tabs

test "the help lists the keys, which don't steer while it's open" {
  tab = open_page()
  tab.click("Help")
  expect tab.has_text(css("dialog"), "within 22 cm and 30°") and tab.is_visible("Turn left")
  tab.press("up")
  tab.click("Back to the slab")
  expect readings(tab) == "60 cm, straight"
  tab.press("up")
  expect readings(tab) == "80 cm, straight"
}

test "Help explains hints, and lists their key" {
  tab = open_page()
  tab.click("Help")
  expect tab.has_text(css("dialog"), "A walk that has had a hint earns one star at most")
  expect tab.has_text(css("dialog dl"), "Hint")
  tab.press("h")
  tab.click("Back to the slab")
  expect ring(tab) == "no ring"
}

test "Help mentions Mirror" {
  tab = open_page()
  tab.click("Help")
  expect tab.has_text(css("dialog"), "Mirror opens the same dance with left and right exchanged")
}
