import test_tabs { css, wait }

import ./collection { Exhibit }
import ./playing { dance, open_page, open_straight_slab, tally }

with test_tabs

const stroll: List<Move> = Exhibit.stroll.slab().moves()

test "matching the slab starts the performance, which goes through every print in order" {
  tab = open_page()
  dance(tab, stroll[..7])
  expect not tab.is_visible("Dance recovered") and tab.count(css(".order")) == 0
  dance(tab, stroll[7..])
  expect tab.is_visible("Dance recovered") and tab.count(css(".lit")) == 0
  expect tab.texts(css(".earned strong")) == ["Matched", "Sure-footed"]
  wait(3s)
  expect tab.texts(css(".order")) == ["1", "2", "3"] and tab.count(css(".danced")) == 3
  wait(4s)
  expect tab.count(css(".lit")) == 8
  expect tab.attribute(css(".score li:nth-child(4) svg"), "aria-label") == "80 cm, 30° right"
  expect tab.attribute(css(".score li:nth-child(8) svg"), "aria-label") == "80 cm, 15° left"
}

test "the keys don't disturb a performance, which can be watched or tried again" {
  tab = open_page()
  dance(tab, stroll)
  tab.press("z")
  tab.press("space")
  wait(7s)
  expect tab.count(css(".order")) == 8
  tab.press_in("Watch again", "space")
  expect tab.count(css(".order")) == 0 and tab.is_visible("Dance recovered")
  tab.click("Try again")
  wait(2s)
  expect tally(tab) == "0 of 8 prints lit, 0 stray steps" and tab.count(css(".dancer")) == 0
}

test "the tail swings to both sides during the performance" {
  tab = open_straight_slab(100)
  dance(tab, [Move { pace: 100, turn: 0 }; 4])
  while tab.count(css(".order")) == 0 { wait(100ms) }

  var offsets = List<F64>()
  while tab.count(css(".order")) < 4 {
    // The transform begins "translate(X Y)".
    transform = tab.attribute(css(".tail-fan"), "transform") else panic("no tail")
    y = (transform.cut(')').0.cut(' ').1 else "").to_float() else panic("no y")
    offsets.push(y - 400.0)
    wait(100ms)
  }

  expect offsets.any(offset => offset < -40.0) and offsets.any(offset => offset > 40.0)
}
