import test_tabs { css, role, wait }

import ./gait { Pace }
import ./playing {
  dance, open_page, open_straight_slab, readings, stars_in_the_collection, stroll, tally, transform,
  twirl,
}

with test_tabs

test "matching the slab starts the performance, which goes through every print in order" {
  tab = open_page()
  dance(tab, stroll[..7])
  expect not tab.is_visible("Dance recovered") and tab.count(css(".order")) == 0
  dance(tab, stroll[7..])
  expect tab.is_visible("Dance recovered") and tab.count(css(".lit")) == 0
  expect tab.texts(css(".earned strong")) == ["Matched", "Sure-footed"]
  wait(3s)
  expect tab.texts(css(".order")) == ["1", "2", "3"] and tab.count(css(".danced")) == 3
  wait(4s)
  expect tab.count(css(".lit")) == 8
  expect tab.attribute(css(".score li:nth-child(4) svg"), "aria-label") == "80 cm, 30° right"
  expect tab.attribute(css(".score li:nth-child(8) svg"), "aria-label") == "80 cm, 15° left"
}

test "the performance is the recorded dance, without the player's strays or errors" {
  tab = open_straight_slab(100)
  dance(tab, twirl)
  dance(tab, [104, 96, 103, 97].map(pace => Move { pace: Pace(pace), turn: 0 }))
  expect tab.texts(css(".earned strong")) == ["Matched"]
  if each(false, true) { tab.click("Watch again") }
  wait(8s)
  expect tab.texts(css(".order")) == ["1", "2", "3", "4"] and tab.count(css(".fossil")) == 4
  expect tab.count(css(".score li")) == 4 and tab.count(role(:img, "100 cm, straight")) == 4
  for i, place in ["450.0 376.0", "550.0 424.0", "650.0 376.0", "750.0 424.0"] {
    expect transform(tab, ".order", text: "{i + 1}") == "translate({place}) rotate(0.0)"
  }

  // The animal ends with its feet in the last two prints.
  expect transform(tab, ".dancer .foot.left")
    == "translate(650.0 376.0) rotate(352.0) scale(1 -1) scale(0.85)"
  expect transform(tab, ".dancer .foot.right")
    == "translate(750.0 424.0) rotate(8.0) scale(1 1) scale(0.85)"
}

test "the keys don't disturb a performance, which can be watched or tried again" {
  tab = open_page()
  dance(tab, stroll)
  tab.press("z")
  tab.press("space")
  wait(7s)
  expect tab.count(css(".order")) == 8
  tab.press_in("Watch again", "space")
  expect tab.count(css(".order")) == 0 and tab.is_visible("Dance recovered")
  tab.click("Try again")
  wait(2s)
  expect tally(tab) == "0 of 8 prints lit, 0 stray steps" and tab.count(css(".dancer")) == 0
}

test "R ends a performance with no question, and its stars stay" {
  tab = open_page()
  dance(tab, stroll)
  expect tab.is_visible("Dance recovered")
  tab.press("r")
  expect tab.count(css("dialog")) == 0 and tally(tab) == "0 of 8 prints lit, 0 stray steps"
  expect readings(tab) == "60 cm, straight" and stars_in_the_collection(tab)[0] == 2
}

test "the tail swings to both sides during the performance" {
  tab = open_straight_slab(100)
  dance(tab, [Move { pace: 100, turn: 0 }; 4])
  while tab.count(css(".order")) == 0 { wait(100ms) }

  var offsets = List<F64>()
  while tab.count(css(".order")) < 4 {
    // The transform begins "translate(X Y)".
    y = (transform(tab, ".tail-fan").cut(')').0.cut(' ').1 else "").to_float() else panic("no y")
    offsets.push(y - 400.0)
    wait(100ms)
  }

  expect offsets.any(offset => offset < -40.0) and offsets.any(offset => offset > 40.0)
}

test "the recovered speeds and turns can be read with the keys alone" {
  tab = open_page()
  dance(tab, stroll)
  expect not tab.is_visible(css("li", text: "80 cm, 30° right"))
  tab.press_in("Speeds and turns", "space")
  expect tab.is_visible(css("li", text: "80 cm, 30° right"))
  expect tab.texts(css("details li"))
    == [
      "straight", "straight", "15° right", "30° right", "15° right", "30° left", "30° left",
      "15° left",
    ].map(turn => "80 cm, {turn}")
}
