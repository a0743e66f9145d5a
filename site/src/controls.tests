import test_tabs { css, wait }

import ./playing {
  ask_for, dance, dance_without_stopping, hold_key, is_warned, let_a_foot_land, moves_of, open_page,
  open_straight_slab, readings, stroll, tally, transform, twirl,
}

with test_tabs

test "the keys steer a foot into a print, which lights when it lands" {
  tab = open_page()
  expect tab.count(css(".fossil.left")) == 4 and tab.count(css(".fossil.right")) == 4
  expect readings(tab) == "60 cm, straight" and tab.count(css(".aim.fit")) == 0
  tab.press("up")
  expect readings(tab) == "80 cm, straight" and tab.count(css(".aim.fit")) == 1
  expect tab.is_visible("That fits. Take the step.")
  tab.press("space")
  wait(500ms)
  expect tally(tab) == "0 of 8 prints lit, 0 stray steps"
  wait(2s)
  expect tally(tab) == "1 of 8 prints lit, 0 stray steps"
  expect tab.count(css(".lit.left")) == 1 and tab.is_visible("Next is the right foot")
}

test "the keys that README.md gives a new player match the first slab, for two stars" {
  tab = open_page()
  for i, (arrows, aimed) in [
    ("up", "80 cm, straight"),
    ("", "80 cm, straight"),
    ("right", "80 cm, 15° right"),
    ("right", "80 cm, 30° right"),
    ("left", "80 cm, 15° right"),
    ("left left left", "80 cm, 30° left"),
    ("", "80 cm, 30° left"),
    ("right", "80 cm, 15° left"),
  ] {
    for arrow in arrows.words() { tab.press(arrow) }
    expect tally(tab) == "{i} of 8 prints lit, 0 stray steps" and readings(tab) == aimed
    expect tab.is_visible("That fits. Take the step.")
    tab.press("space")
    let_a_foot_land()
  }

  expect tab.is_visible("Dance recovered") and tab.is_visible("Next slab")
  expect tab.count(css(".earned")) == 2
}

test "a tight turn crosses the outer foot over, and it lands where the outline was" {
  tab = open_page()
  for _ in 0..4 { tab.press("right") }
  expect readings(tab) == "60 cm, 60° right"
  expect tab.is_visible("Next is the left foot, crossing over")
  outline = transform(tab, ".outline")
  tab.click("Step")
  wait(2s)
  expect outline.starts_with(transform(tab, ".scuff"))
}

test "a stray step can be taken back, and so can the whole walk" {
  tab = open_page()
  expect tab.is_disabled("Step back") and tab.is_disabled("Start over")
  dance(tab, [Move { pace: 80, turn: 0 }, Move { pace: 140, turn: -45 }])
  expect tally(tab) == "1 of 8 prints lit, 1 stray step" and readings(tab) == "140 cm, 45° left"
  tab.press("z")
  expect tally(tab) == "1 of 8 prints lit, 0 stray steps" and tab.count(css(".scuff")) == 0
  tab.click("Start over")
  expect tally(tab) == "0 of 8 prints lit, 0 stray steps" and tab.count(css(".lit")) == 0
}

test "on stone, a held Z goes on stepping back" {
  tab = open_page()
  dance(tab, moves_of([(80, 0), (80, 0), (80, 15), (80, 30)]))
  hold_key(tab, "z", 2)
  expect tally(tab) == "1 of 8 prints lit, 0 stray steps"
}

test "holding Space keeps the animal walking, until it's let go or the tab is left" {
  tab = open_page()
  tab.press("up")
  tab.key_down("space")
  wait(1300ms)
  tab.key_repeat("space")
  if each(true, false) {
    tab.key_up("space")
  } else {
    tab.hide()
    tab.show()
  }

  wait(3s)
  expect tally(tab) == "2 of 8 prints lit, 0 stray steps"
}

test "a slow beat takes longer, and lands in the same place" {
  tab = open_page()
  tab.click("Slow")
  dance(tab, [Move { pace: 80, turn: 0 }])
  expect tab.count(css(".lit")) == 0
  wait(700ms)
  expect tab.count(css(".lit")) == 1
}

test "the print that lights is the one under the foot, even out of order" {
  tab = open_straight_slab(100)
  dance(tab, [Move { pace: 70, turn: 0 }, Move { pace: 120, turn: 0 }])
  expect transform(tab, ".scuff") == "translate(405.0 376.0) rotate(352.0) scale(1 -1)"
  expect transform(tab, ".lit .hollow") == "translate(550.0 424.0) rotate(8.0) scale(1 1)"
}

test "the bar and the animal's flesh go by lit prints, and not by steps" {
  tab = open_straight_slab(100)
  dance(tab, twirl)
  dance(tab, [Move { pace: 100, turn: 0 }])
  expect tally(tab) == "1 of 4 prints lit, 4 stray steps"
  expect tab.attribute(css("progress"), "value") == "1"
    and tab.attribute(css("progress"), "max") == "4"
  expect tab.attribute(css(".flesh"), "opacity") == "0.15"
}

test "the advice says why the outline doesn't fit" {
  // The first two prints are at (330, 376) and (350, 424), and the left foot can reach both.
  tab = open_straight_slab(20)
  (pace, turn, advice) = each(
    (20, 0, "That fits. Take the step."),
    (20, -35, "The toes point the wrong way for that print."),
    (44, 50, "That print belongs to the other foot."),
    (140, 0, "Steer the dotted outline onto a print of its color."),
  )
  tab.type("Pace", "{pace}")
  tab.type("Turn", "{turn}")
  expect tab.texts(css(".advice span")) == [advice]
}

test "the warning shows just when no move at all lights a print, and costs no stars" {
  tab = open_page()

  // From here no move on the notches lights a print, but (65, 90) does.
  dance(tab, moves_of([(80, 0), (140, -45)]))
  expect tally(tab) == "1 of 8 prints lit, 1 stray step" and not is_warned(tab)
  tab.click("Step back")

  // It's about the next step, so it doesn't wait for this one to land.
  ask_for(tab, Move { pace: 20, turn: 120 })
  expect is_warned(tab)
  let_a_foot_land()
  expect is_warned(tab)
  for _ in 0..2 { tab.click("Step back") }
  expect not is_warned(tab)
  dance_without_stopping(tab, stroll)
  expect tab.texts(css(".advice span")) == ["Here comes the last step."]
  wait(1500ms)
  expect tab.count(css(".earned")) == 3
}
