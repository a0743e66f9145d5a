import random
import test_tabs { css, wait }

import ./geometry { Point }
import ./playing { bait, open_page, open_straight_slab, readings, tally }

with test_tabs

test "the mouse aims by hovering, and a click takes one step" {
  tab = open_page()
  tab.point_at(css(".scene"), bait.x, bait.y)
  expect readings(tab) == "80 cm, straight" and tab.count(css(".dragonfly")) == 1
  tab.right_click(css(".scene"))
  expect tab.is_disabled("Step back")
  tab.pointer_down()
  tab.pointer_up()
  wait(2500ms)
  expect tally(tab) == "1 of 8 prints lit, 0 stray steps"
  tab.hover("Step")
  expect tab.count(css(".dragonfly")) == 0
}

test "a finger aims while it's down, and steps when it's lifted" {
  tab = open_page()
  tab.finger_down(css(".scene"), 700.0, 600.0)
  tab.finger_move(css(".scene"), bait.x, bait.y)
  expect tab.is_disabled("Step back")
  tab.finger_up()
  wait(1500ms)
  expect tally(tab) == "1 of 8 prints lit, 0 stray steps"
}

test "a touch that's interrupted, or slid off the slab, takes no step" {
  tab = open_page()
  tab.finger_down(css(".scene"), bait.x, bait.y)
  tab.cancel_touch()
  tab.finger_down(css(".scene"), bait.x, bait.y)
  tab.finger_move(css(".scene"), bait.x, -20.0)
  tab.finger_up()
  expect tab.is_disabled("Step back")
}

test "a second finger calls the step off, whichever lifts first, and the next touch is as usual" {
  tab = open_page()
  tab.finger_down(css(".scene"), bait.x, bait.y, finger: 1)
  tab.finger_down(css(".scene"), 700.0, 600.0, finger: 2)
  (lifted, left, at) = each((2, 1, bait), (1, 2, Point { x: 700.0, y: 600.0 }))
  tab.finger_up(finger: lifted)
  tab.finger_move(css(".scene"), at.x + 4.0, at.y, finger: left)
  tab.finger_up(finger: left)
  wait(2500ms)
  expect tally(tab) == "0 of 8 prints lit, 0 stray steps"

  tab.finger_down(css(".scene"), bait.x, bait.y)
  tab.finger_up()
  wait(1500ms)
  expect tally(tab) == "1 of 8 prints lit, 0 stray steps"
}

test "a step that was asked for before two fingers came down goes ahead" {
  tab = open_page()
  tab.finger_down(css(".scene"), bait.x, bait.y)
  tab.finger_up()
  tab.finger_down(css(".scene"), bait.x, bait.y, finger: 1)
  tab.finger_down(css(".scene"), 700.0, 600.0, finger: 2)
  expect tally(tab) == "0 of 8 prints lit, 0 stray steps"
  wait(2500ms)
  expect tally(tab) == "1 of 8 prints lit, 0 stray steps"
}

test "a finger that slides off the slab and back still steps, unless another came meanwhile" {
  tab = open_page()
  has_company = each(false, true)
  tab.finger_down(css(".scene"), bait.x, bait.y)
  tab.finger_move(css(".scene"), bait.x, -20.0)
  if has_company { tab.finger_down(css(".scene"), 700.0, 600.0, finger: 2) }
  tab.finger_move(css(".scene"), bait.x, bait.y)
  if has_company { tab.finger_up(finger: 2) }
  tab.finger_up()
  expect tab.is_disabled("Step back") == has_company
}

test "however fingers come and go, only one that has had the slab to itself aims or steps" {
  set_time_limit(4m)
  var rng = random.new(each(0..4))
  tab = open_page("/?slab=mud")
  tab.resize(560, 400)
  var down = List<Int>(), has_had_company = false
  for _ in 0..40 {
    (finger, x, y) = (1 + rng.below(3), 320.0 + rng.float() * 200.0, 250.0 + rng.float() * 280.0)
    aimed = readings(tab)
    var should_step = false, should_aim = false
    if not down.is_empty() and rng.chance(0.1) {
      tab.cancel_touch()
      down.clear()
    } else if not down.is_empty() and rng.chance(0.5) {
      tab.finger_up(finger: down.remove(rng.below(down.size)))
      should_step = not has_had_company
    } else if down.has(finger) {
      tab.finger_move(css(".scene"), x, y, finger: finger)
      should_aim = not has_had_company
    } else {
      tab.finger_down(css(".scene"), x, y, finger: finger)
      has_had_company = not down.is_empty()
      should_aim = not has_had_company
      down.push(finger)
    }

    expect tab.is_enabled("Step back") == should_step
    expect tab.count(css(".dragonfly")) == Int(should_aim)
    if should_step { tab.press("z") } else { expect (readings(tab) != aimed) == should_aim }
  }
}

test "holding the mouse down keeps the animal walking, until it's let go" {
  tab = open_straight_slab(140)
  tab.point_at(css(".scene"), 1000.0, 400.0)
  tab.pointer_down()
  wait(1300ms)
  tab.pointer_up()
  wait(2s)
  expect tally(tab) == "2 of 4 prints lit, 0 stray steps"
}

test "a held Space keeps the animal walking when the mouse leaves the slab" {
  tab = open_straight_slab(140)
  tab.point_at(css(".scene"), 1000.0, 400.0)
  tab.key_down("space")
  wait(300ms)
  tab.hover("Step")
  wait(4s)
  expect tab.texts(css(".earned strong")) == ["Matched", "Sure-footed", "Unbroken"]
}
