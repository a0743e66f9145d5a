import random
import test_tabs { css, wait }

import ./geometry { Point, toward }
import ./playing {
  bait, click_mouse, move_mouse, open_page, open_straight_slab, readings, tally, transform,
}

with test_tabs

test "the mouse aims by hovering, and a click takes one step" {
  tab = open_page()
  tab.point_at(css(".scene"), bait.x, bait.y)
  expect readings(tab) == "80 cm, straight" and tab.count(css(".dragonfly")) == 1
  tab.right_click(css(".scene"))
  expect tab.is_disabled("Step back")
  tab.pointer_down()
  tab.pointer_up()
  wait(2500ms)
  expect tally(tab) == "1 of 8 prints lit, 0 stray steps"
  tab.hover("Step")
  expect tab.count(css(".dragonfly")) == 0
}

test "a finger aims while it's down, and steps when it's lifted" {
  tab = open_page()
  tab.finger_down(css(".scene"), 700.0, 600.0)
  tab.finger_move(css(".scene"), bait.x, bait.y)
  expect tab.is_disabled("Step back")
  tab.finger_up()
  wait(1500ms)
  expect tally(tab) == "1 of 8 prints lit, 0 stray steps"
}

test "a touch that's interrupted, or slid off the slab, takes no step" {
  tab = open_page()
  tab.finger_down(css(".scene"), bait.x, bait.y)
  tab.cancel_touch()
  tab.finger_down(css(".scene"), bait.x, bait.y)
  tab.finger_move(css(".scene"), bait.x, -20.0)
  tab.finger_up()
  expect tab.is_disabled("Step back")
}

test "a second finger calls the step off, whichever lifts first, and the next touch is as usual" {
  tab = open_page()
  tab.finger_down(css(".scene"), bait.x, bait.y, finger: 1)
  tab.finger_down(css(".scene"), 700.0, 600.0, finger: 2)
  (lifted, left, at) = each((2, 1, bait), (1, 2, Point { x: 700.0, y: 600.0 }))
  tab.finger_up(finger: lifted)
  tab.finger_move(css(".scene"), at.x + 4.0, at.y, finger: left)
  tab.finger_up(finger: left)
  wait(2500ms)
  expect tally(tab) == "0 of 8 prints lit, 0 stray steps"

  tab.finger_down(css(".scene"), bait.x, bait.y)
  tab.finger_up()
  wait(1500ms)
  expect tally(tab) == "1 of 8 prints lit, 0 stray steps"
}

test "a step that was asked for before two fingers came down goes ahead" {
  tab = open_page()
  tab.finger_down(css(".scene"), bait.x, bait.y)
  tab.finger_up()
  tab.finger_down(css(".scene"), bait.x, bait.y, finger: 1)
  tab.finger_down(css(".scene"), 700.0, 600.0, finger: 2)
  expect tally(tab) == "0 of 8 prints lit, 0 stray steps"
  wait(2500ms)
  expect tally(tab) == "1 of 8 prints lit, 0 stray steps"
}

test "a finger that slides off the slab and back still steps, unless another came meanwhile" {
  tab = open_page()
  has_company = each(false, true)
  tab.finger_down(css(".scene"), bait.x, bait.y)
  tab.finger_move(css(".scene"), bait.x, -20.0)
  if has_company { tab.finger_down(css(".scene"), 700.0, 600.0, finger: 2) }
  tab.finger_move(css(".scene"), bait.x, bait.y)
  if has_company { tab.finger_up(finger: 2) }
  tab.finger_up()
  expect tab.is_disabled("Step back") == has_company
}

test "however fingers come and go, only one that has had the slab to itself aims or steps" {
  set_time_limit(4m)
  var rng = random.new(each(0..4))
  tab = open_page("/?slab=mud")
  tab.resize(560, 400)
  var down = List<Int>(), has_had_company = false
  for _ in 0..40 {
    (finger, x, y) = (1 + rng.below(3), 320.0 + rng.float() * 200.0, 250.0 + rng.float() * 280.0)
    aimed = readings(tab)
    var should_step = false, should_aim = false
    if not down.is_empty() and rng.chance(0.1) {
      tab.cancel_touch()
      down.clear()
    } else if not down.is_empty() and rng.chance(0.5) {
      tab.finger_up(finger: down.remove(rng.below(down.size)))
      should_step = not has_had_company
    } else if down.has(finger) {
      tab.finger_move(css(".scene"), x, y, finger: finger)
      should_aim = not has_had_company
    } else {
      tab.finger_down(css(".scene"), x, y, finger: finger)
      has_had_company = not down.is_empty()
      should_aim = not has_had_company
      down.push(finger)
    }

    expect tab.is_enabled("Step back") == should_step
    expect tab.count(css(".dragonfly")) == Int(should_aim)
    if should_step { tab.press("z") } else { expect (readings(tab) != aimed) == should_aim }
  }
}

test "holding the mouse down keeps the animal walking, until it's let go" {
  tab = open_straight_slab(140)
  tab.point_at(css(".scene"), 1000.0, 400.0)
  tab.pointer_down()
  wait(1300ms)
  tab.pointer_up()
  wait(2s)
  expect tally(tab) == "2 of 4 prints lit, 0 stray steps"
}

test "a held Space keeps the animal walking when the mouse leaves the slab" {
  tab = open_straight_slab(140)
  tab.point_at(css(".scene"), 1000.0, 400.0)
  tab.key_down("space")
  wait(300ms)
  tab.hover("Step")
  wait(4s)
  expect tab.texts(css(".earned strong")) == ["Matched", "Sure-footed", "Unbroken"]
}

test "after a hint has aimed, a click takes its step, even if the hand shakes" {
  tab = open_page()
  move_mouse(tab, 430.0, 530.0)
  for _ in 0..2 { tab.press("h") }
  expect tab.is_visible("That fits. Take the step.")
  move_mouse(tab, 430.0 + each(0.0, 3.0), 530.0)
  click_mouse(tab)
  wait(1500ms)
  expect tally(tab) == "1 of 8 prints lit, 0 stray steps"
}

test "a mouse that really moves takes the aim back from a hint" {
  tab = open_page()
  move_mouse(tab, 450.0, 530.0)
  chased = (readings(tab), transform(tab, ".outline"))
  move_mouse(tab, 430.0, 530.0)
  for _ in 0..2 { tab.press("h") }
  expect tab.count(css(".dragonfly")) == 0
  move_mouse(tab, 450.0, 530.0)
  expect tab.count(css(".dragonfly")) == 1
  expect (readings(tab), transform(tab, ".outline")) == chased
}

test "after an arrow key has aimed, a click takes its step, and holding it walks on with that" {
  tab = open_page()
  move_mouse(tab, 348.0, 388.0)
  expect readings(tab) == "63 cm, 3° right"
  tab.press("up")
  (held_for, lit) = each((0ms, 1), (1300ms, 2))
  tab.pointer_down()
  wait(held_for)
  tab.pointer_up()
  wait(1500ms)
  expect readings(tab) == "80 cm, 3° right"
  expect tally(tab) == "{lit} of 8 prints lit, 0 stray steps"
}

type Aiming = shake | sweep | arrow | hint | slider | start_over

test "however a step was aimed, a click puts the foot where the outline was" {
  set_time_limit(4m)
  var rng = random.new(each(0..3))
  tab = open_page()
  tab.click("Quick")
  var mouse = Point { x: 400.0, y: 400.0 }
  move_mouse(tab, mouse.x, mouse.y)

  // While the keys have the aim, this is where the mouse was when they took it.
  var rest: Point? = none
  for _ in 0..8 {
    for _ in 0..4 {
      aiming = if rng.chance(0.4) { Aiming.shake } else { Aiming.all[rng.below(Aiming.all.size)] }
      aimed = readings(tab)
      match aiming {
        :shake | :sweep => {
          mouse += toward(rng.float() * 360.0) * (if aiming == :shake { 3.0 } else { 8.0 })
          mouse = Point { x: mouse.x.round(), y: mouse.y.round() }
          move_mouse(tab, mouse.x, mouse.y)
          if rest is some(spot) and (mouse - spot).length() > 5.0 { rest = none }
          expect tab.count(css(".dragonfly")) == Int(rest is none)
          if rest is not none { expect readings(tab) == aimed }
        }
        :arrow => {
          tab.press(["up", "down", "left", "right"][rng.below(4)])
          rest = mouse
        }
        :hint => {
          for _ in 0..2 { tab.press("h") }
          if tab.count(css(".ring")) == 1 { rest = mouse }
        }
        :slider => {
          tab.press_in(
            "Turn",
            if tab.value("Turn") == "120" { "shift+left" } else { "shift+right" },
          )
          rest = mouse
        }
        :start_over => {
          tab.press("r")
          rest = mouse
        }
      }
    }

    outline = transform(tab, ".outline")
    foot = if tab.count(css(".aim.left")) == 1 { ".foot.left" } else { ".foot.right" }
    click_mouse(tab)
    wait(800ms)
    expect outline.cut_text(" scale").0 == transform(tab, foot).cut_text(" scale").0
  }
}

test "a mouse is at rest wherever it was left, even on a dialog or just off the slab" {
  tab = open_page()
  spot = each(Point { x: 300.0, y: 330.0 }, Point { x: 22.0, y: 400.0 })
  tab.click("Help")
  move_mouse(tab, spot.x, spot.y)
  tab.press("escape")
  tab.press("up")
  move_mouse(tab, spot.x + 5.0, spot.y)
  expect tab.count(css(".dragonfly")) == 0 and readings(tab) == "80 cm, straight"
  move_mouse(tab, spot.x + 6.0, spot.y)
  expect tab.count(css(".dragonfly")) == 1
}

test "the aim stays when the mouse leaves, and passes to a key, back to the mouse and to R" {
  tab = open_page()
  move_mouse(tab, 348.0, 388.0)
  expect readings(tab) == "63 cm, 3° right" and tab.count(css(".dragonfly")) == 1
  move_mouse(tab, 10.0, 388.0)
  expect readings(tab) == "63 cm, 3° right" and tab.count(css(".dragonfly")) == 0
  tab.press("right")
  expect readings(tab) == "63 cm, 15° right"
  move_mouse(tab, 348.0, 388.0)
  expect readings(tab) == "63 cm, 3° right"
  tab.press("r")
  expect readings(tab) == "60 cm, straight" and tab.count(css(".dragonfly")) == 0
}
