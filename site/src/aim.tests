// How the aim passes between the mouse and whatever sets a move.
import random
import test_tabs { css, wait }

import ./geometry { toward }
import ./playing { click_mouse, move_mouse, open_page, readings, tally, transform }

with test_tabs

test "the aim stays when the mouse leaves, and passes to a key, back to the mouse and to R" {
  tab = open_page()
  move_mouse(tab, 348.0, 388.0)
  expect readings(tab) == "63 cm, 3° right" and tab.count(css(".dragonfly")) == 1
  move_mouse(tab, 10.0, 388.0)
  expect readings(tab) == "63 cm, 3° right" and tab.count(css(".dragonfly")) == 0
  tab.press("right")
  expect readings(tab) == "63 cm, 15° right"
  move_mouse(tab, 348.0, 388.0)
  expect readings(tab) == "63 cm, 3° right"
  tab.press("r")
  expect readings(tab) == "60 cm, straight" and tab.count(css(".dragonfly")) == 0
}

test "after a hint has aimed, a click takes its step, even if the hand shakes" {
  tab = open_page()
  move_mouse(tab, 430.0, 530.0)
  for _ in 0..2 { tab.press("h") }
  expect tab.is_visible("That fits. Take the step.")
  move_mouse(tab, 430.0 + each(0.0, 3.0), 530.0)
  click_mouse(tab)
  wait(1500ms)
  expect tally(tab) == "1 of 8 prints lit, 0 stray steps"
}

test "a mouse that really moves takes the aim back from a hint" {
  tab = open_page()
  move_mouse(tab, 450.0, 530.0)
  chased = (readings(tab), transform(tab, ".outline"))
  move_mouse(tab, 430.0, 530.0)
  for _ in 0..2 { tab.press("h") }
  expect tab.count(css(".dragonfly")) == 0
  move_mouse(tab, 450.0, 530.0)
  expect tab.count(css(".dragonfly")) == 1
  expect (readings(tab), transform(tab, ".outline")) == chased
}

test "after an arrow key has aimed, a click takes its step, and holding it walks on with that" {
  tab = open_page()
  move_mouse(tab, 348.0, 388.0)
  expect readings(tab) == "63 cm, 3° right"
  tab.press("up")
  (held_for, lit) = each((0ms, 1), (1300ms, 2))
  tab.pointer_down()
  wait(held_for)
  tab.pointer_up()
  wait(1500ms)
  expect readings(tab) == "80 cm, 3° right"
  expect tally(tab) == "{lit} of 8 prints lit, 0 stray steps"
}

type Aiming = shake | sweep | arrow | hint | slider | start_over

test "however a step was aimed, a click puts the foot where the outline was" {
  set_time_limit(4m)
  var rng = random.new(each(0..3))
  tab = open_page()
  tab.click("Quick")
  var mouse = Point { x: 400.0, y: 400.0 }
  move_mouse(tab, mouse.x, mouse.y)

  // While the keys have the aim, this is where the mouse was when they took it.
  var rest: Point? = none
  for _ in 0..8 {
    for _ in 0..4 {
      aiming = if rng.chance(0.4) { Aiming.shake } else { Aiming.all[rng.below(Aiming.all.size)] }
      aimed = readings(tab)
      match aiming {
        :shake | :sweep => {
          mouse += toward(rng.float() * 360.0) * (if aiming == :shake { 3.0 } else { 8.0 })
          mouse = Point { x: mouse.x.round(), y: mouse.y.round() }
          move_mouse(tab, mouse.x, mouse.y)
          if rest is some(spot) and (mouse - spot).length() > 5.0 { rest = none }
          expect tab.count(css(".dragonfly")) == Int(rest is none)
          if rest is not none { expect readings(tab) == aimed }
        }
        :arrow => {
          tab.press(["up", "down", "left", "right"][rng.below(4)])
          rest = mouse
        }
        :hint => {
          for _ in 0..2 { tab.press("h") }
          if tab.count(css(".ring")) == 1 { rest = mouse }
        }
        :slider => {
          tab.press_in(
            "Turn",
            if tab.value("Turn") == "120" { "shift+left" } else { "shift+right" },
          )
          rest = mouse
        }
        :start_over => {
          tab.press("r")
          rest = mouse
        }
      }
    }

    outline = transform(tab, ".outline")
    foot = if tab.count(css(".aim.left")) == 1 { ".foot.left" } else { ".foot.right" }
    click_mouse(tab)
    wait(800ms)
    expect outline.cut_text(" scale").0 == transform(tab, foot).cut_text(" scale").0
  }
}

test "a mouse is at rest wherever it was left, even on a dialog or just off the slab" {
  tab = open_page()
  spot = each(Point { x: 300.0, y: 330.0 }, Point { x: 22.0, y: 400.0 })
  tab.click("Help")
  move_mouse(tab, spot.x, spot.y)
  tab.press("escape")
  tab.press("up")
  move_mouse(tab, spot.x + 5.0, spot.y)
  expect tab.count(css(".dragonfly")) == 0 and readings(tab) == "80 cm, straight"
  move_mouse(tab, spot.x + 6.0, spot.y)
  expect tab.count(css(".dragonfly")) == 1
}
