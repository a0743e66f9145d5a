// Hints, as the page gives them. The search for a way on is tested in hints.tests.
import test_tabs { css, wait }

import ./collection { Exhibit }
import ./gait { Move }
import ./playing {
  ask_for, dance, dance_without_stopping, is_warned, let_a_foot_land, moves_of, offer, open_page,
  readings, ring, straight_on, stroll, take_the_hinted_steps, tally, twirl,
}

with test_tabs

test "a hint rings the next print, aims when it's asked again, and waits for a foot to land" {
  tab = open_page()
  expect ring(tab) == "no ring" and tab.is_visible("With a hint, this walk earns one star at most.")
  tab.press("h")
  expect ring(tab) == "361, 333" and readings(tab) == "60 cm, straight"
  expect tab.is_visible("The ringed print is next. Ask again to aim at it.")
  tab.press("h")
  wait(2s)
  expect ring(tab) == "361, 333" and readings(tab) == "80 cm, straight"
  expect tab.is_visible("The ringed print is next, and you're aimed at it.")
  expect tally(tab) == "0 of 8 prints lit, 0 stray steps"
  tab.press("space")
  expect ring(tab) == "no ring"
  expect tab.is_visible("This walk has had a hint, so it earns one star at most.")
  wait(300ms)
  tab.press("h")
  expect ring(tab) == "no ring"
    and tab.is_visible("The hint will come once your steps have landed.")
  wait(800ms)
  expect ring(tab) == "450, 358"
}

test "a wrong turn is gone back from, but not until the button is pressed" {
  tab = open_page("/?slab=pirouette")
  dance(tab, moves_of([(120, 15), (120, -15), (140, 0), (80, 45)]))
  expect tally(tab) == "4 of 11 prints lit, 0 stray steps" and not is_warned(tab)
  tab.click("Hint")
  expect offer(tab) == ["Go back 1 step"]
  dance(tab, moves_of([(120, -30), (120, 0), (100, 15)]))
  expect is_warned(tab) and offer(tab) == []
  for _ in 0..2 { tab.press("h") }
  expect offer(tab) == ["Go back 4 steps"] and ring(tab) == "no ring"
  expect tally(tab) == "7 of 11 prints lit, 0 stray steps"
  tab.click("Go back 4 steps")
  expect tally(tab) == "3 of 11 prints lit, 0 stray steps" and not is_warned(tab)
  expect offer(tab) == [] and ring(tab) == "no ring"
  tab.press("h")
  expect ring(tab) == "621, 326"
  tab.press("h")
  expect readings(tab) == "80 cm, 45° left"
}

test "a walk that was aimed by hand is led on, though the recorded move would stray" {
  set_time_limit(120s)
  tab = open_page("/?slab=tangle")
  dance(tab, moves_of([(140, 5), (120, -25), (95, 70), (40, 60)]))
  tab.type("Pace", "80")
  tab.type("Turn", "75")
  expect tally(tab) == "4 of 30 prints lit, 0 stray steps" and tab.count(css(".aim.fit")) == 0
  tab.press("h")
  expect ring(tab) == "706, 472" and offer(tab) == []
  expect take_the_hinted_steps(tab) == 26 and tab.texts(css(".earned strong")) == ["Matched"]
  expect tab.texts(css(".awards small")) == [
    "Light every print.",
    "Leave no stray step. Missed because you took a hint.",
    "Leave no stray step, and never stop. Missed because you took a hint.",
  ]
}

test "earlier strays stay, and Try again begins an unhinted walk" {
  tab = open_page()
  dance(tab, twirl)
  tab.press("h")
  expect tally(tab) == "0 of 8 prints lit, 4 stray steps" and ring(tab) == "361, 333"
  expect take_the_hinted_steps(tab) == 8

  // The performance has no hints.
  tab.press("h")
  expect ring(tab) == "no ring" and not tab.is_visible("Hint")
  tab.click("Try again")
  dance(tab, moves_of([(80, 0), (80, 0), (20, 120)]))
  expect is_warned(tab) and tab.is_visible("With a hint, this walk earns one star at most.")
  tab.press("h")
  expect offer(tab) == ["Go back 1 step"]
  expect tab.count(css(".ring")) == 0
  tab.click("Go back 1 step")
  dance(tab, stroll[2..])
  expect tab.texts(css(".earned strong")) == ["Matched"]
}

test "asking ends held walking, and the hint comes when both steps have landed" {
  tab = open_page()
  tab.press("up")
  tab.click("Step")
  tab.key_down("space")
  tab.type("Turn", "90")
  for _ in 0..2 { tab.press("h") }
  let_a_foot_land()
  expect tally(tab) == "1 of 8 prints lit, 0 stray steps" and ring(tab) == "no ring"
  tab.key_repeat("space")
  wait(3s)
  expect tally(tab) == "2 of 8 prints lit, 0 stray steps" and tab.count(css(".ring")) == 1
  expect readings(tab) == "80 cm, 90° right"
}

type Ending = step | step_back | start_over | reload | leave

test "a hint, shown or awaited, outlasts aiming and nothing else" {
  tab = open_page()
  ask_for(tab, stroll[0])
  is_shown = each(true, false)
  if is_shown { let_a_foot_land() }
  tab.press("h")
  tab.press("left")
  tab.type("Pace", "90")
  expect tab.count(css(".ring")) == Int(is_shown) and tab.count(css(".answer .muted")) == 0
  match each(Ending.all) {
    :step => tab.press("space")
    :step_back => tab.press("z")
    :start_over => tab.press("r")
    :reload => tab.reload()
    :leave => {
      tab.click("Make your own")
      tab.back()
    }
  }

  wait(2s)
  expect ring(tab) == "no ring" and tab.count(css(".answer .muted")) == 1
  if not is_shown {
    expect tab.is_visible("With a hint, this walk earns one star at most.")
  }
}

test "before the first step, a hint can't be stepped back from, but can be started over from" {
  tab = open_page()
  tab.key_down("h")
  tab.key_repeat("h")
  tab.key_up("h")
  tab.press("z")
  expect ring(tab) == "361, 333" and readings(tab) == "60 cm, straight"
  expect tab.is_disabled("Step back")
  tab.click("Start over")
  expect ring(tab) == "no ring" and tab.is_disabled("Start over")
  dance_without_stopping(tab, stroll)
  wait(1500ms)
  expect tab.count(css(".earned")) == 3 and not tab.has_text(css(".awards"), "hint")
}

test "the mud has no hints and no warning, and H doesn't even end held walking there" {
  tab = open_page("/?slab=mud")
  tab.key_down("space")
  tab.press("h")
  wait(2s)
  tab.key_up("space")
  wait(1s)
  tab.press("h")
  expect tab.count(css(".fossil")) == 3 and ring(tab) == "no ring"
  expect not tab.is_visible("Hint") and not is_warned(tab)
}

test "the hints lead through the piles of a slab that was danced into the edge" {
  set_time_limit(120s)
  tab = open_page("/?slab=mud")
  dance(tab, straight_on)
  expect not tab.is_visible("Hint") and not is_warned(tab)
  tab.click("Turn it to stone")
  dance(tab, straight_on[..13])
  tab.press("h")
  expect ring(tab) == "1010, 414" and take_the_hinted_steps(tab) == 27
}
