import test_tabs { css, wait }

import ./gait { Move }
import ./playing { dance, open_page, tally }

with test_tabs

const jig = [
  Move { pace: 133, turn: 7 },
  Move { pace: 45, turn: -88 },
  Move { pace: 90, turn: 61 },
  Move { pace: 101, turn: 0 },
]

test "a dance in the mud becomes a slab that a friend can match" {
  tab = open_page()
  tab.click("Make your own")
  dance(tab, jig[..3])
  expect tab.is_disabled("Turn it to stone") and tab.count(css(".fossil")) == 3
  dance(tab, jig[3..])
  expect tab.is_visible("4 steps so far. There's room for 36 more.")
  tab.click("Turn it to stone")
  expect tally(tab) == "0 of 4 prints lit, 0 stray steps"
  tab.click("Copy a link to this slab")
  copied = tab.copied() else panic("nothing was copied")
  expect copied.starts_with("http") and copied.ends_with(tab.address())

  friend = open_page(tab.address())
  dance(friend, jig)
  expect friend.is_visible("Dance recovered")
}

test "the mud takes no more steps than a link can hold" {
  tab = open_page("/?slab=mud")
  tab.click("Quick")
  tab.key_down("space")
  wait(25s)
  tab.key_up("space")
  expect tab.is_visible("40 steps so far. The mud is full.") and tab.is_disabled("Step")
  tab.click("Turn it to stone")
  expect tally(tab) == "0 of 40 prints lit, 0 stray steps"
}

test "a dance in the mud outlasts a reload, and Back returns to it from the stone" {
  tab = open_page("/?slab=mud")
  dance(tab, jig)
  tab.reload()
  expect tab.is_visible("4 steps so far. There's room for 36 more.")
  tab.click("Turn it to stone")
  tab.back()
  expect tab.count(css(".fossil")) == 4
}

test "R and Start over ask before they wipe a dance, and keeping it is the default" {
  tab = open_page("/?slab=mud")
  dance(tab, [Move { pace: 60, turn: 0 }; 6])
  tab.press("r")
  expect tab.count(css(".fossil")) == 6
  expect tab.has_text(css("dialog"), "6 steps")
  tab.press("escape")
  tab.reload()
  expect tab.has_text(css("aside"), "6 steps so far")

  tab.press("r")
  expect tab.is_focused("Keep the dance")
  tab.press("enter")
  expect tab.count(css("dialog")) == 0 and tab.has_text(css("aside"), "6 steps so far")

  tab.click("Start over")
  tab.click("Wipe the mud")
  tab.reload()
  expect tab.has_text(css("aside"), "0 steps so far")
}

type Walker = space_bar | mouse | finger

test "the question counts a step in the air, and nothing that was held walks on or answers it" {
  tab = open_page("/?slab=mud")
  walker = each(Walker.all)
  match walker {
    :space_bar => tab.key_down("space")
    :mouse => {
      tab.point_at(css(".scene"), 100.0, 100.0)
      tab.pointer_down()
    }
    :finger => {
      tab.click("Step")
      tab.finger_down(css(".scene"), 100.0, 100.0)
    }
  }

  tab.press("r")
  wait(2s)
  match walker {
    :space_bar => {
      tab.key_repeat("space")
      tab.key_up("space")
    }
    :mouse => tab.pointer_up()
    :finger => {
      tab.finger_move(css("dialog"), -100.0, 0.0)
      tab.finger_up()
    }
  }

  wait(2s)
  expect tab.has_text(css("dialog"), "Your dance of 1 step would")
  tab.press("escape")
  wait(2s)
  expect tab.has_text(css("aside"), "1 step so far")

  // The next step works as usual.
  if walker == :finger { tab.tap(css(".scene")) } else { tab.press("space") }
  expect tab.has_text(css("aside"), "2 steps so far")
}

test "empty mud and stone start over at once, and leaving the question keeps the dance" {
  tab = open_page()
  dance(tab, jig[..1])
  tab.click("Start over")
  expect tally(tab) == "0 of 8 prints lit, 0 stray steps" and tab.count(css("dialog")) == 0
  tab.click("Make your own")
  tab.press("r")
  expect tab.count(css("dialog")) == 0

  dance(tab, jig)
  tab.press("r")
  expect tab.count(css("dialog")) == 1
  tab.back()
  expect tab.count(css("dialog")) == 0
  tab.visit("/?slab=mud")
  expect tab.count(css(".fossil")) == 4
}
