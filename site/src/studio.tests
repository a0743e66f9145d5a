import test_tabs { css, wait }

import ./gait { Move }
import ./playing { dance, open_page, tally }

with test_tabs

const jig = [
  Move { pace: 133, turn: 7 },
  Move { pace: 45, turn: -88 },
  Move { pace: 90, turn: 61 },
  Move { pace: 101, turn: 0 },
]

test "a dance in the mud becomes a slab that a friend can match" {
  tab = open_page()
  tab.click("Make your own")
  dance(tab, jig[..3])
  expect tab.is_disabled("Turn it to stone") and tab.count(css(".fossil")) == 3
  dance(tab, jig[3..])
  expect tab.is_visible("4 steps so far. There's room for 36 more.")
  tab.click("Turn it to stone")
  expect tally(tab) == "0 of 4 prints lit, 0 stray steps"
  tab.click("Copy a link to this slab")
  copied = tab.copied() else panic("nothing was copied")
  expect copied.starts_with("http") and copied.ends_with(tab.address())

  friend = open_page(tab.address())
  dance(friend, jig)
  expect friend.is_visible("Dance recovered")
}

test "the mud takes no more steps than a link can hold" {
  tab = open_page("/?slab=mud")
  tab.click("Quick")
  tab.key_down("space")
  wait(25s)
  tab.key_up("space")
  expect tab.is_visible("40 steps so far. The mud is full.") and tab.is_disabled("Step")
  tab.click("Turn it to stone")
  expect tally(tab) == "0 of 40 prints lit, 0 stray steps"
}

test "a dance in the mud outlasts a reload, and Back returns to it from the stone" {
  tab = open_page("/?slab=mud")
  dance(tab, jig)
  tab.reload()
  expect tab.is_visible("4 steps so far. There's room for 36 more.")
  tab.click("Turn it to stone")
  tab.back()
  expect tab.count(css(".fossil")) == 4
}

test "R and Start over ask before they wipe a dance, and keeping it is the default" {
  tab = open_page("/?slab=mud")
  dance(tab, [Move { pace: 60, turn: 0 }; 6])
  tab.press("r")
  expect tab.count(css(".fossil")) == 6
  expect tab.has_text(css("dialog"), "6 steps")
  tab.press("escape")
  tab.reload()
  expect tab.has_text(css("aside"), "6 steps so far")

  tab.press("r")
  expect tab.is_focused("Keep the dance")
  tab.press("enter")
  expect tab.count(css("dialog")) == 0 and tab.has_text(css("aside"), "6 steps so far")

  tab.click("Start over")
  tab.click("Wipe the mud")
  tab.reload()
  expect tab.has_text(css("aside"), "0 steps so far")
}
