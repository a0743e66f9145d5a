import test_tabs { css, wait }

import ./playing { dance, jig, open_page, tally }

with test_tabs

test "a dance in the mud becomes a slab that a friend can match" {
  tab = open_page()
  tab.click("Make your own")
  dance(tab, jig[..3])
  expect tab.is_disabled("Turn it to stone") and tab.count(css(".fossil")) == 3
  dance(tab, jig[3..])
  expect tab.is_visible("4 steps so far. There's room for 36 more.")
  tab.click("Turn it to stone")
  expect tally(tab) == "0 of 4 prints lit, 0 stray steps"
  tab.click("Copy a link to this slab")
  copied = tab.copied() else panic("nothing was copied")
  expect copied.starts_with("http") and copied.ends_with(tab.address())

  friend = open_page(tab.address())
  dance(friend, jig)
  expect friend.is_visible("Dance recovered")
}

test "the mud takes no more steps than a link can hold" {
  tab = open_page("/?slab=mud")
  tab.click("Quick")
  tab.key_down("space")
  wait(25s)
  tab.key_up("space")
  expect tab.is_visible("40 steps so far. The mud is full.") and tab.is_disabled("Step")
  tab.click("Turn it to stone")
  expect tally(tab) == "0 of 40 prints lit, 0 stray steps"
}
