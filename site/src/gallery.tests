import test_tabs { css, role, wait }

import ./link
import ./playing {
  dance, dance_without_stopping, open_page, stars_in_the_collection, stroll, tally,
}

with test_tabs

test "stars are kept after a reload, and only a matched slab gives its route away" {
  tab = open_page()
  dance(tab, stroll)
  tab.click("Next slab")
  expect tab.is_visible("The Dash") and tally(tab) == "0 of 11 prints lit, 0 stray steps"
  tab.reload()
  expect stars_in_the_collection(tab)[..3] == [2, 0, 0]
  tab.click("Slabs")
  expect tab.count(css(".route")) == 1 and tab.has_text(css(".current"), "The Dash")
}

test "an unbroken dance earns three stars, which a worse one doesn't take away" {
  tab = open_page()
  dance_without_stopping(tab, stroll)
  wait(1500ms)
  expect tab.count(css(".earned")) == 3
  tab.click("Try again")
  dance(tab, stroll)
  expect tab.count(css(".earned")) == 2
  expect stars_in_the_collection(tab)[0] == 3
  tab.click("Slabs")
  expect tab.texts(css(".current span:first-of-type")) == ["The Morning Stroll"]
}

test "choosing a slab in the middle of a step starts it afresh, and Back returns" {
  tab = open_page()
  tab.click("Step")
  tab.click("Slabs")
  tab.click(css("nav a:last-child"))
  wait(2s)
  expect tab.count(css("dialog")) == 0 and tally(tab) == "0 of 30 prints lit, 0 stray steps"
  tab.back()
  expect tally(tab) == "0 of 8 prints lit, 0 stray steps"
}

test "a slab that's dug up has an address of its own, and can be matched" {
  tab = open_page()
  tab.click("Slabs")
  tab.click("Dig up a new slab")
  tab.reload()
  address = tab.address()
  slab = link.decode(address.cut('=').1 else "") else panic("the address has no slab")
  dance(tab, slab.moves())
  expect tab.is_visible("A New Find") and tab.is_visible("Dance recovered")
  tab.click("Dig up another slab")
  expect tab.address() != address and not tab.is_visible("Dance recovered")
}

test "the last exhibit leads on to digging, and only the find has a link to copy" {
  set_time_limit(120s)
  tab = open_page("/?slab=tangle")
  dance(tab, Exhibit.tangle.slab().moves())
  expect tab.is_visible("Dance recovered") and not tab.is_visible("Next slab")
  expect not tab.is_visible("Copy a link to this slab")
  tab.click("Dig up another slab")
  tab.click("Copy a link to this slab")
  expect tab.is_visible("Link copied. Whoever opens it gets this slab.")
}

test "a damaged link says so, and shows the first slab" {
  tab = open_page(each("/?slab=012c01", "/?slab=0000000000e18c788c788c788c78"))
  expect tab.has_text(role(:alert), "That link is damaged") and tab.is_visible("The Morning Stroll")
}
