import test_tabs { BrowserTab, css, wait }

import ./link
import ./playing {
  dance, dance_without_stopping, open_page, stars_in_the_collection, stroll, tally, twirl,
}

with test_tabs

test "a match with stray steps is kept as one star, until a better one" {
  tab = open_page()
  dance(tab, twirl)
  dance(tab, stroll)
  expect tab.texts(css(".earned strong")) == ["Matched"]
  tab.reload()
  expect stars_in_the_collection(tab) == [1, 0, 0, 0, 0, 0, 0, 0]
  dance(tab, stroll)
  tab.reload()
  expect stars_in_the_collection(tab) == [2, 0, 0, 0, 0, 0, 0, 0]
}

test "stepping back in the middle of a walk costs the third star" {
  tab = open_page()
  dance_without_stopping(tab, stroll[..3])
  tab.press("z")
  expect tally(tab) == "2 of 8 prints lit, 0 stray steps"
  dance_without_stopping(tab, stroll[2..])
  wait(1500ms)
  expect tab.texts(css(".earned strong")) == ["Matched", "Sure-footed"]
  tab.reload()
  expect stars_in_the_collection(tab) == [2, 0, 0, 0, 0, 0, 0, 0]
}

test "two tabs that finish on the same beat keep each other's stars" {
  first = open_page("/?slab=dash")
  second = open_page("/?slab=pirouette")
  dash = Exhibit.dash.slab().moves()
  pirouette = Exhibit.pirouette.slab().moves()
  dance(first, dash[..10])
  dance(second, pirouette[..10])
  dance_without_stopping(first, dash[10..])
  dance_without_stopping(second, pirouette[10..])
  wait(1500ms)
  first.reload()
  expect stars_in_the_collection(first) == [0, 2, 2, 0, 0, 0, 0, 0]
}

test "no stars are kept for a slab from a link, or for one that's left before the last foot lands" {
  slab = Exhibit.stroll.slab()
  tab = open_page("/?slab={link.encode(slab)}")
  dance(tab, slab.moves())
  expect tab.is_visible("Dance recovered")

  tab.visit("/")
  dance(tab, slab.moves()[..7])
  dance_without_stopping(tab, slab.moves()[7..])
  tab.click("Slabs")
  tab.click(css("nav a:last-child"))
  wait(2s)
  tab.reload()
  expect stars_in_the_collection(tab) == [0, 0, 0, 0, 0, 0, 0, 0]
}

test "saved stars are read back, even if they've been tampered with" {
  tab = open_page()
  tab.store(:local, "progress", `{"stars":{"dash":1,"eight":99,"clover":-5,"tangle":3,"waltz":2}}`)
  tab.reload()
  expect stars_in_the_collection(tab) == [0, 1, 0, 3, 0, 0, 0, 3]
  tab.click("Slabs")
  expect tab.count(css(".route")) == 3
  tab.store(:local, "progress", "fossilized")
  tab.reload()
  expect stars_in_the_collection(tab) == [0, 0, 0, 0, 0, 0, 0, 0]
}
