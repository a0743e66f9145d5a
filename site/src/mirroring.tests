// Mirror images, as the page gives them.
import test_tabs { BrowserTab, css, wait }

import ./collection { Exhibit }
import ./gait { Move, Pose }
import ./link
import ./playing { dance, dance_without_stopping, moves_of, open_page, tally }
import ./run { Run }

with test_tabs

const mirrored_stroll: List<Move> =
  moves_of([(80, 0), (80, 0), (80, -15), (80, -30), (80, -15), (80, 30), (80, 30), (80, 15)])

fn title(tab: BrowserTab) -> Text { tab.texts(css("aside h2")).join(", ") }

fn stars_in_the_collection(tab: BrowserTab) -> Text {
  tab.click("Slabs")
  stars = tab.texts(css(".stars"))[0]
  tab.click("Close")
  stars
}

test "a mirror image plays as a dug-up slab does, and the collection keeps no stars for it" {
  tab = open_page("/?slab=mirrored-stroll")
  dance(tab, moves_of([(80, 0), (80, 0), (80, 15)]))
  tab.reload()
  expect title(tab) == "The Morning Stroll, mirrored"
  expect tally(tab) == "2 of 8 prints lit, 1 stray step"
  tab.click("Copy a link to this slab")
  expect (tab.copied() else "").ends_with("/?slab=mirrored-stroll")

  tab.click("Start over")
  dance_without_stopping(tab, mirrored_stroll)
  wait(1500ms)
  expect tab.count(css(".earned")) == 3 and tab.is_visible("Dig up another slab")
  tab.click(css("summary"))
  expect tab.texts(css(".moves li")) == [
    "80 cm, straight", "80 cm, straight", "80 cm, 15° left", "80 cm, 30° left", "80 cm, 15° left",
    "80 cm, 30° right", "80 cm, 30° right", "80 cm, 15° right",
  ]

  expect stars_in_the_collection(tab) == "☆☆☆" and tab.stored(:local, "progress") is none
}

// The last two have the same start and moves, and differ only in the foot that's first.
test "slabs and mirror images that are spelled alike each have a walk of their own" {
  stroll = link.encode(Exhibit.stroll.slab())
  down_the_middle =
    link.encode(Run.record(Pose { x: 550, y: 150, heading: 90 }, [Move { pace: 80, turn: 0 }; 8]))
  names = each(
    ["stroll", stroll, "mirrored-stroll", "mirrored-{stroll}"],
    ["stroll", "mirrored-stroll", down_the_middle, "mirrored-{down_the_middle}"],
  )

  tab = open_page()
  for i, name in names {
    tab.visit("/?slab={name}")
    dance(tab, List.filled(i + 1, Move { pace: 80, turn: 0 }))
  }

  for i, name in names {
    tab.visit("/?slab={name}")
    expect tab.count(css(".lit, .scuff")) == i + 1
  }
}
