import test_tabs { BrowserTab, css }

import ./collection { Exhibit }
import ./gait { Move, Pose }
import ./link
import ./playing { dance, open_page, tally }
import ./run { Run }

with test_tabs

// The transform of the nth print, from the bottom of the heap to the top.
fn fossil_at(tab: BrowserTab, n: Int) -> Text {
  tab.attribute(css(".fossil:nth-of-type({n}) .hollow"), "transform") else panic("no transform")
}

fn mark_at(tab: BrowserTab, n: Int) -> Text {
  tab.attribute(css(".current .mark:nth-of-type({n})"), "transform") else panic("no transform")
}

fn transform_of(print: Print) -> Text {
  mirror = if print.side == :left { -1 } else { 1 }
  "translate({print.x}.0 {print.y}.0) rotate({print.angle}.0) scale(1 {mirror})"
}

// The Clover has prints that are straight above each other, and the lower is sometimes the earlier.
test "every print is drawn in its place, from left to right and then from top to bottom" {
  exhibit = each(Exhibit.all)
  tab = open_page("/?slab={exhibit.name}")
  prints = exhibit.slab().prints().sorted_by(print => print.x * 1000 + print.y)
  expect tab.count(css(".fossil")) == prints.size
  for i, print in prints {
    expect fossil_at(tab, i + 1) == transform_of(print)
    expect tab.count(css(".fossil.{print.side.name}:nth-of-type({i + 1})")) == 1
  }
}

test "a thumbnail's prints are drawn in that order too" {
  tab = open_page("/?slab=clover")
  tab.click("Slabs")
  prints = Exhibit.clover.slab().prints().sorted_by(print => print.x * 1000 + print.y)
  expect tab.count(css(".current .mark")) == prints.size
  for i, print in prints {
    expect mark_at(tab, i + 1) == "{transform_of(print)} scale(1.4)"
  }
}

// The second lap is 2 cm to the left of the first, as it can be in any dance from the mud.
test "the prints of a first lap, once they're lit, don't hide those of a second" {
  moves = List.filled_by(12, i => Move { pace: if i == 6 { 118 } else { 120 }, turn: 60 })
  slab = Run.record(Pose { x: 500, y: 250, heading: 0 }, moves)
  tab = open_page("/?slab={link.encode(slab)}")
  dance(tab, moves[..6])
  expect tally(tab) == "6 of 12 prints lit, 0 stray steps"
  for i, print in slab.prints()[6..].sorted_by(print => print.x) {
    expect fossil_at(tab, i + 7) == transform_of(print)
    expect tab.count(css(".lit:nth-of-type({i + 1})")) == 1
  }
}
