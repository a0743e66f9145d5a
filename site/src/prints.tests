import colors
import random
import test_tabs { BrowserTab, css, wait }

import ./attempt { Attempt }
import ./collection { Exhibit }
import ./gait { Move, Pace, Pose }
import ./geometry { Point, turn_between }
import ./link
import ./playing {
  ask_for, dance, let_a_foot_land, open_on_touch_screen, open_page, ring, straight_on, tally,
  transform, twirl, upright_screens,
}
import ./run { Run }

with test_tabs

fn transform_of(print: Print) -> Text {
  mirror = if print.side == :left { -1 } else { 1 }
  "translate({print.x}.0 {print.y}.0) rotate({print.angle}.0) scale(1 {mirror})"
}

// The Clover has prints that are straight above each other, and the lower is sometimes the earlier.
test "every print is drawn in its place, from left to right and then from top to bottom" {
  exhibit = each(Exhibit.all)
  tab = open_page("/?slab={exhibit.name}")
  prints = exhibit.slab().prints().sorted_by(print => print.x * 1000 + print.y)
  expect tab.count(css(".fossil")) == prints.size
  for i, print in prints {
    expect transform(tab, ".fossil:nth-of-type({i + 1}) .hollow") == transform_of(print)
    expect tab.count(css(".fossil.{print.side.name}:nth-of-type({i + 1})")) == 1
  }
}

test "a thumbnail's prints are drawn in that order too" {
  tab = open_page("/?slab=clover")
  tab.click("Slabs")
  prints = Exhibit.clover.slab().prints().sorted_by(print => print.x * 1000 + print.y)
  expect tab.count(css(".current .mark")) == prints.size
  for i, print in prints {
    expect transform(tab, ".current .mark:nth-of-type({i + 1})")
      == "{transform_of(print)} scale(1.4)"
  }
}

// The second lap is 2 cm to the left of the first, as it can be in any dance from the mud.
test "the prints of a first lap, once they're lit, don't hide those of a second" {
  moves = List.filled_by(12, i => Move { pace: if i == 6 { 118 } else { 120 }, turn: 60 })
  slab = Run.record(Pose { x: 500, y: 250, heading: 0 }, moves)
  tab = open_page("/?slab={link.encode(slab)}")
  dance(tab, moves[..6])
  expect tally(tab) == "6 of 12 prints lit, 0 stray steps"
  for i, print in slab.prints()[6..].sorted_by(print => print.x) {
    expect transform(tab, ".fossil:nth-of-type({i + 7}) .hollow") == transform_of(print)
    expect tab.count(css(".lit:nth-of-type({i + 1})")) == 1
  }
}

// Each number that shows, with the place of its middle, in order of their words.
fn numbers(tab: BrowserTab) -> List<Text> {
  words = tab.texts(css(".pile"))
  List
    .filled_by(words.size, i => {
      place = transform(tab, ".pile:nth-of-type({i + 1})").cut(')').0
      "{words[i]} at {place.replace("translate(", "")}"
    })
    .sorted()
}

test "the prints that pile up at the edge are counted, in the mud and on its stone" {
  set_time_limit(120s)
  tab = open_page("/?slab=mud")
  dance(tab, straight_on)
  expect numbers(tab) == ["×14 at 1010.0 366.0", "×15 at 1010.0 414.0"]
  tab.click("Turn it to stone")
  expect numbers(tab) == ["×14 at 1010.0 366.0", "×15 at 1010.0 414.0"]

  dance(tab, straight_on[..13])
  expect numbers(tab) == ["×13 at 1010.0 366.0", "×14 at 1010.0 414.0"]
  dance(tab, straight_on[13..38])
  expect numbers(tab) == []
  tab.click("Step back")
  expect numbers(tab) == ["×2 at 1010.0 414.0"]
}

test "prints that are 10 cm apart make a chain, until its middle lights, and 11 cm is too far" {
  tab = open_page("/?slab=03d4018600003c781478507850786478")
  expect numbers(tab) == ["×3 at 1020.0 366.0"]
  dance(tab, [Move { pace: 80, turn: 0 }])
  expect tally(tab) == "1 of 5 prints lit, 0 stray steps" and numbers(tab) == []
  tab.visit("/?slab=03d4018600003c781478527850786878")
  expect tab.count(css(".fossil")) == 5 and numbers(tab) == []
}

// A slow model of the piles. Each print begins as a pile of its own, and any near pair joins two.
fn expected_numbers(dark: [Print]) -> List<Text> {
  var pile_of = List.filled_by(dark.size, i => i)
  for i, a in dark {
    for j, b in dark {
      if F64(a.x - b.x).hypot(F64(a.y - b.y)) > 10.001 { continue }
      (kept, merged) = (pile_of[i], pile_of[j])
      pile_of = pile_of.map(pile => if pile == merged { kept } else { pile })
    }
  }

  sizes = List.filled_by(dark.size, i => pile_of.count(pile => pile == i))
  sizes.filter(size => size > 1).map(size => "×{size}").sorted()
}

test "on any slab, every dark print that lies on another is counted, after any steps" {
  set_time_limit(120s)
  var rng = random.new(each(0..12))

  // Treading in a corner leaves piles and chains of both feet, at all angles.
  moves = List.filled_by(4 + rng.below(37), _ => {
    Move { pace: Pace(20 + rng.below(60)), turn: rng.below(41) - 20 }
  })

  slab = Run.record(Pose { x: 980, y: 660, heading: 45 }, moves)
  tab = open_page("/?slab={link.encode(slab)}")
  var attempt = Attempt(slab)
  for _ in 0..12 {
    dark = List.filled_by(moves.size, i => i).filter(i => not attempt.is_lit(i))
    expect tab.texts(css(".pile")).sorted() == expected_numbers(dark.map(i => slab.steps[i].print))
    if dark.size == 1 { break }

    if rng.chance(0.3) {
      tab.press("z")
      attempt.step_back()
    } else {
      move = moves[rng.below(moves.size)]
      dance(tab, [move])
      attempt.step(move)
    }
  }
}

test "Help explains the numbers, and the thumbnails and the performance have none" {
  tab = open_page("/?slab=0046004600e18c788c788c788c78")
  tab.click("Help")
  expect tab.has_text(css("dialog"), "A number such as ×3 says how many dark prints a pile holds")
  tab.click("Back to the slab")
  tab.click("Slabs")
  expect tab.has_text(css(".scene"), "×2") and not tab.has_text(css("dialog"), "×")
  tab.click("Close")

  // A performance begins with all of its prints dark.
  dance(tab, [Move { pace: 140, turn: 0 }; 4])
  expect tab.is_visible("Dance recovered") and tab.count(css(".lit")) == 0
  expect not tab.has_text(css(".scene"), "×")
}

test "in the mud, a print joins its pile when it lands" {
  tab = open_page("/?slab=mud")
  dance(tab, twirl)
  ask_for(tab, twirl[0])
  expect numbers(tab) == []
  let_a_foot_land()
  expect tab.texts(css(".pile")) == ["×2"]
}

// Opens a slab on a desktop's screen, or on a phone's either way up.
fn open_on_each_screen(code: Str) -> BrowserTab {
  tab = open_page("/?slab={code}")
  (width, height) = each((1280, 800), (390, 800), (800, 390))
  tab.resize(width, height)
  wait(200ms)
  tab
}

fn expect_readable(tab: BrowserTab) {
  scene = tab.bounding_box(css(".scene"))
  boxes = tab.bounding_boxes(css(".pile"))
  for i, box in boxes {
    expect box.height >= 13.0 and not boxes[..i].any(other => other.overlaps(box))
    expect scene.x <= box.x and box.x + box.width <= scene.x + scene.width
    expect scene.y <= box.y and box.y + box.height <= scene.y + scene.height
  }

  // Each number undoes any turn of the slab, and only other numbers are drawn after it.
  turn = if tab.attribute(css(".scene > g"), "transform") is none { 0 } else { 90 }
  expect tab.count(css(".scene > g > .pile[transform$='rotate({turn}.0)']")) == boxes.size
  expect tab.count(css(".dinosaur ~ .pile")) == boxes.size
    and tab.count(css(".pile ~ :not(.pile)")) == 0
}

test "the numbers of piles that are under the animal's feet can be read, on any screen" {
  tab = open_on_each_screen("0046004600e18c788c788c788c78")
  expect tab.texts(css(".pile")) == ["×2", "×2"]
  expect_readable(tab)
}

// At the edge, these paces put the prints at x = 1010, 1021 and 1032.
const close_piles: Text = "03d401860000" + "3c78".repeat(24) + "5278".repeat(4) + "6878".repeat(6)

test "so can those of piles that are only 11 cm apart" {
  tab = open_on_each_screen(close_piles)
  expect tab.texts(css(".pile")) == ["×12", "×12", "×2", "×2", "×3", "×3"]
  expect tab.count(css(".leader")) >= 4
  expect_readable(tab)
}

test "they can be read on any upright touch screen, however small its slab" {
  set_time_limit(120s)
  tab = open_on_touch_screen(390, 800, "/?slab={each(close_piles, "0046004600e18c788c788c788c78")}")
  for (width, height) in upright_screens {
    tab.resize(width, height)
    wait(100ms)
    expect_readable(tab)
  }
}

test "a hint's ring is above the animal, and leaves its pile's number to be read" {
  set_time_limit(120s)
  tab = open_on_each_screen("012c01860000" + "3c78".repeat(40))
  tab.click("Quick")
  for _ in 0..13 {
    tab.press("space")
    wait(700ms)
  }

  tab.press("h")
  expect ring(tab) == "1010, 414" and numbers(tab).has("×14 at 1010.0 414.0")
  expect tab.count(css(".dinosaur ~ .ring")) == 1 and tab.count(css(".ring ~ .pile")) == 2
  expect_readable(tab)
}

const style: Str = embed "../style.css"

// A color's lightness, and a point whose angle is its hue and whose length is its strength.
fn seen(hex: Str) -> (F64, Point) {
  (lightness, x, y) = (colors.parse(hex) else panic("no color: {hex}")).to_oklab()
  (lightness, Point { x, y })
}

fn styled(after: Str) -> Text {
  (style.cut_text(after).1 else panic("no {after}")).first_bytes(7)
}

test "a dark left print is amber, is far duller than a lit one, and stands out from the stone" {
  (lit, glow) = seen(styled("--amber: "))
  (dark, stain) = seen(styled("var(--amber); --stain: "))
  expect turn_between(glow.angle(), stain.angle()).abs() < 10.0
  expect dark < lit - 0.2

  // These are the stone's lightest and darkest, and the lightest of a thumbnail.
  (gray, tint) = seen(each("#85735e", "#51453c", "#8b7863"))
  expect (dark - gray).hypot((stain - tint).length()) > 0.09
}
