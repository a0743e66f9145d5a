// Mirror images, as the page gives them. The flip itself is tested in run.tests and venue.tests.
import test_tabs { BrowserTab, css, wait }

import ./collection { Exhibit }
import ./gait { Move, Pose }
import ./link
import ./playing {
  ask_for, dance, dance_without_stopping, is_warned, let_a_foot_land, moves_of, offer, open_page,
  readings, ring, stars_in_the_collection, stroll, tally, transform,
}
import ./run { Run }

with test_tabs

const mirrored_stroll: List<Move> =
  moves_of([(80, 0), (80, 0), (80, -15), (80, -30), (80, -15), (80, 30), (80, 30), (80, 15)])

fn title(tab: BrowserTab) -> Text { tab.texts(css("aside h2")).join(", ") }

fn has_print(tab: BrowserTab, side: Str, x: Int, y: Int) -> Bool {
  tab.count(css(".fossil.{side} .hollow[transform^='translate({x}.0 {y}.0)']")) == 1
}

test "Mirror flips the prints, their colors, their toes and the animal" {
  tab = open_page()
  expect has_print(tab, "left", 361, 333) and has_print(tab, "right", 450, 358)
  tab.click("Mirror")
  expect title(tab) == "The Morning Stroll, mirrored"
  expect tally(tab) == "0 of 8 prints lit, 0 stray steps"
    and tab.is_visible("Next is the right foot")
  expect transform(tab, ".pelvis") == "translate(849.0 387.0) rotate(195.0)"
  expect has_print(tab, "right", 739, 333) and has_print(tab, "left", 650, 358)
  expect tab.count(css(".hollow[transform='translate(739.0 333.0) rotate(203.0) scale(1 1)']")) == 1
}

test "a mirror image plays as a dug-up slab does, and the collection keeps no stars for it" {
  tab = open_page("/?slab=mirrored-stroll")
  dance(tab, moves_of([(80, 0), (80, 0), (80, 15)]))
  tab.reload()
  expect title(tab) == "The Morning Stroll, mirrored"
  expect tally(tab) == "2 of 8 prints lit, 1 stray step"
  tab.click("Copy a link to this slab")
  expect (tab.copied() else "").ends_with("/?slab=mirrored-stroll")

  tab.click("Start over")
  dance_without_stopping(tab, mirrored_stroll)
  wait(1500ms)
  expect tab.count(css(".earned")) == 3 and tab.is_visible("Dig up another slab")
  tab.click(css("summary"))
  expect tab.texts(css(".moves li")) == [
    "80 cm, straight", "80 cm, straight", "80 cm, 15° left", "80 cm, 30° left", "80 cm, 15° left",
    "80 cm, 30° right", "80 cm, 30° right", "80 cm, 15° right",
  ]

  expect stars_in_the_collection(tab)[0] == 0 and tab.stored(:local, "progress") is none
  tab.click("Mirror")
  expect title(tab) == "The Morning Stroll" and tally(tab) == "0 of 8 prints lit, 0 stray steps"
  expect not tab.is_visible("Dance recovered")
}

// The last two have the same start and moves, and differ only in the foot that's first.
test "slabs and mirror images that are spelled alike each have a walk of their own" {
  set_time_limit(120s)
  as_a_link = link.encode(Exhibit.stroll.slab())
  down_the_middle =
    link.encode(Run.record(Pose { x: 550, y: 150, heading: 90 }, [Move { pace: 80, turn: 0 }; 8]))
  names = each(
    ["stroll", as_a_link, "mirrored-stroll", "mirrored-{as_a_link}"],
    ["stroll", "mirrored-stroll", down_the_middle, "mirrored-{down_the_middle}"],
  )

  tab = open_page()
  for i, name in names {
    tab.visit("/?slab={name}")
    dance(tab, List.filled(i + 1, Move { pace: 80, turn: 0 }))
  }

  for i, name in names {
    tab.visit("/?slab={name}")
    expect tab.count(css(".lit, .scuff")) == i + 1
  }
}

test "Mirror goes to and fro between two half-done walks, and the exhibit keeps stars again" {
  tab = open_page()
  dance(tab, stroll[..3])
  tab.click("Mirror")
  expect tally(tab) == "0 of 8 prints lit, 0 stray steps"
  dance(tab, mirrored_stroll[..1])
  tab.click("Mirror")
  expect tally(tab) == "3 of 8 prints lit, 0 stray steps"
  tab.click("Mirror")
  expect tally(tab) == "1 of 8 prints lit, 0 stray steps"
  tab.click("Start over")
  tab.click("Mirror")
  expect tally(tab) == "3 of 8 prints lit, 0 stray steps"
  dance(tab, stroll[3..])
  expect stars_in_the_collection(tab)[0] == 2
}

test "a mirror image has the warning and hints, which cost the first slab nothing" {
  tab = open_page("/?slab=pirouette")
  tab.click("Mirror")
  dance(tab, moves_of([
    (120, -15), (120, 15), (140, 0), (80, -45), (120, 30), (120, 0), (100, -15),
  ]))
  expect tally(tab) == "7 of 11 prints lit, 0 stray steps" and is_warned(tab)
  tab.click("Hint")
  expect offer(tab) == ["Go back 4 steps"]
  tab.click("Go back 4 steps")
  tab.press("h")
  expect ring(tab) == "479, 326"
  tab.press("h")
  expect readings(tab) == "80 cm, 45° right"
  tab.click("Mirror")
  expect title(tab) == "The Pirouette" and ring(tab) == "no ring"
  expect tab.is_visible("With a hint, this walk earns one star at most.")
  tab.click("Mirror")
  expect tab.is_visible("This walk has had a hint, so it earns one star at most.")
}

test "Mirror ends held walking, and calls off the step that's in the air" {
  tab = open_page()
  tab.press("up")
  tab.key_down("space")
  wait(400ms)
  tab.click("Mirror")
  tab.key_repeat("space")
  wait(3s)
  expect tally(tab) == "0 of 8 prints lit, 0 stray steps"
  tab.key_up("space")
  expect title(tab) == "The Morning Stroll, mirrored"
  tab.click("Mirror")
  expect title(tab) == "The Morning Stroll" and tally(tab) == "0 of 8 prints lit, 0 stray steps"
}

test "the mud has no mirror image, but a slab that's made from it has" {
  tab = open_page("/?slab=mud")
  dance(tab, moves_of([(80, 0), (80, 30), (80, 30), (80, -15)]))
  danced = tab.stored(:session, "mud") else panic("the mud isn't saved")
  expect not tab.is_visible("Mirror")
  tab.click("Turn it to stone")
  stone = tab.address()
  tab.click("Mirror")
  expect title(tab) == "A New Find, mirrored"
  expect has_print(tab, "right", 680, 366) and has_print(tab, "right", 558, 497)
  expect has_print(tab, "left", 620, 451) and has_print(tab, "left", 521, 572)
  dance(tab, moves_of([(80, 0), (80, -30), (80, -30), (80, 15)]))
  expect tab.is_visible("Dance recovered")
  tab.click("Mirror")
  expect title(tab) == "A New Find" and tab.address() == stone
  tab.click("Make your own")
  expect tab.count(css(".fossil")) == 4 and tab.stored(:session, "mud") == danced
  expect has_print(tab, "left", 420, 366) and has_print(tab, "right", 579, 572)
}

test "a damaged link's slab is the Stroll, through the mirror and back" {
  tab = open_page("/?slab=mirrored-mud")
  warning = "That link is damaged, so here is the first slab instead."
  expect tab.is_visible(warning)
  dance(tab, stroll[..2])
  tab.click("Mirror")
  expect tab.address() == "/?slab=mirrored-stroll" and not tab.is_visible(warning)
  tab.click("Mirror")
  expect tab.address() == "/?slab=stroll" and tally(tab) == "2 of 8 prints lit, 0 stray steps"
}

test "however near its last foot is to landing, a mirror image leaves the first slab alone" {
  set_time_limit(120s)
  tab = open_page()
  dance(tab, stroll[..2])
  tab.click("Mirror")
  dance(tab, mirrored_stroll[..7])
  ask_for(tab, mirrored_stroll[7])
  wait(each(700ms, 800ms, 900ms, 1s))
  if each(true, false) { tab.click("Mirror") } else { tab.back() }
  wait(2s)
  expect tally(tab) == "2 of 8 prints lit, 0 stray steps" and stars_in_the_collection(tab)[0] == 0
}

test "Space, pressed once too often after a match, doesn't press Mirror again" {
  tab = open_page()
  tab.click("Mirror")
  dance(tab, mirrored_stroll[..7])
  tab.click("Mirror")
  tab.press("enter")
  for key in ["up", "right", "space"] { tab.press(key) }
  let_a_foot_land()
  tab.press("space")
  expect title(tab) == "The Morning Stroll, mirrored" and tab.is_visible("Dance recovered")
}
