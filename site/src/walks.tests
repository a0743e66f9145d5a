import random
import test_tabs { BrowserTab, css, wait }

import ./attempt { replay }
import ./collection { Exhibit }
import ./playing {
  ask_for, dance, dance_without_stopping, let_a_foot_land, open_page, ring, stars_in_the_collection,
  stroll, take_the_hinted_steps, tally, transform, twirl,
}

with test_tabs

fn visit_exhibit(tab: BrowserTab, exhibit: Exhibit) {
  tab.click("Slabs")
  tab.click(css("nav a[href$='={exhibit.name}']"))
}

fn stance(tab: BrowserTab) -> List<Text> {
  [".pelvis", ".foot.left", ".foot.right"].map(part => transform(tab, part))
}

test "a half-done walk outlasts other slabs, the mud and a reload, until it's started over" {
  tab = open_page()
  dance(tab, stroll[..2] + [Move { pace: 20, turn: 120 }])
  left_as = stance(tab)
  visit_exhibit(tab, :dash)
  expect tally(tab) == "0 of 11 prints lit, 0 stray steps"
  tab.click("Make your own")
  visit_exhibit(tab, :stroll)
  tab.reload()
  expect tally(tab) == "2 of 8 prints lit, 1 stray step" and stance(tab) == left_as
  tab.click("Step back")
  expect tally(tab) == "2 of 8 prints lit, 0 stray steps"
  expect tally(open_page()) == "0 of 8 prints lit, 0 stray steps"

  tab.press("r")
  expect tab.count(css("dialog")) == 0
  tab.reload()
  expect tally(tab) == "0 of 8 prints lit, 0 stray steps"
}

test "a foot in the air isn't kept, coming back costs the third star, and a match is forgotten" {
  tab = open_page()
  dance_without_stopping(tab, stroll[..4])
  tab.reload()
  expect tally(tab) == "3 of 8 prints lit, 0 stray steps"
  dance_without_stopping(tab, stroll[3..])
  wait(1500ms)
  expect tab.texts(css(".earned strong")) == ["Matched", "Sure-footed"]
  expect tab.stored_keys(:session).is_empty()
  tab.reload()
  expect tally(tab) == "0 of 8 prints lit, 0 stray steps"
  expect stars_in_the_collection(tab)[0] == 2
}

test "a dug-up slab and a home-made one each keep their walk through Back and Forward" {
  tab = open_page("/?slab=mud")
  dance(tab, twirl)
  tab.click("Turn it to stone")
  dance(tab, twirl[..3])
  tab.click("Slabs")
  tab.click("Dig up a new slab")
  dance(tab, twirl[..2])
  dug = (tally(tab), stance(tab))
  tab.back()
  expect tally(tab) == "3 of 4 prints lit, 0 stray steps"
  tab.forward()
  expect (tally(tab), stance(tab)) == dug
}

test "with no room to save it, a slab still plays, and no older walk comes back in its place" {
  tab = open_page()
  dance(tab, stroll[..2])
  tab.set_storage_full(true)
  if each(true, false) {
    dance(tab, twirl[..1])
    expect tally(tab) == "2 of 8 prints lit, 1 stray step"
  } else {
    tab.press("r")
  }

  tab.reload()
  expect tally(tab) == "0 of 8 prints lit, 0 stray steps"
  dance(tab, stroll)
  expect tab.is_visible("Dance recovered")
}

test "just coming back to a walk doesn't save it again, so it needs no room" {
  tab = open_page()
  key = key_for(:exhibit(:stroll), Exhibit.stroll.slab())
  saved = each(`{"moves":[{"pace":80,"turn":0}],"is_hinted":true}`, `[{"pace":80,"turn":0}]`)
  tab.store(:session, key, saved)
  tab.set_storage_full(true)
  for _ in 0..2 { tab.reload() }
  expect tally(tab) == "1 of 8 prints lit, 0 stray steps" and tab.stored(:session, key) == saved
}

test "a saved walk that's unreadable, or that matches its slab, gives a fresh slab and no stars" {
  tab = open_page("/?slab=dash")
  dance(tab, twirl[..1])
  saved = each("eroded", "null", `[{"pace":900,"turn":0}]`, json.encode(stroll))
  tab.store(:session, key_for(:exhibit(:stroll), Exhibit.stroll.slab()), saved)
  tab.visit("/")
  expect tally(tab) == "0 of 8 prints lit, 0 stray steps" and tab.stored(:local, "progress") is none
  dance(tab, stroll[..1])
  tab.reload()
  expect tally(tab) == "1 of 8 prints lit, 0 stray steps"
  visit_exhibit(tab, :dash)
  expect tab.is_enabled("Step back")
}

fn is_hinted(tab: BrowserTab) -> Bool {
  not tab.is_visible("With a hint, this walk earns one star at most.")
}

fn stars_for_the_stroll(tab: BrowserTab) -> Int {
  dance_without_stopping(tab, stroll)
  wait(1500ms)
  tab.count(css(".earned"))
}

test "a hint outlasts a reload and stepping back, until Try again, and better stars stay" {
  tab = open_page()
  tab.press("h")
  tab.reload()
  expect ring(tab) == "no ring" and tab.is_enabled("Start over")
  dance(tab, stroll[..1])
  tab.click("Step back")
  if each(false, true) { tab.reload() }
  expect stars_for_the_stroll(tab) == 1

  // A hint that's awaited as the slab is matched never comes.
  tab.click("Try again")
  dance_without_stopping(tab, stroll)
  tab.press("h")
  wait(1500ms)
  expect ring(tab) == "no ring" and tab.count(css(".earned")) == 3
  expect tab.stored_keys(:session).is_empty()

  tab.click("Try again")
  expect take_the_hinted_steps(tab) == 8 and tab.count(css(".earned")) == 1
  expect stars_in_the_collection(tab)[0] == 3
}

test "an awaited hint is kept once it shows, and so is one that offers to go back" {
  tab = open_page()
  ask_for(tab, each(stroll[0], Move { pace: 20, turn: 120 }))
  tab.press("h")
  let_a_foot_land()
  tab.reload()
  tab.click("Step back")
  expect stars_for_the_stroll(tab) == 1
}

test "a walk that was saved before there were hints comes back unhinted" {
  tab = open_page()
  key = key_for(:exhibit(:stroll), Exhibit.stroll.slab())
  tab.store(:session, key, `[{"pace":80,"turn":0}]`)
  tab.reload()
  expect tally(tab) == "1 of 8 prints lit, 0 stray steps"
  tab.click("Step back")
  expect stars_for_the_stroll(tab) == 3
}

test "with no room to save a hint, the walk doesn't come back without it" {
  tab = open_page()
  dance(tab, stroll[..1])
  tab.set_storage_full(true)
  tab.press("h")
  expect ring(tab) == "450, 358"
  tab.reload()
  expect tally(tab) == "0 of 8 prints lit, 0 stray steps" and not is_hinted(tab)
}

type Happening =
  | step
  | stray
  | step_back
  | start_over
  | reload
  | go_elsewhere
  | visit_the_mud
  | hint

// The second slab is the first as a link, and the third is that link cut short.
test "each of two tabs has, on each slab, just the walk that it left there" {
  set_time_limit(120s)
  var rng = random.new(each(0..6))
  whole = Exhibit.stroll.slab()
  slabs = [whole, whole, Run.record(whole.start, stroll[..6])]
  names = ["stroll", link.encode(slabs[1]), link.encode(slabs[2])]
  tabs = [open_page(), open_page()]
  var at = [0, 0], walks = List.filled(2, List.filled(3, List<Move>()))
  var hinted = [[false; 3]; 2]
  for _ in 0..50 {
    who = rng.below(2)
    tab = tabs[who]
    edit walk = walks[who][at[who]]
    match if rng.chance(0.3) { Happening.step } else { Happening.all[rng.below(8)] } {
      :step if walk.size < 5 => {
        dance(tab, [stroll[walk.size]])
        walk.push(stroll[walk.size])
      }
      :step | :stray => {
        dance(tab, twirl[..1])
        walk.push(twirl[0])
      }
      :step_back => {
        tab.press("z")
        _ = walk.pop()
      }
      :start_over => {
        tab.press("r")
        walk.clear()
        hinted[who][at[who]] = false
      }
      :hint => {
        tab.press("h")
        hinted[who][at[who]] = true
      }
      :reload => tab.reload()
      :go_elsewhere => {
        ask_for(tab, twirl[0])
        at[who] = rng.below(3)
        tab.visit("/?slab={names[at[who]]}")
      }
      :visit_the_mud => {
        ask_for(tab, twirl[0])
        tab.click("Make your own")

        // Any sooner, the page would measure the next click, which needs the much slower Chromium.
        wait(600ms)
        dance(tab, twirl[..1])
        tab.back()
      }
    }

    left = replay(slabs[at[who]], walks[who][at[who]])
    hips = left.walk.end()
    expect is_hinted(tab) == hinted[who][at[who]]
    expect tab.count(css(".lit")) == left.lit_count()
    expect tab.count(css(".scuff")) == left.stray_count()
    expect stance(tab)[0] == "translate({hips.x}.0 {hips.y}.0) rotate({hips.heading}.0)"
  }
}

test "a page that comes out of the browser's cache finds the walk as it was last left" {
  tab = open_page()
  dance(tab, stroll[..1])
  tab.fire_event(css("body"), "pagehide")
  key = key_for(:exhibit(:stroll), Exhibit.stroll.slab())
  tab.store(:session, key, json.encode(stroll[..3]), is_heard: false)
  tab.fire_event(css("body"), "pageshow")
  expect tally(tab) == "3 of 8 prints lit, 0 stray steps"
}

// These two spell out the keys and the text, which can't change without losing people's walks.
test "an exhibit's walk and its mirror image's are saved under their usual keys" {
  tab = open_page()
  dance(tab, stroll[..1])
  tab.press("h")
  key = "exhibit-walk/00fb0183015950785078508750965087505a505a5069"
  expect tab.stored_keys(:session) == [key]
  expect tab.stored(:session, key) == `{"moves":[{"pace":80,"turn":0}],"is_hinted":true}`
  tab.click("Mirror")
  dance(tab, [Move { pace: 80, turn: 0 }])
  expect tab.stored_keys(:session).sorted()
    == [key, "mirrored-exhibit-walk/0351018300c3507850785069505a5069509650965087"]
}

test "a find's walk and its mirror image's come back from their usual keys" {
  tab = open_page()
  tab.store(
    :session,
    "find-walk/012c019000006478647864786478",
    `{"moves":[{"pace":100,"turn":0}],"is_hinted":true}`,
  )
  tab.store(
    :session,
    "mirrored-find-walk/0320019000b46478647864786478",
    `{"moves":[{"pace":100,"turn":0},{"pace":100,"turn":0}],"is_hinted":false}`,
  )
  tab.visit("/?slab=012c019000006478647864786478")
  expect tally(tab) == "1 of 4 prints lit, 0 stray steps"
  expect tab.is_visible("This walk has had a hint, so it earns one star at most.")
  tab.click("Mirror")
  expect tally(tab) == "2 of 4 prints lit, 0 stray steps"
  expect tab.is_visible("With a hint, this walk earns one star at most.")
}
