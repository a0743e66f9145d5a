// Nothing but stepping back and agreeing to start over ever takes a step out of the mud.
import random
import test_tabs { BrowserTab, css, wait }

import ./gait { Move }
import ./link
import ./playing { ask_for, dance, hold_key, jig, open_page, tally, twirl }
import ./run { Run }
import ./venue { Venue }

with test_tabs

type Happening = step | step_back | start_over | reload | reopen | visit_a_slab | petrify

// The address of the stone has every move in it.
fn expect_dance(tab: BrowserTab, moves: [Move]) {
  expect tab.count(css(".fossil")) == moves.size
  if moves.size < 4 { return }
  tab.click("Turn it to stone")
  expect tab.address() == "/?slab={link.encode(Run.record(Venue.mud.slab().start, moves))}"
  tab.back()
}

test "the mud holds just what was danced in it, wherever the dancer has been" {
  set_time_limit(120s)
  var rng = random.new(each(0..10))
  var tab = open_page("/?slab=mud"), moves: List<Move> = twirl
  dance(tab, moves)
  for _ in 0..30 {
    match if rng.chance(0.3) { Happening.step } else { Happening.all[rng.below(7)] } {
      :step => {
        move = Move { pace: 20 + rng.below(121), turn: rng.below(241) - 120 }
        dance(tab, [move])
        moves.push(move)
      }
      :step_back => {
        tab.press("z")
        _ = moves.pop()
      }
      :start_over => {
        tab.press("r")
        if not moves.is_empty() { tab.click("Wipe the mud") }
        moves.clear()
      }
      :reload => tab.reload()
      :reopen => {
        tab.close()
        tab = open_page("/?slab=mud")
      }
      :visit_a_slab => {
        tab.click("Slabs")
        tab.click(css("nav a:first-child"))
        ask_for(tab, twirl[0])
        tab.click("Make your own")
      }
      :petrify => expect_dance(tab, moves)
    }

    expect tab.count(css(".fossil")) == moves.size
  }

  expect_dance(tab, moves)
}

test "a dance in the mud outlasts a reload, and Back returns to it from the stone" {
  tab = open_page("/?slab=mud")
  dance(tab, jig)
  tab.reload()
  expect tab.is_visible("4 steps so far. There's room for 36 more.")
  tab.click("Turn it to stone")
  tab.back()
  expect tab.count(css(".fossil")) == 4
}

test "a step that's still in the air is kept, whether it was asked for or held" {
  tab = open_page("/?slab=mud")
  tab.key_down("space")
  (time, steps) = each((0ms, 1), (1300ms, 2))
  wait(time)
  tab.reload()
  expect tab.count(css(".fossil")) == steps
}

test "two tabs that dance at once each keep their own, and a new tab gets the latest" {
  first = open_page("/?slab=mud")
  second = open_page("/?slab=mud")
  ahead = Move { pace: 60, turn: 0 }
  for _ in 0..4 {
    first.click("Step")
    dance(second, twirl[..1])
  }

  first.reload()
  expect_dance(first, [ahead; 4])
  third = open_page("/?slab=mud")
  expect_dance(third, twirl)

  third.click("Start over")
  third.click("Wipe the mud")
  second.reload()
  expect_dance(second, twirl)
}

test "a saved dance that's been tampered with gives empty mud, or no more than fits" {
  tab = open_page()
  (saved, steps) = each(
    ("dried up", 0),
    (`[{"pace":900,"turn":0}]`, 0),
    ("[{[`{"pace":60,"turn":30}`; 41].join(",")}]", 40),
  )
  tab.store(:local, "latest-mud", saved)
  tab.click("Make your own")
  expect tab.count(css(".fossil")) == steps
}

test "the mud is saved when it changes, and not on every frame" {
  tab = open_page("/?slab=mud")
  tab.click("Step")
  expect tab.stored(:session, "mud") == `[{"pace":60,"turn":0}]`
  tab.store(:session, "mud", none, is_heard: false)
  wait(2s)
  expect tab.stored(:session, "mud") is none
}

test "with no room to save it, a dance still lasts as long as the page does" {
  tab = open_page("/?slab=mud")
  tab.set_storage_full(true)
  dance(tab, twirl)
  expect_dance(tab, twirl)
  expect tab.count(css(".fossil")) == 4
}

test "in the mud, a held Z takes back one step, and each new press another" {
  tab = open_page("/?slab=mud")
  dance(tab, [Move { pace: 60, turn: 30 }; 6])
  hold_key(tab, "z", 6)
  expect tab.is_visible("5 steps so far. There's room for 35 more.")
  tab.reload()
  expect tab.is_visible("5 steps so far. There's room for 35 more.")
  for _ in 0..2 { tab.press("z") }
  expect tab.is_visible("3 steps so far. A dance needs at least 4.")

  // Steps that haven't landed are all called off.
  for _ in 0..2 { tab.press("space") }
  expect tab.is_visible("5 steps so far. There's room for 35 more.")
  tab.press("z")
  expect tab.is_visible("3 steps so far. A dance needs at least 4.")
}

type Press = held_key(Text) | click(Text) | held_enter_on(Text)

test "no one press of a key or a button, however long, takes more than one landed step" {
  set_time_limit(120s)
  tab = open_page("/?slab=mud")
  letters = "a b c d e f g h i j k l m n o p q r s t u v w x y z"
  keys = "{letters} enter space backspace delete escape up down left right"
  var presses = keys.words().list().map(key => Press.held_key(key))
  for button in tab.texts(css("aside button")) {
    presses.extend([Press.click(button), :held_enter_on(button)])
  }

  press = each(presses)
  for steps_in_the_air in [0, 2] {
    tab.store(:session, "mud", "[{[`{"pace":60,"turn":30}`; 6].join(",")}]")
    tab.reload()
    for _ in 0..steps_in_the_air { tab.press("space") }
    match press {
      :held_key(key) => hold_key(tab, key, 4)
      :click(button) => tab.click(button)
      :held_enter_on(button) => {
        tab.focus(button)
        hold_key(tab, "enter", 4)
      }
    }

    tab.visit("/?slab=mud")
    expect tab.count(css(".fossil")) >= 5
  }
}

test "R and Start over ask before they wipe a dance, and keeping it is the default" {
  tab = open_page("/?slab=mud")
  dance(tab, [Move { pace: 60, turn: 0 }; 6])
  tab.press("r")
  expect tab.count(css(".fossil")) == 6
  expect tab.has_text(css("dialog"), "6 steps")
  tab.press("escape")
  tab.reload()
  expect tab.has_text(css("aside"), "6 steps so far")

  tab.press("r")
  expect tab.is_focused("Keep the dance")
  tab.press("enter")
  expect tab.count(css("dialog")) == 0 and tab.has_text(css("aside"), "6 steps so far")

  tab.click("Start over")
  tab.click("Wipe the mud")
  tab.reload()
  expect tab.has_text(css("aside"), "0 steps so far")
}

type Walker = space_bar | mouse | finger

test "the question counts a step in the air, and nothing that was held walks on or answers it" {
  tab = open_page("/?slab=mud")
  walker = each(Walker.all)
  match walker {
    :space_bar => tab.key_down("space")
    :mouse => {
      tab.point_at(css(".scene"), 100.0, 100.0)
      tab.pointer_down()
    }
    :finger => {
      tab.click("Step")
      tab.finger_down(css(".scene"), 100.0, 100.0)
    }
  }

  tab.press("r")
  wait(2s)
  match walker {
    :space_bar => {
      tab.key_repeat("space")
      tab.key_up("space")
    }
    :mouse => tab.pointer_up()
    :finger => {
      tab.finger_move(css("dialog"), -100.0, 0.0)
      tab.finger_up()
    }
  }

  wait(2s)
  expect tab.has_text(css("dialog"), "Your dance of 1 step would")
  tab.press("escape")
  wait(2s)
  expect tab.has_text(css("aside"), "1 step so far")

  // The next step works as usual.
  if walker == :finger { tab.tap(css(".scene")) } else { tab.press("space") }
  expect tab.has_text(css("aside"), "2 steps so far")
}

test "empty mud and stone start over at once, and leaving the question keeps the dance" {
  tab = open_page()
  dance(tab, jig[..1])
  tab.click("Start over")
  expect tally(tab) == "0 of 8 prints lit, 0 stray steps" and tab.count(css("dialog")) == 0
  tab.click("Make your own")
  tab.press("r")
  expect tab.count(css("dialog")) == 0

  dance(tab, jig)
  tab.press("r")
  expect tab.count(css("dialog")) == 1
  tab.back()
  expect tab.count(css("dialog")) == 0
  tab.visit("/?slab=mud")
  expect tab.count(css(".fossil")) == 4
}
