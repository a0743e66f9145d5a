// What shows on screens of each size.
import test_tabs { BrowserTab, css, wait }

import ./collection { Exhibit }
import ./gait { Move, Pose }
import ./link
import ./playing {
  bait, dance, is_warned, let_a_foot_land, moves_of, offer, open_in_window, open_on_touch_screen,
  open_page, readings, tally, upright_screens,
}
import ./run { Run }

with test_tabs

// The panel is 16 pixels from each side of a narrow window. In a wide one it's a column of 304.
fn expect_within_margins(tab: BrowserTab, target: Str, width: Int) {
  (left, right) = if width <= 800 { (16, width - 16) } else { (width - 328, width - 24) }
  for box in tab.bounding_boxes(target) {
    expect box.x > F64(left) - 0.1 and box.x + box.width < F64(right) + 0.1
  }

  expect not tab.overflows_horizontally(target)
}

test "on a narrow phone, the readings, the buttons, the caption and the strays show whole" {
  set_time_limit(120s)
  (width, height) = each((320, 568), (344, 700), (390, 800))
  tab = open_on_touch_screen(width, height)
  tab.type("Pace", "140")
  tab.type("Turn", "120")
  expect readings(tab) == "140 cm, 120° right"
  for target in [css(".reading"), "Start over", "Quick", css("hgroup p"), css(".strays")] {
    expect_within_margins(tab, target, width)
  }
}

test "on a narrow phone, a hint's way back shows whole" {
  set_time_limit(120s)
  tab = open_on_touch_screen(320, 568, "/?slab=pirouette")
  dance(tab, moves_of([(120, 15), (120, -15), (140, 0), (80, 45), (120, -30), (120, 0), (100, 15)]))
  tab.click("Hint")
  expect offer(tab) == ["Go back 4 steps"]
  expect_within_margins(tab, "Go back 4 steps", 320)
}

type Screen = walk | way_back | damaged_link | mud | performance

// Each screen has its longest words on it.
fn go_to(tab: BrowserTab, screen: Screen) {
  widest = Move { pace: 140, turn: 120 }
  slab = Run.record(Pose { x: 500, y: 300, heading: 0 }, [widest; 4])
  tab.visit(match screen {
    :walk | :performance => "/?slab={link.encode(slab)}"
    :way_back => "/?slab=mirrored-stroll"
    :damaged_link => "/?slab=012c01"
    :mud => "/?slab=mud"
  })

  dance(tab, [widest])
  match screen {
    :walk | :damaged_link | :mud => {}
    :way_back => {
      key = tab.stored_keys(:session)[0]
      tab.store(:session, key, "[{[`{"pace":140,"turn":0}`; 120].join(",")}]")
      tab.reload()
      tab.type("Turn", "120")
      tab.click("Hint")
      expect offer(tab) == ["Go back 120 steps"]
    }
    :performance => {
      tab.press("h")
      dance(tab, [widest; 3])
      tab.click(css("summary"))
    }
  }
}

test "from 320 pixels up, all that's in the panel shows whole, inside its margins" {
  set_time_limit(120s)
  tab = if each(true, false) { open_on_touch_screen(390, 800) } else { open_page() }
  go_to(tab, each(Screen.all))
  for width in [320, 330, 344, 360, 373, 375, 390, 412, 544, 545, 800, 801, 1280] {
    tab.resize(width, 700)
    wait(100ms)
    expect_within_margins(tab, css("aside *"), width)
  }
}

fn expect_on_first_screen(tab: BrowserTab, width: Int, height: Int) {
  for target in [css(".scene"), "Step", "Step back", "Start over"] {
    box = tab.bounding_box(target)
    expect box.x >= 0.0 and box.x + box.width <= F64(width)
    expect box.y >= 0.0 and box.y + box.height <= F64(height)
  }
}

test "a short phone shows the slab and its buttons, and only a swipe on the slab steers" {
  set_time_limit(120s)
  (width, height) = each((375, 553), (360, 560), (540, 720), (320, 480))
  tab = open_on_touch_screen(width, height)
  expect_on_first_screen(tab, width, height)
  top = tab.bounding_box(css(".scene")).y

  tab.finger_down("Step", 20.0, 20.0)
  tab.finger_move("Step", 20.0, -200.0)
  tab.finger_up()
  wait(1500ms)
  expect tab.bounding_box(css(".scene")).y < top - 100.0
  expect tally(tab) == "0 of 8 prints lit, 0 stray steps"

  tab.scroll_by(css(".buttons"), 0.0, -1000.0)
  tab.finger_down(css(".scene"), 400.0, 1000.0)
  tab.finger_move(css(".scene"), bait.y, 1100.0 - bait.x)
  tab.finger_up()
  wait(1500ms)
  expect tab.bounding_box(css(".scene")).y == top
  expect tally(tab) == "1 of 8 prints lit, 0 stray steps"
}

test "on a phone that has room for them, the slab is as wide as the screen allows" {
  tab = open_on_touch_screen(390, each(664, 800))
  expect tab.bounding_box(css(".scene")).width == 382.0
}

test "on any upright touch screen, the slab is as large as it can be while its buttons show" {
  set_time_limit(120s)
  tab = open_on_touch_screen(390, 800, each("/", "/?slab=mud", "/?slab=012c01"))
  for (width, height) in upright_screens {
    tab.resize(width, height)
    wait(100ms)
    expect_on_first_screen(tab, width, height)

    // In a wider window, the panel is beside the slab.
    if width <= 800 {
      buttons = tab.bounding_box(css(".buttons"))
      expect tab.bounding_box(css(".scene")).width == F64(width - 8)
        or buttons.y + buttons.height > F64(height) - 0.1
    }
  }
}

test "on a phone the slab stands on end, fits the screen, and follows a finger" {
  tab = open_page()
  tab.resize(390, 800)
  wait(200ms)
  expect tab.attribute(css(".scene"), "viewBox") == "0 0 780 1100"
  box = tab.bounding_box(css(".scene"))
  expect box.x >= 0.0 and box.x + box.width <= 390.0 and box.y + box.height <= 800.0
  tab.finger_down(css(".scene"), bait.y, 1100.0 - bait.x)
  tab.finger_up()
  wait(1500ms)
  expect tally(tab) == "1 of 8 prints lit, 0 stray steps"
}

test "on a phone, the slab, the Hint button, its answer and the warning all show at once" {
  set_time_limit(120s)
  tab = if each(true, false) { open_on_touch_screen(390, 800) } else { open_in_window(390, 800) }
  button = tab.bounding_box("Hint")
  for is_stuck in [false, true] {
    tab.click("Hint")
    expect offer(tab).size == Int(is_stuck) and is_warned(tab) == is_stuck
    for part in [".scene", ".hint", ".answer p", if is_stuck { ".advice" } else { ".tally p" }] {
      for box in tab.bounding_boxes(css(part)) {
        expect box.y >= 0.0 and box.y + box.height <= 800.0 and box.x + box.width <= 390.0
      }
    }

    expect tab.bounding_box("Hint") == button and not tab.overflows_horizontally(css("html"))
    for _ in 0..8 { tab.press("right") }
    tab.press("space")
    let_a_foot_land()
  }
}

test "on a phone, Mirror comes last, and pressing it brings back the first screen as it was" {
  set_time_limit(120s)
  tab = open_on_touch_screen(390, 800)
  first_screen = css(".scene, .buttons, .hint, .tally, .advice")
  boxes = tab.bounding_boxes(first_screen)
  for _ in 0..2 {
    for box in tab.bounding_boxes(css("aside > :not(.this-slab)")) {
      expect box.y + box.height <= tab.bounding_box("Mirror").y
    }

    tab.click("Mirror")
    expect tab.bounding_boxes(first_screen) == boxes and not tab.overflows_horizontally(css("html"))
  }
}

test "the last row doesn't widen the panel on a narrow phone, or on one that's on its side" {
  set_time_limit(120s)
  (width, height) = each((320, 568), (844, 390))
  tab = open_on_touch_screen(width, height, "/?slab=mud")
  without_it = tab.bounding_box(css(".buttons")).width
  tab.visit("/?slab=mirrored-stroll")
  expect tab.bounding_box(css(".this-slab")).width == without_it
  expect tab.bounding_box("Mirror").x + tab.bounding_box("Mirror").width <= F64(width)
  expect tab.bounding_box("Copy a link to this slab").y <= tab.bounding_box("Mirror").y
}

fn expect_from_the_top(tab: BrowserTab, selectors: [Str]) {
  tops = selectors.map(selector => tab.bounding_box(css(selector)).y)
  for i in 1..tops.size { expect tops[i - 1] < tops[i] }
}

test "on a phone, what's needed while playing comes first, and a warning moves the advice up" {
  tab = open_on_touch_screen(390, 800)
  expect_from_the_top(tab, [
    ".scene", ".buttons", ".hint", ".with-touch", ".tally", ".advice", "hgroup", ".sliders",
    ".segmented", ".this-slab",
  ])

  dance(tab, [Move { pace: 20, turn: 120 }])
  expect is_warned(tab)
  expect_from_the_top(tab, [
    ".scene", ".buttons", ".hint", ".advice", ".with-touch", ".tally", "hgroup", ".sliders",
    ".segmented", ".this-slab",
  ])
}
