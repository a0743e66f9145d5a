// Helpers for playing the page as a person would.
import test_tabs { BrowserTab, becomes_true, css, open_blank_tab, wait }

import ./collection { Exhibit }
import ./gait { Move, Pace, Pose, Turn }
import ./geometry { Point }
import ./link
import ./run { Run }

pub fn open_page(address: Str = "/") -> BrowserTab { opened(open_blank_tab(), address) }

pub fn open_in_window(width: Int, height: Int) -> BrowserTab {
  tab = open_blank_tab()
  tab.resize(width, height)
  opened(tab, "/")
}

pub fn open_on_touch_screen(width: Int, height: Int, address: Str = "/") -> BrowserTab {
  tab = open_blank_tab()
  tab.add_touch_screen()
  tab.resize(width, height)
  opened(tab, address)
}

// Phones and tablets, and the sizes on each side of a change in the layout.
pub const upright_screens: List<(Int, Int)> = [
  (320, 480), (320, 530), (320, 560), (320, 561), (320, 900), (344, 700), (360, 640), (369, 641),
  (375, 553), (390, 658), (390, 659), (412, 732), (479, 480), (540, 720), (544, 545), (544, 900),
  (545, 546), (768, 1024), (800, 801), (801, 802), (1024, 1366),
]

fn opened(tab: BrowserTab, address: Str) -> BrowserTab {
  tab.set_frame_rate(10)
  tab.visit(address)

  // Sound needs Chromium, which is much slower than the simulated browser.
  if tab.attribute("Sound", "aria-pressed") == "true" { tab.click("Sound") }
  tab
}

pub fn tally(tab: BrowserTab) -> Text { tab.texts(css(".tally p")).join(", ") }
pub fn readings(tab: BrowserTab) -> Text { tab.texts(css(".reading")).join(", ") }

pub fn is_warned(tab: BrowserTab) -> Bool {
  tab.texts(css(".advice span")) == ["No print is in reach. Step back, or take a hint."]
}

// How many stars the collection shows for each exhibit.
pub fn stars_in_the_collection(tab: BrowserTab) -> List<Int> {
  tab.click("Slabs")
  rows = tab.texts(css(".stars"))
  tab.click("Close")
  rows.map(row => ["☆☆☆", "★☆☆", "★★☆", "★★★"].find(row) else panic("odd stars: {row}"))
}

// Where a shape is drawn, and which way it faces.
pub fn transform(tab: BrowserTab, selector: Str, text: Str? = none) -> Text {
  tab.attribute(css(selector, text: text), "transform") else panic("{selector} has no transform")
}

pub fn moves_of(pairs: [(Pace, Turn)]) -> List<Move> {
  pairs.map(((pace, turn)) => Move { pace, turn })
}

// The recorded moves of the slab that the page opens with.
pub const stroll: List<Move> = Exhibit.stroll.slab().moves()

// A lure 175 cm ahead asks for a pace of 80, which is the first step of the first slab.
pub const bait: Point = Exhibit.stroll.slab().start.place().offset(175.0, 0.0)

// In the mud, this walks into the edge, where its prints pile up.
pub const straight_on = [Move { pace: 60, turn: 0 }; 40]

// The shortest dance that makes a slab, with paces and turns that are off the notches.
pub const jig = [
  Move { pace: 133, turn: 7 },
  Move { pace: 45, turn: -88 },
  Move { pace: 90, turn: 61 },
  Move { pace: 101, turn: 0 },
]

// Four steps in a small square, which light nothing and end where they began.
pub const twirl = [Move { pace: 40, turn: 90 }; 4]

// A point of the window, as a target and a point of that. A dialog's backdrop covers the page.
fn located(tab: BrowserTab, x: F64, y: F64) -> (Text, F64, F64) {
  target = css(if tab.count(css("dialog")) > 0 { "dialog" } else { ".page" })
  box = tab.bounding_box(target)
  (target, x - box.x, y - box.y)
}

pub fn move_mouse(tab: BrowserTab, x: F64, y: F64) {
  (target, across, down) = located(tab, x, y)
  tab.point_at(target, across, down)
}

pub fn click_mouse(tab: BrowserTab) {
  tab.pointer_down()
  tab.pointer_up()
}

pub type Device = mouse | finger

// Clicks or taps a point of the window, whatever is there.
pub fn press_at(tab: BrowserTab, device: Device, point: Point) {
  if device == :mouse {
    move_mouse(tab, point.x, point.y)
    return click_mouse(tab)
  }

  (target, across, down) = located(tab, point.x, point.y)
  tab.finger_down(target, across, down)
  tab.finger_up()
}

pub fn ask_for(tab: BrowserTab, move: Move) {
  tab.type("Pace", "{move.pace}")
  tab.type("Turn", "{move.turn}")
  tab.click("Step")
}

// A step takes 900 ms at the Steady beat, and these tabs draw a frame every 100.
pub fn let_a_foot_land() { wait(1100ms) }

pub fn dance(tab: BrowserTab, moves: [Move]) {
  for move in moves {
    ask_for(tab, move)
    let_a_foot_land()
  }
}

// Holds a key down until the keyboard has repeated it so many times.
pub fn hold_key(tab: BrowserTab, key: Str, repeats: Int) {
  tab.key_down(key)
  for _ in 0..repeats {
    wait(100ms)
    tab.key_repeat(key)
  }

  tab.key_up(key)
}

// Asks for each move while the last foot is in the air. Every one of them has to light a print.
pub fn dance_without_stopping(tab: BrowserTab, moves: [Move]) {
  lit_before = tab.count(css(".lit"))
  for i, move in moves {
    ask_for(tab, move)
    expect becomes_true(2s, () => tab.count(css(".lit")) >= lit_before + i)
  }
}

// Opens a slab of four straight steps, which go to the right from (300, 400).
pub fn open_straight_slab(pace: Pace) -> BrowserTab {
  slab = Run.record(Pose { x: 300, y: 400, heading: 0 }, [Move { pace, turn: 0 }; 4])
  open_page("/?slab={link.encode(slab)}")
}

// The middle of the hint's ring, or "no ring".
pub fn ring(tab: BrowserTab) -> Text {
  if tab.count(css(".ring")) == 0 { return "no ring" }
  ["cx", "cy"].map(name => tab.attribute(css(".ring"), name) else panic("no {name}")).join(", ")
}

pub fn offer(tab: BrowserTab) -> List<Text> { tab.texts(css(".answer button")) }

// Takes the hinted step until the slab is matched, and returns how many steps that was.
pub fn take_the_hinted_steps(tab: BrowserTab) -> Int {
  strays = tab.count(css(".scuff"))
  var steps = 0
  while not tab.is_visible("Dance recovered") {
    expect tab.count(css(".scuff")) == strays and steps < 40
    for key in ["h", "h", "space"] {
      tab.press(key)
      expect tab.count(css(".ring")) == Int(key == "h")
    }

    let_a_foot_land()
    steps += 1
  }

  steps
}
