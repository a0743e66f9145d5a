// Helpers for playing the page as a person would.
import test_tabs { BrowserTab, css, open_blank_tab, wait }

import ./gait { Move }

pub fn open_page(address: Str = "/") -> BrowserTab {
  tab = open_blank_tab()
  tab.set_frame_rate(10)
  tab.visit(address)

  // Sound needs Chromium, which is much slower than the simulated browser.
  if tab.attribute("Sound", "aria-pressed") == "true" { tab.click("Sound") }
  tab
}

pub fn tally(tab: BrowserTab) -> Text { tab.texts(css(".tally p")).join(", ") }
pub fn readings(tab: BrowserTab) -> Text { tab.texts(css(".reading")).join(", ") }

pub fn dance(tab: BrowserTab, moves: [Move]) {
  for move in moves {
    tab.type("Pace", "{move.pace}")
    tab.type("Turn", "{move.turn}")
    tab.click("Step")
    wait(1100ms)
  }
}
