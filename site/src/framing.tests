import test_tabs { css }

import ./playing { open_on_touch_screen, open_page }

test "the smaller the slab is drawn, the larger the font of its piles' numbers" with test_tabs {
  set_time_limit(120s)
  (across, down, size) = each(
    (1280, 800, 20),
    (844, 390, 32),
    (390, 800, 26),
    (360, 800, 32),
    (390, 640, 32),
    (390, 560, 38),
  )

  address = "/?slab=0046004600e18c788c788c788c78"
  tab = if across == 1280 {
    open_page(address)
  } else {
    open_on_touch_screen(across, down, address)
  }

  expect tab.count(css(".pile")) == 2 and tab.count(css(".pile[font-size='{size}']")) == 2
}
