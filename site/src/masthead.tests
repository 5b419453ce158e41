import test_tabs { BrowserTab, css, role }

with test_tabs

const tab_names: List<Text> = [
  "Soles", "Prices", "Supplies", "Commissions", "Bench", "Ledger", "Townsfolk", "Medals",
]

fn open_window(width: Int, height: Int, is_touch: Bool) -> BrowserTab {
  tab = test_tabs.open_blank_tab()
  if is_touch { tab.add_touch_screen() }
  tab.resize(width, height)
  tab.visit("/")
  tab
}

fn expect_the_clock_to_fit(tab: BrowserTab, width: Int) {
  buttons = tab.bounding_boxes(css(".clock button"))
  expect buttons.size == 6
  for box in buttons { expect 0.0 <= box.x and box.x + box.width <= F64(width) }
  expect buttons.all(box => box.height >= 44.0)
  expect not tab.overflows_horizontally(css("html"))
}

test "on a narrow touch screen, the clock's buttons are whole, and no tab scrolls sideways" {
  set_time_limit(2m)
  width = each(320, 360, 375)
  tab = open_window(width, 740, true)
  expect_the_clock_to_fit(tab, width)
  for name in tab_names {
    tab.click(role(:tab, name))
    expect_the_clock_to_fit(tab, width)
  }

  tab.click("Play")
  expect tab.is_visible("Pause")
  expect_the_clock_to_fit(tab, width)
}
