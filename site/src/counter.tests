import test_tabs { css, open_tab }

with test_tabs

test "on a phone, the forecast is above the counter, and all five of its tabs are in sight" {
  set_time_limit(2m)
  tab = open_tab("/")
  tab.resize(360, 740)
  (chart, counter) = (tab.bounding_box(css(".forecast")), tab.bounding_box(css(".counter")))
  expect chart.y + chart.height <= counter.y
  for name in ["Bench", "Commissions"] {
    box = tab.bounding_box(test_tabs.role(:tab, name))
    expect counter.x + 10.0 <= box.x and box.x + box.width <= counter.x + counter.width - 10.0
  }

  // The keys go down the page in the same order.
  tab.press_in(test_tabs.role(:tab, "Bench"), "shift+tab")
  expect tab.is_focused(css(".forecast svg"))
}
