import test_tabs { BrowserTab, css, role }
import ./game { Game }
import ./helpers
import ./page_helpers { open_window, store }

with test_tabs

// It has to be wholly between the bar and the window's foot, unless it's too tall for that.
fn expect_the_focus_in_sight(tab: BrowserTab, height: Int) {
  (bar, box) = (tab.bounding_box(css(".masthead")), tab.bounding_box(css(":focus")))
  (top, foot) = (max(0.0, bar.y + bar.height), F64(height))

  // The page scrolls by whole pixels, and boxes needn't lie on them.
  if box.height <= foot - top {
    expect top - 1.0 < box.y and box.y + box.height < foot + 1.0
  } else {
    expect min(box.y + box.height, foot) - max(box.y, top) >= 20.0
  }
}

test "Shift+Tab from Medals to Supplies never puts the focus behind the bar" {
  set_time_limit(2m)
  (width, height, date) = each((1_366, 657, "1 April, Year 1"), (800, 600, "21 April, Year 1"))
  var town = Game()
  helpers.pass_to(edit town, date)
  tab = open_window(width, height, false)
  store(tab, town)
  for name in ["Supplies", "Medals"] { tab.click(role(:tab, name)) }
  tab.scroll_by(role(:tab, "Medals"), 0.0, 5_000.0)
  while not tab.is_focused(role(:tab, "Supplies")) {
    tab.press("shift+tab")
    expect_the_focus_in_sight(tab, height)
  }
}

// The bar has one, two or three rows in these, and would fill the last.
test "in any window, whatever Tab or Shift+Tab comes to is in sight below the bar" {
  set_time_limit(3m)
  (width, height, is_touch, counter, records) = each(
    (1_366, 400, false, "Soles", "Medals"),
    (800, 600, false, "Prices", "Ledger"),
    (667, 331, true, "Bench", "Medals"),
    (320, 568, true, "Commissions", "Ledger"),
    (700, 140, false, "Supplies", "Medals"),
  )

  var town = Game()
  helpers.pass_days(edit town, 6)
  tab = open_window(width, height, is_touch)
  store(tab, town)
  for name in [counter, records] { tab.press_in(role(:tab, name), "enter") }

  tab.focus("How to play")
  for (key, last) in [("tab", css(".records [role=tabpanel]")), ("shift+tab", "How to play")] {
    tab.press(key)
    while not tab.is_focused(last) {
      expect_the_focus_in_sight(tab, height)
      tab.press(key)
    }
  }
}

test "the arrows bring a tab or the chart back into sight, after you've scrolled it under the bar" {
  set_time_limit(2m)
  tab = open_window(800, 400, false)
  start = each(role(:tab, "Bench"), css(".forecast svg"))
  tab.press_in(start, "left")
  tab.scroll_by(css(".masthead"), 0.0, tab.bounding_box(start).y - 20.0)
  expect tab.bounding_box(start).y < 30.0
  tab.press("right")
  expect_the_focus_in_sight(tab, 400)
}
