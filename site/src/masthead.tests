import test_tabs { BrowserTab, css, role }
import ./game { Game }
import ./helpers
import ./page_helpers { open_window, store }

with test_tabs

const tab_names: List<Text> = [
  "Soles", "Prices", "Supplies", "Commissions", "Bench", "Ledger", "Townsfolk", "Medals",
]

fn expect_the_clock_to_fit(tab: BrowserTab, width: Int) {
  buttons = tab.bounding_boxes(css(".clock button"))
  expect buttons.size == 6
  for box in buttons { expect 0.0 <= box.x and box.x + box.width <= F64(width) }
  expect buttons.all(box => box.height >= 44.0)
  expect not tab.overflows_horizontally(css("html"))
}

test "on a narrow touch screen, the clock's buttons are whole, and no tab scrolls sideways" {
  set_time_limit(2m)
  width = each(320, 360, 375)
  tab = open_window(width, 740, true)
  expect_the_clock_to_fit(tab, width)
  for name in tab_names {
    tab.click(role(:tab, name))
    expect_the_clock_to_fit(tab, width)
  }

  tab.click("Play")
  expect tab.is_visible("Pause")
  expect_the_clock_to_fit(tab, width)
}

// It has the longest date, five figures in the till and four on the shelf.
fn town_with_wide_figures() -> Game {
  var town = helpers.stitched_start()
  town.play(:buy_tool(:knife))
  while calendar.date_text(town.day) != "29 September, Year 10" {
    if town.shop.leather < 6 { town.play(:buy_leather(:bale)) }
    town.pass_day()
  }

  for _ in 0..7 { town.play(:buy_leather(:bale)) }
  expect town.shop.books.cash >= 10_000 and town.shop.leather >= 1_000
  town
}

fn expect_the_bar_to_fit(tab: BrowserTab, width: Int) {
  bar = tab.bounding_box(css(".masthead"))
  parts = css(".masthead :is(h1, dt, dd, button)")
  boxes = tab.bounding_boxes(parts)
  expect boxes.size == 17 and not tab.overflows_horizontally(parts)
  for i, box in boxes {
    expect 0.0 <= box.x and box.x + box.width <= F64(width)
    expect 0.0 <= box.y and box.y + box.height <= bar.height
    expect not boxes[..i].any(other => other.overlaps(box))
  }

  expect not tab.overflows_horizontally(css("html"))
}

test "from 320 pixels up, with touch or a mouse, all that's in the bar is whole" {
  set_time_limit(2m)
  is_touch = each(true, false)
  tab = open_window(320, 740, is_touch)
  store(tab, town_with_wide_figures())

  // A scroll bar can leave 305 of the 320. The layout changes after 640 and 992.
  for width in [
    305, 320, 340, 360, 375, 390, 414, 500, 640, 641, 700, 800, 992, 993, 1_200, 1_920,
  ] {
    tab.resize(width, 740)
    for _ in 0..2 {
      expect_the_bar_to_fit(tab, width)
      if is_touch {
        expect tab.bounding_boxes(css(".clock button")).all(box => box.height == 44.0)
      }

      tab.click(css(".go"))
    }
  }

  tab.resize(305, 740)
  for name in tab_names {
    tab.click(role(:tab, name))
    expect not tab.overflows_horizontally(css("html"))
  }
}

// It has to be wholly between the bar and the window's foot, unless it's too tall for that.
fn expect_the_focus_in_sight(tab: BrowserTab, height: Int) {
  (bar, box) = (tab.bounding_box(css(".masthead")), tab.bounding_box(css(":focus")))
  (top, foot) = (max(0.0, bar.y + bar.height), F64(height))

  // The page scrolls by whole pixels, and boxes needn't lie on them.
  if box.height <= foot - top {
    expect top - 1.0 < box.y and box.y + box.height < foot + 1.0
  } else {
    expect min(box.y + box.height, foot) - max(box.y, top) >= 20.0
  }
}

test "Shift+Tab from Medals to Supplies never puts the focus behind the bar" {
  set_time_limit(2m)
  (width, height, date) = each((1_366, 657, "1 April, Year 1"), (800, 600, "21 April, Year 1"))
  var town = Game()
  helpers.pass_to(edit town, date)
  tab = open_window(width, height, false)
  store(tab, town)
  for name in ["Supplies", "Medals"] { tab.click(role(:tab, name)) }
  tab.scroll_by(role(:tab, "Medals"), 0.0, 5_000.0)
  while not tab.is_focused(role(:tab, "Supplies")) {
    tab.press("shift+tab")
    expect_the_focus_in_sight(tab, height)
  }
}

// The bar has one, two or three rows in these, and would fill the last.
test "in any window, whatever Tab or Shift+Tab comes to is in sight below the bar" {
  set_time_limit(3m)
  (width, height, is_touch, counter, records) = each(
    (1_366, 400, false, "Soles", "Medals"),
    (800, 600, false, "Prices", "Ledger"),
    (667, 331, true, "Bench", "Medals"),
    (320, 568, true, "Commissions", "Ledger"),
    (700, 140, false, "Supplies", "Medals"),
  )

  var town = Game()
  helpers.pass_days(edit town, 6)
  tab = open_window(width, height, is_touch)
  store(tab, town)
  for name in [counter, records] { tab.press_in(role(:tab, name), "enter") }

  tab.focus("How to play")
  for (key, last) in [("tab", css(".records [role=tabpanel]")), ("shift+tab", "How to play")] {
    tab.press(key)
    while not tab.is_focused(last) {
      expect_the_focus_in_sight(tab, height)
      tab.press(key)
    }
  }
}

test "the arrows bring a tab or the chart back into sight, after you've scrolled it under the bar" {
  set_time_limit(2m)
  tab = open_window(800, 400, false)
  start = each(role(:tab, "Bench"), css(".forecast svg"))
  tab.press_in(start, "left")
  tab.scroll_by(css(".masthead"), 0.0, tab.bounding_box(start).y - 20.0)
  expect tab.bounding_box(start).y < 30.0
  tab.press("right")
  expect_the_focus_in_sight(tab, 400)
}
