import test_tabs { BrowserTab, css, role }
import ./game { Game }
import ./helpers
import ./page_helpers { open_window, store }

with test_tabs

const tab_names: List<Text> = [
  "Soles", "Prices", "Supplies", "Commissions", "Bench", "Ledger", "Townsfolk", "Medals",
]

fn expect_the_clock_to_fit(tab: BrowserTab, width: Int, is_touch: Bool) {
  buttons = tab.bounding_boxes(css(".clock button"))
  expect buttons.size == 6
  for box in buttons { expect 0.0 <= box.x and box.x + box.width <= F64(width) }
  if is_touch { expect buttons.all(box => box.height >= 44.0) }
  expect not tab.overflows_horizontally(css("html"))
}

test "in a narrow window, the clock's buttons are whole, and no tab scrolls sideways" {
  set_time_limit(2m)
  (width, is_touch, has_customer) =
    each((320, true, false), (360, true, false), (375, true, false), (360, false, true))
  tab = open_window(width, 740, is_touch)
  if has_customer { tab.click("Next customer") }
  expect_the_clock_to_fit(tab, width, is_touch)
  for name in tab_names {
    tab.click(role(:tab, name))
    expect_the_clock_to_fit(tab, width, is_touch)
  }

  tab.click("Play")
  expect tab.is_visible("Pause")
  expect_the_clock_to_fit(tab, width, is_touch)
}

// It has the longest date, five figures in the till and four on the shelf.
fn town_with_wide_figures() -> Game {
  var town = helpers.stitched_start()
  town.play(:buy_tool(:knife))
  while calendar.date_text(town.day) != "29 September, Year 10" {
    if town.shop.leather < 6 { town.play(:buy_leather(:bale)) }
    town.pass_day()
  }

  for _ in 0..7 { town.play(:buy_leather(:bale)) }
  expect town.shop.books.cash >= 10_000 and town.shop.leather >= 1_000
  town
}

fn expect_the_bar_to_fit(tab: BrowserTab, width: Int) {
  bar = tab.bounding_box(css(".masthead"))
  parts = css(".masthead :is(h1, dt, dd, button)")
  boxes = tab.bounding_boxes(parts)
  expect boxes.size == 17 and not tab.overflows_horizontally(parts)
  for i, box in boxes {
    expect 0.0 <= box.x and box.x + box.width <= F64(width)
    expect 0.0 <= box.y and box.y + box.height <= bar.height
    expect not boxes[..i].any(other => other.overlaps(box))
  }

  expect not tab.overflows_horizontally(css("html"))
}

test "from 320 pixels up, with touch or a mouse, all that's in the bar is whole" {
  set_time_limit(2m)
  is_touch = each(true, false)
  tab = open_window(320, 740, is_touch)
  store(tab, town_with_wide_figures())

  // A scroll bar can leave 305 of the 320. The layout changes after 640 and 992.
  for width in [
    305, 320, 340, 360, 375, 390, 414, 500, 640, 641, 700, 800, 992, 993, 1_200, 1_920,
  ] {
    tab.resize(width, 740)
    for _ in 0..2 {
      expect_the_bar_to_fit(tab, width)
      if is_touch {
        expect tab.bounding_boxes(css(".clock button")).all(box => box.height == 44.0)
      }

      tab.click(css(".go"))
    }
  }

  tab.resize(305, 740)
  for name in tab_names {
    tab.click(role(:tab, name))
    expect not tab.overflows_horizontally(css("html"))
  }
}
