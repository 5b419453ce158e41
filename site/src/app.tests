import test_tabs { css, open_tab, wait }
import ./helpers
import ./page_helpers { give_up_lease, open_with, store }

with test_tabs

test "the game opens paused, with the whole town on Nick's soles" {
  tab = open_tab("/")
  wait(5s)
  expect tab.texts(css(".masthead dd")) == ["1 April, Year 1", "$300", "60", "0 of 80", "0"]
  expect tab.count(css(".figure.make-nicks")) == 80
  expect tab.texts(css("#nicks-price")) == ["Only $15!"]
}

test "the clock runs at the chosen speed until it's paused" {
  tab = open_tab("/")
  tab.click("Play")
  wait(1.5s)
  tab.click("Pause")
  wait(5s)
  expect tab.texts(css(".masthead dd")) == ["5 April, Year 1", "$318", "54", "1 of 80", "0"]
  expect tab.count(css("#walker-mabel.make-stitched")) == 1

  tab.click("March")
  tab.click("Play")
  wait(1.08s)
  expect tab.texts(css("#date")) == ["15 April, Year 1"]
}

test "the next customer leaves her round and queues at the door" {
  tab = open_tab("/")
  expect tab.attribute(css("#walker-mabel .left"), "d") == "M-8 4h1.44"
  tab.click("Next customer")
  expect tab.texts(css("#date")) == ["3 April, Year 1"]
  expect tab.count(css(".queuing")) == 1
  expect tab.attribute(css("#walker-mabel"), "transform") == "translate(428.0 248.0)"
}

test "the keys run the clock, but not from behind the rules" {
  tab = open_tab("/")
  tab.press("n")
  expect tab.texts(css("#date")) == ["3 April, Year 1"]
  tab.press("2")
  tab.press("p")
  wait(1.08s)
  tab.press("p")
  tab.press("?")
  tab.press("n")
  wait(2s)
  expect tab.is_visible("How to prosper")
  expect tab.texts(css("#date")) == ["13 April, Year 1"]
}

test "starting over asks first" {
  tab = open_tab("/")
  tab.click("Next customer")
  tab.click("How to play")
  tab.click("Start over")
  tab.click("Cancel")
  expect tab.texts(css("#date")) == ["3 April, Year 1"]
  tab.click("Start over")
  tab.click("Give it up")
  tab.reload()
  expect tab.texts(css("#date")) == ["1 April, Year 1"]
}

test "a payment floats up from the shop" {
  tab = open_tab("/")
  for _ in 0..3 { tab.click("Next customer") }
  expect tab.texts(css(".payment")) == ["+$18"]
}

test "every tab fits a phone" {
  set_time_limit(2m)
  tab = open_tab("/")
  tab.resize(360, 740)
  tab.click("Next customer")
  for name in ["Soles", "Prices", "Supplies", "Commissions", "Bench", "Ledger", "Townsfolk"] {
    tab.click(test_tabs.role(:tab, name))
    expect not tab.overflows_horizontally(css("html"))
  }
}

test "on a phone, the forecast is above the counter, and all five of its tabs are in sight" {
  set_time_limit(2m)
  tab = open_tab("/")
  tab.resize(360, 740)
  (chart, counter) = (tab.bounding_box(css(".forecast")), tab.bounding_box(css(".counter")))
  expect chart.y + chart.height <= counter.y
  for name in ["Bench", "Commissions"] {
    box = tab.bounding_box(test_tabs.role(:tab, name))
    expect counter.x + 10.0 <= box.x and box.x + box.width <= counter.x + counter.width - 10.0
  }

  // The keys go down the page in the same order.
  tab.press_in(test_tabs.role(:tab, "Bench"), "shift+tab")
  expect tab.is_focused(css(".forecast svg"))
}

test "clicking about at random breaks nothing" {
  set_time_limit(2m)
  open_tab("/").run_random_steps(60)
}

test "whatever the pointer can find out in the two drawings, so can the keys" {
  set_time_limit(2m)
  var town = helpers.game_with([:order(:rush_leather(true)), :order(:charge(26))])
  helpers.pass_days(edit town, 300)
  tab = open_with(town)

  // By now the chart has slid along to begin with July.
  var readings = List<Text>()
  for month in 3..39 {
    tab.hover(css("#month-{month}"))
    readings.append(tab.texts(css("#reading")))
  }

  tab.hover("Play")
  tab.press_in(test_tabs.role(:tab, "Medals"), "shift+tab")
  tab.press("home")
  for reading in readings {
    expect tab.texts(css("#reading")) == [reading]
    tab.press("right")
  }

  // Each figure on the map opens a card, and so does each of these buttons.
  tab.press("tab")
  tab.press("end")
  expect tab.count(css(".records tbody button")) == tab.count(css(".figure"))
}

test "a payment floats up in a new lease, though the saved one had it too" {
  tab = open_tab("/")
  for _ in 0..3 { tab.click("Next customer") }
  tab.reload()
  expect tab.count(css(".payment")) == 0

  give_up_lease(tab)
  for _ in 0..3 { tab.click("Next customer") }
  expect tab.texts(css(".payment")) == ["+$18"]
}

test "however a tab came by its town, just the payments since then float up" {
  tab = open_tab("/")
  for _ in 0..2 {
    match each("reload", "start over", "another tab") {
      "reload" => tab.reload()
      "start over" => give_up_lease(tab)
      else => {
        var town = helpers.game_with([])
        helpers.pass_days(edit town, 4)
        store(tab, town)
      }
    }

    before = tab.count(css(".figure.make-stitched"))
    for _ in 0..3 { tab.click("Next customer") }
    expect 0 < tab.count(css(".payment")) == tab.count(css(".figure.make-stitched")) - before
  }
}
