import test_tabs { css, open_tab, wait }
import ./helpers
import ./page_helpers { open_with }

with test_tabs

test "the game opens paused, with the whole town on Nick's soles" {
  tab = open_tab("/")
  wait(5s)
  expect tab.texts(css(".masthead dd")) == ["1 April, Year 1", "$300", "60", "0 of 80", "0"]
  expect tab.count(css(".figure.make-nicks")) == 80
  expect tab.texts(css("#nicks-price")) == ["Only $15!"]
}

test "starting over asks first" {
  tab = open_tab("/")
  tab.click("Next customer")
  tab.click("How to play")
  tab.click("Start over")
  tab.click("Cancel")
  expect tab.texts(css("#date")) == ["3 April, Year 1"]
  tab.click("Start over")
  tab.click("Give it up")
  tab.reload()
  expect tab.texts(css("#date")) == ["1 April, Year 1"]
}

test "clicking about at random breaks nothing" {
  set_time_limit(2m)
  open_tab("/").run_random_steps(60)
}

test "whatever the pointer can find out in the two drawings, so can the keys" {
  set_time_limit(2m)
  var town = helpers.game_with([:order(:rush_leather(true)), :order(:charge(26))])
  helpers.pass_days(edit town, 300)
  tab = open_with(town)

  // By now the chart has slid along to begin with July.
  var readings = List<Text>()
  for month in 3..39 {
    tab.hover(css("#month-{month}"))
    readings.append(tab.texts(css("#reading")))
  }

  tab.hover("Play")
  tab.press_in(test_tabs.role(:tab, "Medals"), "shift+tab")
  tab.press("home")
  for reading in readings {
    expect tab.texts(css("#reading")) == [reading]
    tab.press("right")
  }

  // Each figure on the map opens a card, and so does each of these buttons.
  tab.press("tab")
  tab.press("end")
  expect tab.count(css(".records tbody button")) == tab.count(css(".figure"))
}
