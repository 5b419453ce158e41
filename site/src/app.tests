import test_tabs { css, open_tab, wait }
import ./helpers
import ./page_helpers { open_with }

with test_tabs

test "the game opens paused, with the whole town on Nick's soles" {
  tab = open_tab("/")
  wait(5s)
  expect tab.texts(css(".masthead dd")) == ["1 April, Year 1", "$300", "60", "0 of 80", "0"]
  expect tab.count(css(".figure.make-nicks")) == 80
  expect tab.texts(css("#nicks-price")) == ["Only $15!"]
}

test "the first weeks go as README.md tells them" {
  set_time_limit(2m)
  figures = css("#date, #till, #leather")
  tab = open_tab("/")
  expect tab.texts(figures) == ["1 April, Year 1", "$300", "60"]

  tab.click("Next customer")
  expect tab.texts(css("#date, #workload, .job small"))
    == ["3 April, Year 1", "10 hours of work, at 8 a day", "Pays $18 · just in"]

  tab.click("Mabel Trott")
  expect tab.texts(css("dialog h3, .option b"))
    == ["What the next 12 months would cost", "$260", "$173"]
  tab.click("Close")

  for _ in 0..2 { tab.click("Next customer") }
  expect tab.texts(figures) == ["5 April, Year 1", "$318", "54"]

  tab.click("Prices")
  expect tab.texts(css("#reading b"))[0] == "$2,196 for 122 repairs"
  tab.type("A repair", "26")
  expect tab.texts(css("#reading b"))[0] == "$2,154 for 85 repairs"

  tab.click("Supplies")
  expect tab.has_text("Buy 40 pieces for $136", "A side of 40")
  tab.click("Buy 40 pieces for $136")
  expect tab.texts(css("#till, #leather")) == ["$182", "94"]

  tab.set_frame_rate(4)
  tab.click("Play")
  wait(20s)
  expect tab.texts(css("#date, #till, .go")) == ["25 May, Year 1", "$880", "Play"]
  expect tab.has_text(css("#advice"), "short of leather")
  tab.click("Buy 40 for $132")
}

test "starting over asks first" {
  tab = open_tab("/")
  tab.click("Next customer")
  tab.click("How to play")
  tab.click("Start over")
  tab.click("Cancel")
  expect tab.texts(css("#date")) == ["3 April, Year 1"]
  tab.click("Start over")
  tab.click("Give it up")
  tab.reload()
  expect tab.texts(css("#date")) == ["1 April, Year 1"]
}

test "clicking about at random breaks nothing" {
  set_time_limit(2m)
  open_tab("/").run_random_steps(60)
}

test "whatever the pointer can find out in the two drawings, so can the keys" {
  set_time_limit(2m)
  var town = helpers.game_with([:order(:rush_leather(true)), :order(:charge(26))])
  helpers.pass_days(edit town, 300)
  tab = open_with(town)

  // By now the chart has slid along to begin with July.
  var readings = List<Text>()
  for month in 3..39 {
    tab.hover(css("#month-{month}"))
    readings.append(tab.texts(css("#reading")))
  }

  tab.hover("Play")
  tab.press_in(test_tabs.role(:tab, "Medals"), "shift+tab")
  tab.press("home")
  for reading in readings {
    expect tab.texts(css("#reading")) == [reading]
    tab.press("right")
  }

  // Each figure on the map opens a card, and so does each of these buttons.
  tab.press("tab")
  tab.press("end")
  expect tab.count(css(".records tbody button")) == tab.count(css(".figure"))
}
