import test_tabs { css, open_tab, wait }
import ./helpers { game_with, pass_days }
import ./page_helpers { open_with }

with test_tabs

test "Crispin says why the clock stopped, and has leather to hand" {
  tab = open_tab("/")
  tab.click("Sprint")
  tab.click("Play")
  wait(1s)
  expect tab.has_text(css("#advice"), "short of leather")
  tab.click("Buy 40 for $136")
  expect tab.texts(css("#leather")) == ["40"]
  expect not tab.has_text(css("#advice"), "short of leather")
}

test "Crispin warns of an eviction, with its date, once it's 180 days off" {
  var town = game_with([:order(:rush_leather(true))])
  pass_days(edit town, 244)
  tab = open_with(town)
  expect tab.texts(css("#date")) == ["1 December, Year 1"]
  expect not tab.has_text(css("#advice"), "evicted")

  tab.click("Play")
  wait(500ms)
  expect tab.texts(css("#date, .urgent #advice")) == [
    "2 December, Year 1",
    "If you change nothing and buy no more leather, you'll be evicted on 31 May, Year 2. Look to your prices, your soles and what you pay for leather.",
  ]
}
