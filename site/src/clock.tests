import test_tabs { css, open_tab, wait }

with test_tabs

test "the clock runs at the chosen speed until it's paused" {
  tab = open_tab("/")
  tab.click("Play")
  wait(1.5s)
  tab.click("Pause")
  wait(5s)
  expect tab.texts(css(".masthead dd")) == ["5 April, Year 1", "$318", "54", "1 of 80", "0"]
  expect tab.count(css("#walker-mabel.make-stitched")) == 1

  tab.click("March")
  tab.click("Play")
  wait(1.08s)
  expect tab.texts(css("#date")) == ["15 April, Year 1"]
}

test "the keys run the clock, but not from behind the rules" {
  tab = open_tab("/")
  tab.press("n")
  expect tab.texts(css("#date")) == ["3 April, Year 1"]
  tab.press("2")
  tab.press("p")
  wait(1.08s)
  tab.press("p")
  tab.press("?")
  tab.press("n")
  wait(2s)
  expect tab.is_visible("How to prosper")
  expect tab.texts(css("#date")) == ["13 April, Year 1"]
}

test "the clock waits while a card is open" {
  tab = open_tab("/")
  tab.click("Play")
  tab.click(css("#walker-agnes"))
  wait(5s)
  tab.press("escape")
  expect tab.texts(css("#date")) == ["1 April, Year 1"]
  wait(500ms)
  expect tab.texts(css("#date")) == ["2 April, Year 1"]
}

test "the clock stops when the leather runs out, and rushing it gets the bench going" {
  tab = open_tab("/")
  tab.click("Sprint")
  tab.click("Play")
  wait(3s)
  expect tab.is_visible("Play")
  expect tab.texts(css("#date, #leather")) == ["27 April, Year 1", "0"]

  tab.click("Supplies")
  tab.click("Rush leather when I run out")
  tab.click("Play")
  wait(1s)
  expect tab.is_visible("Pause")
}
