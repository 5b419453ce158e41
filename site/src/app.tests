import test_tabs { css, open_tab, wait }

with test_tabs

test "the game opens paused, with the whole town on Nick's soles" {
  tab = open_tab("/")
  wait(5s)
  expect tab.texts(css(".masthead dd")) == ["1 April, Year 1", "$300", "60", "0 of 80", "0"]
  expect tab.count(css(".figure.make-nicks")) == 80
  expect tab.texts(css("#nicks-price")) == ["Only $15!"]
}

test "the clock runs at the chosen speed until it's paused" {
  tab = open_tab("/")
  tab.click("Play")
  wait(1.5s)
  tab.click("Pause")
  wait(5s)
  expect tab.texts(css(".masthead dd")) == ["5 April, Year 1", "$318", "54", "1 of 80", "0"]
  expect tab.count(css("#walker-mabel.make-stitched")) == 1

  tab.click("March")
  tab.click("Play")
  wait(1.08s)
  expect tab.texts(css("#date")) == ["15 April, Year 1"]
}

test "the next customer leaves her round and queues at the door" {
  tab = open_tab("/")
  expect tab.attribute(css("#walker-mabel .left"), "d") == "M-8 4h1.44"
  tab.click("Next customer")
  expect tab.texts(css("#date")) == ["3 April, Year 1"]
  expect tab.count(css(".queuing")) == 1
  expect tab.attribute(css("#walker-mabel"), "transform") == "translate(428.0 248.0)"
}
