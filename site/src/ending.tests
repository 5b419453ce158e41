import test_tabs { css, open_tab, wait }

with test_tabs

test "a cobbler with no customers is evicted, and can start again" {
  tab = open_tab("/")
  tab.set_frame_rate(4)
  tab.click("Prices")
  tab.click("Charge by the job")
  tab.click("Sprint")
  tab.click("Play")
  wait(12s)
  expect tab.texts(css("dialog h2")) == ["Given the boot"]
  expect tab.texts(css("dialog dd")) == ["−$360", "0", "0", "0 of 8"]
  line = tab.attribute(css("dialog .line"), "d") else ""
  expect line.starts_with("M0 20L43 30L") and line.ends_with("L480 130")

  tab.click("Look around")
  expect tab.is_disabled("Play") and tab.is_disabled("Charge by the job")
  tab.click("See the reckoning")
  tab.click("Take a new lease")
  expect tab.texts(css("#date, #till")) == ["1 April, Year 1", "$300"]
  expect tab.is_checked("Charge by the job")
}

test "a medal is announced once, and kept" {
  tab = open_tab("/")
  for _ in 0..4 { tab.click("Next customer") }
  expect tab.count(css(".toast")) == 1
  expect tab.texts(css(".won b")) == ["Best foot forward"]
}
