import test_tabs { css, open_tab, wait }

with test_tabs

test "a card shows a walker's sole, their memory and their sums" {
  tab = open_tab("/")
  tab.click(css("#walker-mabel"))
  expect tab.texts(css("dialog dd"))
    == ["Nick's pasteboard, 9% left", "3 April, Year 1", "None", "You $0, and Nick $0"]
  expect tab.texts(css("blockquote"))
    == ["“Nick's soles last me 21 days. I'd guess at 42 days for yours.”"]

  // Those are 15 * 365 / 21 and (18 + 2) * 365 / 42.
  expect tab.texts(css(".option b, .option em")) == ["$260", "$173", "Not offered"]
  expect tab.texts(css(".chosen span")) == ["You, by the job"]
}

test "a card gives a promise's last day" {
  tab = open_tab("/")
  tab.click("Prices")
  tab.click("Promise a year of dry feet")
  tab.click("Bench")
  tab.click("Next customer")
  tab.click(css(".job button"))
  expect tab.texts(css("dialog dd"))[1..]
    == ["Already in your shop", "Through 2 April, Year 2", "You $80, and Nick $0"]
}

test "the clock waits while a card is open" {
  tab = open_tab("/")
  tab.click("Play")
  tab.click(css("#walker-agnes"))
  wait(5s)
  tab.press("escape")
  expect tab.texts(css("#date")) == ["1 April, Year 1"]
  wait(500ms)
  expect tab.texts(css("#date")) == ["2 April, Year 1"]
}
