import test_tabs { css, open_tab }

with test_tabs

test "supplies are bought until the till runs low" {
  tab = open_tab("/")
  tab.click("Supplies")
  expect tab.texts(css("#going-rate")) == ["$3.40 a piece this month"]
  expect tab.is_disabled("Buy 150 pieces for $408")
  tab.click("Buy 40 pieces for $136")
  tab.click("Buy the bench lamp for $60")
  expect tab.texts(css("#till, #leather")) == ["$104", "100"]
  expect tab.is_disabled("Buy 40 pieces for $136")
  expect not tab.is_visible("Buy the bench lamp for $60")

  tab.click("Bench")
  expect tab.texts(css("#workload")) == ["0 hours of work, at 10 a day"]
}

test "the chart of leather prices begins with this month" {
  tab = open_tab("/")
  tab.click("Prices")
  tab.click("Charge by the job")
  tab.click("Next customer")
  tab.click("Supplies")
  expect tab.texts(css("#date, #going-rate")) == ["1 May, Year 1", "$3.30 a piece this month"]
  expect tab.texts(css(".rate.now + text")) == ["May"]
  expect tab.attribute(css(".rate.now"), "height") == "20"
}
