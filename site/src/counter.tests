import test_tabs { css, open_tab, wait }

with test_tabs

test "one repair is given its own sole, and is paid for when it's done" {
  tab = open_tab("/")
  expect tab.is_visible("The bench is clear. Every foot in town is dry.")
  tab.click("Next customer")
  expect tab.texts(css(".job small")) == ["Pays $18 · just in"]
  expect tab.texts(css("#workload")) == ["10 hours of work, at 8 a day"]
  expect tab.texts(css(".job option"))[..3]
    == ["Glued, 21 days", "Nailed, 42 days", "Stitched, 3 months"]

  tab.type("Sole for Mabel Trott", "glued")
  expect tab.texts(css("#workload")) == ["3 hours of work, at 8 a day"]
  tab.click("Next customer")
  expect tab.texts(css(".diary li"))[0] == "4 Apr Mabel Trott paid $18 for glued soles"
  expect tab.texts(css("#till, #leather")) == ["$318", "59"]
  expect tab.value("Sole for Ines Duarte") == "stitched"

  tab.click("Next customer")
  expect tab.texts(css(".progress")) == ["Stitched, 2 h to go"]
  expect not tab.is_visible("Sole for Ines Duarte")
}

test "supplies are bought until the till runs low" {
  tab = open_tab("/")
  tab.click("Supplies")
  expect tab.texts(css("#going-rate")) == ["$3.40 a piece this month"]
  expect tab.is_disabled("Buy 150 pieces for $408")
  tab.click("Buy 40 pieces for $136")
  tab.click("Buy the bench lamp for $60")
  expect tab.texts(css("#till, #leather")) == ["$104", "100"]
  expect tab.is_disabled("Buy 40 pieces for $136")
  expect not tab.is_visible("Buy the bench lamp for $60")

  tab.click("Bench")
  expect tab.texts(css("#workload")) == ["0 hours of work, at 10 a day"]
}

test "the clock stops when the leather runs out, and rushing it gets the bench going" {
  tab = open_tab("/")
  tab.click("Sprint")
  tab.click("Play")
  wait(3s)
  expect tab.is_visible("Play")
  expect tab.texts(css("#date, #leather")) == ["27 April, Year 1", "0"]

  tab.click("Supplies")
  tab.click("Rush leather when I run out")
  tab.click("Play")
  wait(1s)
  expect tab.is_visible("Pause")
}
