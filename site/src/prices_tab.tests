import test_tabs { css, open_tab }

with test_tabs

test "the poll follows the prices" {
  tab = open_tab("/")
  tab.click("Prices")
  tab.type("A repair", "150")
  expect tab.texts(css(".tally li")) == ["80 Quick Nick", "0 You, by the job", "0 You, by the year"]
  tab.type("A repair", "2")
  expect tab.texts(css(".tally b")) == ["0", "80", "0"]

  tab.click("Charge by the job")
  expect tab.is_disabled("A repair")
  tab.click("Promise a year of dry feet")
  tab.type("Light walkers", "150")
  tab.type("Middling walkers", "150")
  tab.type("Heavy walkers", "1")
  expect tab.texts(css(".tally b")) == ["58", "0", "22"]
  expect tab.count(css("#poll-heavy .vote-promise")) == 22
  expect tab.has_text(css(".tally + .hint"), "Promise holders are counted by their next choice too")
}

test "a promise is paid for at once, and stands when the offer is withdrawn" {
  tab = open_tab("/")
  tab.click("Prices")
  tab.click("Promise a year of dry feet")
  tab.click("Next customer")
  expect tab.texts(css("#till, #promises")) == ["$380", "1"]
  expect tab.count(css("#walker-mabel .umbrella")) == 1

  tab.click("Promise a year of dry feet")
  tab.click("Bench")
  expect tab.texts(css(".job small")) == ["Promised · just in"]
  tab.click("Next customer")
  tab.click("Next customer")
  expect tab.texts(css(".diary li"))[0] == "5 Apr Mabel Trott got stitched soles, as promised"
  expect tab.texts(css("#till, #promises")) == ["$380", "1"]
}
