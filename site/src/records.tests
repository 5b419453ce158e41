import test_tabs { css, open_tab }
import ./helpers
import ./page_helpers { open_with }

with test_tabs

test "the ledger has each sum under its own heading, and they come to the till" {
  tab = open_tab("/")
  tab.click("Ledger")
  tab.click("Supplies")
  tab.click("Buy 40 pieces for $136")
  tab.click("Buy the bench lamp for $60")
  tab.click("Next customer")
  tab.click("Prices")
  tab.click("Charge by the job")
  tab.click("Promise a year of dry feet")

  // Mabel pays for her job, and Ines and Emil sign for $50 and $30.
  tab.click("Next customer")
  expect tab.texts(css(".records tbody td"))
    == ["1", "1", "0", "$18", "$80", "$0", "−$136", "−$60", "$0", "−$98"]
  expect tab.texts(css("#till")) == ["$202"]
}

test "a commission's pay has its own heading, and its pairs aren't repairs" {
  var town = helpers.stitched_start()
  town.play(:buy_tool(:lamp))
  town.play(:accept_commission)
  helpers.pass_days(edit town, 90)
  tab = open_with(town)
  tab.click("Ledger")
  expect tab.texts(css(".records th"))[5] == "Commissions"

  // The second year has had 19 repairs at $42, the bale, the lamp and three months' rent.
  expect tab.texts(css(".records tbody td"))[10..]
    == ["2", "19", "0", "$798", "$0", "$480", "−$429", "−$60", "−$180", "$609"]
}

test "the thirteenth month begins the second year" {
  rows = years(List.filled(13, Page { rent: 60, jobs: 100 }))
  expect rows.map(row => (row.year, row.page.rent, row.profit)) == [(1, 720, 480), (2, 60, 40)]
}

test "anyone can be looked up, and their card opened" {
  tab = open_tab("/")
  tab.click("Townsfolk")
  tab.type(css(".records input[type=search]"), "librarian")
  test_tabs.wait(1s)

  // She has 275,000 steps left, which at 2,000 a day is 138 days.
  expect tab.texts(css(".records tbody td")) == [
    "Agnes Hush", "librarian", "2,000", "Patient", "Nick's pasteboard", "55%", "17 August, Year 1",
    "None", "You, by the job",
  ]
  tab.click("Agnes Hush")
  expect tab.texts(css("dialog h2")) == ["Agnes Hush, librarian"]
}
