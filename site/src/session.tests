import test_tabs { css, open_tab }
import ./helpers { Offer, Plan, adopt, game_with, mixed_plan, pass_days }
import ./page_helpers { open_with, sprint }

with test_tabs

test "a finished lease is ranked, and its fortune outlasts the next one" {
  var late = game_with([
    :order(:rush_leather(true)), :order(:offer_promise(true)), :order(:take_jobs(false)),
  ])
  pass_days(edit late, 3648)
  tab = open_with(late)
  tab.click("Next customer")

  late.pass_day()
  owed = career.owed_for_promises(late)
  fortune = late.shop.books.cash - owed - 12  // Ivan's promised pair is left on the bench.
  expect owed > 0 and 0 < fortune < 2_500
  expect tab.texts(css("#date, dialog h2")) == ["31 March, Year 10", "Down at heel"]
  expect tab.has_text(css("dialog"), "With $2,500 you'd have been “Living on a shoestring”.")
  expect tab.texts(css("dialog dd"))[0] == "${fortune.with_commas()}"

  tab.click("Take a new lease")
  tab.click("Prices")
  tab.click("Charge by the job")
  for _ in 0..12 { tab.click("Next customer") }
  expect tab.texts(css("#best")) == ["Your best is ${fortune.with_commas()}."]
}

// Each run plays out the forecast several times, which is too slow for drawn plans.
test "whatever the shelf holds, the running forecast is the one that a reload works out afresh" {
  set_time_limit(2m)
  var start = game_with([:order(:rush_leather(each(false, true)))])
  adopt(edit start, Plan { ..mixed_plan, offer: each(Offer.jobs, Offer.promises, Offer.both) })
  pass_days(edit start, each(0, 31, 64, 200))
  tab = open_with(start)
  sprint(tab, 800ms)

  shown = tab.texts(css("#date, #reading, .spell"))
  tab.reload()
  expect tab.texts(css("#date, #reading, .spell")) == shown
}

test "a medal is announced once, and kept" {
  tab = open_tab("/")
  for _ in 0..4 { tab.click("Next customer") }
  expect tab.count(css(".toast")) == 1
  expect tab.texts(css(".won b")) == ["Best foot forward"]
}
