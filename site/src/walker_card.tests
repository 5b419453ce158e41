import test_tabs { css, open_tab }
import ./helpers { game_with, pass_days }
import ./page_helpers { open_with, store }

with test_tabs

test "a card shows a walker's sole, their memory and their sums" {
  tab = open_tab("/")
  tab.click(css("#walker-mabel"))
  expect tab.texts(css("dialog dd"))
    == ["Nick's pasteboard, 9% left", "3 April, Year 1", "None", "You $0, and Nick $0"]
  expect tab.texts(css("blockquote"))
    == ["“Nick's soles last me 21 days. I'd guess at 42 days for yours.”"]

  // Those are 15 * 365 / 21 and (18 + 2) * 365 / 42.
  expect tab.texts(css(".option b, .option em")) == ["$260", "$173", "Not offered"]
  expect tab.texts(css(".chosen span")) == ["You, by the job"]
}

test "a card gives a promise's last day" {
  tab = open_tab("/")
  tab.click("Prices")
  tab.click("Promise a year of dry feet")
  tab.click("Bench")
  tab.click("Next customer")
  tab.click(css(".job button"))
  expect tab.texts(css("dialog dd"))[1..]
    == ["Already in your shop", "Through 2 April, Year 2", "You $80, and Nick $0"]
}

test "a card tells of a sole of yours, and a promise that went unused" {
  var town = game_with([
    :order(:offer_promise(true)), :order(:take_jobs(false)), :order(:ask_fee(:light, 10)),
  ])
  pass_days(edit town, 368)
  tab = open_with(town)
  tab.click(css("#walker-emil"))

  // His stitched soles were fitted on 7 April, and last 435 days at 4,600 steps a day.
  expect tab.texts(css("dialog dd"))
    == ["Stitched, 17% left", "16 June, Year 2", "Through 3 April, Year 3", "You $20, and Nick $0"]
  expect tab.has_text(css("blockquote"), "Yours have lasted me 12 months.”")
  expect tab.texts(css(".diary li"))[2..4]
    == ["4 Apr Emil Roth renewed for $10", "4 Apr Ines Duarte let your promise lapse"]

  // Kit's last 834 days, so the second year's promise buys nothing.
  pass_days(edit town, 365)
  store(tab, town)
  tab.click(css("#walker-kit"))
  expect tab.has_text(css("blockquote"), "I've paid for 1 year without needing you.”")
}

test "a card tells of a wait" {
  tab = open_tab("/")
  for _ in 0..3 { tab.click("Next customer") }
  tab.click(css("#walker-mabel"))
  expect tab.has_text(css("blockquote"), "for yours. As I recall, you kept me 2 days.”")
}

test "a card picks the cobbler that its walker then does, around an unused promise" {
  var town = game_with([
    :order(:offer_promise(true)), :order(:take_jobs(false)), :order(:ask_fee(:light, 10)),
  ])
  pass_days(edit town, 732)
  town.play(:order(:ask_fee(:light, 17)))
  tab = open_tab("/")

  // Kit's second year ends unused on day 732, and the sole gives out on day 841.
  var shown = List<Text>(), done = List<Text>()
  for eve in [732, 840] {
    pass_days(edit town, eve - town.day)
    store(tab, town)
    tab.click(css("#walker-kit"))
    shown.append(tab.texts(css(".chosen span")))
    town.pass_day()
    for entry in town.diary {
      if entry.person == :kit { done.push(words.deed_text("Kit", entry.deed)) }
    }
  }

  expect done == ["Kit let your promise lapse", "Kit took your promise for $17"]
  expect shown == ["Quick Nick", "You, by the year"]
}

test "a holder's card says when they'll choose, and that's the day that they do" {
  var town = game_with([:order(:offer_promise(true))])
  pass_days(edit town, 2)
  town.play(:order(:offer_promise(false)))
  town.play(:order(:rush_leather(true)))
  tab = open_with(town)
  tab.click(css("#walker-mabel"))
  expect tab.texts(css("#next-choice, .chosen span")) == [
    "They stay with you through 2 April, Year 2. This is how they'd choose when that promise ends, on 3 April, Year 2.",
    "You, by the job",
  ]

  tab.press("escape")
  tab.click(css("#walker-agnes"))
  expect tab.count(css(".chosen")) == 1 and tab.count(css("#next-choice")) == 0

  pass_days(edit town, 370)
  lapses = town.diary.filter(entry => entry.person == :mabel and entry.deed == :lapsed)
  expect lapses.map(entry => date_text(entry.day)) == ["3 April, Year 2"]
}
