import test_tabs { BrowserTab, css, open_tab, wait }
import ./game { Move }
import ./helpers { game_with, late_school, pass_days, pass_to, stitched_start }
import ./page_helpers { open_on, open_with, play_to, store }

with test_tabs

fn send(tab: BrowserTab, name: Str) { tab.click("Send to Nick: {name}") }
fn queued(tab: BrowserTab) -> List<Text> { tab.texts(css(".job .link")) }
fn sendable(tab: BrowserTab) -> List<Text> { tab.texts(css(".job:has(> button) .link")) }

// They may be standing behind someone, where a pointer would open the other's card.
fn card(tab: BrowserTab, person: Str) -> List<Text> {
  tab.fire_event(css("#walker-{person}"), "click")
  facts = tab.texts(css("dialog dd"))
  tab.click("Close")
  facts
}

fn prospect(tab: BrowserTab) -> List<Text> {
  tab.click("Commissions")
  shown = tab.texts(css("#prospect b"))
  tab.click("Bench")
  shown
}

test "one repair is given its own sole, and is paid for when it's done" {
  tab = open_tab("/")
  expect tab.is_visible("The bench is clear. Every foot in town is dry.")
  expect tab.is_visible("The next sole to go is the mail carrier's, in 2 days.")
  tab.click("Next customer")
  expect tab.texts(css(".job small")) == ["Pays $18 · just in"]
  expect tab.texts(css("#workload")) == ["10 hours of work, at 8 a day"]
  expect tab.texts(css(".job option"))[..3]
    == ["Glued, 21 days", "Nailed, 42 days", "Stitched, 3 months"]

  tab.type("Sole for Mabel Trott", "glued")
  expect tab.texts(css("#workload")) == ["3 hours of work, at 8 a day"]
  tab.click("Next customer")
  expect tab.texts(css(".diary li"))[0] == "4 Apr Mabel Trott paid $18 for glued soles"
  expect tab.texts(css("#till, #leather")) == ["$318", "59"]
  expect tab.value("Sole for Ines Duarte") == "stitched"

  tab.click("Next customer")
  expect tab.texts(css(".progress")) == ["Stitched, 2 h to go"]
  expect not tab.is_visible("Sole for Ines Duarte")
}

test "a pair that has just come in is sent to Nick, and its owner comes back without her pick" {
  set_time_limit(2m)
  tab = open_on("3 April, Year 1")
  expect tab.texts(css(".job small, .job > button")) == ["Pays $18 · just in", "Send to Nick"]
  tab.type("Sole for Mabel Trott", "glued")
  send(tab, "Mabel Trott")
  expect tab.is_visible("The bench is clear. Every foot in town is dry.")
  expect tab.texts(css("#till, #leather")) == ["$300", "60"] and tab.count(css(".queuing")) == 0
  expect tab.texts(css(".diary li"))[0] == "3 Apr You sent Mabel Trott to Nick"
  expect card(tab, "mabel")
    == ["Nick's pasteboard, 100% left", "24 April, Year 1", "None", "You $0, and Nick $15"]

  play_to(tab, "24 April, Year 1")
  expect tab.texts(css(".job:has([aria-label='Sole for Mabel Trott']) small"))
    == ["Pays $18 · just in"]
  expect tab.value("Sole for Mabel Trott") == "stitched"
}

test "a repair that's begun has no button, and the queue closes up behind one that's sent" {
  tab = open_on("4 April, Year 1")
  expect queued(tab) == ["Mabel Trott", "Ines Duarte", "Emil Roth", "Kit Vellum"]
  expect sendable(tab) == ["Ines Duarte", "Emil Roth", "Kit Vellum"]
  send(tab, "Ines Duarte")
  tab.click("Next customer")
  expect tab.texts(css("#date, #till, #leather")) == ["5 April, Year 1", "$318", "54"]
  expect queued(tab)[..2] == ["Emil Roth", "Kit Vellum"]
  expect tab.texts(css(".progress")) == ["Stitched, 4 h to go"] and sendable(tab)[0] == "Kit Vellum"
}

test "sending the pairs that lack leather quiets Crispin, and leaves the ledger as it was" {
  set_time_limit(2m)
  tab = open_tab("/")
  for target in ["Ledger", "Sprint", "Play"] { tab.click(target) }
  wait(3s)
  expect tab.texts(css("#date, #till, #leather")) == ["27 April, Year 1", "$642", "0"]
  expect tab.has_text(css("#advice"), "paying customers won't wait")
  (names, ledger) = (queued(tab), tab.texts(css(".records tbody td")))
  expect names.size == 7 and names[0] == "Alf Perch" and sendable(tab) == names[1..]

  for name in names[1..] { send(tab, name) }
  expect queued(tab) == ["Alf Perch"] and tab.texts(css("#till")) == ["$642"]
  expect not tab.has_text(css("#advice"), "paying customers won't wait")
  expect tab.texts(css(".records tbody td")) == ledger and ledger[1..3] == ["19", "9"]
}

test "sending one pair clears the day that finishes a commission, and a reload changes nothing" {
  set_time_limit(2m)
  tab = open_on("21 April, Year 2", town: late_school())
  expect prospect(tab) == ["make 29 of 30 pairs, for $232"]
  expect tab.texts(css("#shod, .job small")) == ["47 of 80", "Pays $42 · just in"]
  expect card(tab, "thea")[3] == "You $26, and Nick $0"
  send(tab, "Thea Steel")

  for _ in 0..2 {
    expect card(tab, "thea")
      == ["Nick's pasteboard, 100% left", "7 July, Year 2", "None", "You $26, and Nick $12"]
    expect tab.texts(css("#shod")) == ["46 of 80"]
    expect prospect(tab) == ["finish on 30 June, for $480"]
    expect tab.texts(css(".diary li"))[0] == "21 Apr You sent Thea Steel to Nick"
    tab.reload()
  }

  play_to(tab, "30 June, Year 2")
  expect tab.texts(css("#till, .commission"))
    == ["$1,699", "You finished all 30 pairs for the school on 30 June, and got $480."]
}

test "sending someone who will be back before the due day gains nothing" {
  set_time_limit(2m)
  tab = open_on("24 April, Year 2", town: late_school())
  send(tab, "Hugh Furrow")
  expect prospect(tab) == ["make 29 of 30 pairs, for $232"]
  play_to(tab, "5 June, Year 2")
  expect tab.texts(css(".job:has([aria-label='Sole for Hugh Furrow']) small"))
    == ["Pays $42 · just in"]

  play_to(tab, "30 June, Year 2")
  var untouched = late_school()
  pass_to(edit untouched, "30 June, Year 2")
  expect tab.texts(css("#till")) == ["$1,493"] and untouched.shop.books.cash == 1_493
}

test "Nick charges that day's price, and fits that year's sole" {
  var town = game_with([:order(:rush_leather(true)), :order(:charge(26))])
  pass_to(edit town, "1 October, Year 1")
  town.play(:order(:charge(42)))
  tab = open_on("12 April, Year 4", town: town)
  expect card(tab, "abe")[3] == "You $110, and Nick $0"
  expect tab.texts(css("#till")) == ["$2,322"]
  send(tab, "Abe Flint")
  expect card(tab, "abe")
    == ["Nick's rubber, 100% left", "3 August, Year 4", "None", "You $110, and Nick $12"]
  expect tab.texts(css("#till")) == ["$2,322"]
}

test "there's no button once the shop has shut" {
  tab = open_on("30 May, Year 2", town: game_with([:order(:rush_leather(true))]))
  tab.click("Next customer")
  tab.click("Look around")
  expect tab.texts(css("#date, #till")) == ["31 May, Year 2", "−$322"]
  expect tab.texts(css(".job button, .job small")) == ["Yuki Mori", "Pays $18 · just in"]
}

test "a promised pair has no button, though the paying pair beside it does" {
  tab = open_on("4 April, Year 1")
  for target in ["Prices", "Promise a year of dry feet", "Bench"] { tab.click(target) }
  tab.click("Next customer")
  expect tab.texts(css(".job:has([aria-label='Sole for Tess Bridle']) small"))
    == ["Promised · just in"]
  expect sendable(tab).has("Hugh Furrow") and not sendable(tab).has("Tess Bridle")
}

test "the button follows the choice of sole for the keys, and the focus then stays on the bench" {
  tab = open_on("4 April, Year 1")
  tab.press_in("Sole for Ines Duarte", "tab")
  expect tab.is_focused("Send to Nick: Ines Duarte")
  tab.press(each("enter", "space"))
  expect queued(tab) == ["Mabel Trott", "Emil Roth", "Kit Vellum"]
  expect tab.is_focused(css(".jobs"))
}

test "on a phone, the button is beside the choice of sole, and can be tapped" {
  set_time_limit(2m)
  tab = open_on("4 April, Year 1")
  tab.resize(each(320, 360), 740)
  row = tab.bounding_box(css(".job:nth-child(2)"))
  sole = tab.bounding_box("Sole for Ines Duarte")
  button = tab.bounding_box("Send to Nick: Ines Duarte")
  expect row.x < sole.x and sole.width > 130.0 and sole.x + sole.width <= button.x
  expect button.x + button.width < row.x + row.width and (button.y - sole.y).abs() < 2.0
  expect not tab.overflows_horizontally(css(".jobs"))

  tab.tap("Send to Nick: Ines Duarte")
  expect queued(tab) == ["Mabel Trott", "Emil Roth", "Kit Vellum"]
}

test "a double click doesn't also send the pair that moves up under the pointer" {
  set_time_limit(2m)
  tab = open_on("4 April, Year 1")

  // Asking for a box moves this test to Chromium, where the rows really move.
  place = tab.bounding_box("Send to Nick: Ines Duarte")
  tab.double_click("Send to Nick: Ines Duarte")
  expect queued(tab) == ["Mabel Trott", "Emil Roth", "Kit Vellum"]
  expect tab.bounding_box("Send to Nick: Emil Roth") == place
}

test "the diary has a sending after that day's work on a commission" {
  tab = open_on("9 June, Year 2", town: late_school())
  earlier = tab.texts(css(".diary li"))
  expect earlier[0].starts_with("9 Jun You made pair")
  send(tab, "Greta Holm")
  expect tab.texts(css(".diary li")) == ["9 Jun You sent Greta Holm to Nick"] + earlier[..5]
}

test "the forecast follows a sending at once" {
  tab = open_on("3 April, Year 1")
  before = tab.texts(css("#reading"))
  send(tab, "Mabel Trott")
  after = tab.texts(css("#reading"))
  tab.reload()
  expect before != after and after == tab.texts(css("#reading"))
}

test "the bench, the diary and the shop's roof follow a commission from its start to its pay" {
  var town = stitched_start()
  town.play(:buy_tool(:lamp))
  tab = open_with(town)
  expect tab.count(css(".commission, #banner")) == 0

  town.play(:accept_commission)
  store(tab, town)
  expect tab.texts(css(".diary li"))[0] == "1 Apr You agreed to make 30 pairs for the school"
  expect tab.texts(css("#banner")) == ["Boots: 0 of 30"]

  pass_to(edit town, "15 June, Year 2")
  store(tab, town)
  expect tab.texts(css("#banner, .commission b, .commission small, .made")) == [
    "Boots: 29 of 30",
    "Boots for the school",
    "Made on clear days · due 30 June",
    "29 of 30 pairs made, 10 h to go",
  ]
  expect tab.attribute(css(".walkers"), "aria-label")
    == "The town in summer, with 0 waiting at your shop, which has made 29 of 30 pairs for the school"

  town.pass_day()
  store(tab, town)
  expect tab.texts(css("#banner, .commission"))
    == ["You finished all 30 pairs for the school on 16 June, and got $480."]
  expect tab.texts(css(".diary li")) == [
    "16 Jun The school paid $480 for all 30 pairs",
    "16 Jun You made pair 30 of 30 for the school",
    "16 Jun Emil Roth brought in a worn pair",
    "15 Jun Rosa Quill went to Nick",
    "14 Jun You made pair 29 of 30 for the school",
    "12 Jun You made pair 28 of 30 for the school",
  ]

  pass_days(edit town, 30)
  store(tab, town)
  expect tab.count(css(".commission")) == 0
}

test "the bench and the diary tell of a commission that was missed, or cut short" {
  for (moves, day, line, outcome) in [
    (
      List<Move>(),
      "30 June, Year 2",
      "30 Jun The school paid $176, half price, for 22 of 30 pairs",
      "You made 22 of 30 pairs for the school by 30 June, and got $176, at half price.",
    ),
    (
      [:buy_tool(:press), :buy_tool(:treadle), :order(:charge(1))],
      "31 May, Year 2",
      "31 May The eviction left the school with 16 of 30 pairs, for $128",
      "You'd made 16 of 30 pairs for the school, which added $128 to your fortune, at half price.",
    ),
  ] {
    var town = stitched_start()
    town.play(:accept_commission)
    for move in moves { town.play(move) }
    pass_to(edit town, day)
    tab = open_with(town)
    expect tab.texts(css(".diary li"))[0] == line
    expect tab.texts(css("#banner, .commission")) == [outcome]
  }
}

test "the diary has an acceptance after a sending, whichever came first" {
  tab = open_on("3 April, Year 2", town: stitched_start())
  sends_first = each(true, false)
  if sends_first { send(tab, "Tobias Wick") }
  for target in ["Commissions", "Accept", "Bench"] { tab.click(target) }
  if not sends_first { send(tab, "Tobias Wick") }

  expect tab.texts(css("#till, #leather")) == ["$745", "60"]
  expect tab.texts(css(".diary li"))[..3] == [
    "3 Apr You agreed to make 30 pairs for the school",
    "3 Apr You sent Tobias Wick to Nick",
    "3 Apr Tobias Wick brought in a worn pair",
  ]
}

test "an outcome stays on the bench until you accept another commission" {
  var town = stitched_start()
  town.play(:buy_tool(:lamp))
  town.play(:accept_commission)
  pass_to(edit town, "1 July, Year 2")
  town.play(:buy_leather(:bale))
  tab = open_with(town)
  expect tab.texts(css("#till, #leather, .commission"))
    == ["$1,393", "156", "You finished all 30 pairs for the school on 16 June, and got $480."]

  for target in ["Commissions", "Accept", "Bench"] { tab.click(target) }
  expect tab.texts(css("#leather, p.commission, .commission b, .made"))
    == ["36", "Boots for the quarry", "0 of 29 pairs made, 1160 h to go"]
}
