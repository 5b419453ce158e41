import test_tabs { css, open_tab, wait }
import ./game
import ./helpers { game_with, pass_days }
import ./page_helpers { open_with, store }

with test_tabs

test "one repair is given its own sole, and is paid for when it's done" {
  tab = open_tab("/")
  expect tab.is_visible("The bench is clear. Every foot in town is dry.")
  expect tab.is_visible("The next sole to go is the mail carrier's, in 2 days.")
  tab.click("Next customer")
  expect tab.texts(css(".job small")) == ["Pays $18 · just in"]
  expect tab.texts(css("#workload")) == ["10 hours of work, at 8 a day"]
  expect tab.texts(css(".job option"))[..3]
    == ["Glued, 21 days", "Nailed, 42 days", "Stitched, 3 months"]

  tab.type("Sole for Mabel Trott", "glued")
  expect tab.texts(css("#workload")) == ["3 hours of work, at 8 a day"]
  tab.click("Next customer")
  expect tab.texts(css(".diary li"))[0] == "4 Apr Mabel Trott paid $18 for glued soles"
  expect tab.texts(css("#till, #leather")) == ["$318", "59"]
  expect tab.value("Sole for Ines Duarte") == "stitched"

  tab.click("Next customer")
  expect tab.texts(css(".progress")) == ["Stitched, 2 h to go"]
  expect not tab.is_visible("Sole for Ines Duarte")
}

test "supplies are bought until the till runs low" {
  tab = open_tab("/")
  tab.click("Supplies")
  expect tab.texts(css("#going-rate")) == ["$3.40 a piece this month"]
  expect tab.is_disabled("Buy 150 pieces for $408")
  tab.click("Buy 40 pieces for $136")
  tab.click("Buy the bench lamp for $60")
  expect tab.texts(css("#till, #leather")) == ["$104", "100"]
  expect tab.is_disabled("Buy 40 pieces for $136")
  expect not tab.is_visible("Buy the bench lamp for $60")

  tab.click("Bench")
  expect tab.texts(css("#workload")) == ["0 hours of work, at 10 a day"]
}

test "the clock stops when the leather runs out, and rushing it gets the bench going" {
  tab = open_tab("/")
  tab.click("Sprint")
  tab.click("Play")
  wait(3s)
  expect tab.is_visible("Play")
  expect tab.texts(css("#date, #leather")) == ["27 April, Year 1", "0"]

  tab.click("Supplies")
  tab.click("Rush leather when I run out")
  tab.click("Play")
  wait(1s)
  expect tab.is_visible("Pause")
}

test "a standing order reaches its own gait and deal, and no other" {
  tab = open_tab("/")
  tab.click("Soles")
  expect tab.texts(css(".costs"))[2] == "10 h, 3 leather ($10.20)"
  expect tab.is_disabled("Welted for heavy walkers, 9 months")
  tab.click("Supplies")
  tab.click("Buy the welting awl for $100")
  tab.click("Soles")
  tab.click("Welted for heavy walkers, 9 months")
  tab.click("Nailed for light walkers, 8 months")
  tab.click("Under promise")
  tab.click("Glued for middling walkers, 2 months")
  expect tab.texts(css(".grades [aria-pressed=true]")) == ["2 months", "16 months", "5 months"]

  tab.click("Bench")
  tab.click("Next customer")
  expect tab.value("Sole for Mabel Trott") == "welted"
  tab.click("Next customer")
  expect tab.value("Sole for Ines Duarte") == "stitched"
  expect tab.value("Sole for Emil Roth") == "nailed"
}

test "the poll follows the prices" {
  tab = open_tab("/")
  tab.click("Prices")
  tab.type("A repair", "150")
  expect tab.texts(css(".tally li")) == ["80 Quick Nick", "0 You, by the job", "0 You, by the year"]
  tab.type("A repair", "2")
  expect tab.texts(css(".tally b")) == ["0", "80", "0"]

  tab.click("Charge by the job")
  expect tab.is_disabled("A repair")
  tab.click("Promise a year of dry feet")
  tab.type("Light walkers", "150")
  tab.type("Middling walkers", "150")
  tab.type("Heavy walkers", "1")
  expect tab.texts(css(".tally b")) == ["58", "0", "22"]
  expect tab.count(css("#poll-heavy .vote-promise")) == 22
  expect tab.has_text(css(".tally + .hint"), "Promise holders are counted by their next choice too")
}

test "a promise is paid for at once, and stands when the offer is withdrawn" {
  tab = open_tab("/")
  tab.click("Prices")
  tab.click("Promise a year of dry feet")
  tab.click("Next customer")
  expect tab.texts(css("#till, #promises")) == ["$380", "1"]
  expect tab.count(css("#walker-mabel .umbrella")) == 1

  tab.click("Promise a year of dry feet")
  tab.click("Bench")
  expect tab.texts(css(".job small")) == ["Promised · just in"]
  tab.click("Next customer")
  tab.click("Next customer")
  expect tab.texts(css(".diary li"))[0] == "5 Apr Mabel Trott got stitched soles, as promised"
  expect tab.texts(css("#till, #promises")) == ["$380", "1"]
}

test "Crispin says why the clock stopped, and has leather to hand" {
  tab = open_tab("/")
  tab.click("Sprint")
  tab.click("Play")
  wait(1s)
  expect tab.has_text(css("#advice"), "short of leather")
  tab.click("Buy 40 for $136")
  expect tab.texts(css("#leather")) == ["40"]
  expect not tab.has_text(css("#advice"), "short of leather")
}

test "the chart of leather prices begins with this month" {
  tab = open_tab("/")
  tab.click("Prices")
  tab.click("Charge by the job")
  tab.click("Next customer")
  tab.click("Supplies")
  expect tab.texts(css("#date, #going-rate")) == ["1 May, Year 1", "$3.30 a piece this month"]
  expect tab.texts(css(".rate.now + text")) == ["May"]
  expect tab.attribute(css(".rate.now"), "height") == "20"
}

test "Crispin warns of an eviction, with its date, once it's 180 days off" {
  var town = game_with([:order(:rush_leather(true))])
  pass_days(edit town, 244)
  tab = open_with(town)
  expect tab.texts(css("#date")) == ["1 December, Year 1"]
  expect not tab.has_text(css("#advice"), "evicted")

  tab.click("Play")
  wait(500ms)
  expect tab.texts(css("#date, .urgent #advice")) == [
    "2 December, Year 1",
    "If you change nothing and buy no more leather, you'll be evicted on 31 May, Year 2. Look to your prices, your soles and what you pay for leather.",
  ]
}

test "the bench, the diary and the shop's roof follow a commission from its start to its pay" {
  var town = helpers.stitched_start()
  town.play(:buy_tool(:lamp))
  tab = open_with(town)
  expect tab.count(css(".commission, #banner")) == 0

  town.play(:accept_commission)
  store(tab, town)
  expect tab.texts(css(".diary li"))[0] == "1 Apr You agreed to make 30 pairs for the school"
  expect tab.texts(css("#banner")) == ["Boots: 0 of 30"]

  helpers.pass_to(edit town, "15 June, Year 2")
  store(tab, town)
  expect tab.texts(css("#banner, .commission b, .commission small, .made")) == [
    "Boots: 29 of 30",
    "Boots for the school",
    "Made on clear days · due 30 June",
    "29 of 30 pairs made, 10 h to go",
  ]
  expect tab.attribute(css(".walkers"), "aria-label")
    == "The town in summer, with 0 waiting at your shop, which has made 29 of 30 pairs for the school"

  town.pass_day()
  store(tab, town)
  expect tab.texts(css("#banner, .commission"))
    == ["You finished all 30 pairs for the school on 16 June, and got $480."]
  expect tab.texts(css(".diary li")) == [
    "16 Jun The school paid $480 for all 30 pairs",
    "16 Jun You made pair 30 of 30 for the school",
    "16 Jun Emil Roth brought in a worn pair",
    "15 Jun Rosa Quill went to Nick",
    "14 Jun You made pair 29 of 30 for the school",
    "12 Jun You made pair 28 of 30 for the school",
  ]

  pass_days(edit town, 30)
  store(tab, town)
  expect tab.count(css(".commission")) == 0
}

test "the bench and the diary tell of a commission that was missed, or cut short" {
  for (moves, day, line, outcome) in [
    (
      List<game.Move>(),
      "30 June, Year 2",
      "30 Jun The school paid $176, half price, for 22 of 30 pairs",
      "You made 22 of 30 pairs for the school by 30 June, and got $176, at half price.",
    ),
    (
      [:buy_tool(:press), :buy_tool(:treadle), :order(:charge(1))],
      "31 May, Year 2",
      "31 May The eviction left the school with 16 of 30 pairs, for $128",
      "You'd made 16 of 30 pairs for the school, which added $128 to your fortune, at half price.",
    ),
  ] {
    var town = helpers.stitched_start()
    town.play(:accept_commission)
    for move in moves { town.play(move) }
    helpers.pass_to(edit town, day)
    tab = open_with(town)
    expect tab.texts(css(".diary li"))[0] == line
    expect tab.texts(css("#banner, .commission")) == [outcome]
  }
}
