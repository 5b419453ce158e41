import test_tabs { BrowserTab, css, open_tab }
import ./game { Game, Move }
import ./helpers { heirloom_start, pass_days, pass_to, stitched_start }
import ./page_helpers { open_on, sprint, store }

with test_tabs

fn show_commissions(tab: BrowserTab, town: Game) {
  store(tab, town)
  tab.click(test_tabs.role(:tab, "Commissions"))
}

fn buy(tab: BrowserTab, labels: [Str]) {
  tab.click("Supplies")
  for label in labels { tab.click(label) }
  tab.click("Commissions")
}

test "on the first day, it lists a year's commissions and all that you lack for each" {
  tab = open_tab("/")
  tab.click("Commissions")
  expect tab.texts(css(".offer h3, .offer header span")) == [
    "The school", "1 April to 30 June, Year 1", "The quarry", "1 July to 30 September, Year 1",
    "The railway", "1 October to 31 December, Year 1", "The mountain guides",
    "1 January to 31 March, Year 1",
  ]
  expect tab.texts(css(".offer > .hint")) == [
    "30 nailed pairs at $16, of 20 hours each. It takes 90 leather, and a standing of 20.",
    "29 stitched pairs at $24, of 40 hours each. It takes 120 leather, and a standing of 30.",
    "26 welted pairs at $40, of 50 hours each. It takes 150 leather, and a standing of 40.",
    "22 heirloom pairs at $64, of 60 hours each. It takes 180 leather, and a standing of 50.",
  ]
  expect tab.texts(css(".lacks li")) == [
    "Standing: 0 of the 20 on your nailed soles or better",
    "Leather: 60 of the 90",
    "Standing: 0 of the 30 on your stitched soles or better",
    "Leather: 60 of the 120",
    "Standing: 0 of the 40 on your welted soles or better",
    "Tool: the welting awl, at $100",
    "Leather: 60 of the 150",
    "Standing: 0 of the 50 on your heirloom soles",
    "Tool: the sole press, at $240",
    "Leather: 60 of the 180",
  ]
  expect tab.texts(css("#prospect")) == ["If you accept today, you'd make 4 of 30 pairs, for $32."]
  expect tab.is_disabled("Accept")
  expect tab.texts(css("#reading b"))[0] == "$2,196 for 122 repairs"
}

test "the prospect answers a new tool, and an accepted commission shows its progress" {
  var town = stitched_start()
  tab = open_tab("/")
  show_commissions(tab, town)
  expect tab.texts(css("#school .ready, #prospect"))
    == ["You lack nothing for it.", "If you accept today, you'd make 22 of 30 pairs, for $176."]
  tab.click("Accept")
  expect tab.texts(css("#leather, .made")) == ["60", "0 of 30 pairs made, 600 h to go"]
  expect not tab.is_visible("Accept")

  town.play(:accept_commission)
  pass_to(edit town, "1 May, Year 2")
  show_commissions(tab, town)
  expect tab.has_text(css(".made"), "6 of 30 pairs made")
  expect tab.texts(css("#prospect")) == ["As things stand, you'll make 22 of 30 pairs, for $176."]
  buy(tab, ["Buy the treadle machine for $400"])
  expect tab.texts(css("#prospect")) == ["As things stand, you'll finish on 12 June, for $480."]
}

test "a buyer who was let down is said to offer nothing, until the year after next" {
  var town = stitched_start()
  town.play(:accept_commission)
  tab = open_tab("/")
  withheld = "The school offers nothing in Year 3, since you let it down."
  for (date, said) in [
    (
      "30 June, Year 2",
      "You made 22 of 30 pairs for the school by 30 June, and got $176, at half price.",
    ),
    ("1 July, Year 2", withheld),
    ("1 April, Year 3", withheld),
  ] {
    pass_to(edit town, date)
    show_commissions(tab, town)
    expect tab.texts(css(".verdict")) == [said]
  }

  expect tab.count(css(".accept, #prospect")) == 0
  pass_to(edit town, "1 April, Year 4")
  show_commissions(tab, town)
  expect tab.count(css(".verdict")) == 0 and tab.count(css("#school .accept")) == 1
}

test "the mountain guides, once let down, are spoken of in the plural" {
  var town = heirloom_start()
  quarters: List<(Text, List<Move>)> = [
    ("1 July, Year 2", [:buy_tool(:lamp), :buy_tool(:treadle), :buy_leather(:bale)]),
    ("1 October, Year 2", [:buy_leather(:bale), :buy_tool(:awl)]),
    ("1 January, Year 2", [:buy_leather(:bale), :buy_leather(:side)]),
  ]
  for (date, purchases) in quarters {
    pass_to(edit town, date)
    for move in purchases { town.play(move) }
    town.play(:accept_commission)
  }

  tab = open_on("1 April, Year 3", town: town)
  tab.click("Commissions")
  expect tab.texts(css("#till, #guides .verdict"))
    == ["$1,543", "The mountain guides offer nothing in Year 3, since you let them down."]
}

test "with the railway's standing, you can't accept until you have the awl" {
  var town = heirloom_start()
  town.play(:buy_tool(:lamp))
  town.play(:buy_tool(:treadle))
  town.play(:buy_leather(:bale))
  town.play(:accept_commission)
  pass_to(edit town, "1 October, Year 2")
  town.play(:buy_leather(:bale))
  tab = open_tab("/")
  show_commissions(tab, town)
  expect tab.texts(css("#railway .lacks li")) == ["Tool: the welting awl, at $100"]
  expect tab.is_disabled("Accept")
  buy(tab, ["Buy the welting awl for $100"])
  tab.click("Accept")
  expect tab.texts(css("#prospect"))
    == ["As things stand, you'll finish on 26 December, for $1,040."]

  // One that you can't finish can be accepted all the same.
  town.play(:buy_tool(:awl))
  town.play(:accept_commission)
  pass_to(edit town, "1 January, Year 2")
  town.play(:buy_leather(:bale))
  town.play(:buy_leather(:side))
  show_commissions(tab, town)
  expect tab.texts(css("#prospect"))
    == ["If you accept today, you'd make 21 of 22 pairs, for $672."]
  expect not tab.is_disabled("Accept")
}

test "nothing is on offer on a quarter's last day, or after the lease" {
  var town = heirloom_start()
  pass_to(edit town, "31 December, Year 10")
  tab = open_tab("/")
  show_commissions(tab, town)
  ended = "Your lease will have ended by then."
  expect tab.texts(css(".verdict")) == ["It's due today, so it's too late to accept.", ended, ended]
  expect tab.count(css(".accept, #prospect")) == 0 and tab.count(css("#guides .lacks")) == 1

  pass_days(edit town, 90)
  show_commissions(tab, town)
  expect tab.texts(css(".verdict")) == List.filled(4, "The shop is shut.")
}

test "an eviction that's foreseen shows in the prospect, and then in the outcome" {
  var town = stitched_start()
  town.play(:accept_commission)
  town.play(:order(:charge(1)))
  tab = open_tab("/")
  show_commissions(tab, town)
  buy(tab, ["Buy the sole press for $240", "Buy the treadle machine for $400"])
  expect tab.texts(css("#prospect, #reading strong")) == [
    "As things stand, you'll make 16 of 30 pairs before you're evicted, for $128.",
    "If you change nothing and buy no more leather, you'll be evicted on 31 May, Year 2.",
  ]

  sprint(tab, 3s)
  tab.click("Look around")
  expect tab.texts(css("#date, #school .verdict")) == [
    "31 May, Year 2",
    "You'd made 16 of 30 pairs for the school, which added $128 to your fortune, at half price.",
  ]
}

test "the clock stops as a commission opens, if you have its standing, and Crispin names it" {
  set_time_limit(2m)
  tab = open_tab("/")
  buy(tab, ["Rush leather when I run out"])
  tab.click("Prices")
  tab.type("A repair", "26")
  sprint(tab, 4s)
  expect tab.texts(css("#date, .go")) == ["1 July, Year 1", "Play"]
  expect tab.is_visible("A commission has opened, so the clock has stopped.")
  expect tab.texts(css("#advice")) == [
    "The quarry would pay $696 for 29 pairs of stitched boots by 30 September. See under Commissions whether you'll have the clear days for it.",
  ]

  // Nobody is on welted or heirloom soles, so the next stop is for the school.
  tab.click("Play")
  test_tabs.wait(10s)
  expect tab.texts(css("#date, .go")) == ["1 April, Year 2", "Play"]
}

test "the stitched start stops by itself on 1 April, Year 2, before there's leather for the school" {
  set_time_limit(2m)
  var town = helpers.game_with([:order(:rush_leather(true)), :order(:charge(26))])
  pass_to(edit town, "1 October, Year 1")
  town.play(:order(:charge(42)))
  tab = open_tab("/")
  show_commissions(tab, town)
  sprint(tab, 10s)
  expect tab.texts(css(".masthead dd, .go"))
    == ["1 April, Year 2", "$1,111", "0", "47 of 80", "0", "Play"]
  expect tab.texts(css("#school .lacks li")) == ["Leather: 0 of the 90"]
}

test "unticking the stop lets the clock run on, even after a reload, and Crispin still names it" {
  var town = stitched_start()
  pass_to(edit town, "30 June, Year 2")
  tab = open_tab("/")
  show_commissions(tab, town)
  expect tab.is_checked("Stop the clock when one opens")
  tab.click("Stop the clock when one opens")
  tab.reload()
  tab.click("Play")
  test_tabs.wait(500ms)
  expect tab.texts(css("#date, .go")) == ["1 July, Year 2", "Pause"]
  expect tab.has_text(css("#advice"), "The quarry would pay")
}

test "Next customer stops as a commission opens too" {
  var town = heirloom_start()
  town.play(:buy_tool(:awl))
  pass_to(edit town, "29 September, Year 2")
  tab = open_tab("/")
  show_commissions(tab, town)
  tab.click("Next customer")
  expect tab.texts(css("#date")) == ["1 October, Year 2"] and tab.count(css(".queuing")) == 0
}

test "the clock doesn't stop for a buyer who was let down, until they return" {
  var town = stitched_start()
  town.play(:accept_commission)
  tab = open_tab("/")
  for (eve, date, button) in [
    ("31 March, Year 2", "1 April, Year 3", "Pause"),
    ("31 March, Year 3", "1 April, Year 4", "Play"),
  ] {
    pass_to(edit town, eve)
    show_commissions(tab, town)
    tab.click("Play")
    test_tabs.wait(500ms)
    expect tab.texts(css("#date, .go")) == [date, button]
  }
}
