import test_tabs { css, open_tab, wait }
import ./helpers { game_with, pass_days }
import ./page_helpers { open_on, open_with, play_to }

with test_tabs

test "Crispin says why the clock stopped, and has leather to hand" {
  tab = open_tab("/")
  tab.click("Sprint")
  tab.click("Play")
  wait(1s)
  expect tab.has_text(css("#advice"), "short of leather")
  tab.click("Buy 40 for $136")
  expect tab.texts(css("#leather")) == ["40"]
  expect not tab.has_text(css("#advice"), "short of leather")
}

test "Crispin warns of an eviction, with its date, once it's 180 days off" {
  var town = game_with([:order(:rush_leather(true))])
  pass_days(edit town, 244)
  tab = open_with(town)
  expect tab.texts(css("#date")) == ["1 December, Year 1"]
  expect not tab.has_text(css("#advice"), "evicted")

  tab.click("Play")
  wait(500ms)
  expect tab.texts(css("#date, .urgent #advice")) == [
    "2 December, Year 1",
    "If you change nothing and buy no more leather, you'll be evicted on 31 May, Year 2. Look to your prices, your soles and what you pay for leather.",
  ]
}

test "Crispin speaks of the backlog just while it's over a week's work, and otherwise gossips" {
  gossip = "Quick Nick's soles are pasteboard, but he's cheap and he keeps nobody waiting. The more customers you take, the lower he'll go."
  backlog = "There's over a week's work on that bench, and people remember a wait. A lamp, a treadle or quicker soles would clear it."
  tab = open_tab("/")
  for (date, hours, said) in [
    ("6 April, Year 1", 56, gossip),
    ("8 April, Year 1", 60, backlog),
    ("9 April, Year 1", 52, gossip),
  ] {
    play_to(tab, date)
    expect tab.texts(css("#advice, #workload")) == [said, "{hours} hours of work, at 8 a day"]
  }
}

test "Crispin offers a bundle when the till won't cover a side" {
  tab = open_on("27 February, Year 1")
  expect tab.texts(css("#till, #leather, .remedies button"))
    == ["$60", "0", "Buy 10 for $44", "Rush it, at double"]
  tab.click("Buy 10 for $44")
  expect tab.texts(css("#till, #leather, .remedies button")) == ["$16", "10"]
}

test "with the till overdrawn, Crispin can't sell a bundle, but can tick rushing" {
  tab = open_on("1 April, Year 2")
  expect tab.texts(css("#till, #leather")) == ["−$60", "0"] and tab.is_disabled("Buy 10 for $41")
  tab.click("Rush it, at double")
  tab.click("Supplies")
  expect tab.is_checked("Rush leather when I run out") and tab.texts(css("#till")) == ["−$60"]
  expect tab.texts(css("#advice"))[0].starts_with("The till is overdrawn.")
  expect tab.texts(css("#reading")) == [
    "As things stand, these 12 months bring $864 for 48 repairs, and the year after $0 for 0 repairs. If you change nothing and buy no more leather, you'll be evicted on 30 June, Year 2.",
  ]
}
