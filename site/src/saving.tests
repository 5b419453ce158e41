import json
import test_tabs { css, open_tab, wait }
import ./helpers { game_with }
import ./page_helpers { give_up_lease, play_to, store_text }

with test_tabs

test "a reload keeps the lease, even while the clock is running" {
  tab = open_tab("/")
  tab.click("Prices")
  tab.click("Promise a year of dry feet")
  tab.click("Play")
  wait(3.5s)
  figures = tab.texts(css(".masthead dd"))
  tab.reload()
  expect figures[0] == "11 April, Year 1"
  expect tab.texts(css(".masthead dd")) == figures
  expect tab.is_visible("Play") and tab.count(css(".won")) == 1
}

test "a second tab takes the lease over, and the first stops and follows it" {
  first = open_tab("/")
  second = open_tab("/")
  first.click("Play")
  second.click("Supplies")
  second.click("Buy the bench lamp for $60")
  wait(20s)
  expect first.texts(css("#date, #till")) == ["1 April, Year 1", "$240"]

  first.click("Next customer")
  expect second.texts(css("#date, #till")) == ["3 April, Year 1", "$240"]
}

test "a save that's damaged, or whose books don't balance, gives a new lease" {
  cooked = json.encode(Save { town: Game() }).replace(`"cash":300`, `"cash":9000`)
  tab = open_tab("/")
  store_text(tab, each("not a lease", cooked))
  tab.reload()
  expect cooked.contains("9000")
  expect tab.texts(css("#till")) == ["$300"]
}

test "a save that has someone twice gives a new lease" {
  sound = json.encode(Save { town: game_with([:buy_tool(:lamp)]) })
  tab = open_tab("/")
  for (save, till) in [(sound, "$240"), (sound.replace(`"agnes"`, `"mabel"`), "$300")] {
    store_text(tab, save)
    tab.reload()
    expect tab.texts(css("#till")) == [till]
  }
}

test "the game goes on when it can't be saved" {
  tab = open_tab("/")
  tab.set_storage_full(true)
  tab.click("Next customer")
  tab.click("Next customer")
  expect tab.texts(css("#date")) == ["4 April, Year 1"]
}

// A test can't kill its browser, so this only looks where the lease is kept.
test "the lease is saved in the area that outlasts a crash" {
  tab = open_tab("/")
  tab.click("Next customer")
  text = tab.stored(:unsent, "lease") else ""
  expect json.try_decode<Save>(text)?.town.day == 2
}

test "a lease that an earlier version saved goes on, and doesn't come back once it's given up" {
  before = Save { town: game_with([:buy_tool(:lamp)]), medals: [:rich], best_fortune: 5_000 }
  tab = test_tabs.open_blank_tab()
  tab.store(:local, "lease", json.encode(before))
  tab.visit("/")
  tab.click("Next customer")
  tab.reload()
  expect tab.texts(css("#date, #till, .won b"))
    == ["3 April, Year 1", "$240", "Money in your boots"]

  give_up_lease(tab)
  tab.reload()
  expect tab.texts(css("#date, #till, .won b")) == ["1 April, Year 1", "$300"]
  expect json.try_decode<Save>(tab.stored(:unsent, "lease") else "")?.best_fortune == 5_000
}

const new_lease_notice = "The saved game couldn't be read, so this is a new lease."

test "a damaged save is explained, until that's dismissed" {
  tab = open_tab("/")
  store_text(tab, "not a lease")
  tab.reload()
  expect tab.texts(css("#date, #till")) == ["1 April, Year 1", "$300"]
  expect tab.is_visible(new_lease_notice)

  tab.click("Next customer")
  wait(1h)
  expect tab.is_visible(new_lease_notice)

  tab.click("Dismiss")
  wait(1s)
  expect not tab.is_visible(new_lease_notice)
  tab.reload()
  expect tab.texts(css("#date")) == ["3 April, Year 1"]
  expect not tab.is_visible(new_lease_notice)
}

const earlier_lease_notice =
  "The saved game couldn't be read, so this is a lease from an earlier version."

type Kept = nothing | sound | damaged

fn keep(tab: test_tabs.BrowserTab, area: test_tabs.TabStorageArea, kept: Kept, town: Game) {
  match kept {
    :nothing => {}
    :sound => tab.store(area, "lease", json.encode(Save { town }))
    :damaged => tab.store(area, "lease", "not a lease")
  }
}

test "whatever is saved, there's a notice just when the newest save is lost, and it names the lease" {
  set_time_limit(2m)
  (newest, older) = (each(Kept.all), each(Kept.all))
  tab = open_tab("/")
  keep(tab, :local, older, game_with([:buy_tool(:awl)]))
  keep(tab, :unsent, newest, game_with([:buy_tool(:lamp)]))
  tab.reload()
  wait(1s)

  expected: (Text, Text?) = match (newest, older) {
    (:sound, _) => ("$240", none)
    (:nothing, :nothing) => ("$300", none)
    (:nothing, :sound) => ("$200", none)
    (:damaged, :sound) => ("$200", some(earlier_lease_notice))
    else => ("$300", some(new_lease_notice))
  }

  expect tab.texts(css("#till")) == [expected.0]
  if expected.1 is some(notice) {
    expect tab.is_visible(notice)
  } else {
    expect tab.count(css(".toast")) == 0
  }
}

test "however a save is damaged, an open tab keeps its lease, and the next visit is told" {
  sound = json.encode(Save { town: game_with([:buy_tool(:lamp)]) })
  tab = open_tab("/")
  store_text(tab, sound)
  store_text(
    tab,
    each("", "null", sound.first_bytes(sound.size / 2), sound.replace(`"cash":`, `"cash":1`)),
  )
  expect tab.texts(css("#till, .toast")) == ["$240"]

  tab.reload()
  expect tab.is_visible(new_lease_notice)
  tab.click("Carry on")
  wait(1s)
  expect tab.texts(css("#till, .toast")) == ["$300"]
}

test "the notice doesn't go on naming a lease that has been replaced" {
  tab = open_tab("/")
  tab.store(:local, "lease", json.encode(Save { town: game_with([:buy_tool(:awl)]) }))
  store_text(tab, "not a lease")
  tab.reload()
  expect tab.is_visible(earlier_lease_notice)

  give_up_lease(tab)
  wait(1s)
  expect tab.is_visible(new_lease_notice) and tab.count(css(".toast")) == 1

  // After a crash, a sound save can come back like this, a moment after the page opens.
  store_text(tab, json.encode(Save { town: game_with([:buy_tool(:lamp)]) }))
  wait(1s)
  expect tab.texts(css("#till, .toast")) == ["$240"]
}

// The version before commissions wrote this, on 1 April, Year 2, of the stitched start.
const save_before_commissions: Str = embed "save_before_commissions.json"

test "a lease from before commissions opens with no notice, and a reload midway changes nothing" {
  set_time_limit(2m)
  tab = open_tab("/")
  store_text(tab, save_before_commissions)
  tab.reload()
  wait(1s)
  expect tab.texts(css("#date, #till, #leather, .toast")) == ["1 April, Year 2", "$703", "150"]
  tab.click("Commissions")
  expect tab.is_checked("Stop the clock when one opens")
  expect tab.texts(css("#prospect b")) == ["make 22 of 30 pairs, for $176"]

  for target in ["Supplies", "Buy the bench lamp for $60", "Commissions"] { tab.click(target) }
  expect tab.texts(css("#prospect b")) == ["finish on 16 June, for $480"]
  tab.click("Accept")
  expect tab.texts(css("#leather")) == ["60"]

  play_to(tab, "10 May, Year 2")
  figures = css(".masthead dd, .made, #prospect, #reading")
  shown = tab.texts(figures)
  tab.reload()
  tab.click("Commissions")
  expect tab.texts(figures) == shown

  play_to(tab, "15 June, Year 2")
  expect tab.texts(css("#till, .made")) == ["$1,195", "29 of 30 pairs made, 10 h to go"]
  play_to(tab, "16 June, Year 2")
  expect tab.texts(css("#till")) == ["$1,675"] and not tab.is_visible("Accept")
  play_to(tab, "30 June, Year 2")
  expect tab.texts(css("#till, #leather")) == ["$1,741", "6"]
}

test "a lease in which nothing is accepted goes just as it did before commissions" {
  before = json.try_decode<Save>(save_before_commissions)?.town else panic("it can't be read")
  now = helpers.stitched_start()
  expect (now.walkers, now.shop, now.orders, now.diary, now.commissions)
    == (before.walkers, before.shop, before.orders, before.diary, before.commissions)
}

test "a pair can be sent to Nick in a lease that an older version saved" {
  set_time_limit(2m)
  tab = open_tab("/")
  store_text(tab, save_before_commissions)
  tab.click("Next customer")
  name = tab.texts(css(".job .link"))[0]
  tab.click("Send to Nick: {name}")
  tab.reload()
  wait(1s)
  expect tab.texts(css(".diary li"))[0].ends_with("You sent {name} to Nick")

  // The save had $703, and a $42 repair under way.
  expect tab.texts(css("#till, #leather, .job")) == ["$745", "150"]
}
