import test_tabs { css, open_tab }
import ./game
import ./helpers { heirloom_town }
import ./page_helpers { open_on, open_with, save_text, sprint, store, store_text }

with test_tabs

const if_bundles = "If you buy a bundle whenever you have under 6 leather and can afford it,"

fn run_past_commissions(tab: test_tabs.BrowserTab) {
  tab.click("Commissions")
  tab.click("Stop the clock when one opens")
}

test "a new sole joins the pile of the month in which it will wear through" {
  tab = open_tab("/")
  expect tab.count(css(".slab.make-nicks")) == 80
  for _ in 0..3 { tab.click("Next customer") }

  // Mabel's was fitted on 5 April, and lasts her 84 days, to 28 June.
  expect tab.count(css(".slab.make-stitched")) == 1
  expect tab.count(css("#month-2 .slab.make-stitched")) == 1
  tab.hover(css("#month-2"))
  expect tab.has_text(css("#reading"), "June, Year 1: ")
  expect tab.has_text(css("#reading"), "and 1 of yours (the mail carrier).")
}

test "the forecast answers a change of price at once" {
  tab = open_tab("/")
  expect tab.count(css(".spell-boom")) > 0 and tab.count(css(".spell-drought")) == 0
  tab.click("Prices")
  tab.type("A repair", "150")
  expect tab.texts(css(".spell")) == ["Drought, 11 months"]
  expect tab.texts(css("#reading b")) == ["$0 for 0 repairs", "$0 for 0 repairs"]
  expect tab.texts(css("#reading strong"))
    == ["Even if you buy bundles while you can, you'll be evicted on 28 February, Year 1."]
}

test "the bars and the totals are those of the town when it's played on" {
  var town = helpers.game_with([:order(:charge(22))])
  helpers.buy_bundles_to(edit town, "31 March, Year 2")
  repairs = town.shop.books.pages().map(page => page.repairs)

  tab = open_tab("/")
  tab.click("Prices")
  tab.type("A repair", "22")
  years = [repairs[..12].sum(), repairs[12..].sum()]
  expect tab.texts(css("#reading b"))
    == years.map(count => "${(count * 22).with_commas()} for {count} repairs")

  scale = tab.texts(css(".count"))[2].to_float() else panic("the axis has no number")
  for month, count in repairs {
    height = tab.attribute(css("#month-{month} .repairs"), "height")?.to_float() else -1.0
    expect (height / 140.0 * scale).round() == F64(count)
  }
}

test "as the months go by, the piles and the bands slide along with them" {
  set_time_limit(2m)
  tab = open_tab("/")
  tab.set_frame_rate(4)
  run_past_commissions(tab)
  for target in [
    "Supplies",
    "Buy the sole press for $240",
    "Soles",
    "Under promise",
    "Heirloom for heavy walkers, 19 months",
    "Heirloom for middling walkers, 2.7 years",
    "Prices",
    "Charge by the job",
    "Promise a year of dry feet",
    "Sprint",
    "Play",
  ] {
    tab.click(target)
  }

  test_tabs.wait(7.2s)
  expect tab.has_text(css("#date"), "January, Year 1")
  expect tab.attribute(css("#month-3"), "transform") == "translate(28 162)"

  // The opening queue was cleared in August, so the drought begins two columns on from July.
  expect tab.attribute(css(".spell-boom + .spell-drought rect"), "x") == "78"

  // Mabel's heirlooms were fitted on 6 April, and last her 334 days, to 6 March.
  tab.hover(css("#month-11"))
  expect tab.has_text(css("#reading"), "1 of yours (the mail carrier).")

  // The outlook has grown to cover the months that have come into view.
  expect tab.attribute(css("#month-36 .repairs"), "height") != "0"
}

test "the forecast takes in the customers who were lost while the shelf was bare" {
  set_time_limit(2m)
  tab = open_tab("/")
  tab.click("Sprint")
  tab.click("Play")
  test_tabs.wait(1s)
  expect tab.texts(css("#date, #leather")) == ["27 April, Year 1", "0"]

  tab.click("March")
  tab.click("Play")
  test_tabs.wait(3.08s)
  tab.click("Pause")
  expect tab.texts(css("#date")) == ["27 May, Year 1"]

  // This is the most that May can still bring, with leather from now on.
  var town = helpers.game_with([])
  helpers.pass_days(edit town, 56)
  helpers.buy_bundles_to(edit town, "31 May, Year 1")
  tab.hover(css("#month-1"))
  expect tab.has_text(
    css("#reading"),
    "May, Year 1: {town.shop.books.current.repairs} repairs expected.",
  )
}

test "the forecast keeps up with a bare shelf while the clock is running" {
  set_time_limit(2m)
  tab = open_tab("/")
  tab.click("Sprint")
  tab.click("Play")
  test_tabs.wait(1s)
  tab.click("March")
  tab.click("Play")
  test_tabs.wait(3.08s)
  expect tab.texts(css("#date, .go")) == ["27 May, Year 1", "Pause"]

  // Nothing has been mended in May, and its last four days have time for three pairs.
  reading = tab.attribute(css("#month-1"), "aria-label") else ""
  expect reading.cut('.').0 == "May, Year 1: 3 repairs expected"
}

test "an eviction is foreseen as soon as rushed leather has brought it on" {
  set_time_limit(2m)
  tab = open_tab("/")
  tab.click("Supplies")
  tab.click("Rush leather when I run out")
  tab.click("Sprint")
  tab.click("Play")
  test_tabs.wait(1.4s)
  tab.click("Pause")
  expect tab.has_text(css("#date"), "May, Year 1")
  reading = tab.texts(css("#reading"))

  tab.reload()
  expect tab.has_text(css("#reading"), "you'll be evicted")
  expect reading == tab.texts(css("#reading"))
}

test "a month's figures can be read from the keyboard" {
  tab = open_tab("/")
  tab.press_in(test_tabs.role(:tab, "Medals"), "shift+tab")
  for _ in 0..3 { tab.press("right") }
  expect tab.has_text(css("#reading"), "June, Year 1: 15 repairs expected.")

  tab.press("tab")
  expect tab.has_text(css("#reading"), if_bundles)
}

fn steady_town(day: Int) -> game.Game {
  var town = helpers.game_with([:order(:rush_leather(true)), :order(:charge(24))])
  helpers.pass_days(edit town, 250)
  town.play(:order(:charge(36)))
  helpers.pass_days(edit town, day - 250)
  town
}

test "the lease's last month isn't called a year" {
  tab = open_with(steady_town(3_260))
  expect tab.texts(css("#date")) == ["7 March, Year 9"]
  expect tab.has_text(css("#reading"), ", and the 1 month left after that $")
}

test "each total under the chart is for just the months that it names" {
  set_time_limit(2m)
  pages = steady_town(3_649).shop.books.pages()
  expect pages.size == 120

  tab = open_tab("/")
  var town = steady_town(250)
  for month in 95..120 {
    helpers.pass_days(edit town, calendar.first_day(month) + 9 - town.day)
    store(tab, town)
    var from = month
    for i, total in tab.texts(css("#reading b")) {
      clause = tab.texts(css("#reading"))[0].split_text(", and ").list()[i]
      months = if clause.contains("the rest of the lease") {
        120 - from
      } else if clause.contains("the year after") {
        12
      } else {
        clause.words().list().filter_map(word => word.to_int())[0]
      }

      expect from + months <= 120
      repairs = pages[from..from + months].sum(page => page.repairs)
      expect total == "{dollars(repairs * 36)} for {repairs} repairs"
      from += months
    }

    expect from == min(month + 24, 120)
  }
}

test "someone who only rushes leather is warned at once of the day that they're evicted" {
  set_time_limit(2m)
  warning = "If you change nothing and buy no more leather, you'll be evicted on 31 May, Year 2."
  tab = open_tab("/")
  tab.click("Supplies")
  tab.click("Rush leather when I run out")
  expect tab.texts(css("#reading strong")) == [warning]

  run_past_commissions(tab)
  tab.set_frame_rate(4)
  tab.click("Sprint")
  tab.click("Play")
  always(
    () => tab.texts(css("#reading strong")) == [warning] or tab.is_visible("Given the boot"),
    () => test_tabs.wait(12s),
  )
  expect tab.texts(css("#date, dialog h2")) == ["31 May, Year 2", "Given the boot"]
}

test "someone who only sells promises is warned at once of the day that they're evicted" {
  set_time_limit(2m)
  tab = open_tab("/")
  for target in ["Prices", "Charge by the job", "Promise a year of dry feet", "Soles"] {
    tab.click(target)
  }

  tab.click("Under promise")
  tab.click("Nailed for light walkers, 8 months")
  tab.click("Nailed for middling walkers, 4 months")
  tab.click("Nailed for heavy walkers, 2 months")
  expect tab.texts(css("#reading strong"))
    == ["If you change nothing and buy no more leather, you'll be evicted on 28 February, Year 3."]

  run_past_commissions(tab)
  sprint(tab, 28s)
  expect tab.texts(css("#date, dialog h2")) == ["28 February, Year 3", "Given the boot"]
}

test "the line and the key say that they count on bundles, except while rushing is ticked" {
  said = [
    "Your repairs, if you buy bundles",
    "{if_bundles} these 12 months bring $2,196 for 122 repairs, and the year after $1,674 for 93 repairs.",
  ]
  words = css(".key span:has(.trade), #reading")
  tab = open_tab("/")
  expect tab.texts(words) == said

  tab.click("Supplies")
  tab.click("Rush leather when I run out")
  expect tab.texts(words)[0] == "Your repairs, if nothing changes"
  expect tab.texts(words)[1].starts_with("As things stand, these 12 months bring ")

  tab.click("Rush leather when I run out")
  expect tab.texts(words) == said
}

test "someone who sells only promises, with jobs left on, is told what keeps them from eviction" {
  town = helpers.game_with(
    [:order(:charge(60)), :order(:offer_promise(true))] + helpers.fitting(:promise, :nailed)
  )
  figures =
    "these 12 months bring $3,090 for 200 repairs, and the year after $2,720 for 160 repairs."
  tab = open_with(town)
  expect tab.texts(css("#reading")) == ["{if_bundles} {figures}"]

  tab.click("Prices")
  tab.click("Charge by the job")
  expect tab.texts(css("#reading")) == [
    "As things stand, {figures} If you change nothing and buy no more leather, you'll be evicted on 28 February, Year 3.",
  ]
}

test "the chart and Crispin both warn of an eviction that the bundles won't prevent" {
  warning = "Even if you buy bundles while you can, you'll be evicted on 31 December, Year 3."
  var town = game.Game()
  helpers.buy_bundles_to(edit town, "1 June, Year 3")
  tab = open_with(town)
  for target in ["Supplies", "Buy the treadle machine for $400", "Prices"] { tab.click(target) }
  tab.type("A repair", "42")
  expect tab.texts(css("#reading")) == [
    "{if_bundles} these 12 months bring $84 for 2 repairs, and the year after $0 for 0 repairs. {warning}",
  ]

  // Crispin speaks of one only when it's near, and nothing else is more urgent.
  var dear = helpers.game_with([:order(:charge(150))])
  helpers.pass_to(edit dear, "1 September, Year 1")
  store(tab, dear)
  expect tab.texts(css("#advice")) == [
    "Even if you buy bundles while you can, you'll be evicted on 28 February, Year 1. Look to your prices, your soles and what you pay for leather.",
  ]
}

test "soles that give out after the chart's last month are counted beside it" {
  tab = open_tab("/")
  for (day, date, piled, counts) in [
    (0, "1 April, Year 1", 80, List<Text>()),
    (365, "1 April, Year 2", 57, ["23 later in the lease"]),
    (2_920, "1 April, Year 9", 69, ["11 outlast the lease"]),
  ] {
    store(tab, heirloom_town(day))
    expect tab.texts(css("#date")) == [date]
    expect tab.count(css(".slab")) == piled
    expect tab.texts(css(".overflow")) == counts
  }
}

fn soles_lasting_past(town: game.Game, day: Int) -> Int {
  town.walkers.count(walker => walker.sole.steps_left() > (day - town.day) * walker.person.pace)
}

fn count_saying(counts: [Text], word: Str) -> Int {
  count = counts.first_where(text => text.contains(word)) else return 0
  count.cut(' ').0.to_int() else panic("a count has no number")
}

test "all through the lease, each of the eighty is shown exactly once" {
  set_time_limit(2m)
  day = each(260, 500, 1_500, 2_400, 2_737, 2_738, 3_300, 3_600, 3_649)
  town = if each(false, true) { heirloom_town(day) } else { steady_town(day) }
  tab = open_with(town)
  expect town.day == day

  counts = tab.texts(css(".overflow"))
  (later, beyond) = (count_saying(counts, "later"), count_saying(counts, "outlast"))
  expect tab.count(css(".slab")) + tab.count(css(".job")) + later + beyond == 80
  expect beyond == soles_lasting_past(town, 3_649)
  expect later + beyond
    == soles_lasting_past(town, calendar.first_day(min(town.month() + 30, 120)) - 1)
  expect counts.size == [later, beyond].count(count => count > 0)
}

test "the counts can be read by the pointer, the keys and a screen reader" {
  later = "8 soles give out later in the lease: 0 of Nick's and 8 of yours (the miller, the florist, the carpenter and 5 more)."
  beyond = "4 soles outlast the lease: 0 of Nick's and 4 of yours (the lawyer, the hatter, the banker and 1 more)."
  tab = open_with(heirloom_town(2_200))
  for reading in [later, beyond] {
    tab.hover(test_tabs.role(:img, reading))
    expect tab.texts(css("#reading")) == [reading]
  }

  tab.hover("Play")
  tab.press_in(test_tabs.role(:tab, "Medals"), "shift+tab")
  tab.press("end")
  expect tab.texts(css("#reading")) == [beyond]
  tab.press("left")
  expect tab.texts(css("#reading")) == [later]
  tab.press("left")
  expect tab.has_text(css("#reading"), "September, Year 9: ")
}

test "a count that's larger than any month leaves the scale alone, and is no boom" {
  tab = open_with(heirloom_town(365))
  expect tab.texts(css(".count, .overflow")) == ["0", "5", "10", "23 later in the lease"]
  expect tab.count(css(".spell-boom")) == 0
}

test "on a phone, the counts can be read without scrolling the chart" {
  set_time_limit(2m)
  said = "After the chart's last month, 8 soles give out later in the lease, and 4 soles outlast the lease."
  tab = open_tab("/")
  tab.resize(1_400, 900)
  store(tab, heirloom_town(2_200))
  expect not tab.is_visible(said)
  tab.resize(360, 740)
  expect not tab.overflows_horizontally(css("html"))
  expect tab.is_visible(said)
}

test "a sole that gives out on the lease's last day is in it, and a day later outlasts it" {
  // The librarian walks 2,000 steps a day, and her heirlooms are good for 8,000,000.
  tab = open_tab("/")
  sole = `"person":"agnes","sole":{"make":{"nicks":"pasteboard"},"walked":225000}`
  for (days_left, count) in [(3_649, "1 later in the lease"), (3_650, "1 outlasts the lease")] {
    heirloom = `"person":"agnes","sole":{"make":{"yours":"heirloom"},"walked":`
      + "{8_000_000 - days_left * 2_000}"
      + "}"
    store_text(tab, save_text(game.Game()).replace(sole, heirloom))
    expect tab.texts(css(".overflow")) == [count]
  }
}

test "a month's bar stands clear of its pile, and of the next month's" {
  set_time_limit(2m)
  tab = open_tab("/")
  pile = tab.bounding_box(css("#month-0 .repairs + .slab"))
  bar = tab.bounding_box(css("#month-0 .repairs"))
  next_pile = tab.bounding_box(css("#month-1 .repairs + .slab"))
  expect pile.x + pile.width <= bar.x and bar.x + bar.width <= next_pile.x
}

fn span_box(tab: test_tabs.BrowserTab) -> (Text, Text) {
  (tab.attribute(css(".span"), "x") else "", tab.attribute(css(".span"), "width") else "")
}

test "an accepted commission is marked from that day to its end, and the takings leave it out" {
  var town = helpers.stitched_start()
  tab = open_with(town)
  takings = tab.texts(css("#reading b"))
  expect tab.count(css(".span, .boots")) == 0

  // April is the seventh column. A month is 25 wide, and 30 June is 23 into its own.
  tab.click("Commissions")
  tab.click("Accept")
  expect span_box(tab) == ("178", "74") and tab.count(css(".boots")) == 1
  expect tab.texts(css("#reading b")) == takings

  tab.click("Supplies")
  tab.click("Buy the bench lamp for $60")
  said = "Commission for the school: 1 April to 16 June, Year 2."
  expect span_box(tab) == ("178", "63") and tab.attribute(css(".span"), "aria-label") == said
  for month in 11..=15 {
    tab.hover(css("#month-{month}"))
    expect tab.has_text(css("#reading"), said) == (12 <= month <= 14)
  }
}

test "a commission's mark slides off the chart with its months" {
  var town = helpers.stitched_start()
  town.play(:accept_commission)
  helpers.pass_to(edit town, "31 December, Year 2")
  tab = open_with(town)
  expect span_box(tab) == ("28", "24")

  town.pass_day()
  store(tab, town)
  expect tab.count(css(".span")) == 0
}

test "the forecast buys nothing for you, and gives up on leather once the till can't cover it" {
  set_time_limit(2m)
  var town = game.Game()
  helpers.pass_to(edit town, "27 February, Year 1")
  tab = open_with(town)
  expect tab.texts(css("#till, #leather")) == ["$60", "0"]
  expect tab.texts(css("#reading b"))[0] != "$0 for 0 repairs"

  // February's rent takes the last of the money.
  tab.click("Play")
  test_tabs.wait(500ms)
  expect tab.texts(css("#date, #till, #leather")) == ["28 February, Year 1", "$0", "0"]
  expect tab.texts(css("#reading b")) == ["$0 for 0 repairs", "$0 for 0 repairs"]
  expect tab.has_text(css("#reading strong"), "evicted on 31 August, Year 2.")
}

// The player here knows nothing of when bundles are assumed, and goes only by the page's words.
test "whoever does just what the line under the chart says gets just what it says" {
  set_time_limit(2m)
  var town = helpers.game_with([:order(:rush_leather(each(false, true)))])
  helpers.adopt(edit town, helpers.Plan {
    ..helpers.mixed_plan,
    offer: each(helpers.Offer.all),
    job_rate: each(helpers.Rate.cheap, helpers.Rate.firm),
    tools: [false; 5],
  })

  tab = open_with(town)
  line = tab.texts(css("#reading"))[0]
  buys = line.starts_with(if_bundles)
  expect buys or line.starts_with("As things stand,")

  for _ in 0..3 * 365 - 1 {
    if buys { helpers.pass_day_buying_bundles(edit town) } else { town.pass_day() }
  }

  pages = town.shop.books.pages()
  years = [0, 12].map(from => books.total(pages[min(from, pages.size)..min(from + 12, pages.size)]))
  expect tab.texts(css("#reading b"))
    == years.map(year => "{dollars(year.jobs + year.fees)} for {year.repairs} repairs")

  (key, premise) = if buys {
    ("if you buy bundles", "Even if you buy bundles while you can")
  } else {
    ("if nothing changes", "If you change nothing and buy no more leather")
  }

  expect tab.texts(css(".key span:has(.trade)")) == ["Your repairs, {key}"]
  expect tab.texts(css("#reading strong")).first()
    == if town.fate == :evicted {
      some("{premise}, you'll be evicted on {calendar.date_text(town.day)}.")
    } else {
      none
    }
}

test "a month that's past reads as the repairs that you made" {
  tab = open_on("1 May, Year 1")
  tab.hover(css("#month-0"))
  expect tab.texts(css("#reading")) == ["April, Year 1: you made 20 repairs."]
}

test "once the shop has shut, the line under the chart foresees nothing" {
  tab = open_on("30 August, Year 2")
  tab.click("Next customer")
  tab.click("Look around")
  expect tab.texts(css("#date, #reading"))
    == ["31 August, Year 2", "The shop is shut, but the town walks on."]
}
