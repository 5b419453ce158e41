import ./commissions { End }
import ./game { Move, Opening }
import ./helpers {
  Plan, adopt, buy_bundles_to, game_with, heirloom_town, mixed_plan, pass_day_buying_bundles,
  pass_days, pass_to, stitched_start,
}
import ./market { Lot }
import ./orders { Order }

test "every sole wears through on the very day forecast" (moves: List<Move>, days: u8) {
  var town = game_with([:order(:rush_leather(true))] + moves)
  pass_days(edit town, days)
  foretold = dues(town)
  for _ in 0..120 {
    town.pass_day()
    for due in foretold {
      sole = town.walker(due.person).sole
      has_given_out = sole.is_worn_through() or sole.walked == 0
      if town.day <= due.day and town.fate == :trading {
        expect has_given_out == (town.day == due.day)
      }
    }
  }
}

// This is one lease, and no rule. Other purchases can empty the till or the shelf on other days.
test "in a lease that never runs short, buying by the side brings the trade foreseen for bundles" {
  var town = game_with([:order(:offer_promise(true))])
  outlook = look_ahead(town)
  while town.day < 1094 {
    if town.shop.leather < 20 { town.play(:buy_leather(:side)) }
    town.pass_day()
    expect not town.is_stalled()
  }

  expect outlook.pages.size == 36
  expect outlook.pages.map(page => (page.repairs, page.jobs, page.fees))
    == town.shop.books.pages().map(page => (page.repairs, page.jobs, page.fees))
}

fn trade_until(edit town: Game, day: Day, lot: Lot, reorder_below: Int) {
  while town.day < day and town.fate == :trading {
    if town.shop.leather < reorder_below { town.play(:buy_leather(lot)) }
    town.pass_day()
  }
}

type Year = Int where 1 <= it <= 10
type DayOfYear = Int where 0 <= it < 365

// A steady trade until `day`, but for the last `lead` days, which follow the plan.
fn town_on(day: Day, plan: Plan, lead: Int) -> Game {
  var town = game_with([:order(:offer_promise(true)), :order(:charge(22))])
  trade_until(edit town, max(0, day - lead), :side, 20)
  expect town.fate != :evicted
  adopt(edit town, plan)
  trade_until(edit town, day, :side, 20)
  town
}

// With rushing ticked or jobs off, the forecast is for someone who buys no more leather.
fn pass_day_as_foreseen(edit town: Game) {
  if town.orders.rushes_leather or not town.orders.takes_jobs {
    town.pass_day()
  } else {
    pass_day_buying_bundles(edit town)
  }
}

// Plays on to the chart's end, and checks each bar and each pile against what happens.
fn expect_the_chart_to_come_true(take town: Game) {
  outlook = look_ahead(town)
  chart = columns(town, outlook)
  expect chart.map(column => column.month)
    == List.filled_by(36, i => min(max(0, town.month() - 6), 84) + i)

  var is_watched = town.walkers.map(walker => walker.ticket is none)
  var holes = List<Due>()

  while calendar.month_of(town.day + 1) <= chart[35].month and town.fate == :trading {
    makes = town.walkers.map(walker => walker.sole.make)
    pass_day_as_foreseen(edit town)
    for i, walker in town.walkers {
      if is_watched[i] and (walker.ticket is not none or walker.sole.walked == 0) {
        holes.push(Due { person: walker.person, make: makes[i], day: town.day })
        is_watched[i] = false
      }
    }
  }

  pages = town.shop.books.pages()
  expect outlook.pages == pages
  expect outlook.eviction == if town.fate == :evicted { some(town.day) } else { none }
  for column in chart {
    expect column.repairs == pages.get(column.month)?.repairs
    if column.month <= town.month() {
      expect column.dues.sorted_by(due => (due.day, Int(due.person)))
        == holes.filter(hole => calendar.month_of(hole.day) == column.month)
    }
  }
}

test "the chart comes true on any plan, from any day" (
  plan: Plan,
  year: Year,
  day: DayOfYear,
  lead: u8,
) {
  set_time_limit(2m)
  expect_the_chart_to_come_true(town_on((year - 1) * 365 + day, plan, lead))
}

test "the chart comes true after the whole queue has been sent to Nick" {
  var town = town_on(each(10, 400, 1_200, 2_400), Plan { ..mixed_plan, offer: :jobs }, 400)
  while not town.walkers.any(walker => walker.can_be_sent()) {
    expect town.fate == :trading
    town.pass_day()
  }

  for job in town.jobs() { town.play(:send_to_nick(job.person)) }
  expect town.diary.last()?.deed == :sent_to_nick
  expect_the_chart_to_come_true(town)
}

test "the chart comes true in the last three years, as it stops sliding" {
  // These are in the middle of a month, on each side of the last slide, and at the very end.
  day = each(2_569, 2_737, 2_738, 2_769, 2_935, 3_300, 3_634, 3_648, 3_649)
  town = town_on(day, mixed_plan, 100)
  expect town.day == day and look_ahead(town).pages.size == min(town.month() + 30, 120)
  expect look_ahead(town).eviction is none
  expect_the_chart_to_come_true(town)
}

test "the books and any eviction come true for a cobbler who buys by the bundle" (
  plan: Plan,
  year: Year,
  day: DayOfYear,
) {
  set_time_limit(2m)
  var town = town_on((year - 1) * 365 + day, plan, 0)
  town.play(:order(:take_jobs(true)))
  expect_the_chart_to_come_true(town)
}

// A steady trade seldom runs out of money, and a new shop that has been left alone often has.
test "the chart comes true when the till can't always cover a bundle" (
  plan: Plan,
  days_buying: u8,
  days_left_alone: DayOfYear,
) {
  set_time_limit(2m)
  var town = Game()
  adopt(edit town, plan)
  town.play(:order(:take_jobs(true)))
  for _ in 0..days_buying { pass_day_buying_bundles(edit town) }
  pass_days(edit town, days_left_alone)
  expect_the_chart_to_come_true(town)
}

fn eviction_foreseen(town: Game) -> Text? { look_ahead(town).eviction.map(calendar.date_text) }

// The takings and the repairs that are foreseen for these 12 months, and for the year after.
fn takings_foreseen(town: Game) -> List<(Int, Int)> {
  outlook = look_ahead(town)
  years = [0, 12].map(ahead => outlook.year_from(town.month() + ahead))
  years.map(page => (page.jobs + page.fees, page.repairs))
}

test "a treadle that leaves no money for leather is seen to bring eviction, on every day until then" {
  set_time_limit(2m)
  var town = Game()
  buy_bundles_to(edit town, "1 June, Year 3")
  expect (town.shop.books.cash, town.shop.leather) == (405, 8)
  town.play(:buy_tool(:treadle))
  town.play(:order(:charge(42)))
  expect takings_foreseen(town) == [(84, 2), (0, 0)]

  while town.fate == :trading {
    expect eviction_foreseen(town) == "31 December, Year 3"
    pass_day_buying_bundles(edit town)
  }

  expect (calendar.date_text(town.day), town.shop.books.cash) == ("31 December, Year 3", -331)
}

test "at $17 a repair, there's no warning until the chart reaches the eviction" {
  set_time_limit(2m)
  var town = game_with([:order(:charge(17))])
  while calendar.date_text(town.day) != "1 November, Year 1" {
    expect eviction_foreseen(town) is none
    pass_day_buying_bundles(edit town)
  }

  expect eviction_foreseen(town) == "30 April, Year 4"
  buy_bundles_to(edit town, "30 April, Year 4")
  expect (town.fate, town.shop.books.cash) == (:evicted, -320)
}

test "at $28 a repair, the first day's warning has the day of the eviction" {
  var town = game_with([:order(:charge(28))])
  expect eviction_foreseen(town) == "31 October, Year 3"
  buy_bundles_to(edit town, "31 October, Year 3")
  expect (town.fate, town.shop.books.cash) == (:evicted, -314)
}

test "a bare shelf and an overdrawn till are seen to bring no trade" {
  var town = Game()
  pass_to(edit town, "1 April, Year 2")
  expect (town.shop.books.cash, town.shop.leather) == (-60, 0)
  expect takings_foreseen(town) == [(0, 0), (0, 0)]
  expect eviction_foreseen(town) == "31 August, Year 2"
  buy_bundles_to(edit town, "31 August, Year 2")
  expect (town.fate, town.shop.books.cash) == (:evicted, -360)
}

test "with rushing ticked or jobs off, the books and any eviction come true if you touch nothing" (
  plan: Plan,
  rushes: Bool,
  year: Year,
  day: DayOfYear,
  lead: u8,
) {
  set_time_limit(2m)
  var town = town_on((year - 1) * 365 + day, plan, lead)
  town.play(:order(:rush_leather(rushes or plan.offer != :promises)))
  expect_the_chart_to_come_true(town)
}

test "with jobs off, the outlook doesn't rush leather for the paying pairs that are left" {
  var town = game_with([:order(:offer_promise(each(false, true))), :order(:charge(8))])
  pass_days(edit town, 40)
  town.play(:order(:take_jobs(false)))
  expect town.is_stalled()
  expect_the_chart_to_come_true(town)
}

test "the outlook sees an eviction coming, and has no months after it" {
  town = game_with([:order(:take_jobs(false))])
  outlook = look_ahead(town)
  expect outlook.eviction == 333
  expect columns(town, outlook)[10..12].map(column => column.repairs) == [some(0), none]
  expect outlook.year_from(0).rent == 660 and outlook.year_from(12) == Page {}
}

test "heirloom soles schedule a boom and then a long drought" {
  town = heirloom_town(0)
  found = spells(columns(town, look_ahead(town)))
  expect found[0].kind == :boom
  expect found[1].kind == :drought and found[1].months() >= 10
}

test "a drought takes three quiet months, and a boom only one busy one" {
  repairs: List<Int?> = [12, 11, 2, 2, 3, 0, 2, 1, 20, 12, 0, 0, none]
  months = List.filled_by(repairs.size, i => Column { month: i, dues: [], repairs: repairs[i] })
  expect spells(months).map(spell => (spell.kind, spell.from, spell.to))
    == [(:boom, 0, 0), (:drought, 5, 7), (:boom, 8, 9)]
  expect spells([]) == []
}

// The last day, the ending, the pairs and the pay that are foreseen for this quarter's commission.
fn foreseen(town: Game) -> (Text, End, Int, Int)? {
  outcome = try prospect(town, look_ahead(town))
  (calendar.date_text(outcome.day), outcome.end(), outcome.commission.pairs_made(), outcome.pay())
}

test "a commission's prospect goes by the clear days and today's tools, accepted or not" {
  expect foreseen(Game()) == ("30 June, Year 1", :missed, 4, 32)

  var town = stitched_start()
  expect foreseen(town) == ("30 June, Year 2", :missed, 22, 176)
  town.play(:accept_commission)
  pass_to(edit town, "1 May, Year 2")
  expect foreseen(town) == ("30 June, Year 2", :missed, 22, 176)
  town.play(:buy_tool(:treadle))
  expect foreseen(town) == ("12 June, Year 2", :finished, 30, 480)
  pass_to(edit town, "12 June, Year 2")
  expect foreseen(town) is none
}

test "a commission ends as foreseen, if you do just what the forecast counts on" (
  opening: Opening,
  rushes: Bool,
) {
  set_time_limit(4m)

  // After the first of these it counts on no leather, and after the second on bundles.
  for order in [Order.rush_leather(rushes or opening.plan.offer != :promises), :take_jobs(true)] {
    var town = opening.town()
    town.play(:order(order))
    town.play(:accept_commission)

    // The page keeps an outlook for up to a month, so the first one has to serve on each later day.
    outlook = look_ahead(town)
    foretold = prospect(town, outlook)
    while town.commissions.current is not none {
      expect prospect(town, outlook) == foretold
      pass_day_as_foreseen(edit town)
    }

    expect foretold is not none and town.commissions.past.last() == foretold
  }
}

test "an eviction cuts the prospect short" {
  var town = stitched_start()
  for move in [Move.accept_commission, :buy_tool(:press), :buy_tool(:treadle), :order(:charge(1))] {
    town.play(move)
  }

  expect look_ahead(town).eviction.map(calendar.date_text) == "31 May, Year 2"
  expect foreseen(town) == ("31 May, Year 2", :cut_short, 16, 128)
}

test "a commission's pay puts off the eviction that's foreseen, and its takings stay the town's" {
  var town = stitched_start()
  town.play(:buy_tool(:lamp))
  town.play(:order(:take_jobs(false)))
  declined = look_ahead(town)
  town.play(:accept_commission)
  accepted = look_ahead(town)

  // With no trade, $480 is eight months' rent.
  expect calendar.month_of(accepted.eviction else 0)
    == calendar.month_of(declined.eviction else 0) + 8
  (year, plain_year) = (accepted.year_from(12), declined.year_from(12))
  expect year == Page { ..plain_year, commissions: 480 }
}
