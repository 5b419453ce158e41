import ./books
import ./career
import ./game { Game, Move }
import ./helpers { fitting, game_with, heirloom_start, pass_days, pass_to, stitched_start }
import ./shop { Tool }

test "each quarter has its buyer, the same every year, and is due on its last day" {
  year = each(0, 1, 9)
  for (quarter, buyer, opens, due) in [
    (0, Buyer.school, "1 Apr", "30 Jun"),
    (1, Buyer.quarry, "1 Jul", "30 Sep"),
    (2, Buyer.railway, "1 Oct", "31 Dec"),
    (3, Buyer.guides, "1 Jan", "31 Mar"),
  ] {
    commission = Commission { accepted: calendar.opening_day(year * 4 + quarter) }
    expect commission.buyer() == buyer
    expect [commission.accepted, commission.due()].map(calendar.short_date_text) == [opens, due]
  }
}

test "on the first day, you lack the school's standing and leather, and can't accept" {
  expect Game().lacks_for(:school) == [:standing(0), :leather(60)]
  expect Game().lacks_for(:guides) == [:standing(0), :tool(:press), :leather(60)]
  expect game_with([:accept_commission]) == Game()
}

test "accepting takes all the leather at once, knife or no knife, and only once" {
  var town = stitched_start()
  expect (town.shop.books.cash, town.shop.leather, town.shod_count()) == (703, 150, 47)
  if each(false, true) { town.play(:buy_tool(:knife)) }
  town.play(:accept_commission)
  expect town.shop.leather == 60

  town.play(:buy_leather(:side))
  town.play(:accept_commission)
  expect town.shop.leather == 100
}

test "it can be accepted on the quarter's last day but one, and not on its last" {
  var town = stitched_start()
  pass_days(edit town, 89)
  expect calendar.date_text(town.day) == "29 June, Year 2" and town.can_accept()
  town.pass_day()
  expect town.lacks_for(:school) == [] and not town.can_accept()
}

test "standing counts your soles of the grade or better, worn through or not" {
  var town = game_with([:buy_tool(:awl), :order(:rush_leather(true))])
  town.play(:order(:fit(:job, :light, :welted)))
  town.play(:order(:fit(:job, :heavy, :nailed)))
  pass_days(edit town, 45)
  expect town.walker(:mabel).sole.make == :yours(:nailed)
  expect town.walker(:mabel).sole.is_worn_through()

  counts = Grade.all.map(grade => town.walkers.count(walker => walker.sole.make == :yours(grade)))
  expect counts[1] > 0 and counts[2] > 0 and counts[3] > 0
  for i, grade in Grade.all { expect town.standing(grade) == counts[i..].sum() }
}

fn till(town: Game) -> Int { town.shop.books.cash }

// The last commission's final day, how it ended, its pairs and its pay.
fn last_outcome(town: Game) -> (Text, End, Int, Int)? {
  outcome = try town.commissions.past.last()
  (calendar.date_text(outcome.day), outcome.end(), outcome.commission.pairs_made(), outcome.pay())
}

test "it's paid in full on the day that the last pair is finished, and the repairs are the same" {
  var town = stitched_start()
  town.play(:buy_tool(:lamp))
  var declined = copy town
  town.play(:accept_commission)
  pass_to(edit town, "15 June, Year 2")
  expect till(town) == 1_195 and town.commissions.current?.pairs_made() == 29
  town.pass_day()
  expect till(town) == 1_675 and town.commissions.current is none

  var stocked = copy town
  stocked.play(:buy_leather(:bale))
  expect stocked.lacks_for(:school) == [] and not stocked.can_accept()

  pass_to(edit town, "30 June, Year 2")
  pass_to(edit declined, "30 June, Year 2")
  for (game, cash, leather) in [(town, 1_741, 6), (declined, 1_261, 96)] {
    expect (till(game), game.shop.leather) == (cash, leather)
    expect books.total(game.shop.books.pages()).repairs == 109
  }
}

test "the due day's work counts, and a day too few halves the price" {
  for (accepted, end, pairs, pay, cash) in [
    ("17 April, Year 2", End.finished, 30, 480, 1_741),
    ("18 April, Year 2", End.missed, 29, 232, 1_493),
  ] {
    var town = stitched_start()
    town.play(:buy_tool(:lamp))
    pass_to(edit town, accepted)
    town.play(:accept_commission)
    pass_to(edit town, "30 June, Year 2")
    expect last_outcome(town) == ("30 June, Year 2", end, pairs, pay)
    expect till(town) == cash
  }
}

test "a buyer who was let down skips the next year, and returns the year after" {
  var town = stitched_start()
  town.play(:accept_commission)
  pass_to(edit town, "30 June, Year 2")
  expect last_outcome(town) == ("30 June, Year 2", :missed, 22, 176) and till(town) == 1_497
  expect [5, 6, 7, 9].all(quarter => town.status_of(quarter) == :on_offer)

  pass_to(edit town, "1 April, Year 3")
  town.play(:buy_leather(:bale))
  expect town.lacks_for(:school) == [] and town.status_of(8) == :withheld and not town.can_accept()
  pass_to(edit town, "1 April, Year 4")
  expect town.status_of(12) == :on_offer
}

test "a tool that's bought midway speeds the rest" {
  var town = stitched_start()
  town.play(:accept_commission)
  pass_to(edit town, "1 May, Year 2")
  expect town.commissions.current?.pairs_made() == 6
  town.play(:buy_tool(:treadle))
  pass_to(edit town, "12 June, Year 2")
  expect last_outcome(town) == ("12 June, Year 2", :finished, 30, 480)
}

test "a drought of heirlooms has room for the quarry, the railway and nearly the guides" {
  var town = heirloom_start()
  for move in [Move.buy_tool(:lamp), :buy_tool(:treadle), :buy_leather(:bale), :accept_commission] {
    town.play(move)
  }

  pass_to(edit town, "1 October, Year 2")
  expect last_outcome(town) == ("16 September, Year 2", :finished, 29, 696)
  town.play(:buy_leather(:bale))
  expect town.standing(:heirloom) == 57
  expect town.lacks_for(:railway) == [:tool(:awl)] and not town.can_accept()

  for move in [Move.buy_tool(:awl), :accept_commission] { town.play(move) }
  pass_to(edit town, "1 January, Year 2")
  expect last_outcome(town) == ("26 December, Year 2", :finished, 26, 1_040)

  for move in [Move.buy_leather(:bale), :buy_leather(:side), :accept_commission] { town.play(move) }
  pass_to(edit town, "31 March, Year 2")
  expect last_outcome(town) == ("31 March, Year 2", :missed, 21, 672) and till(town) == 1_543
}

test "on the lease's last day, it's paid for before the rent and the reckoning" {
  var town = heirloom_start()

  // Promises alone would leave only 47 on heirlooms by then.
  pass_days(edit town, 3_000 - town.day)
  for move in fitting(:job, :heirloom) { town.play(move) }
  town.play(:order(:take_jobs(true)))
  town.play(:order(:rush_leather(true)))
  pass_to(edit town, "1 January, Year 10")
  for move in [Move.buy_leather(:bale), :buy_leather(:side), :accept_commission] { town.play(move) }
  expect town.status_of(40) == :shop_shut
  pass_to(edit town, "30 March, Year 10")
  eve = till(town)
  town.pass_day()

  (date, end, pairs, pay) = last_outcome(town) else panic("it hasn't ended")
  expect (town.fate, date, end) == (:retired, "31 March, Year 10", :missed)
  expect pairs > 0 and pay == pairs * 32 and till(town) == eve + pay - 60
  expect career.unfinished_commission(town) is none
}

// This counts clear days by watching the town's shoes, and has its own copy of the terms.
test "through a whole lease of accepting all that you can, each is paid what its clear days earn" {
  set_time_limit(2m)
  terms = [(30, 20, 16), (29, 40, 24), (26, 50, 40), (22, 60, 64)]
  var town = heirloom_start()
  var hours: Int? = none
  var missed = List<Int>(), paid = 0, paid_count = 0
  while town.fate == :trading {
    quarter = town.month() / 3
    if calendar.day_of_month(town.day) == 1 and town.month() % 3 == 0 {
      for tool in [Tool.lamp, Tool.treadle, Tool.awl] { town.play(:buy_tool(tool)) }
      for _ in 0..2 {
        if town.shop.leather < town.buyer().leather { town.play(:buy_leather(:bale)) }
      }

      may_accept = town.lacks_for(town.buyer()).is_empty() and not missed.has(quarter - 4)
      town.play(:accept_commission)
      expect (town.commissions.current is not none) == may_accept
      if may_accept { hours = 0 }
    }

    stages = town.walkers.map(walker => walker.ticket?.stage)
    town.pass_day()
    is_clear = town.walkers.all(walker => {
      before = stages[Int(walker.person)]
      before is none or before == walker.ticket?.stage
    })

    (pairs, hours_a_pair, price) = terms[quarter % 4]
    if hours is some(so_far) {
      done = so_far + (if is_clear { 16 } else { 0 })
      hours = done
      is_finished = done >= pairs * hours_a_pair
      if is_finished or calendar.month_of(town.day + 1) / 3 > quarter {
        paid += if is_finished { pairs * price } else { done / hours_a_pair * price / 2 }
        paid_count += 1
        if not is_finished { missed.push(quarter) }
        hours = none
      }
    }

    expect books.total(town.shop.books.pages()).commissions == paid
  }

  expect town.fate == :retired and missed.size > 0 and paid_count > missed.size + 10
  expect town.commissions.past.size == paid_count
}
