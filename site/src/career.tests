import ./game { Move }
import ./helpers { Plan, adopt, fitting, game_with, heirloom_town, pass_days }

// Plays a whole lease. A move that can't be afforded yet is tried again each day.
fn play_out(opening: [Move], later: [Move]) -> Game {
  var town = game_with([:order(:rush_leather(true))])
  while town.fate == :trading {
    for move in opening { town.play(move) }
    if town.day >= 250 {
      for move in later { town.play(move) }
    }

    if town.shop.leather < 8 { town.play(:buy_leather(:side)) }
    town.pass_day()
  }

  town
}

test "both ways of charging can prosper, and giving away your best work can't" {
  by_job = play_out([], [:order(:charge(36)), :buy_tool(:knife)])
  expect rank_of(fortune(by_job)) == :well_heeled
  expect by_job.day == 3649 and by_job.fate == :retired
  expect till_history(by_job).size == 121 and till_history(by_job).last() == fortune(by_job)

  by_year = play_out(
    [
      :order(:offer_promise(true)), :order(:take_jobs(false)), :buy_tool(:awl), :buy_tool(:treadle),
      :buy_tool(:knife), :order(:fit(:promise, :heavy, :welted)), :order(:ask_fee(:heavy, 90)),
      :order(:ask_fee(:middling, 55)),
    ],
    [],
  )
  expect rank_of(fortune(by_year)) == :well_heeled
  expect play_out([:buy_tool(:awl)] + fitting(:job, :welted), []).fate == :evicted
}

test "a fee is earned a day at a time" {
  var town = game_with([:order(:offer_promise(true))])
  pass_days(edit town, 2)
  expect (owed_for_promises(town), fortune(town)) == (79, 301)

  town.play(:order(:offer_promise(false)))
  pass_days(edit town, 291)
  expect owed_for_promises(town) == 16  // A fifth of Mabel's year is left.
}

// This watches feet and promises, and never looks at a bill.
test "every promised repair is either made or paid for out of the fortune" (
  plan: Plan,
  weeks_selling: u8?,
) {
  set_time_limit(2m)
  var town = game_with([:order(:rush_leather(true))])
  adopt(edit town, plan)
  var is_owed = List.filled(80, false)
  while town.fate == :trading {
    // With nothing on sale, promises run out while their pairs may still be waiting.
    if weeks_selling is some(weeks) and town.day == 7 * Int(weeks) {
      town.play(:order(:take_jobs(false)))
      town.play(:order(:offer_promise(false)))
    }

    had_holes = town.walkers.map(walker => walker.sole.is_worn_through())
    town.pass_day()
    for i, walker in town.walkers {
      if walker.sole.is_worn_through() {
        if not had_holes[i] and walker.promise is not none { is_owed[i] = true }
      } else if is_owed[i] {
        expect walker.sole.is_yours()
        is_owed[i] = false
      }
    }
  }

  paid_over = town.shop.books.cash - owed_for_promises(town) - fortune(town)
  expect paid_over == is_owed.count(is_waiting => is_waiting) * town.nicks_price
}

test "no medal comes free" { expect Medal.all.all(medal => not medal.is_earned(Game())) }

test "heirlooms for all win the medals for being too good" {
  // This is the last day of an idle January.
  town = heirloom_town(305, fees: [(:light, 15)])
  expect Medal.all.filter(medal => medal.is_earned(town))
    == [:first_pair, :popular, :umbrellas, :too_good, :overdue]
}

expect rank_of(-200) == :down_at_heel
expect rank_of(19_999) == :well_heeled and rank_of(20_000) == :legend
expect rank_of(26_999) == :legend and rank_of(27_000).title == "Bootmaker by appointment"

test "a month with the door shut and 35 on your soles isn't too good by half" {
  var town = game_with([:order(:rush_leather(true))])
  pass_days(edit town, 45)
  town.play(:order(:take_jobs(false)))
  pass_days(edit town, 45)
  expect (town.shod_count(), town.shop.books.current.repairs) == (35, 0)

  // July is busy, and takes it past 40.
  town.play(:order(:take_jobs(true)))
  pass_days(edit town, 25)
  expect town.shod_count() == 43
  expect not Medal.too_good.is_earned(town)
}

type Stretch = Int where 0 <= it <= 90

test "each medal is won on the day that its task is done" (
  plan: Plan,
  open: Stretch,
  shut: Stretch,
) {
  set_time_limit(2m)
  var town = game_with([:order(:rush_leather(true))])
  var has_mended = false, is_idle_month = false
  var won = Set<Medal>(), done = Set<Medal>()
  while town.day < 330 and town.fate == :trading {
    if town.day == 0 or town.day == open + 30 + shut { adopt(edit town, plan) }
    if town.day == open {
      town.play(:order(:take_jobs(false)))
      town.play(:order(:offer_promise(false)))
    }

    town.pass_day()
    shod = town.walkers.filter(walker => walker.sole.make is :yours(_))
    mended = shod.any(walker => walker.sole.walked == 0)
    if mended { has_mended = true }
    if calendar.day_of_month(town.day) == 1 { is_idle_month = true }
    if mended or shod.size < 40 { is_idle_month = false }

    for medal in Medal.all {
      is_done = match medal {
        :first_pair => has_mended
        :popular => shod.size >= 60
        :umbrellas => town.walkers.filter_map(walker => walker.promise).size >= 50
        :workshop => town.shop.tools.size == 5
        :too_good => is_idle_month and calendar.month_of(town.day + 1) > town.month()
        :overdue => shod.any(
          walker => walker.person.trade == "librarian" and walker.sole.make == :yours(:heirloom)
        )
        :rich => town.shop.books.cash >= 10_000
        :everyone => shod.size == 80
      }

      if is_done { done.add(medal) }
      if medal.is_earned(town) { won.add(medal) }
    }

    expect won == done
  }
}
