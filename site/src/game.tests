import ./books { Page }
import ./career
import ./helpers {
  Plan, adopt, fitting, game_with, heirloom_town, pass_days, pass_to, promises_only, stitched_start,
}

test "the mail carrier is the first customer, and the bench serves people in turn" {
  var game = Game()
  pass_days(edit game, 2)
  expect game.jobs().map(job => (job.person, job.hours_left())) == [(:mabel, 10)]

  // A day has 8 hours, so hers takes 8 and then 2, which leaves 6 for Ines.
  pass_days(edit game, 2)
  expect game.jobs()[..2].map(job => (job.person, job.hours_left())) == [(:ines, 4), (:emil, 10)]
  expect game.walker(:mabel).sole.make == :yours(:stitched)
  expect (game.shop.books.cash, game.shop.leather) == (318, 54)
}

test "a grade can be picked until the work begins, if you have the tool for it" {
  var game = game_with([:order(:fit(:job, :heavy, :heirloom))])
  pass_days(edit game, 2)
  expect game.jobs()[0].grade == :stitched

  game.play(:buy_tool(:awl))
  game.play(:pick_grade(:mabel, :welted))
  game.play(:pick_grade(:mabel, :heirloom))
  game.pass_day()
  game.play(:pick_grade(:mabel, :glued))
  game.pass_day()
  expect game.walker(:mabel).sole.make == :yours(:welted)
}

test "with a bare shelf, a paying job waits unless its leather is rushed" {
  var game = Game { ..Game(), shop: Shop { leather: 2 } }
  pass_days(edit game, 3)
  expect game.jobs().all(job => not job.is_begun())

  game.play(:order(:rush_leather(true)))
  game.pass_day()
  expect game.jobs()[0].is_begun() and game.shop.books.cash == 293
}

test "a promise is kept with no leather and no money" {
  var game = game_with([:order(:offer_promise(true)), :order(:ask_fee(:heavy, 1))])
  game.shop.leather = 0
  game.shop.books.pay(:tools, 400)
  pass_days(edit game, 4)
  expect game.walker(:mabel).sole.is_yours() and game.walker(:mabel).paid_you == 1
}

test "rent falls due on a month's last day, and too much debt ends the lease" {
  var game = game_with([:order(:take_jobs(false))])
  pass_days(edit game, 28)
  expect game.shop.books.cash == 300
  game.pass_day()
  expect game.shop.books.cash == 240

  pass_days(edit game, 400)
  expect (game.fate, game.shop.books.cash) == (:evicted, -360)
  expect calendar.date_text(game.day) == "28 February, Year 1"
}

test "excellent work wins every customer, and then keeps them away" {
  var game = game_with([:buy_tool(:press), :order(:charge(5))] + fitting(:job, :heirloom))
  game.shop = Shop { leather: 1_000, tools: Tool.all.map(tool => tool) }
  pass_days(edit game, 420)
  expect game.shod_count() == 80 and game.nicks_price == 10
  expect game.walkers.count(walker => walker.sole.days_left(walker.person.pace) > 365) > 60
}

test "whatever you do, a promise covers 365 days of repairs" (turns: List<(Move, u8)>) {
  var game = game_with([:order(:offer_promise(true))])
  pass_days(edit game, 2)
  for (move, days) in turns {
    game.play(move)
    pass_days(edit game, min(Int(days), 366 - game.day))
    mabel = game.walker(:mabel)
    expect (mabel.paid_you, mabel.paid_nick, mabel.promise?.last_day()) == (80, 0, some(366))
  }
}

test "the impatient errand runner walks out of the first queue, and the books count it" {
  var game = Game()
  pass_days(edit game, 8)
  expect game.diary.filter(entry => entry.deed == :walked_out).map(entry => entry.person) == [:pip]
  expect game.shop.books.current.walkouts == 1
}

test "a price cut doesn't reach the queue" {
  var game = Game()
  pass_days(edit game, 2)
  game.play(:order(:charge(1)))
  pass_days(edit game, 2)
  expect game.walker(:mabel).paid_you == 18 and game.walker(:ines).ticket?.price == 1
}

// What a neighbor would say that someone did today, leaving out any promise that they signed.
fn deeds_seen(before: Walker, after: Walker) -> List<Deed> {
  var deeds = List<Deed>()
  if before.promise is not none and after.promise is none { deeds.push(:lapsed) }
  match (before.ticket, after.ticket, after.sole.make) {
    (some(ticket), none, :yours(grade)) => deeds.push(:collected(grade, ticket.price))
    (some(_), none, :nicks(_)) => deeds.push(:walked_out)
    (none, none, _) if after.sole.walked == 0 => deeds.push(:chose_nick)
    (none, some(_), _) => deeds.push(:brought_in)
    else => {}
  }

  deeds
}

test "through a whole lease, the diary and the ledger tell what happened, and Nick's soles improve" {
  var game = game_with([:order(:offer_promise(true)), :order(:charge(22))])
  var seen = Page {}
  while game.fate == :trading {
    if game.shop.leather < 20 { game.play(:buy_leather(:side)) }
    yesterday = copy game.walkers
    game.pass_day()
    if calendar.day_of_month(game.day) == 1 { seen = Page {} }

    for i, after in game.walkers {
      deeds = deeds_seen(yesterday[i], after)
      if after.promise is some(promise) and promise.signed == game.day {
        seen.fees += promise.fee
      } else {
        entries = game.diary.filter(entry => entry.day == game.day and entry.person == after.person)
        expect entries.map(entry => entry.deed) == deeds
      }

      seen.walkouts += deeds.count(deed => deed == :walked_out)
      if deeds.last() is some(:collected(_, price)) {
        seen.repairs += 1
        seen.jobs += price
      }

      if after.sole.walked == 0 and after.sole.make is :nicks(stick_on) {
        expect stick_on == StickOn.all[min(2, game.day / (3 * 365))]
      }
    }

    expect Page { ..game.shop.books.current, leather: 0, rent: 0 } == seen
  }

  expect (game.fate, game.day) == (:retired, 3_649)
  expect game.shop.books.pages().map(page => page.rent) == List.filled(120, 60)
}

test "people choose as the page said last night, unless a price, a sole or a wait is news" (
  plan: Plan,
) {
  set_time_limit(2m)
  var game = game_with([:order(:rush_leather(true))])
  adopt(edit game, plan)
  while game.day < 1_200 and game.fate == :trading {
    if game.shop.leather < 8 { game.play(:buy_leather(:side)) }
    eve = copy game
    game.pass_day()
    if game.nicks_price != eve.nicks_price { continue }

    for i, before in eve.walkers {
      after = game.walkers[i]
      if before.promise is some(held) {
        if held.last_day() > eve.day { continue }
        has_lapsed = game.diary.has(Entry { day: game.day, person: before.person, deed: :lapsed })
        expect has_lapsed == (eve.leaning_of(before.person) != :promise)
      } else if before.sole.days_left(before.person.pace) == 1
          and after.memory == Memory { ..before.memory, idle_years: after.memory.idle_years } {
        chosen: Choice = match after.ticket?.price {
          none => :nicks
          some(0) => :promise
          else => :job
        }

        expect chosen == eve.leaning_of(before.person)
      }
    }
  }
}

test "a commission's half price comes before the rent, and isn't paid again if that evicts you" {
  for (debt, fate) in [(300, Fate.trading), (301, Fate.evicted)] {
    var game = stitched_start()
    game.play(:accept_commission)
    pass_to(edit game, "29 June, Year 2")

    // The due day will bring $176 from the school, and take $60 in rent.
    game.shop.books.pay(:tools, game.shop.books.cash + 176 - 60 + debt)
    game.pass_day()
    expect (game.fate, game.shop.books.cash, career.fortune(game)) == (fate, -debt, -debt)
  }
}

pub type EarlyQuarter = Int where 4 <= it < 12

// Even the shortest quarter's commission can be accepted on each of these.
pub type DayOfQuarter = Int where 0 <= it < 89

pub table Means | till: Int | spare_leather: Size {
  ample         | 1_000     | 100
  bare_shelf    | 300       | 0
  in_debt       | -150      | 7
  ruined        | -290      | 0
}

pub data Opening { quarter: EarlyQuarter, day: DayOfQuarter, plan: Plan, means: Means }

// A town on heirlooms that has just taken up the plan, and lacks nothing for the commission. It's
// not in helpers.tests, since only this file may set a Game's shelf and till.
pub fn Opening.town(self) -> Game {
  var game = heirloom_town(calendar.opening_day(@quarter) + @day)
  game.play(:buy_tool(:awl))
  adopt(edit game, @plan)
  game.shop.leather = game.buyer().leather + @means.spare_leather
  game.shop.books.pay(:tools, max(0, game.shop.books.cash - @means.till))
  expect game.can_accept()
  game
}

test "the town fares just as it would if the commission's leather had been thrown away" (
  opening: Opening,
  rushes: Bool,
) {
  set_time_limit(2m)
  var game = opening.town()
  game.play(:order(:rush_leather(rushes)))
  var twin = copy game
  twin.shop.leather -= twin.buyer().leather
  game.play(:accept_commission)
  while game.day < calendar.closing_day(opening.quarter) and twin.fate == :trading {
    game.pass_day()
    twin.pass_day()
    expect (game.walkers, game.diary) == (twin.walkers, twin.diary)
    expect game.shop.leather == twin.shop.leather
    expect Page { ..game.shop.books.current, commissions: 0 } == twin.shop.books.current
  }

  // However it ended, it has been paid for once.
  [outcome] = game.commissions.past else panic("it didn't end once")
  if game.fate == twin.fate {
    expect career.fortune(game) == career.fortune(twin) + outcome.pay()
  }
}

test "a pair that's sent to Nick leaves at once, and its owner chooses as usual at the next hole" {
  var game = Game()
  pass_to(edit game, "3 April, Year 1")
  game.play(:pick_grade(:mabel, :glued))
  before = copy game

  // The second finds nothing to send.
  for _ in 0..2 { game.play(:send_to_nick(:mabel)) }
  mabel = copy game.walker(:mabel)
  expect (mabel.sole.make, mabel.sole.walked, mabel.ticket) == (:nicks(:pasteboard), 0, none)
  expect (mabel.paid_you, mabel.paid_nick, mabel.memory) == (0, 15, before.walker(:mabel).memory)
  expect game.shop == before.shop
  expect game.diary == before.diary + [Entry { day: 2, person: :mabel, deed: :sent_to_nick }]

  pass_to(edit game, "23 April, Year 1")
  expect game.walker(:mabel).ticket is none
  game.pass_day()
  expect game.jobs().filter(job => job.person == :mabel).map(job => (job.ticket.price, job.grade))
    == [(18, :stitched)]
}

test "someone who is sent remembers their wait so far" {
  var game = Game()
  pass_to(edit game, "6 April, Year 1")
  expect game.walker(:kit).can_be_sent()
  game.play(:send_to_nick(:kit))
  pass_days(edit game, 5)

  // He came in on 4 April.
  expect (game.walker(:kit).memory.your_wait, game.walker(:kit).paid_nick) == (2, 15)
}

fn expect_not_to_be_sent(take game: Game, person: Person) {
  before = copy game
  game.play(:send_to_nick(person))
  expect game == before
}

test "you can't send a pair that's begun or isn't in your shop, or any once the shop has shut" {
  var game = game_with([:order(:rush_leather(true))])
  expect_not_to_be_sent(game, :mabel)
  pass_to(edit game, "4 April, Year 1")
  expect_not_to_be_sent(game, :mabel)

  pass_to(edit game, "31 May, Year 2")
  expect game.fate == :evicted and game.walker(:yuki).ticket?.stage == :waiting(none)
  expect_not_to_be_sent(game, :yuki)
}

test "you can't send a promised pair, even once its promise has ended" {
  var game = game_with(promises_only + [:buy_tool(:press)] + fitting(:promise, :glued))
  pass_days(edit game, 2)
  expect game.walker(:mabel).ticket?.stage == :waiting(none)
  expect_not_to_be_sent(game, :mabel)

  // Heirlooms now come in faster than they can be made, so some outstay their promises.
  pass_days(edit game, 328)
  for move in fitting(:promise, :heirloom) { game.play(move) }
  game.play(:order(:offer_promise(false)))
  pass_days(edit game, 60)
  lapsed = game.jobs().filter(job => not job.is_begun() and game.walker(job.person).promise is none)
  expect game.fate == :trading and not lapsed.is_empty()
  for job in lapsed { expect_not_to_be_sent(game, job.person) }
}

// Each number picks a place in the queue, and each day takes the next number.
type Places = List<u8> where 1 <= it.size <= 8

test "on any plan, whoever is sent, each worn sole is paid for once, and the queue keeps its order" (
  plan: Plan,
  rushes: Bool,
  places: Places,
) {
  set_time_limit(2m)
  var game = game_with([:order(:rush_leather(rushes))])
  adopt(edit game, plan)

  // This counts the bills that each person may yet be given: one for each hole under no promise.
  var unpaid = [0; 80]
  while game.day < 420 and game.fate == :trading {
    eve = copy game.walkers
    game.pass_day()
    dusk = copy game
    queue = dusk.jobs()
    if not queue.is_empty() and game.fate == :trading {
      picked = queue[Int(places[game.day % places.size]) % queue.size]
      goes = not picked.is_begun() and picked.deal() == :job
      game.play(:send_to_nick(picked.person))
      expect game.jobs() == queue.filter(job => not (goes and job == picked))
      expect game.shop == dusk.shop
    }

    for i, walker in game.walkers {
      had_a_hole = 0 < eve[i].sole.steps_left() <= walker.person.pace
      if had_a_hole and walker.promise is none { unpaid[i] += 1 }

      fee = if walker.promise is some(held) and held.signed == game.day { held.fee } else { 0 }
      if walker.paid_you > eve[i].paid_you + fee { unpaid[i] -= 1 }
      if walker.paid_nick > eve[i].paid_nick { unpaid[i] -= 1 }
      expect unpaid[i] == (if (walker.ticket?.price else 0) > 0 { 1 } else { 0 })
    }
  }
}
