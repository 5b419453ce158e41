// How a cobbler is judged: by the medals won along the way, and the fortune at the end.
import json { Json }
import ./books
import ./calendar { days_a_year }
import ./commission_laws { earned }
import ./commissions { Outcome }
import ./game { Game }
import ./shop { Tool }

pub table Medal | title: Str            | task: Str {
  first_pair    | "Best foot forward"   | "Finish your first repair."
  popular       | "Talk of the town"    | "Have 60 people on your soles."
  umbrellas     | "Umbrella weather"    | "Hold 50 promises at once."
  workshop      | "Awl that and more"   | "Own every tool."
  too_good      | "Too good by half"    | "Mend nothing all month, with 40 on your soles."
  overdue       | "Long overdue"        | "Fit the librarian with heirloom soles."
  rich          | "Money in your boots" | "Have $10,000 in the till."
  everyone      | "Sole proprietor"     | "Have all 80 people on your soles."
}

pub fn Medal.is_earned(self, town: Game) -> Bool {
  match self {
    :first_pair => town.shod_count() >= 1
    :popular => town.shod_count() >= 60
    :umbrellas => town.promise_count() >= 50
    :workshop => Tool.all.all(tool => town.shop.tools.has(tool))
    :too_good => calendar.day_of_month(town.day + 1) == 1
      and town.shop.books.current.repairs == 0
      and town.shod_count() >= 40
    :overdue => town.walker(:agnes).sole.make == :yours(:heirloom)
    :rich => town.shop.books.cash >= 10_000
    :everyone => town.shod_count() == town.walkers.size
  }
}

// Your promises outlive the lease. The next cobbler keeps them, and you hand over each fee's share
// for the days that are left.
pub fn owed_for_promises(town: Game) -> Int {
  promises = town.walkers.filter_map(walker => walker.promise)
  promises.sum(promise => promise.fee * (promise.last_day() - town.day) / days_a_year)
}

// The promised pairs that are left in a shut shop. While it's open, you'll mend them all yourself.
pub fn abandoned_pairs(town: Game) -> Size {
  if town.fate == :trading { return 0 }
  town.walkers.count(walker => walker.ticket is some(ticket) and ticket.is_promised())
}

// The next cobbler is paid Nick's price for each, whether or not you'd begun it.
pub fn owed_for_pairs(town: Game) -> Int { abandoned_pairs(town) * town.nicks_price }

// A commission that an eviction cut short is paid for too late to reach the till.
pub fn unfinished_commission(town: Game) -> Outcome? {
  town.commissions.past.first_where(outcome => outcome.end() == :cut_short)
}

pub fn fortune(town: Game) -> Int {
  // Once the shop has shut, every pair in it with a bill of $0 is paid for, and no other.
  claim if town.fate != :trading {
    town.shop.books.cash + town.commissions.unpaid() - owed_for_promises(town) - result
      == town.nicks_price * town.walkers.count(walker => walker.ticket?.price == 0)
  }

  // Through the till or not, the fortune has what each commission earned, once.
  spec from_town = town.shop.books.cash - town.shop.books.commission_pay()
  claim result + owed_for_promises(town) + owed_for_pairs(town) - from_town
    == town.commissions.past.sum(outcome => earned(outcome.commission))

  town.shop.books.cash + town.commissions.unpaid() - owed_for_promises(town) - owed_for_pairs(town)
}

pub table Rank | title: Str                      | least: Int {
  down_at_heel | "Down at heel"                  | 0
  shoestring   | "Living on a shoestring"        | 2_500
  sound        | "On a sound footing"            | 8_000
  well_heeled  | "Well heeled"                   | 14_000
  legend       | "The life and sole of the town" | 20_000
  appointed    | "Bootmaker by appointment"      | 27_000
}

pub fn rank_of(amount: Int) -> Rank {
  Rank.all.last_where(rank => rank.least <= amount) else Rank.down_at_heel
}

// What was in the till at the start, and at the end of each month.
pub fn till_history(town: Game) -> List<Int> {
  var cash = books.opening_cash
  var history: List<Int> = [cash]
  for page in town.shop.books.pages() {
    cash += page.profit()
    history.push(cash)
  }

  history
}

pub Medal is Json
