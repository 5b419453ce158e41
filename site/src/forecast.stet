// What's coming: the day on which each sole will wear through, and the trade that will follow.
import ./books { Page }
import ./calendar { Day, Month }
import ./commissions { Commission, Outcome }
import ./folk { Person }
import ./game { Game }
import ./market { Lot }
import ./premise { Premise }
import ./soles { Make }
import ./walker { Walker }

pub const months_shown = 36
const months_behind = 6
pub const lease_months = game.lease_years * 12

pub const boom_repairs = 12
pub const drought_repairs = 2
pub const drought_months = 3

pub data Due { key person: Person, make: Make, day: Day }

// This is none for shoes that are already in your shop.
pub fn wears_through(walker: Walker, today: Day) -> Day? {
  spec left = walker.sole.steps_left()
  claim (result is none) == (left == 0)
  claim if result is some(day) {
    (day - 1 - today) * walker.person.pace < left <= (day - today) * walker.person.pace
  }

  if walker.sole.is_worn_through() { return none }
  today + walker.sole.days_left(walker.person.pace)
}

// Your own soles come first, so that they lie at the bottom of each pile.
fn dues(town: Game) -> List<Due> {
  claim every due in result { due.day > town.day }
  claim result.size == town.walkers.count(walker => not walker.sole.is_worn_through())

  found = town.walkers.filter_map(walker => {
    some(Due {
      person: walker.person,
      make: walker.sole.make,
      day: try wears_through(walker, town.day),
    })
  })

  found.sorted_by(due => (due.make is :nicks(_), -due.make.life(), due.day))
}

pub fn next_due(town: Game) -> Due? { dues(town).min_by(due => due.day) }

fn first_month(town: Game) -> Month {
  (town.month() - months_behind).clamp(0, lease_months - months_shown)
}

// The books as they'll stand at the end of the chart, or at the eviction if that comes first, and
// the days until then on which no town pair will get any work.
pub data Outlook { pages: List<Page>, clear_days: List<Day>, eviction: Day?, premise: Premise }

// The town has no luck in it, so playing on in a copy tells exactly what will happen if you do just
// what the premise says.
pub fn look_ahead(take town: Game) -> Outlook {
  spec orders = old town.orders
  claim (result.premise == :bundles) == (orders.takes_jobs and not orders.rushes_leather)

  // It makes no move for you but to buy a bundle, when that's assumed and you have under 6 leather.
  claim before Game.play(played, move) {
    move == :buy_leather(:bundle)
      and played.shop.leather < 6
      and orders.takes_jobs
      and not orders.rushes_leather
  }

  // Each day passes under your own orders, and with no such bundle unbought that the till covers.
  claim before Game.pass_day(played) {
    played.orders == orders
      and if orders.takes_jobs and not orders.rushes_leather and played.shop.leather < 6 {
        played.shop.books.cash < Lot.bundle.price(played.month())
      }
  }

  end = calendar.first_day(first_month(town) + months_shown) - 1
  var clear_days = List<Day>()
  while town.day < end and town.fate == :trading {
    if premise.calls_for_bundle(town) { town.play(:buy_leather(:bundle)) }
    town.pass_day()
    if town.was_clear { clear_days.push(town.day) }
  }

  Outlook {
    pages: town.shop.books.pages(),
    clear_days,
    eviction: if town.fate == :evicted { town.day } else { none },
    premise: premise.for_town(town),
  }
}

pub fn Outlook.warning(self) -> Text? {
  "{@premise.warning_lead()}, you'll be evicted on {calendar.date_text(try @eviction)}."
}

// How this quarter's commission will end. One that's on offer is taken to be accepted today,
// whatever you lack for it.
pub fn prospect(town: Game, outlook: Outlook) -> Outcome? {
  var commission = match town.status_of(town.quarter()) {
    :on_offer => Commission(town.day)
    :under_way(begun) => begun
    else => return none
  }

  last = min(commission.due(), outlook.eviction else commission.due())

  // The outlook may have been worked out some days ago.
  for day in outlook.clear_days.filter(day => town.day < day <= last) {
    commission.work(town.shop.hours_a_day())
    if commission.is_over_on(day) { return Outcome { commission, day } }
  }

  Outcome { commission, day: last }
}

// The accepted commissions that are on the chart, each with the day that it ended or is to end.
pub fn spans(town: Game, outlook: Outlook) -> List<Outcome> {
  start = calendar.first_day(first_month(town))
  var found = town.commissions.past.filter(outcome => outcome.day >= start)
  if town.commissions.current is not none and prospect(town, outlook) is some(outcome) {
    found.push(outcome)
  }

  found
}

// The twelve months that begin with `from`, added up.
pub fn Outlook.year_from(self, from: Month) -> Page {
  books.total(@pages[min(from, @pages.size)..min(from + 12, @pages.size)])
}

// A month's `repairs` is none if the shop will have shut by then.
pub data Column { key month: Month, dues: List<Due>, repairs: Int? }

pub fn columns(town: Game, outlook: Outlook) -> List<Column> {
  claim result.sum(column => column.dues.size) == dues(town).count(due => is_on_chart(due, town))

  first = first_month(town)
  var found = List.filled_by(months_shown, i => {
    Column { month: first + i, dues: [], repairs: outlook.pages.get(first + i)?.repairs }
  })

  all = dues(town)
  for at, due in all {
    invariant found.sum(column => column.dues.size)
      == all[..at].count(done => is_on_chart(done, town))

    if edit found.get(calendar.month_of(due.day) - first) is some(column) { column.dues.push(due) }
  }

  found
}

pub type OverflowKind = later_in_lease | beyond_lease

// Soles that give out after the chart's last month. They're no part of its scale or its spells.
pub data Overflow { key kind: OverflowKind, dues: List<Due> }

// This leaves out an overflow that has no soles.
pub fn overflows(town: Game) -> List<Overflow> {
  claim result.sum(overflow => overflow.dues.size)
    == dues(town).count(due => not is_on_chart(due, town))

  end = first_month(town) + months_shown
  all = dues(town)
  later = all.filter(due => end <= calendar.month_of(due.day) < lease_months)
  beyond = all.filter(due => calendar.month_of(due.day) >= lease_months)

  var found = List<Overflow>()
  if not later.is_empty() { found.push(Overflow { kind: :later_in_lease, dues: later }) }
  if not beyond.is_empty() { found.push(Overflow { kind: :beyond_lease, dues: beyond }) }
  found
}

spec fn is_on_chart(due: Due, town: Game) -> Bool {
  calendar.month_of(due.day) < first_month(town) + months_shown
}

// The piles, the counts beside them and the worn-through soles in your shop come to eighty.
pub proof fn no_sole_is_lost(town: Game, outlook: Outlook) {
  claim columns(town, outlook).sum(column => column.dues.size)
      + overflows(town).sum(overflow => overflow.dues.size)
      + town.walkers.count(walker => walker.sole.is_worn_through())
    == 80
}

pub table SpellKind | label: Str {
  boom              | "Boom"
  drought           | "Drought"
}

pub data Spell { kind: SpellKind, key from: Month, to: Month }

pub fn Spell.months(self) -> Int { @to - @from + 1 }

fn spell_kind(column: Column) -> SpellKind? {
  repairs = try column.repairs
  if repairs >= boom_repairs { :boom } else if repairs <= drought_repairs { :drought } else { none }
}

pub fn spells(months: [Column]) -> List<Spell> {
  var runs = List<Spell>()
  for column in months {
    kind = spell_kind(column) else continue
    if edit runs.last() is some(run) and run.kind == kind and run.to + 1 == column.month {
      run.to = column.month
    } else {
      runs.push(Spell { kind, from: column.month, to: column.month })
    }
  }

  runs.filter(run => run.kind == :boom or run.months() >= drought_months)
}
