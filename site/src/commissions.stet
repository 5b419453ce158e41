// Orders for new boots from out of town, and what has become of those that you've accepted. Nothing
// here knows the townsfolk or the shelf, so the work can't take anything from them.
import json { Json }
import ./calendar { Day, Quarter }
import ./choice { Count }
import ./commission_laws { earned }
import ./game
import ./soles { Grade }

// The hours and the price are for one pair, and the leather is for all of them. `standing` is how
// many townsfolk have to be on your soles of that grade or better.
pub table Buyer | label: Str | grade: Grade | pairs: Size | hours: Size | leather: Size
    | price: Size | standing: Size {
  school  | "The school"          | :nailed   | 30 | 20 | 90  | 16 | 20
  quarry  | "The quarry"          | :stitched | 29 | 40 | 120 | 24 | 30
  railway | "The railway"         | :welted   | 26 | 50 | 150 | 40 | 40
  guides  | "The mountain guides" | :heirloom | 22 | 60 | 180 | 64 | 50
}

pub fn buyer_of(quarter: Quarter) -> Buyer { Buyer.all[quarter % 4] }

fn hours_in_all(accepted: Day) -> Int {
  buyer = buyer_of(calendar.quarter_of(accepted))
  buyer.pairs * buyer.hours
}

pub type Commission { pub readonly accepted: Day, pub readonly hours_done: Count = 0 }
  claim @accepted <= game.last_day and @hours_done <= hours_in_all(@accepted)

pub fn Commission.new(accepted: Day) -> Commission {
  require accepted <= game.last_day

  Commission { accepted }
}

pub fn Commission.quarter(self) -> Quarter { calendar.quarter_of(@accepted) }
pub fn Commission.buyer(self) -> Buyer { buyer_of(@quarter()) }
pub fn Commission.due(self) -> Day { calendar.closing_day(@quarter()) }

pub fn Commission.hours_left(self) -> Int { hours_in_all(@accepted) - @hours_done }
pub fn Commission.pairs_made(self) -> Count { @hours_done / @buyer().hours }

// Hours carry over from one pair to the next.
pub fn Commission.work(edit self, hours: Count) { @hours_done += min(hours, @hours_left()) }

pub fn Commission.is_over_on(self, day: Day) -> Bool { @hours_left() == 0 or day >= @due() }

// A commission as it stood on the day that it ended.
pub data Outcome { commission: Commission, day: Day }

// Only an eviction cuts one short.
pub type End = finished | missed | cut_short

pub fn Outcome.end(self) -> End {
  if @commission.hours_left() == 0 { return :finished }
  if @day >= @commission.due() { :missed } else { :cut_short }
}

pub fn Outcome.pay(self) -> Count {
  claim result == earned(@commission)

  // Nobody pays for more pairs than they ordered, or over half for an order that isn't whole.
  spec buyer = @commission.buyer()
  claim result <= buyer.pairs * buyer.price
  claim if @end() != :finished { result * 2 < buyer.pairs * buyer.price }

  full_price = @commission.pairs_made() * @commission.buyer().price
  if @end() == :finished { full_price } else { full_price / 2 }
}

fn till_share(outcome: Outcome) -> i128 {
  if outcome.end() == :cut_short { 0 } else { outcome.pay() }
}

pub type News = accepted | made_pair | ended

// A line for the diary, with the commission as it then stood.
pub data Note { day: Day, commission: Commission, news: News }

pub type Commissions {
  pub readonly current: Commission? = none,
  pub readonly past: List<Outcome> = [],
  pub readonly notes: List<Note> = [],
}
  // No quarter's commission is accepted twice, or ends twice.
  // allow(slow-guard): a lease has only forty quarters.
  claim every later in 0..@past.size {
    every earlier in 0..later {
      @past[earlier].commission.quarter() != @past[later].commission.quarter()
    }
  }
  claim if @current is some(begun) {
    every outcome in @past { outcome.commission.quarter() != begun.quarter() }
  }

pub fn Commissions.new() -> Commissions { Commissions {} }

// All that the buyers have put in the till. This is for a claim, and is run on a save as it's read.
pub fn Commissions.paid_in(self) -> i128 { @past.sum(till_share) }

// What's earned, but came too late for the till.
pub fn Commissions.unpaid(self) -> Int {
  claim @paid_in() + result == @past.sum(outcome => earned(outcome.commission))

  var owed = 0
  for at, outcome in @past {
    invariant @past[..at].sum(till_share) + owed == @past[..at].sum(done => earned(done.commission))

    if outcome.end() == :cut_short { owed += outcome.pay() }
  }

  owed
}

pub fn Commissions.outcome_of(self, quarter: Quarter) -> Outcome? {
  @past.first_where(outcome => outcome.commission.quarter() == quarter)
}

// A buyer whom you let down offers nothing the next year.
pub fn Commissions.is_withheld(self, quarter: Quarter) -> Bool {
  @past.any(outcome => outcome.commission.quarter() + 4 == quarter and outcome.end() == :missed)
}

pub fn Commissions.accept(edit self, today: Day) {
  proved require @current is none and @outcome_of(calendar.quarter_of(today)) is none

  commission = Commission(today)
  @current = commission
  @notes.push(Note { day: today, commission, news: :accepted })
}

// Gives today's spare hours to the commission that's under way. Returns its pay, if that falls due.
pub fn Commissions.pass_day(edit self, today: Day, hours: Count) -> Count {
  claim @paid_in() == old @paid_in() + result

  var commission = @current else return 0
  pairs_before = commission.pairs_made()
  commission.work(hours)
  if commission.pairs_made() > pairs_before {
    @notes.push(Note { day: today, commission, news: :made_pair })
  }

  if not commission.is_over_on(today) {
    @current = commission
    return 0
  }

  outcome = Outcome { commission, day: today }
  @close(outcome)
  outcome.pay()
}

pub fn Commissions.cut_short(edit self, today: Day) {
  proved require if @current is some(begun) { not begun.is_over_on(today) }
  claim @paid_in() == old @paid_in()

  commission = copy @current else return
  @close(Outcome { commission, day: today })
}

fn Commissions.close(edit self, outcome: Outcome) {
  proved require @current?.accepted == outcome.commission.accepted

  @current = none
  @past.push(outcome)
  @notes.push(Note { day: outcome.day, commission: outcome.commission, news: :ended })
}

pub fn Commissions.keep_notes_after(edit self, day: Int) { @notes.retain(note => note.day > day) }

pub Commission is Json
pub Outcome is Json
pub News is Json
pub Note is Json
pub Commissions is Json
