// The prices that you don't set: the tannery's, and Quick Nick's.
import ./calendar { Month }
import ./choice { Count, Price }
import ./soles { StickOn }

// A lot's `percent` is what a piece costs in it, against the month's going rate.
pub table Lot | label: Str | pieces: Size | percent: Size {
  bundle      | "A bundle" | 10           | 120
  side        | "A side"   | 40           | 100
  bale        | "A bale"   | 150          | 80
}

const rush_percent = 200

// Hides are cheapest in the autumn. The list begins in April.
const cents_a_piece = [340, 330, 310, 290, 270, 240, 220, 240, 290, 330, 360, 360]

table year_percent(year: Int) -> Int {
  3 or 8 => 160
  5      => 75
  else   => 100
}

pub fn leather_cents(month: Month) -> Count {
  cents_a_piece[month % 12] * year_percent(calendar.year_of(month)) / 100
}

fn leather_price(pieces: Count, percent: Count, month: Month) -> Count {
  (pieces * leather_cents(month) * percent).ceil_div(100 * 100)
}

pub fn Lot.price(self, month: Month) -> Count { leather_price(@pieces, @percent, month) }

pub fn rush_price(pieces: Count, month: Month) -> Count {
  leather_price(pieces, rush_percent, month)
}

// Nick charges $15 when he has all eighty, and undercuts harder the more of them you take.
pub fn nicks_price(his_customers: Size) -> Price { 10 + his_customers / 16 }

test nicks_price {
  80 => 15
  79 => 14
  16 => 11
  15 => 10
  0  => 10
}

pub table nicks_stick_on(year: Int) -> StickOn {
  1..=3 => :pasteboard
  4..=6 => :rubber
  else  => :crepe
}

// What the town is saying, which gives a year's warning of each change above.
pub table gossip(year: Int) -> Str {
  1    => "Quick Nick's soles are pasteboard, but he's cheap and he keeps nobody waiting. The more customers you take, the lower he'll go."
  2    => "Cattle are scarce. Leather will be very dear next year."
  3    => "Leather is very dear, and Nick has ordered rubber for next year."
  4    => "Nick now fits rubber, which outlasts his pasteboard. Hides will be cheap next year."
  5    => "The tannery has more hides than it can sell."
  6    => "Nick has been seen with samples of crepe, for next year."
  7    => "Nick now fits crepe, his best yet. Leather will be very dear next year."
  8    => "A flood at the tannery has made leather very dear."
  9    => "The tannery has dried out, and its prices are back to normal."
  else => "It's your last year. Whoever comes after you will want paying for any promises that are left."
}
