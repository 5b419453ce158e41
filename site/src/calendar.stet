// The town's calendar. Days, months and quarters count from 0, at the start of the lease on
// 1 April, and every year has 365 days.

pub type Day = Int where it >= 0
pub type Month = Int where it >= 0
pub type Quarter = Int where it >= 0
pub type Season = spring | summer | autumn | winter

pub const days_a_year = 365

pub table MonthName | label: Str  | starts: Day | season: Season {
  april             | "April"     | 0           | :spring
  may               | "May"       | 30          | :spring
  june              | "June"      | 61          | :summer
  july              | "July"      | 91          | :summer
  august            | "August"    | 122         | :summer
  september         | "September" | 153         | :autumn
  october           | "October"   | 183         | :autumn
  november          | "November"  | 214         | :autumn
  december          | "December"  | 244         | :winter
  january           | "January"   | 275         | :winter
  february          | "February"  | 306         | :winter
  march             | "March"     | 334         | :spring
}

pub fn MonthName.short(self) -> Text { @label.first_bytes(3) }

pub fn name_of(month: Month) -> MonthName { MonthName.all[month % 12] }

// Years are numbered from 1.
pub fn year_of(month: Month) -> Int { month / 12 + 1 }

pub fn first_day(month: Month) -> Day { month / 12 * days_a_year + name_of(month).starts }

pub fn month_of(day: Day) -> Month {
  months_begun = MonthName.all.count(name => name.starts <= day % days_a_year)
  day / days_a_year * 12 + months_begun - 1
}

pub fn quarter_of(day: Day) -> Quarter { month_of(day) / 3 }
pub fn opening_day(quarter: Quarter) -> Day { first_day(quarter * 3) }
pub fn closing_day(quarter: Quarter) -> Day { opening_day(quarter + 1) - 1 }

pub fn month_text(month: Month) -> Text { "{name_of(month).label}, Year {year_of(month)}" }

pub fn day_of_month(day: Day) -> Int { day - first_day(month_of(day)) + 1 }

pub fn date_text(day: Day) -> Text { "{day_of_month(day)} {month_text(month_of(day))}" }
pub fn day_text(day: Day) -> Text { "{day_of_month(day)} {name_of(month_of(day)).label}" }
pub fn short_date_text(day: Day) -> Text { "{day_of_month(day)} {name_of(month_of(day)).short()}" }

// A length of time, as roughly as someone would say it.
pub fn span_text(days: Int) -> Text {
  if days < 60 { return days.with_noun("day", "days") }
  if days < 715 {
    return "{(days * 12 + days_a_year / 2) / days_a_year} months"
  }

  "{(F64(days) / F64(days_a_year)).to_fixed(1)} years"
}
