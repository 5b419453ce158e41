expect date_text(0) == "1 April, Year 1"
expect date_text(333) == "28 February, Year 1"
expect date_text(364) == "31 March, Year 1"
expect date_text(365) == "1 April, Year 2"

expect span_text(1) == "1 day"
expect span_text(59) == "59 days"
expect span_text(60) == "2 months"
expect span_text(365) == "12 months"
expect span_text(1000) == "2.7 years"

test "every day falls inside its month" (day: u16) {
  month = month_of(day)
  expect first_day(month) <= day < first_day(month + 1)
}

test "each month has its usual length, in the first year and the last" {
  april = each(0, 108)
  expect List.filled_by(12, i => first_day(april + i + 1) - first_day(april + i))
    == [30, 31, 30, 31, 31, 30, 31, 30, 31, 31, 28, 31]
}
