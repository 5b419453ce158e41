const by_job = Quote { nicks: 15, job: 20, promise: none }
const by_year = Quote { nicks: 15, job: none, promise: 50 }
const too_dear = Quote { nicks: 15, job: 150, promise: 150 }

// Ada is a steady walker of 8,000 steps a day.
fn ada(days_left: Int, promise: Promise? = none) -> Walker {
  sole = Sole(:yours(:stitched)).after(2_000_000 - days_left * 8_000)
  Walker { person: :ada, sole, memory: Memory(:ada), promise }
}

const from_day_ten = Promise { signed: 10, fee: 50, was_used: false }

test "a repair costs what was quoted, even if the price goes up meanwhile" {
  var walker = ada(2)
  expect walker.pass_day(1, by_job, :pasteboard) == []
  expect walker.pass_day(2, by_job, :pasteboard) == [:brought_in]
  expect walker.pass_day(3, too_dear, :pasteboard) == []
  expect walker.collect(3) is none

  walker.set_stage(:begun(:welted, 0))
  expect walker.collect(5) == :collected(:welted, 20)
  expect walker.paid_you == 20 and walker.memory.your_wait == 3
  expect walker.collect(5) is none
}

test "a poor sole is remembered, and loses the customer" {
  var walker = Walker { ..ada(1), sole: Sole(:yours(:glued)) }
  for day in 1..63 { expect walker.pass_day(day, by_job, :rubber) == [] }
  expect walker.memory.is_guessing
  expect walker.pass_day(63, by_job, :rubber) == [:chose_nick]
  expect walker.memory.your_sole == 63 and walker.sole.make == :nicks(:rubber)
}

test "a sole that wears through on the promise's last day is mended free, however late" {
  var walker = ada(1, promise: from_day_ten)
  expect walker.pass_day(374, too_dear, :pasteboard) == [:brought_in]
  expect walker.pass_day(375, too_dear, :pasteboard) == [:lapsed]
  expect walker.pass_day(900, too_dear, :pasteboard) == []

  walker.set_stage(:begun(:heirloom, 0))
  expect walker.collect(900) == :collected(:heirloom, 0)
  expect walker.paid_you == 0 and walker.paid_nick == 0
}

test "a sole that wears through a day later is charged for" {
  var walker = ada(1, promise: from_day_ten)
  expect walker.pass_day(375, by_job, :pasteboard) == [:lapsed, :brought_in]
  expect walker.ticket?.price == 20
}

test "a promise covers the repair that it was signed for" {
  var walker = ada(1)
  expect walker.pass_day(10, by_year, :pasteboard) == [:signed(50)]
  expect walker.ticket?.price == 0 and walker.promise?.last_day() == 374
}

test "a renewal leaves no gap, and an unused year is remembered" {
  var walker = ada(200, promise: from_day_ten)
  expect walker.pass_day(375, by_year, :pasteboard) == [:renewed(50)]
  expect walker.promise?.last_day() == 739 and walker.memory.idle_years == 1
}

test "a paying customer gives up when the wait makes Nick cheaper" {
  // Nick comes to $86 a year. You come to (20 + 2 * wait) * 365 / 250, which is $87 at 20 days.
  var walker = ada(1)
  _ = walker.pass_day(0, by_job, :pasteboard)
  expect walker.pass_day(19, by_job, :pasteboard) == []

  var begun = copy walker
  begun.set_stage(:begun(:nailed, 2))
  expect begun.pass_day(20, by_job, :pasteboard) == []
  expect walker.pass_day(20, by_job, :pasteboard) == [:walked_out]
  expect walker.paid_you == 0 and walker.paid_nick == 15
}

test "a long wait fades to a quarter in a year" {
  memory = Memory { ..Memory(:ada), your_wait: 40 }
  var walker = Walker { person: :ada, sole: Sole(:yours(:heirloom)), memory }
  for day in 1..=365 { _ = walker.pass_day(day, by_job, :pasteboard) }
  expect walker.memory.your_wait == 10 and walker.memory.your_sole == 365
}

test "a hole makes someone forget the years that a promise went unused" {
  var walker = Walker { ..ada(1), memory: Memory { ..Memory(:ada), idle_years: 5 } }
  expect walker.leaning(by_year) == :nicks
  expect walker.pass_day(10, by_year, :pasteboard) == [:signed(50)]
}
