// What a day may do to one walker. game.stet proves these of everyone in town.
import ./calendar { Day }
import ./choice { Experience, Price, Quote, best_buy }
import ./folk { Gait, Person }
import ./orders { Orders }
import ./walker { Promise, Walker }

// A sole with more than a day's walk left in it loses just that walk. Any other wears through, and
// is then in your shop or replaced by a new one.
spec fn wore_by_steps(before: Walker, after: Walker) -> Bool {
  left = before.sole.steps_left() - before.person.pace
  if left > 0 {
    after.sole.make == before.sole.make and after.sole.steps_left() == left
  } else {
    after.ticket is not none or after.sole.walked == 0
  }
}

// They still hold the promise, and have paid nobody. If their sole wore through, you have the
// shoes with a bill of $0, or have mended them.
spec fn was_looked_after(before: Walker, after: Walker) -> Bool {
  after.promise?.signed == before.promise?.signed
    and after.paid_you == before.paid_you
    and after.paid_nick == before.paid_nick
    and if before.sole.steps_left() <= before.person.pace {
      after.ticket?.price == 0 or (after.sole.is_yours() and after.sole.walked == 0)
    }
}

// A bill of $0 stays $0, whether or not its promise has ended, and the shoes leave only on a new
// sole of yours. All that they can pay is the fee for a promise that they sign today.
spec fn kept_a_free_repair(before: Walker, after: Walker, day: Day) -> Bool {
  paid = after.paid_you - before.paid_you
  after.paid_nick == before.paid_nick
    and (paid == 0 or (after.promise is some(next) and next.signed == day and next.fee == paid))
    and match after.ticket {
      some(ticket) => ticket.price == 0
      none => after.sole.is_yours() and after.sole.walked == 0
    }
}

// On waking, they know what they knew last night, and whether a promise has just ended unused.
spec fn known_at_dawn(before: Walker, day: Day) -> Experience {
  var known = before.memory.experience()
  if before.promise?.was_used == false and not before.is_covered_on(day) { known.idle_years += 1 }
  known
}

// After their walk, they know how long their own sole has lasted and how long they've waited. This
// isn't given the prices, the shop or a neighbor, so none of those can get into a memory.
spec fn known_at_noon(before: Walker, day: Day) -> Experience {
  var known = known_at_dawn(before, day)
  if day % 182 == 2 * Int(before.person) { known.your_wait = max(1, known.your_wait / 2) }
  if before.ticket is some(ticket) { known.your_wait = max(known.your_wait, day - ticket.brought) }

  (life, pace) = (before.sole.make.life(), before.person.pace)
  steps = min(life, before.sole.walked + pace)
  lasted = max(1, steps.ceil_div(pace))
  if steps == life { known.idle_years = 0 }
  match before.sole.make {
    :yours(_) if steps == life or lasted > known.your_sole => {
      Experience { ..known, your_sole: lasted, is_guessing: false }
    }
    :nicks(_) if steps == life or lasted > known.nicks_sole => {
      Experience { ..known, nicks_sole: lasted }
    }
    else => known
  }
}

// If you've handed their shoes back, the wait that they remember is this one.
spec fn remembered_their_day(before: Walker, after: Walker, day: Day) -> Bool {
  var known = known_at_noon(before, day)
  if before.ticket is some(ticket) and after.ticket is none and after.sole.is_yours() {
    known.your_wait = max(1, day - ticket.brought)
  }

  after.memory.experience() == known
}

// Nick's price, and whichever of yours are on offer, with the fee for how far this person walks.
pub spec fn prices_on_show(orders: Orders, nicks_price: Price, person: Person) -> Quote {
  gait: Gait = if person.pace >= 10_000 {
    :heavy
  } else if person.pace >= 6_000 {
    :middling
  } else {
    :light
  }

  Quote {
    nicks: nicks_price,
    job: if orders.takes_jobs { orders.job_price } else { none },
    promise: if orders.offers_promise { orders.terms[Int(gait)].fee } else { none },
  }
}

// Once a promise has ended, they pay today's fee for another if that's the best buy.
spec fn renewal_fee(before: Walker, day: Day, quote: Quote) -> Price? {
  if before.promise is none or before.is_covered_on(day) { return none }
  if best_buy(quote, known_at_dawn(before, day), before.person.temper) != :promise { return none }
  quote.promise
}

// What someone does about their shoes in a day.
spec type Errand = walks_on | goes_to_nick | waits_to_pay(bill: Int) | signs(fee: Price)

spec fn errand(before: Walker, day: Day, quote: Quote) -> Errand {
  (known, temper) = (known_at_noon(before, day), before.person.temper)

  // In the queue, they weigh their bill against Nick's price today, until you begin the work.
  if before.ticket is some(ticket) {
    if ticket.price == 0 or ticket.stage is :begun(_, _) { return :waits_to_pay(ticket.price) }
    agreed = Quote { nicks: quote.nicks, job: ticket.price, promise: none }
    if best_buy(agreed, known, temper) == :nicks { return :goes_to_nick }
    return :waits_to_pay(ticket.price)
  }

  if before.sole.steps_left() > before.person.pace { return :walks_on }
  if before.is_covered_on(day) or renewal_fee(before, day, quote) is not none {
    return :waits_to_pay(0)
  }

  match (best_buy(quote, known, temper), quote.job, quote.promise) {
    (:job, some(price), _) => :waits_to_pay(price)
    (:promise, _, some(fee)) => :signs(fee)
    else => :goes_to_nick
  }
}

// Their shoes are in your shop with this bill, or you've mended them and they've paid it.
spec fn owes_or_paid(after: Walker, bill: Int, paid: Int) -> Bool {
  match after.ticket {
    some(ticket) => ticket.price == bill and paid == 0
    none => after.sole.is_yours() and after.sole.walked == 0 and paid == bill
  }
}

// They ran the errand that their reckoning gives, and paid for nothing else but a renewal.
spec fn went_by_their_reckoning(before: Walker, after: Walker, day: Day, quote: Quote) -> Bool {
  paid_you = after.paid_you - before.paid_you - (renewal_fee(before, day, quote) else 0)
  paid_nick = after.paid_nick - before.paid_nick
  match errand(before, day, quote) {
    :walks_on => after.ticket is none and paid_you == 0 and paid_nick == 0
    :goes_to_nick => after.ticket is none
      and not after.sole.is_yours()
      and paid_you == 0
      and paid_nick == quote.nicks
    :waits_to_pay(bill) => owes_or_paid(after, bill, paid_you) and paid_nick == 0
    :signs(fee) => after.ticket?.price == 0 and paid_you == fee and paid_nick == 0
  }
}

// They hold the promise that they've paid for. It counts as used once a sole gives out under it.
spec fn promise_at_dusk(before: Walker, day: Day, quote: Quote) -> Promise? {
  gives_out = before.ticket is none and before.sole.steps_left() <= before.person.pace
  if before.promise is some(held) and before.is_covered_on(day) {
    return Promise { ..held, was_used: held.was_used or gives_out }
  }

  fee = if errand(before, day, quote) is :signs(first) {
    first
  } else {
    try renewal_fee(before, day, quote)
  }

  Promise { signed: day, fee, was_used: gives_out }
}

pub spec fn had_a_fair_day(before: Walker, after: Walker, day: Day, quote: Quote) -> Bool {
  opaque

  after.person == before.person
    and wore_by_steps(before, after)
    and remembered_their_day(before, after, day)
    and went_by_their_reckoning(before, after, day, quote)
    and after.promise == promise_at_dusk(before, day, quote)
    and (if before.ticket?.price == 0 { kept_a_free_repair(before, after, day) })
    and if before.is_covered_on(day) { was_looked_after(before, after) }
}

// The day has been fair so far, and the bench has yet to open.
pub spec fn had_a_fair_morning(before: Walker, after: Walker, day: Day, quote: Quote) -> Bool {
  opaque

  had_a_fair_day(before, after, day, quote) and match (before.ticket, after.ticket) {
    (some(ticket), some(kept)) => kept == ticket
    (some(_), none) => not after.sole.is_yours()
    (none, some(ticket)) => ticket.brought == day and ticket.stage == :waiting(none)
    (none, none) => true
  }
}

// The bench touches only shoes that were left overnight, and charges only what their ticket says.
pub spec fn was_at_most_mended(before: Walker, after: Walker, day: Day) -> Bool {
  opaque

  ticket = before.ticket else return after == before
  if ticket.brought >= day { return after == before }
  after.person == before.person
    and after.promise == before.promise
    and after.paid_nick == before.paid_nick
    and match after.ticket {
      some(kept) => kept.price == ticket.price
        and kept.brought == ticket.brought
        and after.sole == before.sole
        and after.memory == before.memory
        and after.paid_you == before.paid_you
      none => after.sole.is_yours()
        and after.sole.walked == 0
        and after.memory.experience()
          == Experience { ..before.memory.experience(), your_wait: day - ticket.brought }
        and after.paid_you == before.paid_you + ticket.price
    }
}

pub proof fn mending_keeps_a_day_fair(
  dawn: Walker,
  noon: Walker,
  dusk: Walker,
  day: Day,
  quote: Quote,
) {
  require had_a_fair_morning(dawn, noon, day, quote) and was_at_most_mended(noon, dusk, day)
  claim had_a_fair_day(dawn, dusk, day, quote)
}
