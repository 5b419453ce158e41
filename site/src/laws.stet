// What a day may do to one walker. game.stet proves these of everyone in town.
import ./calendar { Day }
import ./walker { Walker }

// A sole with more than a day's walk left in it loses just that walk. Any other wears through, and
// is then in your shop or replaced by a new one.
spec fn wore_by_steps(before: Walker, after: Walker) -> Bool {
  left = before.sole.steps_left() - before.person.pace
  if left > 0 {
    after.sole.make == before.sole.make and after.sole.steps_left() == left
  } else {
    after.ticket is not none or after.sole.walked == 0
  }
}

// They still hold the promise, and have paid nobody. If their sole wore through, you have the
// shoes or have mended them.
spec fn was_looked_after(before: Walker, after: Walker) -> Bool {
  after.promise?.signed == before.promise?.signed
    and after.paid_you == before.paid_you
    and after.paid_nick == before.paid_nick
    and if before.sole.steps_left() <= before.person.pace {
      after.ticket is not none or (after.sole.is_yours() and after.sole.walked == 0)
    }
}

pub spec fn had_a_fair_day(before: Walker, after: Walker, day: Day) -> Bool {
  wore_by_steps(before, after) and if before.is_covered_on(day) { was_looked_after(before, after) }
}

// The bench touches only shoes that are in the shop, and charges only what their ticket says.
pub spec fn was_at_most_mended(before: Walker, after: Walker) -> Bool {
  ticket = before.ticket else return after == before
  after.promise == before.promise and after.paid_nick == before.paid_nick and match after.ticket {
    some(kept) => kept.price == ticket.price and after.paid_you == before.paid_you
    none => after.sole.is_yours()
      and after.sole.walked == 0
      and after.paid_you == before.paid_you + ticket.price
  }
}
