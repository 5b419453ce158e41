// What a day may do to one walker. game.stet proves these of everyone in town.
import ./calendar { Day }
import ./choice { Experience }
import ./walker { Walker }

// A sole with more than a day's walk left in it loses just that walk. Any other wears through, and
// is then in your shop or replaced by a new one.
spec fn wore_by_steps(before: Walker, after: Walker) -> Bool {
  left = before.sole.steps_left() - before.person.pace
  if left > 0 {
    after.sole.make == before.sole.make and after.sole.steps_left() == left
  } else {
    after.ticket is not none or after.sole.walked == 0
  }
}

// They still hold the promise, and have paid nobody. If their sole wore through, you have the
// shoes or have mended them.
spec fn was_looked_after(before: Walker, after: Walker) -> Bool {
  after.promise?.signed == before.promise?.signed
    and after.paid_you == before.paid_you
    and after.paid_nick == before.paid_nick
    and if before.sole.steps_left() <= before.person.pace {
      after.ticket is not none or (after.sole.is_yours() and after.sole.walked == 0)
    }
}

// On waking, they know what they knew last night, and whether a promise has just ended unused.
spec fn known_at_dawn(before: Walker, day: Day) -> Experience {
  var known = before.memory.experience()
  if before.promise?.was_used == false and not before.is_covered_on(day) { known.idle_years += 1 }
  known
}

// After their walk, they know how long their own sole has lasted and how long they've waited. This
// isn't given the prices, the shop or a neighbor, so none of those can get into a memory.
spec fn known_at_noon(before: Walker, day: Day) -> Experience {
  var known = known_at_dawn(before, day)
  if day % 182 == 2 * Int(before.person) { known.your_wait = max(1, known.your_wait / 2) }
  if before.ticket is some(ticket) { known.your_wait = max(known.your_wait, day - ticket.brought) }

  (life, pace) = (before.sole.make.life(), before.person.pace)
  steps = min(life, before.sole.walked + pace)
  lasted = max(1, steps.ceil_div(pace))
  if steps == life { known.idle_years = 0 }
  match before.sole.make {
    :yours(_) if steps == life or lasted > known.your_sole => {
      Experience { ..known, your_sole: lasted, is_guessing: false }
    }
    :nicks(_) if steps == life or lasted > known.nicks_sole => {
      Experience { ..known, nicks_sole: lasted }
    }
    else => known
  }
}

// If you've handed their shoes back, the wait that they remember is this one.
spec fn remembered_their_day(before: Walker, after: Walker, day: Day) -> Bool {
  var known = known_at_noon(before, day)
  if before.ticket is some(ticket) and after.ticket is none and after.sole.is_yours() {
    known.your_wait = max(1, day - ticket.brought)
  }

  after.memory.experience() == known
}

pub spec fn had_a_fair_day(before: Walker, after: Walker, day: Day) -> Bool {
  opaque

  after.person == before.person
    and wore_by_steps(before, after)
    and remembered_their_day(before, after, day)
    and if before.is_covered_on(day) { was_looked_after(before, after) }
}

// The day has been fair so far, and the bench has yet to open.
pub spec fn had_a_fair_morning(before: Walker, after: Walker, day: Day) -> Bool {
  opaque

  had_a_fair_day(before, after, day) and match (before.ticket, after.ticket) {
    (some(ticket), some(kept)) => kept == ticket
    (some(_), none) => not after.sole.is_yours()
    (none, some(ticket)) => ticket.brought == day
    (none, none) => true
  }
}

// The bench touches only shoes that were left overnight, and charges only what their ticket says.
pub spec fn was_at_most_mended(before: Walker, after: Walker, day: Day) -> Bool {
  opaque

  ticket = before.ticket else return after == before
  if ticket.brought >= day { return after == before }
  after.person == before.person
    and after.promise == before.promise
    and after.paid_nick == before.paid_nick
    and match after.ticket {
      some(kept) => kept.price == ticket.price
        and kept.brought == ticket.brought
        and after.sole == before.sole
        and after.memory == before.memory
        and after.paid_you == before.paid_you
      none => after.sole.is_yours()
        and after.sole.walked == 0
        and after.memory.experience()
          == Experience { ..before.memory.experience(), your_wait: day - ticket.brought }
        and after.paid_you == before.paid_you + ticket.price
    }
}

pub proof fn mending_keeps_a_day_fair(dawn: Walker, noon: Walker, dusk: Walker, day: Day) {
  require had_a_fair_morning(dawn, noon, day) and was_at_most_mended(noon, dusk, day)
  claim had_a_fair_day(dawn, dusk, day)
}
