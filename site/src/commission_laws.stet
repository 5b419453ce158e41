// When a commission may be accepted, and what a day may do to it. game.stet proves these of every
// move and every day.
import ./calendar { Day }
import ./commissions { Buyer, Commission, Commissions }
import ./shop { Shop }
import ./walker { Walker }

spec fn is_finished(commission: Commission) -> Bool {
  commission.hours_done == commission.buyer().pairs * commission.buyer().hours
}

// The full price for all the pairs, or else half price for each one that's whole.
pub spec fn earned(commission: Commission) -> Int {
  buyer = commission.buyer()
  if is_finished(commission) { return buyer.pairs * buyer.price }
  commission.hours_done / buyer.hours * buyer.price / 2
}

// It's not the quarter's last day, you haven't had this one, and you didn't miss last year's.
pub spec fn is_on_offer(book: Commissions, day: Day) -> Bool {
  quarter = calendar.quarter_of(day)
  calendar.quarter_of(day + 1) == quarter and book.current is none and every outcome in book.past {
    (its_quarter, due) = (outcome.commission.quarter(), outcome.commission.due())
    was_missed = not is_finished(outcome.commission) and outcome.day >= due
    its_quarter != quarter and not (its_quarter == quarter - 4 and was_missed)
  }
}

pub spec fn has_the_means(buyer: Buyer, walkers: [Walker], shop: Shop) -> Bool {
  standing = walkers.count(
    walker => walker.sole.make is :yours(_) and walker.sole.make.life() >= buyer.grade.life
  )
  standing >= buyer.standing
    and (if buyer.grade == :welted { shop.tools.has(:awl) })
    and (if buyer.grade == :heirloom { shop.tools.has(:press) })
    and shop.leather >= buyer.leather
}

// The commission got these hours, or as many as it still needed. It ended just if it was finished,
// due or overtaken by an eviction. In the first two cases, the till got what it had earned.
pub spec fn went_by_its_terms(
  before: Commissions,
  after: Commissions,
  day: Day,
  hours: Int,
  is_evicted: Bool,
  paid: Int,
) -> Bool {
  begun =
    before.current else return after.current is none and after.past == before.past and paid == 0
  needed = begun.buyer().pairs * begun.buyer().hours
  done = min(needed, begun.hours_done + hours)
  is_payable = done == needed or day >= begun.due()
  if not is_payable and not is_evicted {
    return after.current?.accepted == begun.accepted
      and after.current?.hours_done == done
      and after.past == before.past
      and paid == 0
  }

  outcome = after.past.last() else return false
  after.current is none
    and after.past == before.past + [outcome]
    and outcome.day == day
    and outcome.commission.accepted == begun.accepted
    and outcome.commission.hours_done == done
    and paid == (if is_payable { earned(outcome.commission) } else { 0 })
}
