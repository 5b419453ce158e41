// What a day at the bench may do, told from the tickets and soles before and after it. game.stet
// proves these of every day.
import ./calendar { Day }
import ./folk { Person }
import ./orders { Orders }
import ./shop { Shop, Tool }
import ./soles { Grade }
import ./walker { Ticket, Walker }

// Work that's begun keeps its grade. Until then, your pick comes before your standing order.
pub spec fn grade_due(ticket: Ticket, person: Person, orders: Orders) -> Grade {
  terms = orders.terms[Int(person.gait())]
  match ticket.stage {
    :begun(grade, _) | :waiting(some(grade)) => grade
    :waiting(none) => if ticket.price > 0 { terms.job_grade } else { terms.promise_grade }
  }
}

spec fn hours_due(ticket: Ticket, person: Person, orders: Orders) -> Int {
  if ticket.stage is :begun(_, left) { left } else { grade_due(ticket, person, orders).hours }
}

// A repair comes in untouched. After that it's left as it was, or brought nearer to the grade
// that's due, or finished in that grade.
pub spec fn got_the_grade_due(before: Walker, after: Walker, orders: Orders) -> Bool {
  ticket = before.ticket else return after.ticket is none or after.ticket?.stage == :waiting(none)
  due = grade_due(ticket, before.person, orders)
  kept = after.ticket else return not after.sole.is_yours() or after.sole.make == :yours(due)
  kept.brought == ticket.brought and match kept.stage {
    :waiting(_) => kept.stage == ticket.stage
    :begun(grade, left) => grade == due and left <= hours_due(ticket, before.person, orders)
  }
}

spec fn hours_given(before: Walker, after: Walker, orders: Orders) -> Int {
  ticket = before.ticket else return 0
  due = hours_due(ticket, before.person, orders)
  match after.ticket?.stage {
    some(:waiting(_)) => 0
    some(:begun(_, left)) => due - left
    none => if after.sole.is_yours() { due } else { 0 }
  }
}

spec fn was_begun_today(before: Walker, after: Walker) -> Bool {
  before.ticket?.stage is some(:waiting(_)) and match after.ticket {
    some(kept) => kept.stage is :begun(_, _)
    none => after.sole.is_yours()
  }
}

// A repair takes its leather on the day that it's begun, and on no other.
spec fn leather_given(before: Walker, after: Walker, orders: Orders, tools: [Tool]) -> Int {
  ticket = before.ticket else return 0
  if not was_begun_today(before, after) { return 0 }
  pieces_for(grade_due(ticket, before.person, orders), tools)
}

spec fn pieces_for(grade: Grade, tools: [Tool]) -> Int {
  grade.leather - (if tools.has(:knife) and grade is not :glued | :nailed { 1 } else { 0 })
}

// The hours that went into the whole town's shoes.
pub spec fn hours_worked(before: [Walker], after: [Walker], orders: Orders) -> Int {
  after.sum(walker => hours_given(before.get(Int(walker.person)) else walker, walker, orders))
}

// The leather that went into the whole town's shoes.
pub spec fn leather_cut(before: [Walker], after: [Walker], orders: Orders, tools: [Tool]) -> Int {
  after.sum(
    walker => leather_given(before.get(Int(walker.person)) else walker, walker, orders, tools)
  )
}

// These pieces came off the shelf. Only what it lacked was paid for, at twice the going rate, and
// rounded up by under a dollar a piece.
pub spec fn supplied(pieces: Int, shelf: Int, shelf_after: Int, dollars: Int, rate: Int) -> Bool {
  rushed = max(0, pieces - shelf)
  shelf_after == max(0, shelf - pieces)
    and rushed * 2 * rate <= dollars * 100 <= rushed * (2 * rate + 99)
}

// These shoes were left overnight, and need nothing now but your time. A promised pair never waits
// for leather or money.
pub spec fn is_ready(walker: Walker, day: Day, orders: Orders, shop: Shop) -> Bool {
  ticket = walker.ticket else return false
  needed = pieces_for(grade_due(ticket, walker.person, orders), shop.tools)
  has_leather = ticket.stage is :begun(_, _) or shop.leather >= needed
  ticket.brought < day and (ticket.price == 0 or orders.rushes_leather or has_leather)
}

// No repair was begun today that came in later than this one.
pub spec fn was_not_overtaken(waiting: Walker, before: [Walker], after: [Walker]) -> Bool {
  every i, other in before {
    if after.get(i) is some(later) and was_begun_today(other, later) {
      other.ticket is some(theirs) and waiting.ticket is some(own) and theirs.brought <= own.brought
    }
  }
}

// If the morning adds nothing to anyone's share, then the day's totals are the bench's.
pub proof fn no_work_is_done_before_noon(
  dawn: [Walker],
  noon: [Walker],
  dusk: [Walker],
  orders: Orders,
  tools: [Tool],
) {
  require dawn.size == noon.size == dusk.size
  require every i, walker in dusk {
    Int(walker.person) == i
      and hours_given(dawn[i], walker, orders) == hours_given(noon[i], walker, orders)
      and leather_given(dawn[i], walker, orders, tools)
        == leather_given(noon[i], walker, orders, tools)
  }

  claim hours_worked(dawn, dusk, orders) == hours_worked(noon, dusk, orders)
  claim leather_cut(dawn, dusk, orders, tools) == leather_cut(noon, dusk, orders, tools)
}
