// What a day at the bench may do, told from the tickets and soles before and after it. game.stet
// proves these of every day.
import ./folk { Person }
import ./orders { Orders }
import ./soles { Grade }
import ./walker { Ticket, Walker }

// Work that's begun keeps its grade. Until then, your pick comes before your standing order.
pub spec fn grade_due(ticket: Ticket, person: Person, orders: Orders) -> Grade {
  terms = orders.terms[Int(person.gait())]
  match ticket.stage {
    :begun(grade, _) | :waiting(some(grade)) => grade
    :waiting(none) => if ticket.price > 0 { terms.job_grade } else { terms.promise_grade }
  }
}

spec fn hours_due(ticket: Ticket, person: Person, orders: Orders) -> Int {
  if ticket.stage is :begun(_, left) { left } else { grade_due(ticket, person, orders).hours }
}

// A repair comes in untouched. After that it's left as it was, or brought nearer to the grade
// that's due, or finished in that grade.
pub spec fn got_the_grade_due(before: Walker, after: Walker, orders: Orders) -> Bool {
  ticket = before.ticket else return after.ticket is none or after.ticket?.stage == :waiting(none)
  due = grade_due(ticket, before.person, orders)
  kept = after.ticket else return not after.sole.is_yours() or after.sole.make == :yours(due)
  kept.brought == ticket.brought and match kept.stage {
    :waiting(_) => kept.stage == ticket.stage
    :begun(grade, left) => grade == due and left <= hours_due(ticket, before.person, orders)
  }
}
