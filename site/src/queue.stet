// The shoes in your shop, in the order that you'll mend them.
import ./bench_laws { grade_due }
import ./choice { Count }
import ./folk { Person }
import ./orders { Deal, Orders }
import ./soles { Grade }
import ./walker { Ticket, Walker }

pub data Job { key person: Person, ticket: Ticket, grade: Grade }

fn deal_of(ticket: Ticket) -> Deal {
  if ticket.is_promised() { :promise } else { :job }
}

pub fn Job.deal(self) -> Deal { deal_of(@ticket) }
pub fn Job.is_begun(self) -> Bool { @ticket.stage is :begun(_, _) }

pub fn Job.hours_left(self) -> Count {
  if @ticket.stage is :begun(_, hours) { hours } else { @grade.hours }
}

fn job_of(walker: Walker, orders: Orders) -> Job? {
  ticket = try walker.ticket
  grade = match ticket.stage {
    :waiting(picked) => picked else orders.grade(deal_of(ticket), walker.person.gait())
    :begun(begun, _) => begun
  }

  Job { person: walker.person, ticket, grade }
}

// You finish what you've begun, and then it's first come, first served.
spec fn is_in_turn(first: Job, second: Job) -> Bool {
  if first.is_begun() != second.is_begun() { return first.is_begun() }
  first.ticket.brought <= second.ticket.brought
}

pub fn jobs(walkers: [Walker], orders: Orders) -> List<Job> {
  proved require every i, walker in walkers { Int(walker.person) == i }
  claim every job in result { walkers.get(Int(job.person))?.ticket == job.ticket }
  claim every job in result { job.grade == grade_due(job.ticket, job.person, orders) }
  claim every walker in walkers {
    walker.ticket is none or any job in result { job.person == walker.person }
  }

  claim every later in 0..result.size {
    every earlier in 0..later {
      result[earlier].person != result[later].person and is_in_turn(result[earlier], result[later])
    }
  }

  found = walkers.filter_map(walker => job_of(walker, orders))
  found.sorted_by(job => (not job.is_begun(), job.ticket.brought))
}
