// One walker's life: they wear a sole down, choose who mends it, wait, pay and remember.
import json { Json }
import ./calendar { Day, days_a_year }
import ./choice { Choice, Count, Memory, Price, Quote, choose }
import ./folk { Person }
import ./laws { had_a_fair_morning }
import ./soles { Grade, Sole, StickOn }

// A yearly promise of dry feet. The day that it's signed is the first of its 365.
pub data Promise { signed: Day, fee: Price, was_used: Bool }

pub fn Promise.last_day(self) -> Day { @signed + days_a_year - 1 }

// A repair that's waiting follows your standing orders, unless you've picked a grade for it.
pub type Stage = waiting(picked: Grade?) | begun(grade: Grade, hours_left: Count)

// A pair of shoes in your shop. Its price is fixed when it's brought in, and paid when it's done.
pub data Ticket { brought: Day, price: Count, stage: Stage = :waiting(none) }

// A promise's fee has paid for the repair, so its bill is $0.
fn promised_ticket(brought: Day) -> Ticket { Ticket { brought, price: 0 } }

// A pair stays promised until it's mended, even if its owner's promise ends first.
pub fn Ticket.is_promised(self) -> Bool { @price == 0 }

// Whether the pair can still go to Nick, by a walkout or because you send it. A promised pair never
// can, since his bill would be a second charge for one worn sole.
fn Ticket.can_leave(self) -> Bool { not @is_promised() and @stage is :waiting(_) }

pub type Deed =
  | brought_in
  | signed(fee: Price)
  | renewed(fee: Price)
  | lapsed
  | chose_nick
  | walked_out
  | collected(grade: Grade, price: Count)
  | sent_to_nick

// What a deed puts in your till.
pub fn Deed.payment(self) -> Count {
  match self {
    :signed(fee) | :renewed(fee) => fee
    :collected(_, price) => price
    else => 0
  }
}

pub type Walker {
  pub readonly person: Person,
  pub readonly sole: Sole,
  pub readonly memory: Memory,
  pub readonly promise: Promise? = none,
  pub readonly ticket: Ticket? = none,
  pub readonly paid_you: Count = 0,
  pub readonly paid_nick: Count = 0,
}
  // Nobody's sole is replaced while there's wear left in it.
  claim @ticket is none or @sole.is_worn_through()
  // Nobody holds a promise and a bill at once.
  claim if @promise is not none and @ticket is some(ticket) { ticket.price == 0 }

pub fn Walker.new(person: Person) -> Walker {
  // Since 37 and 80 have no common factor, this starts everyone at a different stage of wear.
  eightieths = (Int(person) * 37 + 73) % 80
  sole = Sole(:nicks(:pasteboard)).after(StickOn.pasteboard.life * eightieths / 80)
  Walker { person, sole, memory: Memory(person) }
}

fn Walker.leaning(self, quote: Quote) -> Choice { choose(quote, @memory, @person.temper) }

// They next choose when their promise ends, or else at a hole. By then a hole will have made them
// forget their idle years, or an unused promise will have added one.
pub fn Walker.memory_at_next_choice(self, today: Day) -> Memory {
  if @promise is some(promise) and today + @sole.days_left(@person.pace) > promise.last_day() {
    Memory { ..@memory, idle_years: @memory.idle_years + (if promise.was_used { 0 } else { 1 }) }
  } else {
    Memory { ..@memory, idle_years: 0 }
  }
}

pub spec fn Walker.is_covered_on(self, day: Day) -> Bool {
  @promise is some(promise) and day < promise.signed + 365
}

pub fn Walker.pass_day(edit self, today: Day, quote: Quote, stick_on: StickOn) -> List<Deed> {
  claim had_a_fair_morning(old self, self, today, quote)
  claim @person == old @person
  claim @paid_you == old @paid_you + result.sum(deed => deed.payment())
  claim if old @sole.steps_left() > @person.pace { @sole == (old @sole).after(@person.pace) }
  claim if old @sole.steps_left() <= @person.pace {
    @ticket is not none or @sole == Sole(:nicks(stick_on))
  }

  // Someone who is free to choose does what `choose` says, at the price that they were quoted.
  claim if old @promise is none and old @ticket is none and old @sole.steps_left() <= @person.pace {
    match choose(quote, @memory, @person.temper) {
      :nicks => @ticket is none and @paid_nick == old @paid_nick + quote.nicks
      :job => @promise is none
        and @ticket is some(ticket)
        and quote.job is some(price)
        and ticket.price == price
      :promise => @promise?.signed == today and @promise?.fee == quote.promise
    }
  }

  // A ticket isn't rewritten, and a free one outlasts the promise that it came under.
  claim if old @ticket is some(ticket) and @ticket is not none { @ticket == ticket }
  claim if old @ticket is some(ticket) and ticket.price == 0 { @ticket == ticket }
  claim if old @is_covered_on(today) {
    @is_covered_on(today)
      and @promise?.signed == old @promise?.signed
      and @paid_you == old @paid_you
      and @paid_nick == old @paid_nick
      and (@ticket is not none) == (old @sole.steps_left() <= @person.pace)
  }

  var deeds = List<Deed>()
  if @review_promise(today, quote) is some(deed) { deeds.push(deed) }
  @forgive(today)
  @walk()
  if @ticket is some(ticket) {
    if @keep_waiting(ticket, today, quote, stick_on) is some(deed) { deeds.push(deed) }
  } else if @sole.is_worn_through() {
    deeds.push(@seek_cobbler(today, quote, stick_on))
  }

  deeds
}

// On the morning after a promise's last day, they weigh it up afresh.
fn Walker.review_promise(edit self, today: Day, quote: Quote) -> Deed? {
  ended = try @promise
  if today <= ended.last_day() { return none }

  if not ended.was_used { @memory.idle_years += 1 }
  if @leaning(quote) == :promise and quote.promise is some(fee) {
    @sign(Promise { signed: today, fee, was_used: false })
    return :renewed(fee)
  }

  @promise = none
  :lapsed
}

// A wait is half forgotten twice a year. Each person has their own days for that, so that the town
// doesn't change its mind all at once.
fn Walker.forgive(edit self, today: Day) {
  if today % 182 == 2 * Int(@person) { @memory.your_wait = max(1, @memory.your_wait / 2) }
}

// They learn how long a sole lasts when it wears through, or as it outlasts what they expected.
fn Walker.walk(edit self) {
  @sole = @sole.after(@person.pace)
  days = max(1, @sole.days_worn(@person.pace))
  has_hole = @sole.is_worn_through()
  if has_hole { @memory.idle_years = 0 }

  if @sole.is_yours() {
    if has_hole or days > @memory.your_sole {
      @memory.your_sole = days
      @memory.is_guessing = false
    }
  } else if has_hole or days > @memory.nicks_sole {
    @memory.nicks_sole = days
  }
}

fn Walker.seek_cobbler(edit self, today: Day, quote: Quote, stick_on: StickOn) -> Deed {
  proved require @sole.is_worn_through() and @ticket is none

  if edit @promise is some(promise) {
    promise.was_used = true
    @ticket = promised_ticket(today)
    return :brought_in
  }

  match (@leaning(quote), quote.job, quote.promise) {
    (:job, some(price), _) => {
      @ticket = Ticket { brought: today, price }
      :brought_in
    }
    (:promise, _, some(fee)) => {
      @sign(Promise { signed: today, fee, was_used: true })
      @ticket = promised_ticket(today)
      :signed(fee)
    }
    else => {
      @visit_nick(quote.nicks, stick_on)
      :chose_nick
    }
  }
}

// The wait so far is experience too. Someone who can leave does so once it makes Nick the better
// choice.
fn Walker.keep_waiting(
  edit self,
  ticket: Ticket,
  today: Day,
  quote: Quote,
  stick_on: StickOn,
) -> Deed? {
  @memory.your_wait = max(@memory.your_wait, today - ticket.brought)
  if not ticket.can_leave() { return none }

  agreed = Quote { nicks: quote.nicks, job: ticket.price, promise: none }
  if @leaning(agreed) == :job { return none }

  @visit_nick(quote.nicks, stick_on)
  :walked_out
}

fn Walker.sign(edit self, promise: Promise) {
  proved require if @ticket is some(ticket) { ticket.price == 0 }

  @promise = promise
  @paid_you += promise.fee
}

fn Walker.visit_nick(edit self, price: Price, stick_on: StickOn) {
  @ticket = none
  @sole = Sole(:nicks(stick_on))
  @paid_nick += price
}

pub fn Walker.can_be_sent(self) -> Bool { @ticket is some(ticket) and ticket.can_leave() }

// Their memory has today's wait in it already, and being sent adds nothing to that.
pub fn Walker.send_to_nick(edit self, price: Price, stick_on: StickOn) -> Deed? {
  if not @can_be_sent() { return none }
  @visit_nick(price, stick_on)
  :sent_to_nick
}

pub fn Walker.set_stage(edit self, stage: Stage) {
  if edit @ticket is some(ticket) { ticket.stage = stage }
}

// Hands over a repair, if it's finished.
pub fn Walker.collect(edit self, today: Day) -> Deed? {
  claim if result is some(deed) {
    old @ticket is some(ticket)
      and ticket.stage is :begun(grade, 0)
      and @sole == Sole(:yours(grade))
      and deed.payment() == ticket.price
      and @paid_you == old @paid_you + ticket.price
  } else {
    identical(self, old self)
  }

  ticket = try @ticket
  :begun(grade, 0) = ticket.stage else return none
  @ticket = none
  @sole = Sole(:yours(grade))
  @memory.your_wait = max(1, today - ticket.brought)
  @paid_you += ticket.price
  :collected(grade, ticket.price)
}

pub Promise is Json
pub Stage is Json
pub Ticket is Json
pub Deed is Json
pub Walker is Json
