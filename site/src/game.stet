// The whole town, and the two ways in which it changes: a day passes, or you make a move. There's
// no luck in either.
import json { Json }
import ./bench_laws {
  got_the_grade_due, grade_due, hours_worked, is_ready, leather_cut, supplied, was_not_overtaken,
}
import ./calendar { Day, Month, Quarter }
import ./choice { Choice, Count, Memory, Price, Quote }
import ./commission_laws { has_the_means, is_on_offer, went_by_its_terms }
import ./commissions { Buyer, Commission, Commissions, Outcome }
import ./folk { Gait, Person }
import ./laws { had_a_fair_day, had_a_fair_morning, prices_on_show, was_at_most_mended }
import ./market { Lot }
import ./move_laws
import ./orders { Order, Orders }
import ./queue { Job }
import ./shop { Shop, Tool }
import ./soles { Grade, StickOn }
import ./walker { Deed, Walker }

pub const lease_years = 10
pub const last_day = lease_years * calendar.days_a_year - 1
pub const rent = 60
pub const debt_limit = 300
const diary_days = 30

pub type Fate = trading | retired | evicted

pub data Entry { day: Day, person: Person, deed: Deed }

fn all_paid(walkers: [Walker]) -> i128 { walkers.sum(walker => i128(walker.paid_you)) }

pub type Game {
  pub readonly day: Day = 0,
  pub readonly fate: Fate = :trading,
  pub readonly walkers: List<Walker>,
  pub readonly shop: Shop = Shop {},
  pub readonly orders: Orders = Orders {},
  pub readonly nicks_price: Price,
  pub readonly diary: List<Entry> = [],
  pub readonly commissions: Commissions = Commissions(),
  // Whether today was a clear day, on which no town pair got any work.
  pub readonly was_clear: Bool = false,
}
  claim @walkers.size == 80
  // Everyone is here once, in the place where they're looked up.
  claim every i, walker in @walkers { Int(walker.person) == i }
  // Your takings are exactly what the townsfolk have paid you.
  claim @shop.books.takings() == all_paid(@walkers)
  // The books have each commission's pay once, and none is left open when the shop shuts.
  claim @shop.books.commission_pay() == @commissions.paid_in()
  claim if @commissions.current is some(begun) { @fate == :trading and begun.due() <= last_day }

pub fn Game.new() -> Game {
  walkers = Person.all.map(person => Walker(person))
  Game { nicks_price: market.nicks_price(walkers.size), walkers }
}

pub fn Game.month(self) -> Month { calendar.month_of(@day) }
pub fn Game.quarter(self) -> Quarter { calendar.quarter_of(@day) }
pub fn Game.year(self) -> Int { calendar.year_of(@month()) }
pub fn Game.walker(self, person: Person) -> read Walker { @walkers[Int(person)] }
pub fn Game.stick_on(self) -> StickOn { market.nicks_stick_on(@year()) }
pub fn Game.jobs(self) -> List<Job> { queue.jobs(@walkers, @orders) }
pub fn Game.hours_of_work(self) -> Int { @jobs().sum(job => job.hours_left()) }
pub fn Game.shod_count(self) -> Size { @walkers.count(walker => walker.sole.is_yours()) }
pub fn Game.promise_count(self) -> Size { @walkers.count(walker => walker.promise is not none) }

spec fn Game.shown_to(self, person: Person) -> Quote {
  prices_on_show(@orders, @nicks_price, person)
}

pub fn Game.quote_for(self, person: Person) -> Quote {
  claim result == @shown_to(person)

  @orders.quote(person.gait(), @nicks_price)
}

// What the page shows of someone's next choice all comes from these two.
pub fn Game.memory_of(self, person: Person) -> Memory {
  @walker(person).memory_at_next_choice(@day)
}

pub fn Game.leaning_of(self, person: Person) -> Choice {
  choice.choose(@quote_for(person), @memory_of(person), person.temper)
}

// Whom each walker of a gait would choose next, with like choices together.
pub fn Game.leanings(self, gait: Gait) -> List<Choice> {
  asked = @walkers.filter(walker => walker.person.gait() == gait)
  asked.map(walker => @leaning_of(walker.person)).sorted_by(leaning => Int(leaning))
}

pub fn Game.votes_for(self, option: Choice) -> Size {
  @walkers.count(walker => @leaning_of(walker.person) == option)
}

pub fn Game.buyer(self) -> Buyer { commissions.buyer_of(@quarter()) }

pub fn Game.standing(self, grade: Grade) -> Size {
  @walkers.count(walker => walker.sole.is_at_least(grade))
}

// Something that a commission needs, and how much of it you have.
pub type Lack = standing(have: Int) | tool(Tool) | leather(have: Int)

pub fn Game.lacks_for(self, buyer: Buyer) -> List<Lack> {
  var lacks = List<Lack>()
  standing = @standing(buyer.grade)
  if standing < buyer.standing { lacks.push(:standing(standing)) }
  if shop.tool_for(buyer.grade) is some(tool) and not @shop.tools.has(tool) {
    lacks.push(:tool(tool))
  }

  if @shop.leather < buyer.leather { lacks.push(:leather(@shop.leather)) }
  lacks
}

// Where a quarter's commission stands, whatever you may lack for it.
pub type Status = on_offer | under_way(Commission) | over(Outcome) | withheld | too_late | shop_shut

// This is for the present quarter, or a later one.
pub fn Game.status_of(self, quarter: Quarter) -> Status {
  if @commissions.current is some(commission) and commission.quarter() == quarter {
    return :under_way(commission)
  }

  if @commissions.outcome_of(quarter) is some(outcome) { return :over(outcome) }

  due = calendar.closing_day(quarter)
  if @fate != :trading or due > last_day { return :shop_shut }
  if @commissions.is_withheld(quarter) { return :withheld }
  if @day < due { :on_offer } else { :too_late }
}

pub spec fn Game.may_accept(self) -> Bool {
  @fate == :trading
    and @day <= 3_649
    and is_on_offer(@commissions, @day)
    and has_the_means(@buyer(), @walkers, @shop)
}

// No commission is left open after its due day's work.
spec fn Game.is_in_time(self) -> Bool {
  if @commissions.current is some(begun) { begun.accepted <= @day < begun.due() }
}

pub fn Game.can_accept(self) -> Bool {
  claim result == @may_accept()

  @commissions.current is none
    and @status_of(@quarter()) == :on_offer
    and @lacks_for(@buyer()).is_empty()
}

// A commission opened today, and you lack nothing for it but perhaps its leather.
pub fn Game.has_fresh_offer(self) -> Bool {
  @day == calendar.opening_day(@quarter())
    and @status_of(@quarter()) == :on_offer
    and @lacks_for(@buyer()).all(lack => lack is :leather(_))
}

pub type Move =
  | order(Order)
  | buy_leather(Lot)
  | buy_tool(Tool)
  | pick_grade(Person, Grade)
  | accept_commission
  | send_to_nick(Person)

pub fn Game.play(edit self, move: Move) {
  claim move_laws.took_no_time(old self, self)
  claim move_laws.kept_memories_and_promises(old self, self)
  claim move_laws.touched_only_the_pair_sent(old self, self, move)
  claim move_laws.left_promised_pairs_alone(old self, self)
  claim move_laws.charged_nobody_twice(old self, self)
  claim move_laws.changed_only_the_repair_picked(old self, self, move)
  claim move_laws.grades_are_as_last_set(old self, self, move)
  claim move_laws.prices_are_as_last_set(old self, self, move)
  claim move_laws.switches_are_as_last_set(old self, self, move)
  claim move_laws.bought_what_was_asked(old self, self, move)
  claim move_laws.began_only_the_commission_accepted(old self, self, move)
  claim if (old self).is_in_time() { @is_in_time() }

  if @fate != :trading { return }
  match move {
    :order(:fit(_, _, grade)) | :pick_grade(_, grade) if not @shop.can_make(grade) => {}
    :order(order) => @orders.apply(order)
    :buy_leather(lot) => @shop.buy_leather(lot, @month())
    :buy_tool(tool) => @shop.buy_tool(tool)
    :pick_grade(person, grade) => {
      edit walker = @walkers[Int(person)]
      if walker.ticket?.stage is some(:waiting(_)) { walker.set_stage(:waiting(grade)) }
    }
    :accept_commission => if @can_accept() {
      @shop.leather -= @buyer().leather
      @commissions.accept(@day)
    }
    :send_to_nick(person) => {
      stick_on = @stick_on()
      if @walkers[Int(person)].send_to_nick(@nicks_price, stick_on) is some(deed) {
        @diary.push(Entry { day: @day, person, deed })
      }
    }
  }
}

// Since `before`, the shelf and the till have supplied just the leather that went into repairs.
spec fn Game.cut_leather_once(self, before: Game, rent_paid: Int) -> Bool {
  supplied(
    leather_cut(before.walkers, @walkers, @orders, @shop.tools),
    before.shop.leather,
    @shop.leather,
    @shop.books.spent() - before.shop.books.spent() - rent_paid,
    market.leather_cents(@month()),
  )
}

// Since `before`, at most a day's hours have gone into repairs. If anyone who's ready is still
// waiting, then all of them have, and no later arrival's repair was begun.
spec fn Game.worked_a_day_in_turn(self, before: Game) -> Bool {
  hours = hours_worked(before.walkers, @walkers, @orders)
  hours <= @shop.hours_a_day() and every walker in @walkers {
    if is_ready(walker, @day, @orders, @shop) {
      hours == @shop.hours_a_day() and was_not_overtaken(walker, before.walkers, @walkers)
    }
  }
}

pub fn Game.pass_day(edit self) {
  claim if old @fate == :trading { @day == old @day + 1 } else { identical(self, old self) }
  claim @orders == old @orders and @shop.tools == old @shop.tools

  claim if old @fate == :trading and calendar.day_of_month(@day) == 1 and @month() % 3 == 0 {
    @nicks_price == market.nicks_price(80 - old @shod_count())
  } else {
    @nicks_price == old @nicks_price
  }

  // Nick changes his sign at dawn, so everyone was quoted the price that's on it now.
  claim if old @fate == :trading {
    every i, before in old @walkers {
      had_a_fair_day(before, @walkers[i], @day, @shown_to(before.person))
        and got_the_grade_due(before, @walkers[i], @orders)
    }
  }

  claim if old @fate == :trading { @worked_a_day_in_turn(old self) }

  // Nothing else leaves the till but the rent, on a month's last day.
  claim if old @fate == :trading {
    @cut_leather_once(old self, if calendar.day_of_month(@day + 1) == 1 { 60 } else { 0 })
  }

  // A commission gets the whole of a day on which the town's shoes got no work, and none of
  // another.
  claim if old @fate == :trading {
    is_clear = hours_worked(old @walkers, @walkers, @orders) == 0
    @was_clear == is_clear
      and went_by_its_terms(
        old @commissions,
        @commissions,
        @day,
        if is_clear { @shop.hours_a_day() } else { 0 },
        @fate == :evicted,
        @shop.books.commission_pay() - old @shop.books.commission_pay(),
      )
  }

  claim if (old self).is_in_time() { @is_in_time() }

  // The shop shuts only on a rent day, for a debt of over $300 or because ten years are up.
  claim if old @fate == :trading {
    is_rent_day = calendar.day_of_month(@day + 1) == 1
    (@fate == :evicted) == (is_rent_day and @shop.books.cash < -300)
      and (@fate == :retired) == (is_rent_day and @shop.books.cash >= -300 and @day >= 3_649)
  }

  if @fate != :trading { return }
  @day += 1
  if calendar.day_of_month(@day) == 1 { @open_month() }
  @walk_the_town()
  spec noon = @walkers
  @work_the_bench()

  // A fair morning and then a turn at the bench make a fair day, and all its work is the bench's.
  prove every i, before in old @walkers {
    had_a_fair_day(before, @walkers[i], @day, @shown_to(before.person))
  } by {
    laws.mending_keeps_a_day_fair(before, noon[i], @walkers[i], @day, @shown_to(before.person))
  }

  proof bench_laws.no_work_is_done_before_noon(old @walkers, noon, @walkers, @orders, @shop.tools)
  prove @cut_leather_once(old self, 0)
  prove @was_clear == (hours_worked(old @walkers, @walkers, @orders) == 0)

  @work_on_commission()
  if calendar.day_of_month(@day + 1) == 1 { @close_month() }

  oldest = @day - diary_days
  @diary.retain(entry => entry.day > oldest)
  @commissions.keep_notes_after(oldest)
}

// Nick counts his customers once a quarter, and sets his price by them.
fn Game.open_month(edit self) {
  @shop.books.turn_page()
  if @month() % 3 == 0 {
    @nicks_price = market.nicks_price(@walkers.size - @shod_count())
  }
}

fn Game.close_month(edit self) {
  proved require if @commissions.current is some(begun) { not begun.is_over_on(@day) }

  @shop.books.pay(:rent, rent)
  if @shop.books.cash < -debt_limit {
    @fate = :evicted
    @commissions.cut_short(@day)
  } else if @day >= last_day {
    @fate = :retired
  }
}

fn Game.walk_the_town(edit self) {
  claim @day == old @day
  claim every i, before in old @walkers {
    had_a_fair_morning(before, @walkers[i], @day, @shown_to(before.person))
  }

  (day, stick_on) = (@day, @stick_on())
  for i in 0..@walkers.size {
    invariant @shop.books.takings() == all_paid(@walkers)
    invariant every done in 0..i {
      had_a_fair_morning(
        (old @walkers)[done],
        @walkers[done],
        day,
        @shown_to((old @walkers)[done].person),
      )
    }

    person = @walkers[i].person
    quote = @quote_for(person)
    deeds = @walkers[i].pass_day(day, quote, stick_on)
    @shop.books.record_all(deeds)
    @diary.append(deeds.map(deed => Entry { day, person, deed }))
  }
}

// Shoes that came in today wait until tomorrow, which gives you the evening to pick their grade.
fn Game.work_the_bench(edit self) {
  claim @day == old @day
  claim every i, before in old @walkers { was_at_most_mended(before, @walkers[i], @day) }
  claim every i, before in old @walkers { got_the_grade_due(before, @walkers[i], @orders) }
  claim @worked_a_day_in_turn(old self)
  claim @cut_leather_once(old self, 0)
  claim @was_clear == (hours_worked(old @walkers, @walkers, @orders) == 0)

  var hours = @shop.hours_a_day()
  jobs = @jobs()
  for turn, job in jobs {
    invariant every i, before in old @walkers { was_at_most_mended(before, @walkers[i], @day) }
    invariant hours >= 0
      and hours_worked(old @walkers, @walkers, @orders) + hours == @shop.hours_a_day()
    invariant @cut_leather_once(old self, 0)
    invariant every done in 0..turn {
      if is_ready(@walker(jobs[done].person), @day, @orders, @shop) {
        hours == 0 and every later in done + 1..jobs.size {
          @walker(jobs[later].person) == (old self).walker(jobs[later].person)
        }
      }
    }

    invariant every later in turn..jobs.size {
      @walkers[Int(jobs[later].person)] == (old @walkers)[Int(jobs[later].person)]
    }

    if hours > 0 and job.ticket.brought < @day and not @lacks_leather_for(job) {
      spent = min(hours, job.hours_left())
      @work_on(job, spent)
      hours -= spent
    }
  }

  @was_clear = hours == @shop.hours_a_day()
}

fn Game.work_on_commission(edit self) {
  claim identical(@walkers, old @walkers) and @shop.leather == old @shop.leather
  claim went_by_its_terms(
    old @commissions,
    @commissions,
    @day,
    if @was_clear { @shop.hours_a_day() } else { 0 },
    false,
    @shop.books.commission_pay() - old @shop.books.commission_pay(),
  )

  pay = @commissions.pass_day(@day, if @was_clear { @shop.hours_a_day() } else { 0 })
  @shop.books.record_commission(pay)
}

// A promised repair is never held up, since its leather is always rushed.
pub fn Game.lacks_leather_for(self, job: Job) -> Bool {
  claim if job.ticket.price == 0 { not result }

  is_rushed = job.deal() == :promise or @orders.rushes_leather
  not job.is_begun() and not is_rushed and @shop.leather < @shop.leather_for(job.grade)
}

pub fn Game.is_stalled(self) -> Bool { @jobs().any(job => @lacks_leather_for(job)) }

fn Game.work_on(edit self, job: Job, hours: Count) {
  proved require @walker(job.person).ticket == job.ticket and job.ticket.brought < @day
  proved require job.grade == grade_due(job.ticket, job.person, @orders)
  claim every i, before in old @walkers { i == Int(job.person) or @walkers[i] == before }
  claim @day == old @day
  claim every i, before in old @walkers { was_at_most_mended(before, @walkers[i], @day) }
  claim every i, before in old @walkers { got_the_grade_due(before, @walkers[i], @orders) }

  if not job.is_begun() { @shop.cut_leather(job.grade, @month()) }

  edit walker = @walkers[Int(job.person)]
  walker.set_stage(:begun(job.grade, job.hours_left() - hours))
  if walker.collect(@day) is some(deed) {
    @shop.books.record(deed)
    @diary.push(Entry { day: @day, person: job.person, deed })
  }
}

pub Fate is Json
pub Entry is Json
pub Game is Json
