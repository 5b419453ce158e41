// How someone chooses a cobbler. They're given the prices and their own memory, and nothing else:
// not your queue, not the sole that you mean to fit, and not what the neighbors think.
import json { Json }
import ./calendar { days_a_year }
import ./folk { Person, Temper }
import ./soles { Sole }

// In whole dollars.
pub type Price = Int where it >= 1

pub type Days = Int where it >= 1
pub type Count = Int where it >= 0

pub table Choice | label: Str {
  nicks          | "Quick Nick"
  job            | "You, by the job"
  promise        | "You, by the year"
}

// The prices that one walker is quoted. Yours are none for a deal that you don't offer.
pub data Quote { nicks: Price, job: Price?, promise: Price? }

pub data Memory {
  // How long the last sole from each cobbler lasted.
  your_sole: Days,
  nicks_sole: Days,
  // How long they last waited at your shop, which fades. Nick keeps nobody waiting.
  your_wait: Count = 1,
  // How many promises in a row they've paid for without needing a repair.
  idle_years: Count = 0,
  // Until one of your soles has worn through or outlasted it, `your_sole` is only a guess.
  is_guessing: Bool = true,
}

// Everyone begins as Nick's customer, and expects a plain nailed sole from a stranger.
pub fn Memory.new(person: Person) -> Memory {
  Memory {
    your_sole: Sole(:yours(:nailed)).days_left(person.pace),
    nicks_sole: Sole(:nicks(:pasteboard)).days_left(person.pace),
  }
}

// A memory as the claims see it, with no limit on its numbers.
pub spec data Experience {
  your_sole: Days,
  nicks_sole: Days,
  your_wait: Int,
  idle_years: Int,
  is_guessing: Bool,
}

pub spec fn Memory.experience(self) -> Experience {
  Experience {
    your_sole: @your_sole,
    nicks_sole: @nicks_sole,
    your_wait: @your_wait,
    idle_years: @idle_years,
    is_guessing: @is_guessing,
  }
}

// The reckoning in exact numbers. It calls none of the code below, which is proved to follow it.
spec fn expected_cost(choice: Choice, quote: Quote, known: Experience, temper: Temper) -> Int? {
  ahead = temper.horizon
  wait = known.your_wait * temper.wet_day_cost
  match choice {
    :nicks => within(ahead, quote.nicks, known.nicks_sole)
    :job => within(ahead, (try quote.job) + wait, known.your_sole)
    :promise => {
      fee = try quote.promise
      within(ahead, fee + fee * known.idle_years / 5, 365) + within(ahead, wait, known.your_sole)
    }
  }
}

spec fn within(days: Int, cost: Int, lasts: Days) -> Int {
  if lasts >= days { cost } else { cost * days / lasts }
}

// The cheapest choice on offer, and in a tie, the smaller commitment.
pub spec fn best_buy(quote: Quote, known: Experience, temper: Temper) -> Choice {
  opaque

  nicks = expected_cost(:nicks, quote, known, temper)
  job = expected_cost(:job, quote, known, temper)
  promise = expected_cost(:promise, quote, known, temper)
  if beats(promise, nicks) and beats(promise, job) { return :promise }
  if beats(job, nicks) { :job } else { :nicks }
}

spec fn beats(offer: Int?, rival: Int?) -> Bool {
  offer is some(cost) and if rival is some(other) { cost < other }
}

// What a cost comes to within the horizon, if it falls due every so many days. It's always paid
// once, so nobody values the part of a sole's life that's further off than they look.
fn repeated(cost: Count, every_days: Days, temper: Temper) -> Int {
  claim result == within(temper.horizon, cost, every_days)

  max(cost, cost * temper.horizon / every_days)
}

// What they expect a choice to cost them within their horizon, counting wet days as money.
pub fn reckon(choice: Choice, quote: Quote, memory: Memory, temper: Temper) -> Int? {
  claim result == expected_cost(choice, quote, memory.experience(), temper)

  wet_feet = memory.your_wait * temper.wet_day_cost
  match choice {
    :nicks => repeated(quote.nicks, memory.nicks_sole, temper)
    :job => repeated((try quote.job) + wet_feet, memory.your_sole, temper)
    :promise => {
      // Each idle year makes the fee feel a fifth dearer.
      felt_fee = (try quote.promise) * (5 + memory.idle_years) / 5
      repeated(felt_fee, days_a_year, temper) + repeated(wet_feet, memory.your_sole, temper)
    }
  }
}

// A tie goes to the smaller commitment: Nick, then a job, then a promise.
pub fn choose(quote: Quote, memory: Memory, temper: Temper) -> Choice {
  claim result == best_buy(quote, memory.experience(), temper)
  claim reckon(result, quote, memory, temper) is some(least) and every other: Choice {
    if reckon(other, quote, memory, temper) is some(cost) { least <= cost }
  }

  claim if result == :job { quote.job is not none }
  claim if result == :promise { quote.promise is not none }

  var best = Choice.nicks
  var least = reckon(:nicks, quote, memory, temper) else panic("Nick always has a price")
  if reckon(:job, quote, memory, temper) is some(cost) and cost < least {
    (best, least) = (:job, cost)
  }

  if reckon(:promise, quote, memory, temper) is some(cost) and cost < least { best = :promise }
  best
}

pub proof fn a_price_rise_wins_nobody(quote: Quote, dearer: Price, memory: Memory, temper: Temper) {
  require quote.job is some(price) and price <= dearer
  require choose(quote, memory, temper) != :job
  claim choose(Quote { ..quote, job: dearer }, memory, temper) != :job
}

pub proof fn a_better_sole_loses_nobody(
  quote: Quote,
  memory: Memory,
  longer: Days,
  temper: Temper,
) {
  require memory.your_sole <= longer
  require choose(quote, memory, temper) != :nicks
  claim choose(quote, Memory { ..memory, your_sole: longer }, temper) != :nicks

  // A longer sole means fewer waits under a promise.
  wet_feet = memory.your_wait * temper.wet_day_cost
  rarer_is_cheaper(wet_feet * temper.horizon, memory.your_sole, longer)
  if quote.job is some(price) {
    // By the job, it means fewer bills as well.
    rarer_is_cheaper((price + wet_feet) * temper.horizon, memory.your_sole, longer)
  }
}

proof fn rarer_is_cheaper(cost: Int, days: Days, longer: Days) {
  require cost >= 0 and days <= longer
  claim cost / longer <= cost / days
}

pub Memory is Json
