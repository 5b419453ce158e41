import ./calendar
import ./folk { Gait }
import ./game { Game, Move }
import ./market { Lot }
import ./orders { Deal, Tag }
import ./shop { Tool }
import ./soles { Grade }

pub fn game_with(moves: [Move]) -> Game {
  var game = Game()
  for move in moves { game.play(move) }
  game
}

pub fn pass_days(edit game: Game, days: Int) {
  for _ in 0..days { game.pass_day() }
}

pub const promises_only: List<Move> = [:order(:take_jobs(false)), :order(:offer_promise(true))]

// The moves that give every gait the same grade.
pub fn fitting(deal: Deal, grade: Grade) -> List<Move> {
  Gait.all.map(gait => Move.order(:fit(deal, gait, grade)))
}

// A drawn number is mostly tiny or huge, so plans draw from prices at which the town is divided.
pub table Rate | job: Tag | light_fee: Tag | middling_fee: Tag | heavy_fee: Tag {
  usual        | 18       | 30             | 50                | 80
  cheap        | 8        | 15             | 25                | 40
  firm         | 26       | 40             | 65                | 100
  dear         | 36       | 55             | 85                | 140
}

pub type Offer = jobs | promises | both

pub data Plan {
  offer: Offer,
  job_rate: Rate,
  promise_rate: Rate,
  job_grades: [Grade; 3],
  promise_grades: [Grade; 3],
  tools: [Bool; 5],
}

pub const mixed_plan = Plan {
  offer: :both,
  job_rate: :firm,
  promise_rate: :usual,
  job_grades: [:nailed, :stitched, :stitched],
  promise_grades: [:stitched, :stitched, :welted],
  tools: [true; 5],
}

pub fn adopt(edit game: Game, plan: Plan) {
  for tool in Tool.all {
    if plan.tools[Int(tool)] { game.play(:buy_tool(tool)) }
  }

  game.play(:order(:take_jobs(plan.offer != :promises)))
  game.play(:order(:offer_promise(plan.offer != :jobs)))
  game.play(:order(:charge(plan.job_rate.job)))
  game.play(:order(:ask_fee(:light, plan.promise_rate.light_fee)))
  game.play(:order(:ask_fee(:middling, plan.promise_rate.middling_fee)))
  game.play(:order(:ask_fee(:heavy, plan.promise_rate.heavy_fee)))
  for gait in Gait.all {
    game.play(:order(:fit(:job, gait, plan.job_grades[Int(gait)])))
    game.play(:order(:fit(:promise, gait, plan.promise_grades[Int(gait)])))
  }
}

// 1 April, Year 2, after a year of stitched repairs, with a bale just bought.
pub fn stitched_start() -> Game {
  var game = game_with([:order(:rush_leather(true)), :order(:charge(26))])
  pass_days(edit game, 183)
  game.play(:order(:charge(42)))
  pass_days(edit game, 182)
  game.play(:buy_leather(:bale))
  game
}

// Passes days until the date reads like this, as in "16 June, Year 2".
pub fn pass_to(edit game: Game, date: Str) {
  while calendar.date_text(game.day) != date {
    expect game.fate == :trading
    game.pass_day()
  }
}

// 18 April, Year 2, of the stitched start, with the lamp, and the school's commission just
// accepted.
pub fn late_school() -> Game {
  var game = stitched_start()
  game.play(:buy_tool(:lamp))
  pass_to(edit game, "18 April, Year 2")
  game.play(:accept_commission)
  game
}

// The town on this day, after fitting heirlooms under promise from the first, at these fees.
pub fn heirloom_town(day: Int, fees: [(Gait, Tag)] = []) -> Game {
  var game = game_with(promises_only + [:buy_tool(:press)] + fitting(:promise, :heirloom))
  for (gait, fee) in fees { game.play(:order(:ask_fee(gait, fee))) }
  pass_days(edit game, day)
  expect game.day == day
  game
}

// The same on 1 July, Year 2, as the quarry's commission opens.
pub fn heirloom_start() -> Game { heirloom_town(456) }

// Passes a day as the forecast counts on you to, with jobs on and rushing unticked.
pub fn pass_day_buying_bundles(edit game: Game) {
  if game.shop.leather < 6 and Lot.bundle.price(game.month()) <= game.shop.books.cash {
    game.play(:buy_leather(:bundle))
  }

  game.pass_day()
}

pub fn buy_bundles_to(edit game: Game, date: Str) {
  while calendar.date_text(game.day) != date {
    expect game.fate == :trading
    pass_day_buying_bundles(edit game)
  }
}
