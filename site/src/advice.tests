import ./forecast
import ./game { Move }
import ./helpers { fitting, game_with, pass_days, pass_to, stitched_start }

fn advice_for(town: Game) -> Advice? { for_town(town, forecast.look_ahead(town)) }

fn advice_after(moves: [Move], days: Int) -> Advice? {
  var town = game_with(moves)
  pass_days(edit town, days)
  advice_for(town)
}

test "Crispin speaks to what's wrong" {
  expect advice_after([], 0) == :welcome
  expect advice_after([], 1) is none
  expect advice_after([], 30) == :no_leather
  expect advice_after([:order(:rush_leather(true))], 30) == :bare_shelf
  expect advice_after([:order(:charge(10))], 1) == :below_cost
  expect advice_after([:order(:charge(60))], 1) == :unpopular
  expect advice_after([:order(:charge(60))], 200) == :in_debt
  expect advice_after([:order(:charge(60))], 400) == :shut
}

test "once the town knows your work, he tells you to charge for it" {
  var town = game_with([:order(:rush_leather(true))])
  pass_days(edit town, 20)
  town.play(:buy_leather(:bale))
  pass_days(edit town, 240)
  town.play(:buy_leather(:bundle))
  expect advice_for(town) == :try_promise

  // By now, the first soles have shown how long they last.
  pass_days(edit town, 240)
  town.play(:buy_leather(:bundle))
  expect advice_for(town) == :too_cheap
}

test "a near eviction comes before his welcome, but after a stalled bench and an overdrawn till" {
  ruinous =
    [:buy_tool(:press), :order(:rush_leather(true)), :order(:charge(1))] + fitting(:job, :heirloom)
  expect advice_after(ruinous, 0) == :eviction

  var stalled = game_with([:buy_tool(:press), :order(:charge(1))] + fitting(:job, :heirloom))
  pass_days(edit stalled, 33)
  var overdrawn = game_with(ruinous)
  pass_days(edit overdrawn, 30)
  for (town, said) in [(stalled, Advice.no_leather), (overdrawn, Advice.in_debt)] {
    expect forecast.look_ahead(town).eviction is some(day) and day - town.day <= 180
    expect advice_for(town) == said
  }
}

test "he names a commission on the day that it opens, if you have its standing and tool" {
  var town = stitched_start()
  expect advice_for(town) == :commission
  town.pass_day()
  expect advice_for(town) != :commission

  // Leather can be bought on the day, but nobody is on welted soles for the railway.
  pass_to(edit town, "1 July, Year 2")
  expect town.lacks_for(:quarry) == [:leather(town.shop.leather)]
    and advice_for(town) == :commission
  pass_to(edit town, "1 October, Year 2")
  town.play(:buy_tool(:awl))
  expect advice_for(town) != :commission

  var unequipped = helpers.heirloom_start()
  pass_to(edit unequipped, "1 October, Year 2")
  expect advice_for(unequipped) != :commission
  unequipped.play(:buy_tool(:awl))
  expect advice_for(unequipped) == :commission
}

test "something urgent comes before a commission" {
  var town = stitched_start()
  for move in [Move.buy_tool(:press), :buy_tool(:treadle), :order(:charge(1))] { town.play(move) }
  expect town.has_fresh_offer() and advice_for(town) == :eviction
}

expect Advice.welcome.text.contains("${game.rent} a month")
expect Advice.in_debt.text.contains("${game.debt_limit}")
