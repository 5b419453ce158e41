import ./game { Move }
import ./helpers { game_with, pass_days }

fn advice_after(moves: [Move], days: Int) -> Advice? {
  var town = game_with(moves)
  pass_days(edit town, days)
  for_town(town)
}

test "Crispin speaks to what's wrong" {
  expect advice_after([], 0) == :welcome
  expect advice_after([], 1) is none
  expect advice_after([], 30) == :no_leather
  expect advice_after([:order(:rush_leather(true))], 30) == :bare_shelf
  expect advice_after([:order(:charge(10))], 1) == :below_cost
  expect advice_after([:order(:charge(60))], 1) == :unpopular
  expect advice_after([:order(:charge(60))], 200) == :in_debt
  expect advice_after([:order(:charge(60))], 400) == :shut
}

test "once the town knows your work, he tells you to charge for it" {
  var town = game_with([:order(:rush_leather(true))])
  pass_days(edit town, 20)
  town.play(:buy_leather(:bale))
  pass_days(edit town, 240)
  town.play(:buy_leather(:bundle))
  expect for_town(town) == :try_promise

  // By now, the first soles have shown how long they last.
  pass_days(edit town, 240)
  town.play(:buy_leather(:bundle))
  expect for_town(town) == :too_cheap
}

expect Advice.welcome.text.contains("${game.rent} a month")
expect Advice.in_debt.text.contains("${game.debt_limit}")
