import ./game { Move }
import ./helpers { fitting, game_with, pass_days }

test "every sole wears through on the very day forecast" (moves: List<Move>, days: u8) {
  var town = game_with([:order(:rush_leather(true))] + moves)
  pass_days(edit town, days)
  foretold = dues(town)
  for _ in 0..120 {
    town.pass_day()
    for due in foretold {
      sole = town.walker(due.person).sole
      has_given_out = sole.is_worn_through() or sole.walked == 0
      if town.day <= due.day and town.fate == :trading {
        expect has_given_out == (town.day == due.day)
      }
    }
  }
}

test "the outlook comes true for a cobbler who buys leather in their own way" {
  var town = game_with([:order(:offer_promise(true))])
  outlook = look_ahead(town)
  while town.day < 1094 {
    if town.shop.leather < 20 { town.play(:buy_leather(:side)) }
    town.pass_day()
  }

  expect outlook.pages.size == 36
  expect outlook.pages.map(page => (page.repairs, page.jobs, page.fees))
    == town.shop.books.pages().map(page => (page.repairs, page.jobs, page.fees))
}

test "the outlook sees an eviction coming, and has no months after it" {
  town = game_with([:order(:take_jobs(false))])
  outlook = look_ahead(town)
  expect outlook.eviction == 333
  expect columns(town, outlook)[10..12].map(column => column.repairs) == [some(0), none]
  expect outlook.year_from(0).rent == 660 and outlook.year_from(12) == Page {}
}

test "heirloom soles schedule a boom and then a long drought" {
  town = game_with(
    [:buy_tool(:press), :order(:offer_promise(true)), :order(:take_jobs(false))]
      + fitting(:promise, :heirloom)
  )
  found = spells(columns(town, look_ahead(town)))
  expect found[0].trade == :boom
  expect found[1].trade == :drought and found[1].months() >= 10
}

test "a drought takes three quiet months, and a boom only one busy one" {
  repairs: List<Int?> = [12, 11, 2, 2, 3, 0, 2, 1, 20, 12, 0, 0, none]
  months = List.filled_by(repairs.size, i => Column { month: i, dues: [], repairs: repairs[i] })
  expect spells(months).map(spell => (spell.trade, spell.from, spell.to))
    == [(:boom, 0, 0), (:drought, 5, 7), (:boom, 8, 9)]
  expect spells([]) == []
}
