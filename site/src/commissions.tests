import ./game { Game }
import ./helpers { game_with, pass_days, stitched_start }

test "each quarter has its buyer, the same every year, and is due on its last day" {
  year = each(0, 1, 9)
  for (quarter, buyer, opens, due) in [
    (0, Buyer.school, "1 Apr", "30 Jun"),
    (1, Buyer.quarry, "1 Jul", "30 Sep"),
    (2, Buyer.railway, "1 Oct", "31 Dec"),
    (3, Buyer.guides, "1 Jan", "31 Mar"),
  ] {
    commission = Commission { accepted: calendar.opening_day(year * 4 + quarter) }
    expect commission.buyer() == buyer
    expect [commission.accepted, commission.due()].map(calendar.short_date_text) == [opens, due]
  }
}

test "on the first day, you lack the school's standing and leather, and can't accept" {
  expect Game().lacks_for(:school) == [:standing(0), :leather(60)]
  expect Game().lacks_for(:guides) == [:standing(0), :tool(:press), :leather(60)]
  expect game_with([:accept_commission]) == Game()
}

test "accepting takes all the leather at once, knife or no knife, and only once" {
  var town = stitched_start()
  expect (town.shop.books.cash, town.shop.leather, town.shod_count()) == (703, 150, 47)
  if each(false, true) { town.play(:buy_tool(:knife)) }
  town.play(:accept_commission)
  expect town.shop.leather == 60

  town.play(:buy_leather(:side))
  town.play(:accept_commission)
  expect town.shop.leather == 100
}

test "it can be accepted on the quarter's last day but one, and not on its last" {
  var town = stitched_start()
  pass_days(edit town, 89)
  expect calendar.date_text(town.day) == "29 June, Year 2" and town.can_accept()
  town.pass_day()
  expect town.lacks_for(:school) == [] and not town.can_accept()
}

test "standing counts your soles of the grade or better, worn through or not" {
  var town = game_with([:buy_tool(:awl), :order(:rush_leather(true))])
  town.play(:order(:fit(:job, :light, :welted)))
  town.play(:order(:fit(:job, :heavy, :nailed)))
  pass_days(edit town, 45)
  expect town.walker(:mabel).sole.make == :yours(:nailed)
  expect town.walker(:mabel).sole.is_worn_through()

  counts = Grade.all.map(grade => town.walkers.count(walker => walker.sole.make == :yours(grade)))
  expect counts[1] > 0 and counts[2] > 0 and counts[3] > 0
  for i, grade in Grade.all { expect town.standing(grade) == counts[i..].sum() }
}
