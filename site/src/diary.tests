import ./helpers { late_school, pass_to }
import ./words

fn news(town: Game, count: Size) -> List<Text> {
  latest_lines(town, count).map(line => words.event_text(line.event))
}

test "a day reads from the town's doings to the commission's, and then your moves" {
  var town = late_school()
  pass_to(edit town, "9 June, Year 2")
  town.play(:send_to_nick(:greta))
  expect news(town, 3) == [
    "You sent Greta Holm to Nick",
    "You made pair 21 of 30 for the school",
    "Greta Holm brought in a worn pair",
  ]
}

test "a commission has no outcome in the diary until it ends, and then has for 30 days" {
  var town = late_school()
  while town.commissions.current is not none {
    expect latest_outcome(town) is none
    town.pass_day()
  }

  for _ in 0..30 {
    expect latest_outcome(town) == town.commissions.past[0]
    town.pass_day()
  }

  expect latest_outcome(town) is none
}
