// The laws speak of one day. These tests follow every promise in town from its signing until its
// last repair is handed back.
import ./game { Game, Move }
import ./helpers { Plan, adopt, fitting, game_with }

// What one customer knows, from their own receipts and their own feet.
data Notebook {
  covered_through: Int = -1,
  steps_left: Int,
  due_back: Int? = none,
  free_repairs: Int = 0,
}

fn open_notebooks(town: Game) -> List<Notebook> {
  town.walkers.map(walker => Notebook { steps_left: walker.sole.steps_left() })
}

fn watch_a_day(edit town: Game, edit notebooks: List<Notebook>) {
  if town.fate != :trading { return }
  paid = town.walkers.map(walker => walker.paid_you + walker.paid_nick)
  town.pass_day()

  var fees = [0; 80]
  for entry in town.diary {
    if entry.day == town.day and entry.deed is :signed(fee) | :renewed(fee) {
      edit notebook = notebooks[Int(entry.person)]
      expect town.day > notebook.covered_through
      if entry.deed is :renewed(_) { expect town.day == notebook.covered_through + 1 }
      notebook.covered_through = town.day + 364
      fees[Int(entry.person)] = fee
    }
  }

  for i, walker in town.walkers {
    edit notebook = notebooks[i]
    is_covered = town.day <= notebook.covered_through
    notebook.steps_left -= walker.person.pace
    if is_covered and notebook.steps_left <= 0 and notebook.due_back is none {
      // At worst, every pair in the shop takes 20 hours, at 8 a day.
      notebook.due_back = town.day + (town.jobs().size * 20).ceil_div(8)
    }

    if is_covered or notebook.due_back is not none {
      expect walker.paid_you + walker.paid_nick == paid[i] + fees[i]
    }

    if notebook.due_back is some(due_back) {
      if walker.ticket is none {
        expect walker.sole.is_yours() and walker.sole.walked == 0
        notebook.due_back = none
        notebook.free_repairs += 1
      } else {
        expect town.day < due_back
      }
    }

    if walker.sole.walked == 0 { notebook.steps_left = walker.sole.make.life() }
  }
}

type Turns = List<(Move, u8)> where it.size <= 6

test "on any plan, every promised repair in town comes back mended and free" (
  first: Plan,
  second: Plan,
  turns: Turns,
) {
  var town = Game()
  var notebooks = open_notebooks(town)
  adopt(edit town, Plan { ..first, offer: :promises })
  for _ in 0..30 { watch_a_day(edit town, edit notebooks) }

  adopt(edit town, second)
  for (move, days) in turns {
    town.play(move)
    for _ in 0..days { watch_a_day(edit town, edit notebooks) }
  }

  // The first month's promises all run out.
  for _ in town.day..420 { watch_a_day(edit town, edit notebooks) }
  expect notebooks.any(notebook => notebook.free_repairs > 0)
}

test "repairs that are still queued when their promises lapse come back mended and free" {
  var town = game_with(
    [:buy_tool(:press), :order(:offer_promise(true)), :order(:take_jobs(false))]
      + fitting(:promise, :glued)
  )
  var notebooks = open_notebooks(town)
  for _ in 0..330 {
    if town.shop.leather < 20 { town.play(:buy_leather(:bale)) }
    watch_a_day(edit town, edit notebooks)
  }

  // The whole town's glued soles now give out faster than heirlooms can be made.
  for move in fitting(:promise, :heirloom) { town.play(move) }
  town.play(:order(:offer_promise(false)))
  for _ in 0..3 { town.play(:buy_leather(:bale)) }
  for _ in 0..60 { watch_a_day(edit town, edit notebooks) }
  expect town.walkers.count(walker => walker.promise is none and walker.ticket?.price == 0) == 8

  for _ in 0..100 { watch_a_day(edit town, edit notebooks) }
  expect town.fate == :trading
  expect town.jobs().is_empty()
  expect notebooks.all(notebook => notebook.due_back is none)
}
