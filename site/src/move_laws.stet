// What a move of yours may do, told from the town before and after it. game.stet proves these of
// every move.
import ./choice { Price }
import ./folk { Gait }
import ./game { Game, Move }
import ./market
import ./orders { Deal, Order }
import ./soles { Grade, StickOn }
import ./walker { Walker }

pub spec fn took_no_time(before: Game, after: Game) -> Bool {
  after.day == before.day
    and after.fate == before.fate
    and after.nicks_price == before.nicks_price
    and after.was_clear == before.was_clear
}

// No move can change a memory, cut a promise short or have anyone pay you.
pub spec fn kept_memories_and_promises(before: Game, after: Game) -> Bool {
  every i, was in before.walkers {
    now = after.walkers[i]
    now.memory == was.memory and now.promise == was.promise and now.paid_you == was.paid_you
  }
}

// The move sends this walker, whose shoes are in your open shop with a bill to pay, and not begun.
spec fn sends(town: Game, move: Move, walker: Walker) -> Bool {
  ticket = walker.ticket else return false
  town.fate == :trading
    and move == :send_to_nick(walker.person)
    and ticket.price != 0
    and ticket.stage is not :begun(_, _)
}

// They've left your shop on a new sole of Nick's, and have paid him for it.
spec fn was_sent(before: Walker, after: Walker, price: Price, stick_on: StickOn) -> Bool {
  after.ticket is none
    and after.sole.make == :nicks(stick_on)
    and after.sole.walked == 0
    and after.paid_nick == before.paid_nick + price
}

// No move can change a sole or a bill, but for the one pair that you send to Nick.
pub spec fn touched_only_the_pair_sent(before: Game, after: Game, move: Move) -> Bool {
  every i, was in before.walkers {
    now = after.walkers[i]
    if sends(before, move, was) {
      was_sent(was, now, before.nicks_price, market.nicks_stick_on(before.year()))
    } else {
      now.sole == was.sole
        and now.ticket?.price == was.ticket?.price
        and now.ticket?.brought == was.ticket?.brought
        and now.paid_nick == was.paid_nick
    }
  }
}

// Whoever holds a promise, or is owed a repair under one, is left with just what they had.
pub spec fn left_promised_pairs_alone(before: Game, after: Game) -> Bool {
  every i, was in before.walkers {
    now = after.walkers[i]
    if was.promise is not none or was.ticket?.price == 0 {
      now.sole == was.sole
        and now.ticket?.price == was.ticket?.price
        and now.paid_nick == was.paid_nick
    }
  }
}

// Whoever pays had a hole and an unpaid bill, and is left with neither.
pub spec fn charged_nobody_twice(before: Game, after: Game) -> Bool {
  every i, was in before.walkers {
    now = after.walkers[i]
    if now.paid_you + now.paid_nick != was.paid_you + was.paid_nick {
      was.sole.is_worn_through()
        and (was.ticket?.price else 0) > 0
        and not now.sole.is_worn_through()
        and now.ticket is none
    }
  }
}

spec fn may_fit(town: Game, grade: Grade) -> Bool {
  town.fate == :trading and town.shop.can_make(grade)
}

// A pick changes only its own repair, and only until that's begun, so no work is done twice.
pub spec fn changed_only_the_repair_picked(before: Game, after: Game, move: Move) -> Bool {
  every i, was in before.walkers {
    stage = was.ticket?.stage
    if move is :pick_grade(person, grade)
        and person == was.person
        and stage is some(:waiting(_))
        and may_fit(before, grade) {
      after.walkers[i].ticket?.stage == :waiting(grade)
    } else if not sends(before, move, was) {
      after.walkers[i].ticket?.stage == stage
    }
  }
}

// A standing order for soles stands until you give another for the same deal and gait.
pub spec fn grades_are_as_last_set(before: Game, after: Game, move: Move) -> Bool {
  every deal: Deal {
    every gait: Gait {
      if move is :order(:fit(its_deal, its_gait, grade))
          and (its_deal, its_gait) == (deal, gait)
          and may_fit(before, grade) {
        after.orders.grade(deal, gait) == grade
      } else {
        after.orders.grade(deal, gait) == before.orders.grade(deal, gait)
      }
    }
  }
}

spec fn order_given(town: Game, move: Move) -> Order? {
  if town.fate == :trading and move is :order(order) { some(order) } else { none }
}

pub spec fn prices_are_as_last_set(before: Game, after: Game, move: Move) -> Bool {
  (given, was, now) = (order_given(before, move), before.orders, after.orders)
  now.job_price == (if given is some(:charge(price)) { price } else { was.job_price })
    and every gait: Gait {
      fee = now.terms[Int(gait)].fee
      if given is some(:ask_fee(its_gait, asked)) and its_gait == gait {
        fee == asked
      } else {
        fee == was.terms[Int(gait)].fee
      }
    }
}

pub spec fn switches_are_as_last_set(before: Game, after: Game, move: Move) -> Bool {
  (given, was, now) = (order_given(before, move), before.orders, after.orders)
  now.takes_jobs == (if given is some(:take_jobs(is_on)) { is_on } else { was.takes_jobs })
    and now.offers_promise
      == (if given is some(:offer_promise(is_on)) { is_on } else { was.offers_promise })
    and now.rushes_leather
      == (if given is some(:rush_leather(is_on)) { is_on } else { was.rushes_leather })
    and now.stops_for_commissions
      == (if given is some(:stop_for_commissions(is_on)) {
        is_on
      } else {
        was.stops_for_commissions
      })
}

// You get what you ask for if the till covers it, and pay for what you get.
pub spec fn bought_what_was_asked(before: Game, after: Game, move: Move) -> Bool {
  till = before.shop.books.cash
  match move {
    _ if before.fate != :trading => after.shop == before.shop
    :buy_leather(lot) if lot.price(before.month()) <= till =>
      after.shop.bought(before.shop, lot.pieces, [], lot.price(before.month()))
    :buy_tool(tool) if tool.price <= till and not before.shop.tools.has(tool) =>
      after.shop.bought(before.shop, 0, [tool], tool.price)
    :accept_commission if before.may_accept() =>
      after.shop.bought(before.shop, -before.buyer().leather, [], 0)
    else => after.shop == before.shop
  }
}

// A commission begins just when you accept one that you may. No move works on one, or ends it.
pub spec fn began_only_the_commission_accepted(before: Game, after: Game, move: Move) -> Bool {
  (was, now) = (before.commissions, after.commissions)
  now.past == was.past
    and if move == :accept_commission and before.may_accept() {
      now.current?.accepted == before.day and now.current?.hours_done == 0
    } else {
      now.current == was.current
    }
}
