// How the page writes things.
import ./calendar
import ./commissions { Buyer, Commission, Outcome }
import ./diary { Event }
import ./soles { Make }
import ./walker { Deed }

pub fn dollars(amount: Int) -> Text {
  if amount < 0 { "−${(-amount).with_commas()}" } else { "${amount.with_commas()}" }
}

pub fn cents(amount: Int) -> Text { "${amount / 100}.{(amount % 100).zero_pad(2)}" }

// Names up to three, and counts the rest.
pub fn some_of(names: [Text]) -> Text {
  if names.size <= 3 {
    names.join(", ")
  } else {
    "{names[..3].join(", ")} and {names.size - 3} more"
  }
}

pub fn deed_text(name: Str, deed: Deed) -> Text {
  match deed {
    :brought_in => "{name} brought in a worn pair"
    :signed(fee) => "{name} took your promise for {dollars(fee)}"
    :renewed(fee) => "{name} renewed for {dollars(fee)}"
    :lapsed => "{name} let your promise lapse"
    :chose_nick => "{name} went to Nick"
    :walked_out => "{name} gave up waiting, and went to Nick"
    :collected(grade, 0) => "{name} got {grade.name} soles, as promised"
    :collected(grade, price) => "{name} paid {dollars(price)} for {grade.name} soles"
    :sent_to_nick => "You sent {name} to Nick"
  }
}

// How the middle of a sentence speaks of a buyer, and the words that agree with that name.
data Wording { name: Text, offers: Text, them: Text }

table wording(buyer: Buyer) -> Wording {
  :school  => Wording { name: "the school", offers: "offers", them: "it" }
  :quarry  => Wording { name: "the quarry", offers: "offers", them: "it" }
  :railway => Wording { name: "the railway", offers: "offers", them: "it" }
  :guides  => Wording { name: "the mountain guides", offers: "offer", them: "them" }
}

pub fn buyer_name(buyer: Buyer) -> Text { wording(buyer).name }

pub fn withheld_text(buyer: Buyer, year: Int) -> Text {
  Wording { offers, them, .. } = wording(buyer)
  "{buyer.label} {offers} nothing in Year {year}, since you let {them} down."
}

pub fn pairs_text(commission: Commission) -> Text {
  "{commission.pairs_made()} of {commission.buyer().pairs} pairs"
}

pub fn outcome_text(outcome: Outcome) -> Text {
  buyer = outcome.commission.buyer()
  (name, date, pay) = (buyer_name(buyer), calendar.day_text(outcome.day), dollars(outcome.pay()))
  pairs = pairs_text(outcome.commission)
  match outcome.end() {
    :finished => "You finished all {buyer.pairs} pairs for {name} on {date}, and got {pay}."
    :missed => "You made {pairs} for {name} by {date}, and got {pay}, at half price."
    :cut_short => "You'd made {pairs} for {name}, which added {pay} to your fortune, at half price."
  }
}

// A line of the diary.
pub fn event_text(event: Event) -> Text {
  match event {
    :deed(person, deed) => deed_text(person.full_name, deed)
    :accepted(commission) => {
      buyer = commission.buyer()
      "You agreed to make {buyer.pairs} pairs for {buyer_name(buyer)}"
    }
    :made_pair(commission) => {
      buyer = commission.buyer()
      "You made pair {commission.pairs_made()} of {buyer.pairs} for {buyer_name(buyer)}"
    }
    :ended(outcome) => ending_text(outcome)
  }
}

fn ending_text(outcome: Outcome) -> Text {
  buyer = outcome.commission.buyer()
  (pairs, pay) = (pairs_text(outcome.commission), dollars(outcome.pay()))
  match outcome.end() {
    :finished => "{buyer.label} paid {pay} for all {buyer.pairs} pairs"
    :missed => "{buyer.label} paid {pay}, half price, for {pairs}"
    :cut_short => "The eviction left {buyer_name(buyer)} with {pairs}, for {pay}"
  }
}

// The class that gives a sole its color.
pub table make_class(make: Make) -> Literal {
  :nicks(_)         => "make-nicks"
  :yours(:glued)    => "make-glued"
  :yours(:nailed)   => "make-nailed"
  :yours(:stitched) => "make-stitched"
  :yours(:welted)   => "make-welted"
  :yours(:heirloom) => "make-heirloom"
}

expect some_of(["a", "b", "c", "d", "e"]) == "a, b, c and 2 more"
expect dollars(12_345) == "$12,345"
expect dollars(-60) == "−$60"
expect Buyer.all.all(buyer => buyer_name(buyer) == buyer.label.lower_ascii())
