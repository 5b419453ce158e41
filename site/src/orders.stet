// Your standing orders: what you charge, and what you fit unless you say otherwise.
import json { Json }
import ./choice { Price, Quote }
import ./folk { Gait }
import ./soles { Grade }

pub table Deal | label: Str {
  job          | "By the job"
  promise      | "Under promise"
}

pub const highest_price = 150

// A price that the shop's sliders can be set to.
pub type Tag = Int where 1 <= it <= highest_price

pub data Terms { fee: Tag, job_grade: Grade = :stitched, promise_grade: Grade = :stitched }

pub data Orders {
  takes_jobs: Bool = true,
  job_price: Tag = 18,
  offers_promise: Bool = false,
  // There's one for each Gait.
  terms: [Terms; 3] = [Terms { fee: 30 }, Terms { fee: 50 }, Terms { fee: 80 }],
  // Whether to rush leather from the tannery for a paying job, if the shelf is bare.
  rushes_leather: Bool = false,
  // Whether the clock stops as a commission opens, if you have its standing and its tool.
  stops_for_commissions: Bool = true,
}

pub fn Orders.fee(self, gait: Gait) -> Tag { @terms[Int(gait)].fee }

pub fn Orders.grade(self, deal: Deal, gait: Gait) -> Grade {
  match deal {
    :job => @terms[Int(gait)].job_grade
    :promise => @terms[Int(gait)].promise_grade
  }
}

pub fn Orders.quote(self, gait: Gait, nicks_price: Price) -> Quote {
  Quote {
    nicks: nicks_price,
    job: if @takes_jobs { @job_price } else { none },
    promise: if @offers_promise { @fee(gait) } else { none },
  }
}

pub type Order =
  | take_jobs(Bool)
  | charge(Tag)
  | offer_promise(Bool)
  | ask_fee(Gait, Tag)
  | fit(Deal, Gait, Grade)
  | rush_leather(Bool)
  | stop_for_commissions(Bool)

pub fn Orders.apply(edit self, order: Order) {
  match order {
    :take_jobs(is_on) => @takes_jobs = is_on
    :charge(price) => @job_price = price
    :offer_promise(is_on) => @offers_promise = is_on
    :ask_fee(gait, fee) => @terms[Int(gait)].fee = fee
    :fit(:job, gait, grade) => @terms[Int(gait)].job_grade = grade
    :fit(:promise, gait, grade) => @terms[Int(gait)].promise_grade = grade
    :rush_leather(is_on) => @rushes_leather = is_on
    :stop_for_commissions(is_on) => @stops_for_commissions = is_on
  }
}

pub Terms is Json
pub Orders is Json
