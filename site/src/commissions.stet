// Orders for new boots from out of town, and what has become of those that you've accepted. Nothing
// here knows the townsfolk or the shelf, so the work can't take anything from them.
import json { Json }
import ./calendar { Day, Quarter }
import ./choice { Count }
import ./soles { Grade }

// The hours and the price are for one pair, and the leather is for all of them. `standing` is how
// many townsfolk have to be on your soles of that grade or better.
pub table Buyer | label: Str | grade: Grade | pairs: Size | hours: Size | leather: Size
    | price: Size | standing: Size {
  school  | "The school"          | :nailed   | 30 | 20 | 90  | 16 | 20
  quarry  | "The quarry"          | :stitched | 29 | 40 | 120 | 24 | 30
  railway | "The railway"         | :welted   | 26 | 50 | 150 | 40 | 40
  guides  | "The mountain guides" | :heirloom | 22 | 60 | 180 | 64 | 50
}

pub fn buyer_of(quarter: Quarter) -> Buyer { Buyer.all[quarter % 4] }

pub data Commission { accepted: Day, hours_done: Count = 0 }

pub fn Commission.quarter(self) -> Quarter { calendar.quarter_of(@accepted) }
pub fn Commission.buyer(self) -> Buyer { buyer_of(@quarter()) }
pub fn Commission.due(self) -> Day { calendar.closing_day(@quarter()) }

pub type Commissions { pub readonly current: Commission? = none }

pub fn Commissions.new() -> Commissions { Commissions {} }

pub fn Commissions.accept(edit self, today: Day) { @current = Commission { accepted: today } }

pub Commission is Json
pub Commissions is Json
