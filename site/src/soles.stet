// Soles, and how they wear. Nothing here knows the date, the weather or who paid what, so wear can
// come only from the steps walked and the sole fitted.
import json { Json }

// How many steps someone walks in a day.
pub type Pace = Int where it >= 1

type Life = Int where it >= 1

// The repairs that you can make. A life is in steps, and leather is in pieces.
pub table Grade | label: Str | life: Life | leather: Size | hours: Size {
  glued         | "Glued"    | 500_000    | 1             | 3
  nailed        | "Nailed"   | 1_000_000  | 2             | 6
  stitched      | "Stitched" | 2_000_000  | 3             | 10
  welted        | "Welted"   | 4_000_000  | 4             | 14
  heirloom      | "Heirloom" | 8_000_000  | 6             | 20
}

// What the rival, Quick Nick, sticks on.
pub table StickOn | life: Life {
  pasteboard      | 500_000
  rubber          | 650_000
  crepe           | 800_000
}

pub type Make = yours(Grade) | nicks(StickOn)

pub fn Make.life(self) -> Life {
  match self {
    :yours(grade) => grade.life
    :nicks(stick_on) => stick_on.life
  }
}

pub fn Make.label(self) -> Text {
  match self {
    :yours(grade) => grade.label
    :nicks(stick_on) => "Nick's {stick_on.name}"
  }
}

// Other files can't write these fields, so they can only fit a new sole or walk on an old one.
pub type Sole { pub readonly make: Make, pub readonly walked: Int }
  claim 0 <= @walked <= @make.life()

pub fn Sole.new(make: Make) -> Sole {
  claim result.make == make and result.steps_left() == make.life()

  Sole { make, walked: 0 }
}

pub fn Sole.steps_left(self) -> Int { @make.life() - @walked }
pub fn Sole.is_worn_through(self) -> Bool { @steps_left() == 0 }
pub fn Sole.is_yours(self) -> Bool { @make is :yours(_) }

pub fn Sole.is_at_least(self, grade: Grade) -> Bool {
  @make is :yours(fitted) and Int(fitted) >= Int(grade)
}

// This rounds up, so that only a sole with a hole in it has 0% left.
pub fn Sole.percent_left(self) -> Int { (@steps_left() * 100).ceil_div(@make.life()) }

pub fn Sole.after(self, steps: Int) -> Sole {
  require steps >= 0
  claim result.make == @make
  claim result.steps_left() == max(0, @steps_left() - steps)

  Sole { ..self, walked: @walked + min(steps, @steps_left()) }
}

// The sole wears through on exactly this many days' walking, and not a day sooner.
pub fn Sole.days_left(self, pace: Pace) -> Int {
  claim result >= 0
  claim (result - 1) * pace < @steps_left() <= result * pace

  @steps_left().ceil_div(pace)
}

pub fn Sole.days_worn(self, pace: Pace) -> Int { @walked.ceil_div(pace) }

pub Grade is Json
pub StickOn is Json
pub Make is Json
pub Sole is Json
