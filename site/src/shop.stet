// What you own: the till, the leather and the tools.
import json { Json }
import ./bench_laws { supplied }
import ./books { Books }
import ./calendar { Month }
import ./choice { Count }
import ./market { Lot }
import ./soles { Grade }

pub table Tool | label: Str        | price: Size | effect: Str {
  lamp         | "Bench lamp"      | 60          | "Adds 2 hours to your working day."
  awl          | "Welting awl"     | 100         | "Lets you fit welted soles."
  knife        | "Skiving knife"   | 220         | "Saves 1 leather on stitched or better."
  press        | "Sole press"      | 240         | "Lets you fit heirloom soles."
  treadle      | "Treadle machine" | 400         | "Adds 6 hours of work to your day."
}

pub table tool_for(grade: Grade) -> Tool? {
  :welted   => some(:awl)
  :heirloom => some(:press)
  else      => none
}

pub data Shop { books: Books = Books(), leather: Count = 60, tools: List<Tool> = [] }

pub fn Shop.can_make(self, grade: Grade) -> Bool { @tools.has(tool_for(grade) else return true) }

pub fn Shop.hours_a_day(self) -> Count {
  8 + (if @tools.has(:lamp) { 2 } else { 0 }) + (if @tools.has(:treadle) { 6 } else { 0 })
}

pub fn Shop.leather_for(self, grade: Grade) -> Count {
  if @tools.has(:knife) and grade.leather >= 3 { grade.leather - 1 } else { grade.leather }
}

pub fn Shop.can_afford(self, price: Int) -> Bool { price <= @books.cash }

pub spec fn Shop.bought(self, before: Shop, pieces: Int, tools: [Tool], price: Int) -> Bool {
  @leather == before.leather + pieces
    and @tools == before.tools + tools
    and @books.cash == before.books.cash - price
}

pub fn Shop.buy_leather(edit self, lot: Lot, month: Month) {
  claim identical(self, old self) or @books.cash >= 0

  if not @can_afford(lot.price(month)) { return }
  @books.pay(:leather, lot.price(month))
  @leather += lot.pieces
}

pub fn Shop.buy_tool(edit self, tool: Tool) {
  claim identical(self, old self) or (@books.cash >= 0 and not old @tools.has(tool))

  if @tools.has(tool) or not @can_afford(tool.price) { return }
  @books.pay(:tools, tool.price)
  @tools.push(tool)
}

// Takes a sole's leather off the shelf. Any that's missing is rushed from the tannery, on credit
// if need be.
pub fn Shop.cut_leather(edit self, grade: Grade, month: Month) {
  claim supplied(
    @leather_for(grade),
    old @leather,
    @leather,
    @books.spent() - old @books.spent(),
    market.leather_cents(month),
  )

  needed = @leather_for(grade)
  from_shelf = min(needed, @leather)
  @leather -= from_shelf
  @books.pay(:leather, market.rush_price(needed - from_shelf, month))
}

pub Tool is Json
pub Shop is Json
