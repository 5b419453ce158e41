// The tables under the town: everyone's feet, and your accounts.
import fields
import extra/data_table { DataTable, column }
import widgets/tabs
import ./books { Page }
import ./calendar { Day }
import ./folk { Person }
import ./forecast
import ./medal_shelf { MedalShelf }
import ./session
import ./walker { Walker }
import ./walker_card { PersonLink }
import ./words { dollars }

table Tab   | label: Str {
  medals    | "Medals"
  ledger    | "Ledger"
  townsfolk | "Townsfolk"
}

pub view Records() {
  var tab = Tab.medals

  <section class="panel records" aria-label="Records">
    <tabs.Tabs
      id="records"
      aria-label="Records"
      items={Tab.all}
      selected={@tab}
      on.select={@tab = value}
    >
      view label(item) { {item.label} }
    </tabs.Tabs>
    <tabs.Panel id="records" class="sheet">
      match @tab {
        :medals => <MedalShelf/>
        :ledger => <Ledger/>
        :townsfolk => <Townsfolk/>
      }
    </tabs.Panel>
  </section>
}

data Year { year: Int, page: Page, profit: Int }
Year is fields.Fields

fn years(pages: [Page]) -> List<Year> {
  var found = List<Year>()
  for months in pages.chunks(12) {
    page = books.total(months)
    found.push(Year { year: found.size + 1, page, profit: page.profit() })
  }

  found
}

view Ledger() {
  live columns = [
    column("year", "Year"),
    column("page.repairs", "Repairs"),
    column("page.walkouts", "Walked out"),
    column("page.jobs", "Jobs"),
    column("page.fees", "Promises"),
    column("page.commissions", "Commissions"),
    column("page.leather", "Leather"),
    column("page.tools", "Tools"),
    column("page.rent", "Rent"),
    column("profit", "Profit"),
  ]
  live table =
    data_table.table(years(session.town.shop.books.pages()), row => "{row.year}", @columns)

  <data_table.Table table={@table} label="Your accounts">
    view cell(row, field) {
      match field {
        "page.jobs" => "{dollars(row.page.jobs)}"
        "page.fees" => "{dollars(row.page.fees)}"
        "page.commissions" => "{dollars(row.page.commissions)}"
        "page.leather" => "{dollars(-row.page.leather)}"
        "page.tools" => "{dollars(-row.page.tools)}"
        "page.rent" => "{dollars(-row.page.rent)}"
        "profit" => <b class.danger={row.profit < 0}>{dollars(row.profit)}</b>
        else => "{@table.cell_text(row, field)}"
      }
    }
  </data_table.Table>
}

data Resident {
  person: Person,
  name: Text,
  trade: Text,
  steps: Int,
  temper: Text,
  sole: Text,
  percent_left: Int,
  gives_out: Day?,
  covered_through: Day?,
  leaning: Text,
}

Resident is fields.Fields

fn resident(met: Walker) -> Resident {
  Resident {
    person: met.person,
    name: met.person.full_name,
    trade: met.person.trade,
    steps: met.person.pace,
    temper: met.person.temper.label,
    sole: met.sole.make.label(),
    percent_left: met.sole.percent_left(),
    gives_out: forecast.wears_through(met, session.town.day),
    covered_through: met.promise?.last_day(),
    leaning: session.town.leaning_of(met.person).label,
  }
}

view Townsfolk() {
  live columns = [
    column("name", "Name", width: 130),
    column("trade", "Trade", width: 130),
    column("steps", "Steps", width: 90),
    column("temper", "Temper", filter: true, width: 130),
    column("sole", "Sole", filter: true, width: 145),
    column("percent_left", "Left", width: 75),
    column("gives_out", "Gives out", width: 170, searchable: false),
    column("covered_through", "Promised through", width: 170, searchable: false),
    column("leaning", "Would choose", filter: true, width: 165),
  ]
  live table = data_table.table(
    session.town.walkers.map(met => resident(met)),
    row => row.name,
    @columns,
    is_paged: false,
  )

  <DataTable table={@table} label="Everyone in town" style.max-height="32rem">
    view cell(row, field) {
      match field {
        "name" => <PersonLink person={row.person}/>
        "steps" => "{row.steps.with_commas()}"
        "percent_left" => "{row.percent_left}%"
        "gives_out" => "{row.gives_out.map(calendar.date_text) else "In your shop"}"
        "covered_through" => "{row.covered_through.map(calendar.date_text) else "None"}"
        else => "{@table.cell_text(row, field)}"
      }
    }
  </DataTable>
}
