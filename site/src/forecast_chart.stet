// The forecast, drawn as a pile of soles on the month in which they'll wear through.
import widgets/list_keys
import ./books { Page }
import ./calendar { Day, Month }
import ./commissions { Outcome }
import ./focus
import ./forecast { Column, Due, Overflow, OverflowKind, Spell }
import ./session
import ./words { dollars, make_class }

const left = 28
const column_width = 25
const top = 22
const floor = 162

// What the pointer or the arrows can be on.
type Stop = month(Month) | overflow(OverflowKind)

fn Stop.id(self) -> HtmlName {
  match self {
    :month(month) => "month-{month}"
    :overflow(kind) => "soles-{kind.name}"
  }
}

pub view ForecastChart() {
  var pointed: Stop? = none
  live columns = forecast.columns(session.town, session.outlook)
  live overflows = forecast.overflows(session.town)
  live spans = forecast.spans(session.town, session.outlook)
  live first = @columns[0].month
  live tallest = @columns.map(column => max(column.dues.size, column.repairs else 0)).max() else 0
  live scale = max(1, @tallest.ceil_div(10)) * 10

  // The first arrow goes to this month.
  fn step(move: list_keys.Move) {
    stops = @columns.map(column => Stop.month(column.month))
      + @overflows.map(overflow => Stop.overflow(overflow.kind))
    from = if @pointed is some(stop) { stops.find(stop) } else { none }
    to = if from is none and move is :next | :previous {
      Stop.month(session.month)
    } else {
      stops[list_keys.item_after(move, from, stops.size, :stop, _ => true) else return]
    }

    @pointed = to
    Window.scroll_into_view(to.id())
    focus.keep_in_sight()
  }

  <section class="panel forecast" aria-label="Forecast">
    <header class="heading">
      <h2>"Forecast of wearing soles"</h2><Key has_spans={not @spans.is_empty()}/>
    </header>
    <div class="scroller">
      <svg
        viewBox="0 0 990 192"
        role="group"
        aria-label="Soles and repairs by month"
        tabindex="0"
        on.mouseleave={@pointed = none}
        on.blur={@pointed = none}
        on.keydown={
          if event.alt or event.meta { return }
          step(list_keys.move_for(event.key, :row) else return)
          event.prevent_default()
        }
      >
        for spell in forecast.spells(@columns) {
          <Band spell={spell} x={x_of(spell.from - @first)}/>
        }
        <Axis scale={@scale}/>
        for i, column in @columns {
          <Pile
            column={column}
            x={x_of(i)}
            unit={F64(floor - top) / F64(@scale)}
            is_pointed={@pointed == :month(column.month)}
            on.point={@pointed = :month(column.month)}
          />
        }
        for overflow in @overflows {
          <Count
            overflow={overflow}
            is_pointed={@pointed == :overflow(overflow.kind)}
            on.point={@pointed = :overflow(overflow.kind)}
          />
        }
        for span in @spans key span.commission.accepted { <Span span={span} first={@first}/> }
        <path class="today" d="M{x_of_day(session.town.day, @first)} {floor + 3}V{top - 3}"/>
      </svg>
    </div>
    if not @overflows.is_empty() {
      <p id="off-screen">
        "After the chart's last month, {@overflows.map(count_text).join(", and ")}."
      </p>
    }
    <p id="reading">
      if @columns.first_where(column => @pointed == :month(column.month)) is some(column) {
        {column_text(column, session.month)}
        for span in @spans.filter(span => touches(span, column.month))
            key span.commission.accepted {
          " {span_text(span)}"
        }
      } else if @overflows.first_where(it => @pointed == :overflow(it.kind)) is some(overflow) {
        {overflow_text(overflow)}
      } else if session.is_over {
        "The shop is shut, but the town walks on."
      } else {
        <TakingsAhead/>
      }
    </p>
    <p class="hint">"Press ← or → to read each month."</p>
  </section>
}

fn x_of(place: Int) -> Int { left + place * column_width }

fn x_of_day(day: Day, first: Month) -> Int {
  x_of(calendar.month_of(day) - first) + (calendar.day_of_month(day) - 1) * column_width / 31
}

view Key(has_spans: Bool) {
  <span class="key">
    <span><i class="make-stitched"></i>"One of your soles gives out"</span>
    <span><i class="make-nicks"></i>"One of Nick's"</span>
    <span><i class="trade"></i>{session.outlook.premise.key_text()}</span>
    if has_spans { <span><i class="boots"></i>"Commission"</span> }
  </span>
}

view Axis(scale: Int) {
  for half in 0..=2 {
    y = floor - (floor - top) * half / 2
    <path class="gridline" d="M{left} {y}H{x_of(forecast.months_shown)}"/>
    <text class="count" x={left - 7} y={y + 4}>"{scale * half / 2}"</text>
  }
}

view Band(spell: Spell, x: Int) {
  live width = spell.months() * column_width

  <g class="spell spell-{spell.kind.name}">
    <rect x={x} width={@width} height={floor} rx="4"/>
    <text x={x + @width / 2} y="14">
      {spell.kind.label}
      if spell.months() >= 6 { ", {spell.months()} months" }
    </text>
  </g>
}

// It lies under the floor, where no pile can hide it. Its start may have slid off the chart.
view Span(span: Outcome, first: Month) {
  live from = max(left, x_of_day(span.commission.accepted, first))

  <rect
    class="span"
    x={@from}
    y={floor}
    width={x_of_day(span.day, first) + 1 - @from}
    height="5"
    rx="2"
    role="img"
    aria-label={span_text(span)}
  />
}

fn touches(span: Outcome, month: Month) -> Bool {
  calendar.month_of(span.commission.accepted) <= month <= calendar.month_of(span.day)
}

fn span_text(span: Outcome) -> Text {
  (name, from) = (words.buyer_name(span.commission.buyer()), span.commission.accepted)
  "Commission for {name}: {calendar.day_text(from)} to {calendar.date_text(span.day)}."
}

view Pile(column: Column, x: Int, unit: F64, is_pointed: Bool, on.point) {
  live height = F64(column.repairs else 0) * unit

  <g
    id={Stop.month(column.month).id()}
    class="pile"
    class.pointed={is_pointed}
    class.past={column.month < session.month}
    transform="translate({x} {floor})"
    role="img"
    aria-label={column_text(column, session.month)}
    on.pointerenter={on.point()}
  >
    <rect class="reach" y={top - floor} width={column_width} height={floor - top + 18} rx="3"/>
    <rect class="repairs" x="15" y={-@height} width="8" height={@height} rx="1"/>
    for i, due in column.dues {
      <Slab due={due} y={-F64(i + 1) * unit} thickness={unit}/>
    }
    <text x="12.5" y="14">{calendar.name_of(column.month).short()}</text>
    if column.month % 12 == 0 {
      <text class="year" x="2" y="28">"Year {calendar.year_of(column.month)}"</text>
    }
  </g>
}

// A sole seen from the side, with its heel on the left.
view Slab(due: Due, y: F64, thickness: F64) {
  <path
    class="slab {make_class(due.make)}"
    transform="translate(2 {y.to_fixed(2)}) scale(0.66 {(thickness / 10.0).to_fixed(3)})"
    d="M0 1H18q0 8-4 8H11L7.5 6H6V9H0Z"
  />
}

view Count(overflow: Overflow, is_pointed: Bool, on.point) {
  <g
    id={Stop.overflow(overflow.kind).id()}
    class="overflow"
    class.pointed={is_pointed}
    transform="translate({x_of(forecast.months_shown) + 5} {top + Int(overflow.kind) * 73})"
    role="img"
    aria-label={overflow_text(overflow)}
    on.pointerenter={on.point()}
  >
    <rect class="reach" width="56" height="67" rx="5"/>
    <text class="sum" x="28" y="27">"{overflow.dues.size} "</text>
    <text x="28" y="43">
      match overflow.kind {
        :later_in_lease => "later in "
        :beyond_lease => if overflow.dues.size == 1 { "outlasts " } else { "outlast " }
      }
    </text>
    <text x="28" y="56">"the lease"</text>
  </g>
}

fn count_text(overflow: Overflow) -> Text {
  count = overflow.dues.size
  match overflow.kind {
    :later_in_lease => "{count.with_noun("sole gives", "soles give")} out later in the lease"
    :beyond_lease => "{count.with_noun("sole outlasts", "soles outlast")} the lease"
  }
}

fn overflow_text(overflow: Overflow) -> Text {
  "{count_text(overflow)}: {whose_text(overflow.dues)}."
}

fn column_text(column: Column, now: Month) -> Text {
  title = calendar.month_text(column.month)
  repairs = (column.repairs else 0).with_noun("repair", "repairs")
  if column.month < now { return "{title}: you made {repairs}." }
  "{title}: {repairs} expected. Soles still to give out: {whose_text(column.dues)}."
}

fn whose_text(dues: [Due]) -> Text {
  yours = dues.filter(due => due.make is :yours(_)).map(due => "the {due.person.trade}")
  names = if yours.is_empty() { "" } else { " ({words.some_of(yours)})" }
  "{dues.size - yours.size} of Nick's and {yours.size} of yours{names}"
}

view TakingsAhead() {
  live months_after = forecast.lease_months - session.month - 12

  "{session.outlook.premise.takings_lead()}, "
  if @months_after <= 0 {
    "the rest of the lease, with this month, brings "
    <Takings page={session.outlook.year_from(session.month)}/>
  } else {
    "these 12 months bring "
    <Takings page={session.outlook.year_from(session.month)}/>
    if @months_after < 12 {
      ", and the {@months_after.with_noun("month", "months")} left after that "
    } else {
      ", and the year after "
    }
    <Takings page={session.outlook.year_from(session.month + 12)}/>
  }
  "."
  if session.outlook.warning() is some(warning) { <strong>" {warning}"</strong> }
}

view Takings(page: Page) {
  <b>"{dollars(page.jobs + page.fees)} for {page.repairs.with_noun("repair", "repairs")}"</b>
}
