// One walker up close: the sole that they're on, what they remember, and whom they'd choose.
import widgets/dialog
import ./calendar { date_text, span_text }
import ./choice { Choice }
import ./dialogs
import ./folk { Person }
import ./forecast
import ./session
import ./soles { Sole }
import ./walker { Walker }
import ./words { dollars, make_class }

pub view PersonLink(person: Person) {
  <button class="link" on.click={dialogs.show(:card(person))}>{person.full_name}</button>
}

pub view WalkerCard(person: Person) {
  live met = session.town.walker(person)

  <dialog.Dialog class="walker-card" aria-label={person.full_name} on.close={dialogs.close()}>
    <div class="layout">
      <SolePrint sole={@met.sole}/>
      <div>
        <h2>"{person.full_name}, {person.trade}"</h2>
        <p class="muted">"Walks {person.pace.with_commas()} steps a day"</p>
        <Facts met={@met}/>
      </div>
      <Reckoning met={@met}/>
    </div>
    <footer><button on.click={dialogs.close()}>"Close"</button></footer>
  </dialog.Dialog>
}

const outline = "M52 4C80 4 96 44 94 84C92 118 78 132 78 160C78 184 86 226 52 226C18 226 22 190 26 164C30 136 8 120 8 82C8 42 26 4 52 4Z"

// The bare patch grows as the sole wears, and ends as a hole.
view SolePrint(sole: Sole) {
  live worn = F64(100 - sole.percent_left()) / 100.0

  <svg class={make_class(sole.make)} viewBox="0 0 102 230" role="img" aria-label="The sole">
    <path class="hide" d={outline}/>
    <path class="stitches" d={outline} transform="translate(7.5 7.5) scale(0.855 0.935)"/>
    <path class="heel" d="M25 172Q52 162 79 172C81 196 82 226 52 226C22 226 22 196 25 172Z"/>
    <ellipse class="bare" cx="51" cy="76" rx={@worn * 31.0} ry={@worn * 46.0}/>
    <ellipse class="bare" cx="51" cy="78" rx={@worn * @worn * 21.0} ry={@worn * @worn * 31.0}/>
    <ellipse class="bare" cx="54" cy="206" rx={@worn * 18.0} ry={@worn * 13.0}/>
    if sole.is_worn_through() {
      <path class="hole" d="M42 62l12-4 9 10-2 12 3 9-11 9-11-6-3-13z"/>
    }
  </svg>
}

view Facts(met: Walker) {
  <dl>
    <dt>"Sole"</dt>
    <dd>"{met.sole.make.label()}, {met.sole.percent_left()}% left"</dd>
    <dt>"Gives out"</dt>
    <dd>
      {forecast.wears_through(met, session.town.day).map(date_text) else "Already in your shop"}
    </dd>
    <dt>"Promise"</dt>
    <dd>{met.promise.map(promise => "Through {date_text(promise.last_day())}") else "None"}</dd>
    <dt>"Has paid"</dt>
    <dd>"You {dollars(met.paid_you)}, and Nick {dollars(met.paid_nick)}"</dd>
  </dl>
  <blockquote>"“{recollection(met)}”"</blockquote>
}

fn recollection(met: Walker) -> Text {
  memory = met.memory
  var said = "Nick's soles last me {span_text(memory.nicks_sole)}. "
  if memory.is_guessing {
    said += "I'd guess at {span_text(memory.your_sole)} for yours."
  } else {
    said += "Yours have lasted me {span_text(memory.your_sole)}."
  }

  if memory.your_wait > 1 {
    said += " As I recall, you kept me {span_text(memory.your_wait)}."
  }

  if memory.idle_years > 0 {
    said += " I've paid for {memory.idle_years.with_noun("year", "years")} without needing you."
  }

  said
}

view Reckoning(met: Walker) {
  live temper = met.person.temper
  live quote = session.town.quote_for(met.person)
  live memory = session.town.memory_of(met.person)
  live costs = Choice.all.map(option => choice.reckon(option, @quote, @memory, @temper))
  live dearest = @costs.map(cost => cost else 1).max() else 1

  <div class="reckoning">
    <h3>"What the next {span_text(@temper.horizon)} would cost"</h3>
    <p class="hint">
      "{@temper.label}: looks that far ahead, and counts a day's wait as {dollars(@temper.wet_day_cost)}."
    </p>
    if met.promise is some(promise) {
      <p id="next-choice">
        "They stay with you through {date_text(promise.last_day())}. This is how they'd choose when that promise ends, on {date_text(promise.last_day() + 1)}."
      </p>
    }
    for option in Choice.all {
      <div class="option" class.chosen={session.town.leaning_of(met.person) == option}>
        <span>{option.label}</span>
        if @costs[Int(option)] is some(cost) {
          <i style.width="{cost * 100 / @dearest}%"></i>
          <b>{dollars(cost)}</b>
        } else {
          <em>"Not offered"</em>
        }
      </div>
    }
  </div>
}
