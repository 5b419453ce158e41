// This quarter's commission and the next three, with what you lack for each.
import ./calendar { Quarter }
import ./commissions { Buyer, Commission, Outcome }
import ./game { Lack }
import ./session
import ./words { dollars, pairs_text }

const quarters_shown = 4

pub view CommissionsTab() {
  live now = session.town.quarter()

  for quarter in @now..@now + quarters_shown {
    <Card quarter={quarter} is_open={quarter == @now}/>
  }
  <label>
    <input
      type="checkbox"
      checked={session.town.orders.stops_for_commissions}
      on.change={session.play(:order(:stop_for_commissions(checked)))}
    />
    "Stop the clock when one opens"
  </label>
  <p class="hint">"It stops only if you have that one's standing and tool."</p>
}

view Card(quarter: Quarter, is_open: Bool) {
  live buyer = commissions.buyer_of(quarter)
  live due = calendar.closing_day(quarter)

  <article
    id={@buyer.name}
    class="offer {words.make_class(:yours(@buyer.grade))}"
    class.open={is_open}
    tabindex="-1"
  >
    <header class="heading">
      <h3>{@buyer.label}</h3>
      <span>
        "{calendar.day_text(calendar.opening_day(quarter))} to {calendar.date_text(@due)}"
      </span>
    </header>
    <p class="hint">{terms_text(@buyer)}</p>
    match session.town.status_of(quarter) {
      :on_offer => {
        <Lacks buyer={@buyer}/>
        if is_open {
          <Prospect lead="If you accept today, you'd"/>
          <Accept/>
        }
      }
      :under_way(commission) => {
        <Progress commission={commission}/>
        <Prospect lead="As things stand, you'll"/>
      }
      :over(outcome) => <p class="verdict">{words.outcome_text(outcome)}</p>
      :withheld => <p class="verdict">
        {words.withheld_text(@buyer, calendar.year_of(quarter * 3))}
      </p>
      :too_late => <p class="verdict">"It's due today, so it's too late to accept."</p>
      :shop_shut => <p class="verdict">
        if session.is_over { "The shop is shut." } else { "Your lease will have ended by then." }
      </p>
    }
  </article>
}

fn terms_text(buyer: Buyer) -> Text {
  "{buyer.pairs} {buyer.grade.name} pairs at {dollars(buyer.price)}, of {buyer.hours} hours each. It takes {buyer.leather} leather, and a standing of {buyer.standing}."
}

view Lacks(buyer: Buyer) {
  live lacks = session.town.lacks_for(buyer)

  if @lacks.is_empty() {
    <p class="ready">"You lack nothing for it."</p>
  } else {
    <ul class="lacks" aria-label="What you lack">
      for i, lack in @lacks key i { <li>{lack_text(lack, buyer)}</li> }
    </ul>
  }
}

fn lack_text(lack: Lack, buyer: Buyer) -> Text {
  match lack {
    :standing(have) => {
      or_better = if buyer.grade == :heirloom { "" } else { " or better" }
      "Standing: {have} of the {buyer.standing} on your {buyer.grade.name} soles{or_better}"
    }
    :tool(tool) => "Tool: the {tool.label.lower_ascii()}, at {dollars(tool.price)}"
    :leather(have) => "Leather: {have} of the {buyer.leather}"
  }
}

view Prospect(lead: Str) {
  if session.prospect is some(outcome) {
    <p id="prospect">"{lead} " <b>{prospect_text(outcome)}</b> "."</p>
  }
}

fn prospect_text(outcome: Outcome) -> Text {
  (pairs, pay) = (pairs_text(outcome.commission), dollars(outcome.pay()))
  match outcome.end() {
    :finished => "finish on {calendar.day_text(outcome.day)}, for {pay}"
    :missed => "make {pairs}, for {pay}"
    :cut_short => "make {pairs} before you're evicted, for {pay}"
  }
}

view Accept() {
  <div class="accept">
    <p class="hint">
      "You can't back out. It gets only clear days, on which no town pair gets any work. Fall short, and you get half price, and no offer from this buyer next year."
    </p>
    <button
      class="primary"
      disabled={not session.town.can_accept()}
      on.click={session.play(:accept_commission)}
    >
      "Accept"
    </button>
  </div>
}

pub view Progress(commission: Commission) {
  <label class="made">
    "{pairs_text(commission)} made, {commission.hours_left()} h to go"
    <progress
      max={commission.hours_done + commission.hours_left()}
      value={commission.hours_done}
    ></progress>
  </label>
}
