// What you charge, and what the town makes of it.
import ./choice { Choice }
import ./folk { Gait }
import ./orders { Tag }
import ./session
import ./words { dollars }

pub view PricesTab() {
  live standing = session.town.orders

  <label class="deal">
    <input
      type="checkbox"
      role="switch"
      checked={@standing.takes_jobs}
      on.change={session.play(:order(:take_jobs(checked)))}
    />
    "Charge by the job"
  </label>
  <PriceSlider
    label="A repair"
    price={@standing.job_price}
    is_offered={@standing.takes_jobs}
    on.pick={session.play(:order(:charge(value)))}
  />
  <label class="deal">
    <input
      type="checkbox"
      role="switch"
      checked={@standing.offers_promise}
      on.change={session.play(:order(:offer_promise(checked)))}
    />
    "Promise a year of dry feet"
  </label>
  <p class="hint">
    "One fee covers every repair for 365 days. A promise that you've made stands, whatever you change here."
  </p>
  for gait in Gait.all {
    <PriceSlider
      label="{gait.label} walkers"
      price={@standing.fee(gait)}
      is_offered={@standing.offers_promise}
      on.pick={session.play(:order(:ask_fee(gait, value)))}
    />
  }
  <Poll/>
}

view PriceSlider(label: Str, price: Tag, is_offered: Bool, on.pick: Tag) {
  <div class="price" class.withdrawn={not is_offered}>
    <span>{label}</span>
    <input
      type="range"
      aria-label={label}
      min="1"
      max={orders.highest_price}
      disabled={not is_offered}
      value={price}
      on.input={on.pick(value)}
    />
    <b>{dollars(price)}</b>
  </div>
}

view Poll() {
  <h3>"Whom they'd choose next"</h3>
  <div class="poll">
    for gait in Gait.all {
      <span>{gait.label}</span>
      <div id="poll-{gait.name}" class="votes">
        for i, leaning in session.town.leanings(gait) key i { <i class="vote-{leaning.name}"></i> }
      </div>
    }
  </div>
  <ul class="tally">
    for choice in Choice.all {
      votes = session.town.votes_for(choice)
      <li class="vote-{choice.name}"><b>"{votes} "</b>{choice.label}</li>
    }
  </ul>
  <p class="hint">
    "Each goes by your price, how long your last sole lasted them, and how long they waited for it. "
    "A better sole only counts once they've walked on it. "
    "Promise holders are counted by their next choice too, which falls when their promise ends."
  </p>
}
