// Your standing orders for which sole to fit, by the deal and by how far the customer walks.
import ./calendar
import ./folk { Gait }
import ./market
import ./orders { Deal }
import ./session
import ./shop
import ./soles { Grade, Sole }
import ./words { make_class }

pub view SolesTab() {
  var deal = Deal.job

  <header class="heading">
    <h3>"What you fit"</h3>
    <div class="segmented" role="group" aria-label="Deal">
      for choice in Deal.all {
        <button class="small" aria-pressed={@deal == choice} on.click={@deal = choice}>
          {choice.label}
        </button>
      }
    </div>
  </header>
  <p class="hint">
    "Pick a sole for each kind of walker. The buttons say how long it lasts a typical one. "
    "You can still change any single repair on the bench."
  </p>
  <div class="grades">
    <span></span>
    for gait in Gait.all {
      <div class="gait"><b>{gait.label}</b><small>"{gait.range} steps a day"</small></div>
    }
    for grade in Grade.all { <GradeRow deal={@deal} grade={grade}/> }
  </div>
  <p class="hint" id="nicks-sole">
    "Nick's {session.town.stick_on().name} lasts {session.town.stick_on().life.with_commas()} steps. "
    "Nobody looks more than 18 months ahead, so nobody pays for more."
  </p>
}

view GradeRow(deal: Deal, grade: Grade) {
  live is_possible = session.town.shop.can_make(grade)
  live pieces = session.town.shop.leather_for(grade)
  live cost = words.cents(@pieces * market.leather_cents(session.month))

  <div class="grade {make_class(:yours(grade))}">
    <b>{grade.label}</b>
    <small>"{grade.life.with_commas()} steps"</small>
    if not @is_possible and shop.tool_for(grade) is some(tool) {
      <small class="needs">"Needs the {tool.label.lower_ascii()}"</small>
    } else {
      <small class="costs">"{grade.hours} h, {@pieces} leather ({@cost})"</small>
    }
  </div>
  for gait in Gait.all {
    lasts = calendar.span_text(Sole(:yours(grade)).days_left(gait.typical))
    <button
      class={make_class(:yours(grade))}
      aria-label="{grade.label} for {gait.name} walkers, {lasts}"
      aria-pressed={session.town.orders.grade(deal, gait) == grade}
      disabled={not @is_possible}
      on.click={session.play(:order(:fit(deal, gait, grade)))}
    >
      {lasts}
    </button>
  }
}
