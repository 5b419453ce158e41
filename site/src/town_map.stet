// The town from above, with everyone out on their daily walk or queuing at your door.
import browser
import ./calendar
import ./clock
import ./commissions { Commission }
import ./dialogs
import ./folk { Person }
import ./routes { Spot }
import ./scenery { Scenery }
import ./session
import ./soles { Grade }
import ./words { dollars, make_class }

// Who was under the middle of the finger at the last press. The browser may move a tap to a
// neighbor, so this comes before the element that it clicks.
var touched: Person? = none

pub view TownMap() {
  live season = calendar.name_of(session.month).season
  live line = session.town.jobs().map(job => job.person)
  live spots = Person.all.map(person => match @line.find(person) {
    some(place) => routes.queue_spot(place, @line.size)
    none => routes.walking_spot(person, clock.stride)
  })

  live commission = session.town.commissions.current

  <section class="panel town" aria-label="The town">
    <svg
      class="map season-{@season.name}"
      viewBox="0 0 {routes.width} {routes.height}"
      aria-hidden="true"
    >
      <Scenery/>
    </svg>
    <svg
      class="map walkers"
      viewBox="0 0 {routes.width} {routes.height}"
      role="img"
      aria-label="The town in {@season.name}, with {@line.size} waiting at your shop{banner_label(@commission)}"
      on.pointerdown={
        @touched = if event.touch { person_at(event.client_x, event.client_y) } else { none }
      }
    >
      <text id="nicks-price" x="648" y="236">"Only {dollars(session.town.nicks_price)}!"</text>
      if @commission is some(begun) { <Banner commission={begun}/> }
      for person in Person.all { <Reach person={person} spot={@spots[Int(person)]}/> }
      for person in Person.all {
        <Figure person={person} spot={@spots[Int(person)]} is_queuing={@line.has(person)}/>
      }
      <Payments/>
    </svg>
    <Legend/>
  </section>
}

// It hangs on your roof while a commission is under way.
view Banner(commission: Commission) {
  <g id="banner" transform="translate(338 168)">
    <path d="M-62-11H62l-7 11l7 11H-62l7-11Z"/>
    <text y="4.5">"Boots: {commission.pairs_made()} of {commission.buyer().pairs}"</text>
  </g>
}

fn banner_label(commission: Commission?) -> Text {
  begun = commission else return ""
  ", which has made {words.pairs_text(begun)} for {words.buyer_name(begun.buyer())}"
}

fn name_tag(person: Person) -> Text { "{person.full_name}, {person.trade}" }

fn person_at(x: F64, y: F64) -> Person? {
  element = try document.element_from_point(x, y)?.closest("[data-tip]")
  Person.all.first_where(person => element.get_attribute("data-tip") == name_tag(person))
}

fn open_card(clicked: Person) { dialogs.show(:card(@touched else clicked)) }

// The ground round a walker opens their card too. All of these lie behind all the figures, so none
// can take a click from someone who's in sight.
view Reach(person: Person, spot: Spot) {
  <rect
    class="reach"
    x={(spot.x - 11.0).to_fixed(1)}
    y={(spot.y - 30.0).to_fixed(1)}
    width="22"
    height="38"
    rx="6"
    data-tip={name_tag(person)}
    role="presentation"
    on.pointerdown={}
    on.pointermove={}
    on.click={open_card(person)}
  />
}

// The Townsfolk table opens the same cards from the keyboard. Here and in Reach, the two empty
// handlers hold on to a press, so that it's a click even if the walker moves on meanwhile.
view Figure(person: Person, spot: Spot, is_queuing: Bool) {
  live sole = session.town.walker(person).sole
  live has_promise = session.town.walker(person).promise is not none
  live is_mid_step = not is_queuing and routes.is_mid_step(person, clock.stride)

  <g
    id="walker-{person.name}"
    class="figure {make_class(@sole.make)} skin-{Int(person) * 7 % 4}"
    class.queuing={is_queuing}
    transform="translate({spot.x.to_fixed(1)} {spot.y.to_fixed(1)})"
    data-tip={name_tag(person)}
    role="presentation"
    on.pointerdown={}
    on.pointermove={}
    on.click={open_card(person)}
  >
    <rect class="glow" x="-11" y="-30" width="22" height="38" rx="6"/>
    if is_queuing {
      <ellipse class="puddle" cy="1" rx="9" ry="3.5"/>
    } else {
      <path class="tread" d="M-8 4h16"/>
      <path class="tread left" d="M-8 4h{F64(@sole.percent_left() * 16) / 100.0}"/>
    }
    <path class="legs" d={if @is_mid_step { "M-1-8L-4 0M1-8L4 0" } else { "M-1.5-8V0M1.5-8V0" }}/>
    <path class="coat" d="M-6-6Q-6-19 0-19T6-6Z"/>
    <circle class="head" cy="-22" r="4.2"/>
    <path class="hair" d="M-4.4-22.5a4.4 4.4 0 0 1 8.8 0q-5-3-8.8 0"/>
    if @has_promise { <Umbrella/> }
  </g>
}

// Each one floats up and fades as it first appears, unless it came with a saved game.
view Payments() {
  live paid = session.town.diary.filter(
    entry => entry.deed.payment() > 0 and not session.loaded_diary.has(entry)
  )

  for entry in @paid key (entry.day, entry.person) {
    <text class="payment" x={276 + Int(entry.person) * 29 % 80} y="170">
      "+{dollars(entry.deed.payment())}"
    </text>
  }
}

view Umbrella() {
  <path class="umbrella" d="M5-12V-28M-8-28a11 8 0 0 1 22 0z"/>
}

view Legend() {
  <ul class="legend" aria-label="Key to the colors">
    <li class="muted">"Coats show soles:"</li>
    <li><i class="make-nicks"></i>"Nick's"</li>
    for grade in Grade.all {
      <li><i class={make_class(:yours(grade))}></i>{grade.label}</li>
    }
    <li><svg viewBox="-9 -37 24 26" width="15" aria-hidden="true"><Umbrella/></svg>"Promise"</li>
    <li>
      <svg viewBox="-8 0 16 8" width="20" aria-hidden="true">
        <path class="tread" d="M-8 4h16"/>
        <path class="tread left" d="M-8 4h10"/>
      </svg>
      "Sole left"
    </li>
  </ul>
}
