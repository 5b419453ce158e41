// The town from above, with everyone out on their daily walk or queuing at your door.
import browser
import ./calendar
import ./clock
import ./commissions { Commission }
import ./dialogs
import ./folk { Person }
import ./routes { Spot }
import ./scenery { Scenery }
import ./session
import ./soles { Grade }
import ./words { dollars, make_class }

pub view TownMap() {
  live season = calendar.name_of(session.month).season
  live line = session.town.jobs().map(job => job.person)
  live commission = session.town.commissions.current

  <section class="panel town" aria-label="The town">
    <svg
      class="map season-{@season.name}"
      viewBox="0 0 {routes.width} {routes.height}"
      aria-hidden="true"
    >
      <Scenery/>
    </svg>
    <svg
      class="map walkers"
      viewBox="0 0 {routes.width} {routes.height}"
      role="img"
      aria-label="The town in {@season.name}, with {@line.size} waiting at your shop{banner_label(@commission)}"
      on.pointerdown={note_press(event.touch, event.client_x, event.client_y)}
    >
      <text id="nicks-price" x="648" y="236">"Only {dollars(session.town.nicks_price)}!"</text>
      if @commission is some(begun) { <Banner commission={begun}/> }
      <Crowd line={@line}/>
      <Payments/>
    </svg>
    <Legend/>
  </section>
}

// It hangs on your roof while a commission is under way.
view Banner(commission: Commission) {
  <g id="banner" transform="translate(338 168)">
    <path d="M-62-11H62l-7 11l7 11H-62l7-11Z"/>
    <text y="4.5">"Boots: {commission.pairs_made()} of {commission.buyer().pairs}"</text>
  </g>
}

fn banner_label(commission: Commission?) -> Text {
  begun = commission else return ""
  ", which has made {words.pairs_text(begun)} for {words.buyer_name(begun.buyer())}"
}

// How a click or a tap picks its walker is all here, from Crowd down to person_at.
//
// 1. It picks whoever is drawn in front at that point, and on bare ground someone close by. So each
//    walker has two Targets, their figure and the ground round it. All the grounds are drawn before
//    all the figures, so that none can take a click from someone who's in sight.
// 2. A browser may move a tap to a neighbor. So whoever was under the middle of the finger comes
//    first, and the browser's choice counts only if nobody was.
// 3. A walker may step away between the press and the release. A Target's two empty handlers make
//    it hold on to the press, so that it still gets the click.
//
// The Townsfolk table opens the same cards from the keyboard.
view Crowd(line: [Person]) {
  live transforms = Person.all.map(person => transform_to(match line.find(person) {
    some(place) => routes.queue_spot(place, line.size)
    none => routes.walking_spot(person, clock.stride)
  }))

  for person in Person.all {
    <Target person={person} transform={@transforms[Int(person)]} part={:ground}/>
  }
  for person in Person.all {
    <Target person={person} transform={@transforms[Int(person)]} part={:figure(line.has(person))}/>
  }
}

type Part = ground | figure(is_queuing: Bool)

// This is drawn 160 times a frame. Handing it the figure as children was measured to be slower.
view Target(person: Person, transform: Str, part: Part) {
  <g
    id={if part == :ground { none } else { "walker-{person.name}" }}
    class={if part == :ground { "ground" } else { figure_class(person) }}
    class.queuing={part == :figure(true)}
    transform={transform}
    data-person={person.name}
    data-tip="{person.full_name}, {person.trade}"
    role="presentation"
    on.pointerdown={}
    on.pointermove={}
    on.click={dialogs.show(:card(@under_finger else person))}
  >
    <rect class="box" x="-11" y="-30" width="22" height="38" rx="6"/>
    if part is :figure(is_queuing) { <Figure person={person} is_queuing={is_queuing}/> }
  </g>
}

var under_finger: Person? = none

// The map calls this for every press, on a Target or not.
fn note_press(is_touch: Bool, x: F64, y: F64) {
  @under_finger = if is_touch { person_at(x, y) } else { none }
}

fn person_at(x: F64, y: F64) -> Person? {
  target = try document.element_from_point(x, y)?.closest("[data-person]")
  Person.from_name(try target.get_attribute("data-person"))
}

fn transform_to(spot: Spot) -> Text { "translate({spot.x.to_fixed(1)} {spot.y.to_fixed(1)})" }

fn figure_class(person: Person) -> HtmlName {
  "figure {make_class(session.town.walker(person).sole.make)} skin-{Int(person) * 7 % 4}"
}

view Figure(person: Person, is_queuing: Bool) {
  live sole = session.town.walker(person).sole
  live has_promise = session.town.walker(person).promise is not none
  live is_mid_step = not is_queuing and routes.is_mid_step(person, clock.stride)

  if is_queuing {
    <ellipse class="puddle" cy="1" rx="9" ry="3.5"/>
  } else {
    <path class="tread" d="M-8 4h16"/>
    <path class="tread left" d="M-8 4h{F64(@sole.percent_left() * 16) / 100.0}"/>
  }
  <path class="legs" d={if @is_mid_step { "M-1-8L-4 0M1-8L4 0" } else { "M-1.5-8V0M1.5-8V0" }}/>
  <path class="coat" d="M-6-6Q-6-19 0-19T6-6Z"/>
  <circle class="head" cy="-22" r="4.2"/>
  <path class="hair" d="M-4.4-22.5a4.4 4.4 0 0 1 8.8 0q-5-3-8.8 0"/>
  if @has_promise { <Umbrella/> }
}

// Each one floats up and fades as it first appears, unless it came with a saved game.
view Payments() {
  live paid = session.town.diary.filter(
    entry => entry.deed.payment() > 0 and not session.loaded_diary.has(entry)
  )

  for entry in @paid key (entry.day, entry.person) {
    <text class="payment" x={276 + Int(entry.person) * 29 % 80} y="170">
      "+{dollars(entry.deed.payment())}"
    </text>
  }
}

view Umbrella() {
  <path class="umbrella" d="M5-12V-28M-8-28a11 8 0 0 1 22 0z"/>
}

view Legend() {
  <ul class="legend" aria-label="Key to the colors">
    <li class="muted">"Coats show soles:"</li>
    <li><i class="make-nicks"></i>"Nick's"</li>
    for grade in Grade.all {
      <li><i class={make_class(:yours(grade))}></i>{grade.label}</li>
    }
    <li><svg viewBox="-9 -37 24 26" width="15" aria-hidden="true"><Umbrella/></svg>"Promise"</li>
    <li>
      <svg viewBox="-8 0 16 8" width="20" aria-hidden="true">
        <path class="tread" d="M-8 4h16"/>
        <path class="tread left" d="M-8 4h10"/>
      </svg>
      "Sole left"
    </li>
  </ul>
}
