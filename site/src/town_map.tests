import test_tabs { BoundingBox, BrowserTab, css, open_tab }
import ./helpers { heirloom_town }
import ./page_helpers { give_up_lease, open_window, store }

with test_tabs

fn middle(box: BoundingBox) -> Spot {
  Spot { x: box.x + box.width / 2.0, y: box.y + box.height / 2.0 }
}

// The spot is in the window's pixels. This goes to whatever is there.
fn point_at(tab: BrowserTab, map: BoundingBox, spot: Spot) {
  scale = F64(routes.width) / map.width
  tab.point_at(css(".walkers"), (spot.x - map.x) * scale, (spot.y - map.y) * scale)
}

// Clicks where the pointer is, and returns the name on the card that opens.
fn name_on_card(tab: BrowserTab) -> Text? {
  tab.pointer_down()
  tab.pointer_up()
  name = try tab.texts(css("dialog h2")).first()
  tab.press("escape")
  name
}

test "the middle of a coat opens its owner's card, though a neighbor stands close" {
  set_time_limit(2m)
  tab = open_window(1_400, 900, false)
  map = tab.bounding_box(css(".walkers"))
  for (id, title) in [
    ("rufus", "Rufus Malt, brewer"),
    ("abe", "Abe Flint, stonemason"),
    ("nell", "Nell Barker, dog walker"),
  ] {
    point_at(tab, map, middle(tab.bounding_box(css("#walker-{id} .coat"))))
    expect name_on_card(tab) == title
  }
}

fn title(person: Person) -> Text { "{person.full_name}, {person.trade}" }

fn is_within(spot: Spot, margin: F64, box: BoundingBox) -> Bool {
  box.x - margin <= spot.x <= box.x + box.width + margin
    and box.y - margin <= spot.y <= box.y + box.height + margin
}

// The boxes round all that's drawn of each walker, from the hindmost to the foremost.
fn drawings(tab: BrowserTab) -> List<(Person, List<BoundingBox>)> {
  parts = ":is(.coat, .head, .legs, .tread, .puddle, .umbrella)"
  Person.all.map(person => (person, tab.bounding_boxes(css("#walker-{person.name} {parts}"))))
}

// A box leaves out the width of a line, which is under two pixels on each side.
fn drawn_near(spot: Spot, margin: F64, walkers: [(Person, List<BoundingBox>)]) -> List<Person> {
  near = walkers.filter(((_, boxes)) => boxes.any(box => is_within(spot, margin + 2.0, box)))
  near.map(((person, _)) => person)
}

// On the first day everyone is in the street. The other town has a long queue, and umbrellas.
fn open_town(is_queuing: Bool) -> BrowserTab {
  tab = open_window(1_400, 900, false)
  if is_queuing {
    store(tab, heirloom_town(60))
    expect tab.count(css(".queuing")) == 27
  }

  tab
}

test "in a crowd, the name and the card are those of whoever is drawn in front" {
  set_time_limit(3m)
  tab = open_town(each(false, true))
  (map, walkers) = (tab.bounding_box(css(".walkers")), drawings(tab))
  var tried = 0
  for at, box in tab.bounding_boxes(css(".figure :is(.coat, .head)")) {
    i = at / 2

    // This leaves out anyone who has nobody close in front, or may be hidden at this spot.
    (spot, in_front) = (middle(box), walkers[i + 1..])
    if drawn_near(spot, 12.0, in_front).is_empty() { continue }
    if not drawn_near(spot, 0.0, in_front).is_empty() { continue }

    point_at(tab, map, spot)
    test_tabs.wait(400ms)
    expect tab.texts(test_tabs.role(:tooltip)) == [title(walkers[i].0)]
    expect name_on_card(tab) == title(walkers[i].0)
    tried += 1
  }

  expect tried >= 10
}

test "the ground just beside someone opens a card of theirs or a neighbor's, and a field none" {
  set_time_limit(2m)
  tab = open_town(each(false, true))
  (map, walkers) = (tab.bounding_box(css(".walkers")), drawings(tab))
  for person in [Person.mabel, :rufus, :agnes] {
    coat = tab.bounding_box(css("#walker-{person.name} .coat"))
    spot = Spot { x: coat.x - 3.0, y: middle(coat).y }
    point_at(tab, map, spot)
    test_tabs.wait(400ms)
    [name] = tab.texts(test_tabs.role(:tooltip)) else panic("no name shows")
    expect drawn_near(spot, 6.0, walkers).map(title).has(name) and name_on_card(tab) == name
  }

  tab.point_at(css(".walkers"), 480.0, 20.0)
  expect name_on_card(tab) is none
}

test "a click opens the card of a walker who takes a step between the press and the release" {
  set_time_limit(2m)
  tab = open_town(false)
  walkers = drawings(tab)
  (person, boxes) = walkers.first_where(((person, boxes)) => {
    person.gait() != :light and drawn_near(middle(boxes[0]), 20.0, walkers) == [person]
  }) else panic("nobody walks alone")

  tab.click("Play")
  coat = tab.bounding_box(css("#walker-{person.name} .coat"))
  point_at(tab, tab.bounding_box(css(".walkers")), middle(coat))
  tab.pointer_down()
  test_tabs.wait(150ms)
  expect not is_within(middle(coat), 0.0, tab.bounding_box(css("#walker-{person.name} .coat")))
  tab.pointer_up()
  expect tab.texts(css("dialog h2")) == [title(person)]
}

test "one walker's name doesn't keep the pointer from someone under it" {
  set_time_limit(2m)
  tab = open_town(true)
  map = tab.bounding_box(css(".walkers"))
  heads = tab.bounding_boxes(css(".queuing .head")).map(middle)
  point_at(tab, map, heads.min_by(head => head.y.round().to_int() else 0) else panic("no queue"))
  test_tabs.wait(400ms)
  (first, tip) = (tab.texts(css(".tip")), tab.bounding_box(css(".tip")))

  coats = tab.bounding_boxes(css(".queuing .coat")).map(middle)
  point_at(tab, map, coats.first_where(coat => is_within(coat, 0.0, tip)) else panic("none under"))
  test_tabs.wait(400ms)
  second = tab.texts(css(".tip"))
  expect second != first and second.first() == name_on_card(tab)
}

// A browser moves a tap toward whatever small thing nearby listens for a click.
test "on a phone, a tap opens the card of whoever is under its middle, or else close by" {
  set_time_limit(3m)
  tab = open_window(390, 900, true)
  map = tab.bounding_box(css(".walkers"))
  scale = F64(routes.width) / map.width
  for (person, aside) in [(Person.felix, 0.0), (:cyril, 0.0), (:fern, 0.0), (:dot, 9.0)] {
    spot = middle(tab.bounding_box(css("#walker-{person.name} .coat")))
    (x, y) = (spot.x.round() + aside - map.x, spot.y.round() - map.y)
    tab.finger_down(css(".walkers"), x * scale, y * scale)
    tab.finger_up()
    expect tab.texts(css("dialog h2")) == [title(person)]
    tab.press("escape")
    test_tabs.wait(1s)
  }
}

test "the next customer leaves her round and queues at the door" {
  tab = open_tab("/")
  expect tab.attribute(css("#walker-mabel .left"), "d") == "M-8 4h1.44"
  tab.click("Next customer")
  expect tab.texts(css("#date")) == ["3 April, Year 1"]
  expect tab.count(css(".queuing")) == 1
  expect tab.attribute(css("#walker-mabel"), "transform") == "translate(428.0 248.0)"
}

test "a payment floats up from the shop" {
  tab = open_tab("/")
  for _ in 0..3 { tab.click("Next customer") }
  expect tab.texts(css(".payment")) == ["+$18"]
}

test "a payment floats up in a new lease, though the saved one had it too" {
  tab = open_tab("/")
  for _ in 0..3 { tab.click("Next customer") }
  tab.reload()
  expect tab.count(css(".payment")) == 0

  give_up_lease(tab)
  for _ in 0..3 { tab.click("Next customer") }
  expect tab.texts(css(".payment")) == ["+$18"]
}

test "however a tab came by its town, just the payments since then float up" {
  tab = open_tab("/")
  for _ in 0..2 {
    match each("reload", "start over", "another tab") {
      "reload" => tab.reload()
      "start over" => give_up_lease(tab)
      else => {
        var town = helpers.game_with([])
        helpers.pass_days(edit town, 4)
        store(tab, town)
      }
    }

    before = tab.count(css(".figure.make-stitched"))
    for _ in 0..3 { tab.click("Next customer") }
    expect 0 < tab.count(css(".payment")) == tab.count(css(".figure.make-stitched")) - before
  }
}
