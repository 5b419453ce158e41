import test_tabs { BoundingBox, BrowserTab, css, open_tab }

with test_tabs

fn middle(box: BoundingBox) -> Spot {
  Spot { x: box.x + box.width / 2.0, y: box.y + box.height / 2.0 }
}

// The spot is in the window's pixels. This goes to whatever is there.
fn point_at(tab: BrowserTab, map: BoundingBox, spot: Spot) {
  scale = F64(routes.width) / map.width
  tab.point_at(css(".walkers"), (spot.x - map.x) * scale, (spot.y - map.y) * scale)
}

// Clicks where the pointer is, and returns the name on the card that opens.
fn name_on_card(tab: BrowserTab) -> Text? {
  tab.pointer_down()
  tab.pointer_up()
  name = try tab.texts(css("dialog h2")).first()
  tab.press("escape")
  name
}

test "the middle of a coat opens its owner's card, though a neighbor stands close" {
  set_time_limit(2m)
  tab = open_tab("/")
  tab.resize(1_400, 900)
  map = tab.bounding_box(css(".walkers"))
  for (id, title) in [
    ("rufus", "Rufus Malt, brewer"),
    ("abe", "Abe Flint, stonemason"),
    ("nell", "Nell Barker, dog walker"),
  ] {
    point_at(tab, map, middle(tab.bounding_box(css("#walker-{id} .coat"))))
    expect name_on_card(tab) == title
  }
}
