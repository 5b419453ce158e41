// Keeps the keyboard's focus in sight. The browser scrolls it into the window, but doesn't know
// that the bar covers the top of that, and the bar's height depends on how its parts wrap.
import page
import ./sight { Extent }

// A field or a choice of sole shows its focus for a pointer too, and mustn't move from under one.
const by_keys = "main :focus-visible:not(:active)"

// Coming back to the window gives the focus again to what had it, though you had scrolled away.
var has_been_away = false

task notice_leaving {
  loop {
    await Window.wait_for(["blur"])
    @has_been_away = true
  }
}

pub fn keep_in_sight() {
  is_back = replace(edit @has_been_away, false)
  if not page.exists(by_keys) { return }

  (box, height) = (extent_of(by_keys), Window.size().1)
  if is_back and (box.bottom <= 0 or box.top >= height) { return }

  clear = Extent { top: max(0, extent_of(".masthead").bottom), bottom: height }
  down = sight.scroll_needed(box, clear)
  if down != 0 { Window.scroll("html", 0, down - extent_of("html").top) }
}

fn extent_of(selector: Str) -> Extent {
  rect = page.rect(selector) else panic("it isn't on the page")
  Extent { top: pixels(rect.y), bottom: pixels(rect.y + rect.height) }
}

fn pixels(length: F64) -> Int {
  length.round().to_int() else panic("a length isn't a number")
}
