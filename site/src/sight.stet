// How far to scroll so that something is in sight. Everything is in pixels down the window.

pub data Extent { top: Int, bottom: Int }

// This leaves room for the ring round the focus, where there's some to spare.
const ring = 6

// The page has to scroll down by this much, or up if it's negative, to bring `box` into `clear`.
pub fn scroll_needed(box: Extent, clear: Extent) -> Int {
  spec top = box.top - result
  spec bottom = box.bottom - result
  claim if box.bottom - box.top <= clear.bottom - clear.top {
    clear.top <= top and bottom <= clear.bottom
  } else {
    top <= clear.top and clear.bottom <= bottom
  }

  // What's already in sight stays where it is.
  claim if clear.top <= box.top and box.bottom <= clear.bottom { result == 0 }

  (to_top, to_bottom) = (box.top - clear.top, box.bottom - clear.bottom)
  if to_top < to_bottom { return 0.clamp(to_top, to_bottom) }

  margin = min(ring, (to_top - to_bottom) / 2)
  if to_top < 0 { to_top - margin } else if to_bottom > 0 { to_bottom + margin } else { 0 }
}
