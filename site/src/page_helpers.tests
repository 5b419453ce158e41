// What the tests of the page share. The towns that they show come from helpers.tests.
import json
import test_tabs { BrowserTab, css, open_tab, wait }
import ./game { Game }
import ./helpers

// This is spelled out, and not made from a Save, so that the tests notice a change of its form.
pub fn save_text(town: Game) -> Text { `{"town":` + json.encode(town) + "}" }

// The page hears this as another tab's save.
pub fn store_text(tab: BrowserTab, text: Str) { tab.store(:unsent, "lease", text) }

pub fn store(tab: BrowserTab, town: Game) { store_text(tab, save_text(town)) }

pub fn open_with(town: Game) -> BrowserTab {
  tab = open_tab("/")
  store(tab, town)
  tab
}

pub fn open_on(date: Str, take town: Game = Game()) -> BrowserTab {
  helpers.pass_to(edit town, date)
  open_with(town)
}

pub fn open_window(width: Int, height: Int, is_touch: Bool) -> BrowserTab {
  tab = test_tabs.open_blank_tab()
  if is_touch { tab.add_touch_screen() }
  tab.resize(width, height)
  tab.visit("/")
  tab
}

// At a stroll, no frame passes two days.
pub fn play_to(tab: BrowserTab, date: Str) {
  tab.set_frame_rate(4)
  tab.click("Play")
  while tab.texts(css("#date"))[0] != date {
    expect tab.is_visible("Pause")
    wait(250ms)
  }

  tab.click("Pause")
}

// Runs the clock for this long, at 40 days a second, unless it stops by itself.
pub fn sprint(tab: BrowserTab, time: Duration) {
  tab.set_frame_rate(4)
  tab.click("Sprint")
  tab.click("Play")
  wait(time)
}

pub fn give_up_lease(tab: BrowserTab) {
  for target in ["How to play", "Start over", "Give it up"] { tab.click(target) }
}
