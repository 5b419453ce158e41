// The game that's being played, and the clock that runs it.
import json { Json }
import storage
import widgets/toasts
import ./calendar
import ./career { Medal }
import ./folk { Person }
import ./forecast
import ./game { Game, Move }
import ./premise

// Walkers are drawn at less than their true speed on a fast clock, or they would be a blur.
pub table Speed | label: Str | days_a_second: F64 | bustle: F64 {
  stroll        | "Stroll"   | 3.0                | 1.0
  march         | "March"    | 10.0               | 1.8
  sprint        | "Sprint"   | 40.0               | 3.5
}

pub const longest_skip = 30

// A dialog that's over the page. The clock waits while one is open.
pub type Overlay = card(Person) | ending | help

data Save is Json { town: Game, medals: List<Medal> = [], best_fortune: Int? = none }

// Earlier versions saved in the plain area, where a killed browser can lose a minute of play. Such
// a lease is only read, and stands in until this version's first save.
live earlier = storage.slot("lease", Save { town: Game() })

live saved =
  storage.slot("lease", @earlier.value, area: :unsent, on.outside_change: follow_other_tab())

// What a tab takes up in place of a save that can't be read.
table StandIn   | notice: Str {
  new_lease     | "The saved game couldn't be read, so this is a new lease."
  earlier_lease | "The saved game couldn't be read, so this is a lease from an earlier version."
}

fn find_stand_in() -> StandIn? {
  if @saved.found is not none { return none }
  if not @saved.is_unreadable and not @earlier.is_unreadable { return none }
  if @earlier.found is none { :new_lease } else { :earlier_lease }
}

// This is none once its notice has been dismissed.
var stand_in = find_stand_in()

pub var town = @saved.value.town
pub var medals = @saved.value.medals
pub var best_fortune = @saved.value.best_fortune
pub var is_running = false
pub var speed = Speed.stroll
pub var overlay: Overlay? = none

// How long the walkers have been on the move, in seconds at a stroll. Only the map uses it.
pub var stride = 0.0

// What had already happened when this tab took up the lease.
pub var loaded_diary = @saved.value.town.diary

// The town that the outlook is worked out from. That plays out years, so this only moves on after a
// move, a new month or a day that the outlook may not have foreseen.
var settled = @saved.value.town

pub live outlook = forecast.look_ahead(@settled)
pub live prospect = forecast.prospect(@town, @outlook)
pub live is_over = @town.fate != :trading
pub live month = @town.month()

pub fn play(move: Move) {
  @town.play(move)
  award_medals()
  settle()
}

fn settle() {
  @settled = @town
  save()
}

fn save() {
  @saved.set(Save { town: @town, medals: @medals, best_fortune: @best_fortune })
}

// There's one lease, and it's played in whichever tab saved last.
fn follow_other_tab() {
  latest = @saved.value
  (@town, @settled, @loaded_diary) = (latest.town, latest.town, latest.town.diary)
  (@medals, @best_fortune) = (latest.medals, latest.best_fortune)
  (@is_running, @overlay) = (false, none)
  @stand_in = find_stand_in()
}

// A toast with a button goes when its task restarts, so this never names a lease that's gone.
task explain_stand_in {
  restart on @stand_in

  shown = @stand_in else return
  _ = await toasts.show_with_button(shown.notice, "Carry on", kind: :warning, duration: 0s)
  @stand_in = none
}

task save_on_leaving {
  run while @is_running

  loop {
    await Window.wait_for(["pagehide", "blur"])
    save()
  }
}

pub fn start_over() {
  @town = Game()
  @loaded_diary = []
  @medals = []
  @overlay = none
  @is_running = false
  if @stand_in is not none { @stand_in = :new_lease }
  settle()
}

fn award_medals() {
  for medal in Medal.all {
    if not @medals.has(medal) and medal.is_earned(@town) {
      @medals.push(medal)
      toasts.show("You won a medal: {medal.title}", kind: :success)
    }
  }
}

pub fn show(chosen: Overlay) { @overlay = chosen }
pub fn close_overlay() { @overlay = none }

pub fn set_speed(chosen: Speed) { @speed = chosen }

pub fn toggle_clock() {
  if @is_running { pause() } else { @is_running = not @is_over }
}

fn pause() {
  @is_running = false
  save()
}

pub fn skip_to_customer() {
  for _ in 0..longest_skip {
    @stride += 1.0 / Speed.stroll.days_a_second
    if not pass_day() or @town.jobs().any(job => job.ticket.brought == @town.day) { break }
  }

  pause()
}

// Returns false if the clock should stop for the player.
fn pass_day() -> Bool {
  was_stalled = @town.is_stalled()
  @town.pass_day()
  if premise.calls_for_bundle(@town) { @settled = @town }
  award_medals()
  if @is_over { finish() }
  if calendar.day_of_month(@town.day) == 1 { settle() }

  has_run_out = @town.is_stalled() and not was_stalled
  if has_run_out {
    toasts.show("You're short of leather, so the clock has stopped.", kind: :warning)
  }

  has_offer = @town.orders.stops_for_commissions and @town.has_fresh_offer()
  if has_offer {
    toasts.show("A commission has opened, so the clock has stopped.")
  }

  not @is_over and not has_run_out and not has_offer
}

fn finish() {
  fortune = career.fortune(@town)
  if @town.fate == :retired { @best_fortune = max(fortune, @best_fortune else fortune) }
  settle()
  show(:ending)
}

task run_clock {
  run while @is_running and @overlay is none

  var days_owed = 0.0
  var last_frame = await Window.next_frame()
  loop {
    now = await Window.next_frame()

    // A hidden tab gets no frames, so a long gap counts as a short one.
    seconds = min(now - last_frame, 250.0) / 1000.0
    last_frame = now
    @stride += seconds * @speed.bustle
    days_owed += seconds * @speed.days_a_second
    while days_owed >= 1.0 and @is_running {
      days_owed -= 1.0
      if not pass_day() { pause() }
    }
  }
}
