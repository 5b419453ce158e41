// The clock, which passes the days and stops when the player is needed.
import widgets/toasts
import ./dialogs
import ./session

// Walkers are drawn at less than their true speed on a fast clock, or they would be a blur.
pub table Speed | label: Str | days_a_second: F64 | bustle: F64 {
  stroll        | "Stroll"   | 3.0                | 1.0
  march         | "March"    | 10.0               | 1.8
  sprint        | "Sprint"   | 40.0               | 3.5
}

pub const longest_skip = 30

pub var is_running = false
pub var speed = Speed.stroll

// How long the walkers have been on the move, in seconds at a stroll. Only the map uses it.
pub var stride = 0.0

pub fn set_speed(chosen: Speed) { @speed = chosen }

pub fn toggle() {
  if @is_running { pause() } else { @is_running = not session.is_over }
}

// Unlike a pause, this saves nothing, so it can't overwrite another tab's lease.
pub fn stop() { @is_running = false }

fn pause() {
  stop()
  session.save()
}

pub fn skip_to_customer() {
  for _ in 0..longest_skip {
    @stride += 1.0 / Speed.stroll.days_a_second
    if not pass_day() { break }
    if session.town.jobs().any(job => job.ticket.brought == session.town.day) { break }
  }

  pause()
}

// Returns false if the clock should stop for the player.
fn pass_day() -> Bool {
  was_stalled = session.town.is_stalled()
  session.pass_day()

  has_run_out = session.town.is_stalled() and not was_stalled
  if has_run_out {
    toasts.show("You're short of leather, so the clock has stopped.", kind: :warning)
  }

  has_offer = session.town.orders.stops_for_commissions and session.town.has_fresh_offer()
  if has_offer {
    toasts.show("A commission has opened, so the clock has stopped.")
  }

  not session.is_over and not has_run_out and not has_offer
}

task run_clock {
  run while @is_running and dialogs.overlay is none

  var days_owed = 0.0
  var last_frame = await Window.next_frame()
  loop {
    now = await Window.next_frame()

    // A hidden tab gets no frames, so a long gap counts as a short one.
    seconds = min(now - last_frame, 250.0) / 1000.0
    last_frame = now
    @stride += seconds * @speed.bustle
    days_owed += seconds * @speed.days_a_second
    while days_owed >= 1.0 and @is_running {
      days_owed -= 1.0
      if not pass_day() { pause() }
    }
  }
}

task save_on_leaving {
  run while @is_running

  loop {
    await Window.wait_for(["pagehide", "blur"])
    session.save()
  }
}
