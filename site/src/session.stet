// The lease that's being played, and its outlook. It changes in three ways: you make a move, a day
// passes, or another lease takes its place.
import widgets/toasts
import ./calendar
import ./career { Medal }
import ./clock
import ./dialogs
import ./forecast
import ./game { Game, Move }
import ./premise
import ./saving { Save }

pub var town = saving.latest.town
pub var medals = saving.latest.medals
pub var best_fortune = saving.latest.best_fortune

// What had already happened when this tab took up the lease.
pub var loaded_diary = saving.latest.town.diary

pub live is_over = @town.fate != :trading
pub live month = @town.month()

// The outlook plays out years, so it's worked out from the town as it was at the last renewal. It's
// renewed after every move and change of lease, but only after the days that outdate it.
var outlook_town = saving.latest.town

pub live outlook = forecast.look_ahead(@outlook_town)
pub live prospect = forecast.prospect(@town, @outlook)

fn renew_outlook() { @outlook_town = @town }

// A new month slides the chart along, and a shut shop has nothing ahead. Where the outlook buys a
// bundle you may not, and then the days go otherwise than it foresaw.
fn day_outdates_outlook() -> Bool {
  is_new_month() or @is_over or premise.calls_for_bundle(@town)
}

fn is_new_month() -> Bool { calendar.day_of_month(@town.day) == 1 }

pub fn play(move: Move) {
  @town.play(move)
  renew_outlook()
  award_medals()
  save()
}

// The clock saves the other days, when it's paused or you leave the page.
pub fn pass_day() {
  @town.pass_day()
  if day_outdates_outlook() { renew_outlook() }
  award_medals()
  if @is_over { finish() }
  if is_new_month() or @is_over { save() }
}

pub fn take_up(lease: Save) {
  (@town, @medals, @best_fortune) = (lease.town, lease.medals, lease.best_fortune)
  @loaded_diary = lease.town.diary
  renew_outlook()
  clock.stop()
  dialogs.close()
}

pub fn start_over() {
  take_up(Save { town: Game(), best_fortune: @best_fortune })
  saving.note_new_lease()
  save()
}

pub fn save() {
  saving.write(Save { town: @town, medals: @medals, best_fortune: @best_fortune })
}

fn award_medals() {
  for medal in Medal.all {
    if not @medals.has(medal) and medal.is_earned(@town) {
      @medals.push(medal)
      toasts.show("You won a medal: {medal.title}", kind: :success)
    }
  }
}

fn finish() {
  fortune = career.fortune(@town)
  if @town.fate == :retired { @best_fortune = max(fortune, @best_fortune else fortune) }
  dialogs.show(:ending)
}
