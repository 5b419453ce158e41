// The lease that's being played.
import json { Json }
import storage
import widgets/toasts
import ./calendar
import ./career { Medal }
import ./clock
import ./dialogs
import ./forecast
import ./game { Game, Move }
import ./premise

data Save is Json { town: Game, medals: List<Medal> = [], best_fortune: Int? = none }

// Earlier versions saved in the plain area, where a killed browser can lose a minute of play. Such
// a lease is only read, and stands in until this version's first save.
live earlier = storage.slot("lease", Save { town: Game() })

live saved =
  storage.slot("lease", @earlier.value, area: :unsent, on.outside_change: follow_other_tab())

// What a tab takes up in place of a save that can't be read.
table StandIn   | notice: Str {
  new_lease     | "The saved game couldn't be read, so this is a new lease."
  earlier_lease | "The saved game couldn't be read, so this is a lease from an earlier version."
}

fn find_stand_in() -> StandIn? {
  if @saved.found is not none { return none }
  if not @saved.is_unreadable and not @earlier.is_unreadable { return none }
  if @earlier.found is none { :new_lease } else { :earlier_lease }
}

// This is none once its notice has been dismissed.
var stand_in = find_stand_in()

pub var town = @saved.value.town
pub var medals = @saved.value.medals
pub var best_fortune = @saved.value.best_fortune

// What had already happened when this tab took up the lease.
pub var loaded_diary = @saved.value.town.diary

// The town that the outlook is worked out from. That plays out years, so this only moves on after a
// move, a new month or a day that the outlook may not have foreseen.
var settled = @saved.value.town

pub live outlook = forecast.look_ahead(@settled)
pub live prospect = forecast.prospect(@town, @outlook)
pub live is_over = @town.fate != :trading
pub live month = @town.month()

pub fn play(move: Move) {
  @town.play(move)
  award_medals()
  settle()
}

fn settle() {
  @settled = @town
  save()
}

pub fn save() {
  @saved.set(Save { town: @town, medals: @medals, best_fortune: @best_fortune })
}

// There's one lease, and it's played in whichever tab saved last.
fn follow_other_tab() {
  latest = @saved.value
  (@town, @settled, @loaded_diary) = (latest.town, latest.town, latest.town.diary)
  (@medals, @best_fortune) = (latest.medals, latest.best_fortune)
  clock.stop()
  dialogs.close()
  @stand_in = find_stand_in()
}

// A toast with a button goes when its task restarts, so this never names a lease that's gone.
task explain_stand_in {
  restart on @stand_in

  shown = @stand_in else return
  _ = await toasts.show_with_button(shown.notice, "Carry on", kind: :warning, duration: 0s)
  @stand_in = none
}

pub fn start_over() {
  @town = Game()
  @loaded_diary = []
  @medals = []
  clock.stop()
  dialogs.close()
  if @stand_in is not none { @stand_in = :new_lease }
  settle()
}

fn award_medals() {
  for medal in Medal.all {
    if not @medals.has(medal) and medal.is_earned(@town) {
      @medals.push(medal)
      toasts.show("You won a medal: {medal.title}", kind: :success)
    }
  }
}

pub fn pass_day() {
  @town.pass_day()
  if premise.calls_for_bundle(@town) { @settled = @town }
  award_medals()
  if @is_over { finish() }
  if calendar.day_of_month(@town.day) == 1 { settle() }
}

fn finish() {
  fortune = career.fortune(@town)
  if @town.fate == :retired { @best_fortune = max(fortune, @best_fortune else fortune) }
  settle()
  dialogs.show(:ending)
}
