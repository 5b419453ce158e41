// Keeps the lease in the browser, and gives notice when what's kept there can't be read.
import json { Json }
import storage
import widgets/toasts
import ./career { Medal }
import ./game { Game }
import ./session

pub data Save is Json { town: Game, medals: List<Medal> = [], best_fortune: Int? = none }

// Earlier versions saved in the plain area, where a killed browser can lose a minute of play. Such
// a lease is only read, and stands in until this version's first save.
live earlier = storage.slot("lease", Save { town: Game() })

live saved =
  storage.slot("lease", @earlier.value, area: :unsent, on.outside_change: follow_other_tab())

pub live latest = @saved.value

pub fn write(save: Save) { @saved.set(save) }

// There's one lease, and it's played in whichever tab saved last.
fn follow_other_tab() {
  session.take_up(@latest)
  @stand_in = find_stand_in()
}

// What a tab takes up in place of a save that can't be read.
table StandIn   | notice: Str {
  new_lease     | "The saved game couldn't be read, so this is a new lease."
  earlier_lease | "The saved game couldn't be read, so this is a lease from an earlier version."
}

fn find_stand_in() -> StandIn? {
  if @saved.found is not none { return none }
  if not @saved.is_unreadable and not @earlier.is_unreadable { return none }
  if @earlier.found is none { :new_lease } else { :earlier_lease }
}

// This is none once its notice has been dismissed.
var stand_in = find_stand_in()

pub fn note_new_lease() {
  if @stand_in is not none { @stand_in = :new_lease }
}

// A toast with a button goes when its task restarts, so this never names a lease that's gone.
task explain_stand_in {
  restart on @stand_in

  shown = @stand_in else return
  _ = await toasts.show_with_button(shown.notice, "Carry on", kind: :warning, duration: 0s)
  @stand_in = none
}
