// The diary as it's read. A Game saves the town's entries and the commissions' notes apart, and
// this is where they become one list.
import ./calendar { Day }
import ./commissions { Commission, Note, Outcome }
import ./folk { Person }
import ./game { Game }
import ./walker { Deed }

pub type Event = deed(Person, Deed) | accepted(Commission) | made_pair(Commission) | ended(Outcome)

pub data Line { day: Day, event: Event }

fn event_of(note: Note) -> Event {
  match note.news {
    :accepted => :accepted(note.commission)
    :made_pair => :made_pair(note.commission)
    :ended => :ended(Outcome { commission: note.commission, day: note.day })
  }
}

// The day's work comes first, and then your moves. The save doesn't say whether you sent a pair or
// accepted a commission first, so the acceptance is always the later.
table place_in_day(event: Event) -> Int {
  :accepted(_)               => 4
  :deed(_, :sent_to_nick)    => 3
  :made_pair(_) or :ended(_) => 2
  :deed(_, _)                => 1
}

// The newest comes first.
pub fn latest_lines(town: Game, count: Size) -> List<Line> {
  entries = town.diary[max(0, town.diary.size - count)..]
  all = entries.map(entry => Line { day: entry.day, event: :deed(entry.person, entry.deed) })
    + town.commissions.notes.map(note => Line { day: note.day, event: event_of(note) })

  var lines = all.sorted_by(line => (line.day, place_in_day(line.event))).reversed()
  lines.truncate(count)
  lines
}

// How the last commission to end did so, for as long as that's in the diary.
pub fn latest_outcome(town: Game) -> Outcome? {
  for note in reverse town.commissions.notes {
    if event_of(note) is :ended(outcome) { return outcome }
  }

  none
}
