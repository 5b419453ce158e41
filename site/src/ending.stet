// The reckoning at the end of the lease.
import widgets/dialog
import ./books
import ./calendar
import ./career { Medal, Rank }
import ./dialogs
import ./game
import ./session
import ./words { dollars }

pub view Ending() {
  live fortune = career.fortune(session.town)
  live rank = career.rank_of(@fortune)
  live owed = career.owed_for_promises(session.town)
  live pairs = career.abandoned_pairs(session.town)

  <dialog.AlertDialog class="ending" aria-label="The reckoning" on.close={dialogs.close()}>
    if session.town.fate == :evicted {
      <h2 tabindex="-1" autofocus>"Given the boot"</h2>
      <p>
        "On {calendar.date_text(session.town.day)} you owed more than {dollars(game.debt_limit)}, and the landlord changed the locks."
      </p>
    } else {
      <h2 tabindex="-1" autofocus>{@rank.title}</h2>
      <p>
        "Ten years are up, and you hang up your apron."
        if Rank.all.get(Int(@rank) + 1) is some(next) {
          " With {dollars(next.least)} you'd have been “{next.title}”."
        }
      </p>
    }
    <TillChart/>
    <dl>
      <div><dt>"Your fortune"</dt><dd>{dollars(@fortune)}</dd></div>
      <div>
        <dt>"Pairs mended"</dt>
        <dd>{books.total(session.town.shop.books.pages()).repairs.with_commas()}</dd>
      </div>
      <div><dt>"Still on your soles"</dt><dd>"{session.town.shod_count()}"</dd></div>
      <div><dt>"Medals"</dt><dd>"{session.medals.size} of {Medal.all.size}"</dd></div>
    </dl>
    if @owed > 0 {
      <p class="hint">
        "That's after {dollars(@owed)} to the next cobbler, who will keep your promises through their last day."
      </p>
    }
    if @pairs > 0 {
      <p class="hint">
        "You left {@pairs.with_noun("promised pair", "promised pairs")} unmended, which took {dollars(career.owed_for_pairs(session.town))} off your fortune to pay the next cobbler."
      </p>
    }
    if career.unfinished_commission(session.town) is some(outcome) {
      <p class="hint">{words.outcome_text(outcome)}</p>
    }
    if session.best_fortune is some(best) {
      <p id="best">
        if best == @fortune { "That's your best yet." } else { "Your best is {dollars(best)}." }
      </p>
    }
    <footer>
      <button on.click={dialogs.close()}>"Look around"</button>
      <button class="primary" on.click={session.start_over()}>"Take a new lease"</button>
    </footer>
  </dialog.AlertDialog>
}

view TillChart() {
  live history = career.till_history(session.town)
  live high = @history.max() else 1
  live low = min(0, @history.min() else 0)

  fn y_of(cash: Int) -> Int { 20 + (@high - cash) * 110 / (@high - @low) }

  live points = List
    .filled_by(@history.size, i => "{i * 480 / (@history.size - 1)} {y_of(@history[i])}")
    .join("L")

  <svg viewBox="0 0 480 134" role="img" aria-label="The till, month by month">
    <text y="12">"The till at the turn of each month, which peaked at {dollars(@high)}"</text>
    <path class="area" d="M0 {y_of(0)}L{@points}V{y_of(0)}Z"/>
    <path class="line" d="M{@points}"/>
  </svg>
}
