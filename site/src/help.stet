// The rules, as the player is told them.
import widgets/dialog
import widgets/shortcuts
import ./career { Rank }
import ./dialogs
import ./game
import ./keys
import ./session
import ./words { dollars }

pub view Help() {
  <dialog.Dialog class="help" aria-label="The rules" on.close={dialogs.close()}>
    <h2 tabindex="-1" autofocus>"How to prosper"</h2>
    <p>
      "Make what you can in ten years. {dollars(Rank.sound.least)} is respectable, and {dollars(Rank.legend.least)} is a triumph. "
      "Rent is {dollars(game.rent)} at the end of each month, and you're out if that leaves you more than {dollars(game.debt_limit)} in debt."
    </p>
    <ul>
      <li>
        <b>"Only steps wear a sole. "</b>
        "The mail carrier goes through twelve for each of the librarian's, and the forecast knows the very day."
      </li>
      <li>
        <b>"People go by price and their own memory. "</b>
        "They know how long your last sole lasted them and how long they waited, and the same for Nick. Click anyone to see their sums."
      </li>
      <li>
        <b>"A promise is a promise. "</b>
        "One fee covers every sole that gives out, through the 365th day, and you can't send those pairs to Nick. People weigh it up again each year, and think less of one that they haven't used."
      </li>
      <li>
        <b>"Commissions fill a drought. "</b>
        "Your soles earn you orders for new boots, which are made only on days when no town pair gets any work."
      </li>
      <li>
        <b>"There's no luck. "</b>
        "The town is the same every time, so a better fortune means a better plan."
      </li>
    </ul>
    <shortcuts.Sheet class="wide-only" commands={keys.commands}/>
    <footer>
      <button on.click={give_up()}>"Start over"</button>
      <button class="primary" on.click={dialogs.close()}>"Back to the shop"</button>
    </footer>
  </dialog.Dialog>
}

action give_up() {
  skip if running

  is_sure = await dialog.confirm(
    "Give up this lease?",
    detail: "Your till, tools and medals will be lost.",
    accept: "Give it up",
    is_destructive: true,
  )
  if is_sure { session.start_over() }
}
