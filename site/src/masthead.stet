// The bar along the top, with the date, the main figures and the clock's controls.
import icons { Icon }
import ./calendar
import ./clock { Speed }
import ./dialogs
import ./session
import ./words { dollars }

pub view Masthead() {
  live cash = session.town.shop.books.cash

  <header class="masthead">
    <h1><img src="/boot.svg" alt="" width="30" height="30"/>"Soles That Last"</h1>
    <dl>
      <div class="date">
        <dt>"Ten-year lease"</dt><dd id="date">{calendar.date_text(session.town.day)}</dd>
      </div>
      <div><dt>"Till"</dt><dd id="till" class.owing={@cash < 0}>{dollars(@cash)}</dd></div>
      <div><dt>"Leather"</dt><dd id="leather">"{session.town.shop.leather}"</dd></div>
      <div><dt>"Your soles"</dt><dd id="shod">"{session.town.shod_count()} of 80"</dd></div>
      <div><dt>"Promises"</dt><dd id="promises">"{session.town.promise_count()}"</dd></div>
    </dl>
    <ClockControls/>
  </header>
}

view ClockControls() {
  <div class="clock">
    <button class="go" disabled={session.is_over} on.click={clock.toggle()}>
      if clock.is_running {
        <Icon name={icons.pause}/>
        "Pause"
      } else {
        <Icon name={icons.play}/>
        "Play"
      }
    </button>
    <div class="speeds" role="group" aria-label="Speed">
      for speed in Speed.all {
        <button
          aria-label={speed.label}
          data-tip="{speed.label}: {speed.days_a_second.to_fixed(0)} days a second"
          aria-pressed={clock.speed == speed}
          on.click={clock.set_speed(speed)}
        >
          {"›".repeat(Int(speed) + 1)}
        </button>
      }
    </div>
    <button
      class="next"
      data-tip="Skips ahead until someone comes in, or by {clock.longest_skip} days"
      disabled={session.is_over}
      on.click={clock.skip_to_customer()}
    >
      "Next customer"
    </button>
    <button
      class="icon"
      aria-label="How to play"
      data-tip="How to play, or start over"
      on.click={dialogs.show(:help)}
    >
      <Icon name={icons.circle_question_mark}/>
    </button>
  </div>
}
