// The medals, won and still to win.
import icons { Icon }
import ./career { Medal }
import ./session

pub view MedalShelf() {
  <ul class="medals">
    for medal in Medal.all {
      is_won = session.medals.has(medal)
      <li class.won={is_won}>
        <span class="disc"><Icon name={icons.award}/></span>
        <div>
          <b>{medal.title}</b>
          if is_won { <span class="sr-only">" (won)"</span> }
          <p class="hint">{medal.task}</p>
        </div>
      </li>
    }
  </ul>
}
