// Old Crispin's corner. When he has no advice, he passes on the year's gossip.
import ./advice
import ./dialogs
import ./market { Lot }
import ./session
import ./words { dollars }

pub view Crispin() {
  live said = advice.for_town(session.town, session.outlook)

  <aside class="crispin" class.urgent={@said?.is_urgent else false} aria-label="Advice">
    <Portrait/>
    <div tabindex="-1">
      <b>"Old Crispin, retired cobbler"</b>
      <p id="advice">
        {@said?.speech(session.town, session.outlook) else market.gossip(session.town.year())}
      </p>
      if @said is some(:no_leather) { <Remedies/> }
      if @said is some(:shut) {
        <div class="remedies">
          <button class="small primary" on.click={dialogs.show(:ending)}>
            "See the reckoning"
          </button>
        </div>
      }
    </div>
  </aside>
}

view Remedies() {
  live lot: Lot = if session.town.shop.can_afford(Lot.side.price(session.month)) {
    :side
  } else {
    :bundle
  }

  live price = @lot.price(session.month)

  <div class="remedies">
    <button
      class="small primary"
      disabled={not session.town.shop.can_afford(@price)}
      on.click={session.play(:buy_leather(@lot))}
    >
      "Buy {@lot.pieces} for {dollars(@price)}"
    </button>
    <button class="small" on.click={session.play(:order(:rush_leather(true)))}>
      "Rush it, at double"
    </button>
  </div>
}

view Portrait() {
  <svg viewBox="0 0 56 56" aria-hidden="true">
    <rect width="56" height="56" fill="#c5dda4"/>
    <path d="M6 56q2-16 22-16t22 16z" fill="#7c351c"/>
    <ellipse cx="28" cy="25" rx="16" ry="7" fill="#fff"/>
    <circle cx="28" cy="23" r="13" fill="#eebf98"/>
    <path d="M15 26q13 8 26 0q1 20-13 22t-13-22" fill="#fff"/>
    <circle cx="28" cy="28" r="3" fill="#dd9a78"/>
    <g fill="none" stroke="#3a2218" stroke-linecap="round">
      <circle cx="22.5" cy="23" r="4"/>
      <circle cx="33.5" cy="23" r="4"/>
      <path d="M26.5 23h3M25 35q3 2 6 0"/>
      <path d="M22.5 23h0M33.5 23h0" stroke-width="2.4"/>
    </g>
  </svg>
}
