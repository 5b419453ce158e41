// Leather and tools to buy.
import icons { Icon }
import ./calendar
import ./market { Lot }
import ./session
import ./shop { Tool }
import ./words { dollars }

pub view SuppliesTab() {
  <header class="heading">
    <h3>"Leather"</h3>
    <span id="going-rate">
      "{words.cents(market.leather_cents(session.month))} a piece this month"
    </span>
  </header>
  <LeatherPrices/>
  <div class="lots">
    for lot in Lot.all { <LotButton lot={lot}/> }
  </div>
  <label>
    <input
      type="checkbox"
      checked={session.town.orders.rushes_leather}
      on.change={session.play(:order(:rush_leather(checked)))}
    />
    "Rush leather when I run out"
  </label>
  <p class="hint">
    "It comes on credit, at twice the price. A promised repair's is always rushed."
  </p>
  <h3>"Tools"</h3>
  for tool in Tool.all { <ToolRow tool={tool}/> }
}

view LeatherPrices() {
  <svg
    viewBox="0 0 360 50"
    role="img"
    aria-label="The price of leather over the next twelve months"
  >
    for i in 0..12 {
      month = session.month + i
      height = market.leather_cents(month) / 16
      <rect
        class="rate"
        class.now={i == 0}
        x={i * 30 + 2}
        y={37 - height}
        width="26"
        height={height}
        rx="2"
      />
      <text x={i * 30 + 15} y="48">{calendar.name_of(month).short()}</text>
    }
  </svg>
}

view LotButton(lot: Lot) {
  live price = lot.price(session.month)

  <button
    aria-label="Buy {lot.pieces} pieces for {dollars(@price)}"
    disabled={not can_buy(@price)}
    on.click={session.play(:buy_leather(lot))}
  >
    <small>"{lot.label} of {lot.pieces}"</small>
    <b>{dollars(@price)}</b>
  </button>
}

fn can_buy(price: Int) -> Bool { session.town.shop.can_afford(price) }

view ToolRow(tool: Tool) {
  <div class="tool">
    <span class="emblem">
      match tool {
        :lamp => <Icon name={icons.lamp_desk}/>
        :awl => <Icon name={icons.pen_tool}/>
        :knife => <Icon name={icons.slice}/>
        :press => <Icon name={icons.anvil}/>
        :treadle => <Icon name={icons.cog}/>
      }
    </span>
    <div><b>{tool.label}</b><small>{tool.effect}</small></div>
    if session.town.shop.tools.has(tool) {
      <span class="badge success">"Owned"</span>
    } else {
      <button
        class="small"
        aria-label="Buy the {tool.label.lower_ascii()} for {dollars(tool.price)}"
        disabled={not can_buy(tool.price)}
        on.click={session.play(:buy_tool(tool))}
      >
        {dollars(tool.price)}
      </button>
    }
  </div>
}
