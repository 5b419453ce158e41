// Soles That Last: a game about a cobbler whose best work keeps the customers away.
import widgets/tooltips
import ./counter { Counter }
import ./forecast_chart { ForecastChart }
import ./masthead { Masthead }
import ./records { Records }
import ./session
import ./town_map { TownMap }
import ./walker_card { WalkerCard }

view Page() {
  <div class="light">
    <Masthead/>
    <main class="desk">
      <TownMap/>
      <Counter/>
      <ForecastChart/>
      <Records/>
    </main>
    if session.overlay is some(:card(person)) { <WalkerCard person={person}/> }
    <tooltips.Tooltips/>
  </div>
}
