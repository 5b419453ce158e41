// Soles That Last: a game about a cobbler whose best work keeps the customers away.
import widgets/tooltips
import ./counter { Counter }
import ./forecast_chart { ForecastChart }
import ./masthead { Masthead }
import ./town_map { TownMap }

view Page() {
  <div class="light">
    <Masthead/>
    <main class="desk">
      <TownMap/>
      <Counter/>
      <ForecastChart/>
    </main>
    <tooltips.Tooltips/>
  </div>
}
