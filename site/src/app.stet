// Soles That Last: a game about a cobbler whose best work keeps the customers away.
import widgets/toasts
import widgets/tooltips
import ./counter { Counter }
import ./ending { Ending }
import ./forecast_chart { ForecastChart }
import ./masthead { Masthead }
import ./records { Records }
import ./session
import ./town_map { TownMap }
import ./walker_card { WalkerCard }

view Page() {
  <div class="light">
    <Masthead/>
    <main class="desk">
      <TownMap/>
      <Counter/>
      <ForecastChart/>
      <Records/>
    </main>
    match session.overlay {
      some(:card(person)) => <WalkerCard person={person}/>
      some(:ending) => <Ending/>
      none => {}
    }
    <toasts.ToastList/>
    <tooltips.Tooltips/>
  </div>
}
