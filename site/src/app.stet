// Soles That Last: a game about a cobbler whose best work keeps the customers away.
import widgets/dialog
import widgets/shortcuts
import widgets/toasts
import widgets/tooltips
import ./counter { Counter }
import ./dialogs
import ./ending { Ending }
import ./focus
import ./forecast_chart { ForecastChart }
import ./help { Help }
import ./keys
import ./masthead { Masthead }
import ./records { Records }
import ./town_map { TownMap }
import ./walker_card { WalkerCard }

view Page() {
  var listener = shortcuts.Listener()

  <div
    class="light"
    on.keydown={if @listener.press(event, keys.commands) is some(shortcut) { keys.run(shortcut) }}
  >
    <Masthead/>
    <main class="desk" on.focusin={focus.keep_in_sight()}>
      <TownMap/>
      <Counter/>
      <ForecastChart/>
      <Records/>
    </main>
    match dialogs.overlay {
      some(:card(person)) => <WalkerCard person={person}/>
      some(:ending) => <Ending/>
      some(:help) => <Help/>
      none => {}
    }
    <dialog.ConfirmDialog/>
    <toasts.ToastList/>
    <tooltips.Tooltips popup_class="tip"/>
  </div>
}
