// The keyboard's shortcuts.
import widgets/shortcuts { Command }
import ./clock { Speed }
import ./dialogs

pub type Shortcut = toggle_clock | next_customer | speed(Speed) | help

pub live commands: List<Command<Shortcut>> = [
  Command { id: Shortcut.toggle_clock, label: "Play or pause", keys: "p" },
  Command { id: Shortcut.next_customer, label: "Skip to the next customer", keys: "n" },
  Command { id: Shortcut.speed(:stroll), label: "Slow clock", keys: "1" },
  Command { id: Shortcut.speed(:march), label: "Brisk clock", keys: "2" },
  Command { id: Shortcut.speed(:sprint), label: "Fast clock", keys: "3" },
  Command { id: Shortcut.help, label: "Show this help", keys: "?" },
]

pub fn run(shortcut: Shortcut) {
  match shortcut {
    :toggle_clock => clock.toggle()
    :next_customer => clock.skip_to_customer()
    :speed(speed) => clock.set_speed(speed)
    :help => dialogs.show(:help)
  }
}
