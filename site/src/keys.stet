// The keyboard's shortcuts.
import widgets/shortcuts { Command }
import ./session { Speed }

pub type Shortcut = toggle_clock | next_customer | speed(Speed) | help

pub live commands: List<Command<Shortcut>> = [
  Command { id: Shortcut.toggle_clock, label: "Play or pause", keys: "p" },
  Command { id: Shortcut.next_customer, label: "Skip to the next customer", keys: "n" },
  Command { id: Shortcut.speed(:stroll), label: "Slow clock", keys: "1" },
  Command { id: Shortcut.speed(:march), label: "Brisk clock", keys: "2" },
  Command { id: Shortcut.speed(:sprint), label: "Fast clock", keys: "3" },
  Command { id: Shortcut.help, label: "Show this help", keys: "?" },
]

pub fn run(shortcut: Shortcut) {
  match shortcut {
    :toggle_clock => session.toggle_clock()
    :next_customer => session.skip_to_customer()
    :speed(speed) => session.set_speed(speed)
    :help => session.show(:help)
  }
}
