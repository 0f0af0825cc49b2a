// The keyboard's shortcuts. Space is left to whichever button has the focus.
import widgets/shortcuts { Command }

import ./clock { Pace }

pub type Shortcut = toggle_clock | set_pace(Pace)

pub const commands: List<Command<Shortcut>> = [
  Command { id: :toggle_clock, label: "Play or pause", keys: "p" },
  Command { id: :set_pace(:steady), label: "Ordinary speed", keys: "1" },
  Command { id: :set_pace(:brisk), label: "Three times as fast", keys: "2" },
  Command { id: :set_pace(:flying), label: "Eight times as fast", keys: "3" },
]

var listener = shortcuts.Listener()

pub fn press(event: KeyEvent) {
  shortcut = @listener.press(event, commands) else return
  if event.repeat { return }
  match shortcut {
    :toggle_clock => clock.toggle(event.time_stamp)
    :set_pace(pace) => clock.set_pace(pace)
  }
}
