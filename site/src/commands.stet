// What the keys do.
import widgets/shortcuts { Command }
import ./play

pub type Move = press | pass | pause | take_back

pub const commands: List<Command<Move>> = [
  Command { id: Move.press, label: "Walk, or milk", keys: "space" },
  Command { id: Move.pass, label: "Pass an aphid, when the ant waits for you", keys: "n" },
  Command { id: Move.pause, label: "Pause", keys: "p" },
  Command { id: Move.take_back, label: "Take back a lap", keys: "b" },
]

var listener = shortcuts.Listener()

pub fn hear(event: KeyEvent) {
  if play.season.is_evening or is_for_a_button(event) { return }
  move = @listener.press(event, commands) else return

  // A key that's held down counts once, or it would milk the next aphid too.
  if event.repeat { return }
  match move {
    :press => play.press()
    :pass => play.pass()
    :pause => play.pause()
    :take_back => play.take_back_lap()
  }
}

// While the ant moves, Space milks wherever the focus is. While she stands still, it's left to any
// button but the main one. A repeat isn't, or a key that was held as she stopped would count twice.
fn is_for_a_button(event: KeyEvent) -> Bool {
  if event.key != " " or event.repeat or play.is_moving { return false }
  Window.find("button:not(#press):not([role=tab])", "").any(((_, has_focus)) => has_focus)
}
