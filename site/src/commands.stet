// What the keys do.
import widgets/shortcuts { Command }
import ./play
import ./presses { is_for_a_button }

pub type Move = press | pass | pause | take_back

pub const commands: List<Command<Move>> = [
  Command { id: Move.press, label: "Walk, or milk", keys: "space" },
  Command { id: Move.pass, label: "Pass an aphid, when the ant waits for you", keys: "n" },
  Command { id: Move.pause, label: "Pause", keys: "p" },
  Command { id: Move.take_back, label: "Take back a lap", keys: "b" },
]

var listener = shortcuts.Listener()

pub fn hear(event: KeyEvent) {
  if play.season.is_evening or is_for_a_button(event) { return }
  move = @listener.press(event, commands) else return

  // A key that's held down counts once, or it would milk the next aphid too.
  if event.repeat { return }
  match move {
    :press => play.press()
    :pass => play.pass()
    :pause => play.pause()
    :take_back => play.take_back_lap()
  }
}
