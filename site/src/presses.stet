// Which presses count. One click of a mouse or a finger sends several events, and a key can reach
// both a button and the page's shortcuts, but each press has to act just once.
import ./play

pub const main_button_id = "press"

// The garden and the main button both walk or milk. A restart is the rain or a shown round.
pub type Control = garden | main_button | restart_button | other_button

// A click's events, in the order in which they come. A key on a button sends only the last.
pub type Phase = pointer_down | mouse_down | click

pub fn counts(control: Control, phase: Phase, event: PointerEvent) -> Bool {
  is_press(control, phase, play.is_walking, event.button, event.click_count)
}

// Button 0 is a finger or the mouse's main button. `clicks` is 0 for a click from a keyboard.
table is_press(control: Control, phase: Phase, is_walking: Bool, button: Int, clicks: Int) -> Bool {
  // Milking can't wait for a click.
  :garden or :main_button | :pointer_down | true  | 0 | _     => true
  // In the garden, setting out does wait, so that a finger can scroll past the picture.
  :garden                 | :click        | false | _ | _     => true
  // A double click that closes the plan can end here, and only `mousedown` can tell that it's one.
  :main_button            | :mouse_down   | false | 0 | 1     => true
  :main_button            | :click        | _     | _ | 0     => true
  // A double click on the evening's button can land here, and mustn't count as asking for help.
  :restart_button         | :click        | _     | _ | 0..=1 => true
  :other_button           | :click        | _     | _ | _     => true
  _                       | _             | _     | _ | _     => false
}

// Walks or milks, if this event on the garden or the main button counts.
pub fn walk_or_milk(control: Control, phase: Phase, event: PointerEvent) {
  if counts(control, phase, event) { play.press() }
}

// While the ant moves, Space milks wherever the focus is. While she stands still, it's left to any
// button but the main one. A repeat isn't, or a key that was held as she stopped would count twice.
pub fn is_for_a_button(event: KeyEvent) -> Bool {
  if event.key != " " or event.repeat or play.is_moving { return false }
  buttons = Window.find("button:not(#{main_button_id}):not([role=tab])", "")
  buttons.any(((_, has_focus)) => has_focus)
}
