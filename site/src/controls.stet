// The buttons of the daytime screen.
import icons { Icon }
import ./play
import ./presses { Control, counts, main_button_id, walk_or_milk }
import ./settings { Pace }

// The focus goes back to the main button after any other, and when a dialog closes, ready for the
// next press. The evening has no main button, so there it's left where it is.
pub fn focus_main_button() {
  if not play.season.is_evening { Window.focus(main_button_id) }
}

// A button that does its job, and hands the focus back.
pub view SideButton(on.press, children: view(), control: Control = :other_button, ...button) {
  <button
    ...
    on.click={
      if not counts(control, :click, event) { return }
      on.press()
      focus_main_button()
    }
  >
    children()
  </button>
}

pub view MainButtons() {
  <div class="buttons">
    <button
      id={main_button_id}
      class="honey"
      autofocus
      on.pointerdown={walk_or_milk(:main_button, :pointer_down, event)}
      on.mousedown={walk_or_milk(:main_button, :mouse_down, event)}
      on.click={walk_or_milk(:main_button, :click, event)}
    >
      if play.is_walking { "Milk" } else { "Walk" }
    </button>
    if settings.pace == :patient {
      <SideButton class="pass" disabled={not play.is_walking} on.press={play.pass()}>
        "Pass"
      </SideButton>
    }
    <SideButton aria-label="Pause" disabled={not play.is_walking} on.press={play.pause()}>
      <Icon name={icons.pause}/>
    </SideButton>
    <SideButton
      class="take-back"
      disabled={not play.season.has_set_out()}
      on.press={play.take_back_lap()}
    >
      <Icon name={icons.undo_2}/>"Take back a lap"
    </SideButton>
  </div>
}

pub view PlanButton() {
  <button on.click={play.open_plan()}>
    <Icon name={icons.grid_3x3}/>"Plan a round"
  </button>
}

pub view Options() {
  <div class="options">
    <div class="segmented" role="group" aria-label="Pace">
      for pace in Pace.all {
        <SideButton aria-pressed={settings.pace == pace} on.press={settings.set_pace(pace)}>
          {pace.title}
        </SideButton>
      }
    </div>
    <SideButton control={:restart_button} on.press={play.rain()}>
      <Icon name={icons.cloud_rain}/>"Call the rain"
    </SideButton>
    <SideButton control={:restart_button} on.press={play.show_round()}>
      <Icon name={icons.lightbulb}/>"Show me a round"
    </SideButton>
    <small>"Either starts the day over on clean stems, and spills what the aphids hold."</small>
  </div>
}
