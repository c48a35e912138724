// The buttons of the daytime screen.
import icons { Icon }
import ./play
import ./presses { counts, main_button_id, walk_or_milk }
import ./settings { Pace }

// The focus goes back to the main button after each of the others, ready for the next press.
pub fn focus_main_button() { Window.focus(main_button_id) }

pub view MainButtons() {
  <div class="buttons">
    <button
      id={main_button_id}
      class="honey"
      autofocus
      on.pointerdown={walk_or_milk(:main_button, :pointer_down, event)}
      on.mousedown={walk_or_milk(:main_button, :mouse_down, event)}
      on.click={walk_or_milk(:main_button, :click, event)}
    >
      if play.is_walking { "Milk" } else { "Walk" }
    </button>
    if settings.pace == :patient {
      <button
        class="pass"
        disabled={not play.is_walking}
        on.click={
          play.pass()
          focus_main_button()
        }
      >
        "Pass"
      </button>
    }
    <button
      aria-label="Pause"
      disabled={not play.is_walking}
      on.click={
        play.pause()
        focus_main_button()
      }
    >
      <Icon name={icons.pause}/>
    </button>
    <button
      class="take-back"
      disabled={not play.season.has_set_out()}
      on.click={
        play.take_back_lap()
        focus_main_button()
      }
    >
      <Icon name={icons.undo_2}/>"Take back a lap"
    </button>
  </div>
}

pub view PlanButton() {
  <button on.click={play.open_plan()}>
    <Icon name={icons.grid_3x3}/>"Plan a round"
  </button>
}

pub view Options() {
  fn start_over(event: PointerEvent, with_guide: Bool) {
    if not counts(:restart_button, :click, event) { return }
    if with_guide { play.show_round() } else { play.rain() }
    focus_main_button()
  }

  <div class="options">
    <div class="segmented" role="group" aria-label="Pace">
      for pace in Pace.all {
        <button
          aria-pressed={settings.pace == pace}
          on.click={
            settings.set_pace(pace)
            focus_main_button()
          }
        >
          {pace.title}
        </button>
      }
    </div>
    <button on.click={start_over(event, false)}>
      <Icon name={icons.cloud_rain}/>"Call the rain"
    </button>
    <button on.click={start_over(event, true)}>
      <Icon name={icons.lightbulb}/>"Show me a round"
    </button>
    <small>"Either starts the day over on clean stems, and spills what the aphids hold."</small>
  </div>
}
