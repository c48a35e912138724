// The buttons of the daytime screen.
import icons { Icon }
import ./play
import ./settings { Pace }

// The focus goes back to the main button after each of the others, ready for the next press.
pub fn focus_main_button() { Window.focus("press") }

pub view MainButtons() {
  <div class="buttons">
    // Timing matters, so this acts as it goes down. A click with no count comes from a keyboard.
    // A double click that closes the plan can end here, and only `mousedown` can tell that it's
    // one.
    <button
      id="press"
      class="honey"
      autofocus
      on.pointerdown={if play.is_walking and event.button == 0 { play.press() }}
      on.mousedown={
        if not play.is_walking and event.button == 0 and event.click_count == 1 { play.press() }
      }
      on.click={if event.click_count == 0 { play.press() }}
    >
      if play.is_walking { "Milk" } else { "Walk" }
    </button>
    if settings.pace == :patient {
      <button
        class="pass"
        disabled={not play.is_walking}
        on.click={
          play.pass()
          focus_main_button()
        }
      >
        "Pass"
      </button>
    }
    <button
      aria-label="Pause"
      disabled={not play.is_walking}
      on.click={
        play.pause()
        focus_main_button()
      }
    >
      <Icon name={icons.pause}/>
    </button>
    <button
      class="take-back"
      disabled={not play.season.has_set_out()}
      on.click={
        play.take_back_lap()
        focus_main_button()
      }
    >
      <Icon name={icons.undo_2}/>"Take back a lap"
    </button>
  </div>
}

pub view PlanButton() {
  <button on.click={play.open_plan()}>
    <Icon name={icons.grid_3x3}/>"Plan a round"
  </button>
}

pub view Options() {
  // A double click on the evening's button can land here, and mustn't count as asking for help.
  fn start_over(event: PointerEvent, with_guide: Bool) {
    if event.click_count > 1 { return }
    if with_guide { play.show_round() } else { play.rain() }
    focus_main_button()
  }

  <div class="options">
    <div class="segmented" role="group" aria-label="Pace">
      for pace in Pace.all {
        <button
          aria-pressed={settings.pace == pace}
          on.click={
            settings.set_pace(pace)
            focus_main_button()
          }
        >
          {pace.title}
        </button>
      }
    </div>
    <button on.click={start_over(event, false)}>
      <Icon name={icons.cloud_rain}/>"Call the rain"
    </button>
    <button on.click={start_over(event, true)}>
      <Icon name={icons.lightbulb}/>"Show me a round"
    </button>
    <small>"Either starts the day over on clean stems, and spills what the aphids hold."</small>
  </div>
}
