// The screen on which the game is played.
import icons { Icon }
import ./garden { Garden }
import ./picture { Picture }
import ./play

pub view Daytime() {
  <div class="daytime">
    <div class="stage" class.walking={play.is_walking}>
      <Picture
        plant={play.season.plant}
        scene={play.season.garden.scene}
        pose={play.pose}
        fraction={play.fraction}
        on.pointerdown={if event.button == 0 { play.press() }}
      />
    </div>
    <div class="panel">
      <Buttons/>
      <DropCounts garden={play.season.garden}/>
    </div>
  </div>
}

view Buttons() {
  <div class="buttons">
    // Timing matters, so this acts as it goes down. A click with no count comes from a keyboard.
    <button
      id="press"
      class="press"
      autofocus
      on.pointerdown={if event.button == 0 { play.press() }}
      on.click={if event.click_count == 0 { play.press() }}
    >
      if play.is_walking { "Milk" } else { "Walk" }
    </button>
    <button
      aria-label="Pause"
      disabled={not play.is_walking}
      on.click={
        play.pause()
        Window.focus("press")
      }
    >
      <Icon name={icons.pause}/>
    </button>
  </div>
}

// The four counts are shown as the sum that they always make.
pub view DropCounts(garden: Garden) {
  <dl class="drop-counts">
    <div><dt>"collected"</dt><dd>"{garden.tally.collected}"</dd></div>
    <div><dt>"spilled"</dt><dd>"{garden.tally.spilled}"</dd></div>
    <div><dt>"on aphids"</dt><dd>"{garden.scene.drops_held()}"</dd></div>
    <div><dt>"drops made"</dt><dd>"{garden.tally.made}"</dd></div>
  </dl>
}
