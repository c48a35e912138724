// The Aphid Round: stop a circling ant to milk her aphids, until you find a round you can keep.
import icons { Icon }
import widgets/dialog
import widgets/tabs
import widgets/toasts
import ./commands
import ./controls { SideButton, focus_main_button }
import ./daytime { Daytime }
import ./evening { Evening }
import ./help { Help }
import ./plant_tabs { PlantTabs }
import ./play
import ./progress { Progress }
import ./settings

// No handler forgets a saved herd, or raises a new one, unless the player has agreed.
claim before Progress.forget(_, _) { dialog.confirm returned true }
claim before play.start_new_herd(_) { dialog.confirm returned true }

view Page() {
  var shows_help = false

  <main
    class={if play.season.is_evening { "dark" } else { "light" }}
    on.keydown={commands.hear(event)}
  >
    <header>
      <h1>"The Aphid Round"</h1>
      <PlantTabs/>
      <div class="tools">
        <SoundButton/>
        <button
          class="ghost icon"
          aria-label="How to play"
          on.click={
            play.pause()
            @shows_help = true
          }
        >
          <Icon name={icons.circle_question_mark}/>
        </button>
      </div>
    </header>
    <tabs.Panel id="plants">
      if play.season.is_evening {
        <Evening key={(play.season.plant, play.season.seed, play.season.days.size)}/>
      } else {
        <Daytime/>
      }
    </tabs.Panel>
    if @shows_help {
      <Help
        on.close={
          @shows_help = false
          focus_main_button()
        }
      />
    }
    <dialog.ConfirmDialog/>
    <toasts.ToastList/>
  </main>
}

view SoundButton() {
  <SideButton
    class="ghost icon"
    aria-label={if settings.has_sound { "Mute" } else { "Unmute" }}
    on.press={settings.set_sound(not settings.has_sound)}
  >
    <Icon name={if settings.has_sound { icons.volume_2 } else { icons.volume_x }}/>
  </SideButton>
}
