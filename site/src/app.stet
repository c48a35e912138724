// The Aphid Round: stop a circling ant to milk her aphids, until you find a round you can keep.
import widgets/dialog
import widgets/tabs
import ./daytime { Daytime }
import ./evening { Evening }
import ./plant_tabs { PlantTabs }
import ./play

view Page() {
  <main class={if play.season.is_evening { "dark" } else { "light" }}>
    <header>
      <h1>"The Aphid Round"</h1>
      <PlantTabs/>
    </header>
    <tabs.Panel id="plants">
      if play.season.is_evening { <Evening key={play.season.plant}/> } else { <Daytime/> }
    </tabs.Panel>
    <dialog.ConfirmDialog/>
  </main>
}
