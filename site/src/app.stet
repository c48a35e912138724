// The Aphid Round: stop a circling ant to milk her aphids, until you find a round you can keep.
import ./daytime { Daytime }
import ./evening { Evening }
import ./play

view Page() {
  <main class={if play.season.is_evening { "dark" } else { "light" }}>
    <header>
      <h1>"The Aphid Round"</h1>
    </header>
    if play.season.is_evening { <Evening/> } else { <Daytime/> }
  </main>
}
