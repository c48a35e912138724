// The Aphid Round: stop a circling ant to milk her aphids, until you find a round you can keep.
import ./daytime { Daytime }

view Page() {
  <main class="light">
    <header>
      <h1>"The Aphid Round"</h1>
    </header>
    <Daytime/>
  </main>
}
