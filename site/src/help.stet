import widgets/dialog
import widgets/shortcuts
import ./commands { commands }

pub view Help(on.close) {
  <dialog.Dialog aria-label="How to play" on.close={on.close()}>
    <h2 tabindex="-1" autofocus>"How to play"</h2>
    <p>"Aphids make drops of honeydew, and an ant collects them by stroking the aphids."</p>
    <ul>
      <li>
        <strong>"Milk. "</strong>
        "An aphid lights up while the ant is beside her. Tap the garden or press Space to take her drops. That costs a beat, and starts her filling again."
      </li>
      <li>
        <strong>"Watch the counts. "</strong>
        "Each is how many beats that aphid can wait. A gold one may not last another lap if you pass her, and a red one can't be reached in time."
      </li>
      <li>
        <strong>"Don't spill. "</strong>
        "An overfull aphid flicks her drops onto the stem, and the ant loses a beat there on her next two crossings."
      </li>
      <li>
        <strong>"Take turns. "</strong>
        "Pip fills so fast that only a few stops fit in a lap. Milk some of the slow ones early, so that they don't all come due together."
      </li>
      <li>
        <strong>"Keep a round. "</strong>
        "Find a routine of one to six laps that serves everyone, and walk it twice running with no spill or sticky place. There's always one to find."
      </li>
      <li>
        <strong>"Try a lap again. "</strong>
        "“Take back a lap”, or B, puts the ant back on her nest, with the aphids, the stems and the knots as they were when the lap began. Press it again for the lap before, as far back as the day last started. What she collected on that lap comes off your count, but spilled drops stay spilled. It doesn't count as help."
      </li>
      <li>
        <strong>"Plan ahead. "</strong>
        "“Plan a round” pauses the ant while you work one out. Press a crossing to tie a knot, which is a stop, and add laps until nobody waits longer than she takes to fill. Once it holds, “Walk this plan” starts the day over and marks your stops with gold knots. That doesn't count as help."
      </li>
    </ul>
    <shortcuts.Sheet commands={commands}/>
    <footer><button class="honey" on.click={on.close()}>"Close"</button></footer>
  </dialog.Dialog>
}
