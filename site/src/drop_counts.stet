import ./garden { Garden }

// The four counts are shown as the sum that they always make.
pub view DropCounts(garden: Garden) {
  <dl class="drop-counts">
    <div><dt>"collected"</dt><dd>"{garden.tally.collected}"</dd></div>
    <div><dt>"spilled"</dt><dd>"{garden.tally.spilled}"</dd></div>
    <div><dt>"on aphids"</dt><dd>"{garden.scene.drops_held()}"</dd></div>
    <div><dt>"drops made"</dt><dd>"{garden.tally.made}"</dd></div>
  </dl>
}
