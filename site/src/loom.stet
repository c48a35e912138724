// The latest laps, woven as they're walked. Each aphid has a thread across, and each lap has a
// thread down, which is knotted where the ant stopped.
import ./aphid { Aphid }
import ./diary { Lap }
import ./names { in_walking_order, name }
import ./season { Season }

const laps_shown = 8
const label_width = 112
const lap_width = 40
const row_height = 25
const top = 22
const width = label_width + laps_shown * lap_width

pub view Loom(season: Season) {
  live aphids = season.garden.scene.aphids
  live rows = in_walking_order(@aphids)
  live bottom = top + @rows.size * row_height
  live first = max(0, season.laps.size + 1 - laps_shown)

  <svg class="loom" viewBox="0 0 {width} {@bottom + 22}" role="img" aria-label="The latest laps">
    <text class="caption" y="13">"Aphid"</text>
    <text class="caption figure" x={label_width - 14} y="13">"fills in"</text>
    <text class="caption figure" x={label_width - 14} y={@bottom + 17}>"beats in the lap"</text>
    for row, index in @rows key row {
      <g class="thread-row dye-{index}" transform="translate(0 {middle_of(row)})">
        <text class="name" y="5">{name(index)}</text>
        <text class="figure" x={label_width - 14} y="5">"{@aphids[index].filling_time}"</text>
        <path class="warp" d="M{label_width - 4} 0H{width - 4}"/>
      </g>
    }
    for number in @first..=season.laps.size {
      <g transform="translate({label_width + (number - @first) * lap_width + lap_width / 2} 0)">
        <Weft
          number={number + 1}
          lap={season.laps.get(number) else season.lap}
          is_finished={number < season.laps.size}
          herd={@rows.map(index => @aphids[index].emptied())}
        />
      </g>
    }
  </svg>
}

fn middle_of(row: Int) -> Int { top + row * row_height + row_height / 2 }

// One lap's thread. `herd` has the aphid of each row.
view Weft(number: Int, lap: Lap, is_finished: Bool, herd: List<Aphid>) {
  live bottom = top + herd.size * row_height

  <g class="weft" class.unfinished={not is_finished} data-lap="{number}">
    <text class="caption" y="13">"{number}"</text>
    <path class="weft-thread" d="M0 {top - 2}V{@bottom + 2}"/>
    for row, aphid in herd key row {
      <g data-row="{row}" transform="translate(0 {middle_of(row)})">
        if lap.spills.has(aphid.place) { <path class="spill" d="M-9 -9L9 9M9 -9L-9 9"/> }
        if lap.stops.has(aphid.place) { <path class="stop" d="M0 -8L8 0L0 8L-8 0Z"/> }
      </g>
    }
    if is_finished {
      <text class="beats" y={@bottom + 17}>"{lap.beats()}"</text>
    }
  </g>
}
