// Brief animations over the picture, which show what has just happened.
import ./aphid { capacity }
import ./geometry { along, upright }

pub type Event = milking(place: Int, drops: Int) | spill(place: Int) | rain

data Flash { key id: Int, event: Event }

var flashes: List<Flash> = []
var next_id = 0

pub action show(take event: Event) {
  overlap if running

  id = @next_id
  @next_id += 1
  @flashes.push(Flash { id, event })
  await sleep(1s)
  @flashes.retain(flash => flash.id != id)
}

pub view Flashes() {
  for flash in @flashes {
    match flash.event {
      :milking(place, drops) => <Harvest position={F64(place)} drops={drops}/>
      :spill(place) => <Flick position={F64(place)}/>
      :rain => <Rain/>
    }
  }
}

// The drops pass from the aphid to the ant.
view Harvest(position: F64, drops: Int) {
  <g transform={along(position, outward: 36.0)}>
    for drop in 0..drops {
      <circle class="sipped" r="6" style.animation-delay="{60 * drop}ms"/>
    }
  </g>
  <g transform={upright(position, outward: -78.0)}><text class="gain" y="10">"+{drops}"</text></g>
}

// The drops fly back along the stem, to the place that they make sticky.
view Flick(position: F64) {
  <g transform={along(position, outward: 36.0)}>
    for drop in 0..capacity {
      <circle class="flicked" cx={9 * (drop - 2)} r="7" style.animation-delay="{35 * drop}ms"/>
    }
  </g>
}

view Rain() {
  for streak in 0..48 {
    <path
      class="rain"
      d="M{15 * streak - 320} {streak * 137 % 400 - 400}l-7 42"
      style.animation-delay="{streak * 53 % 400}ms"
    />
  }
}
