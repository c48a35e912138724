// The garden, as it's drawn while the game is played.
import ./aphid { Aphid }
import ./creatures { AntFigure, AphidFigure }
import ./forecast { Urgency, urgency }
import ./geometry { Pose, along, upright }
import ./names { name }
import ./scenery { Leaf, Scenery }
import ./season { Season }

// How far outside the stem an aphid sits.
const perch = 62.0

// `fraction` is how much of the current beat has gone. The children are drawn over the rest.
pub view Picture(season: Season, pose: Pose, fraction: F64, children: view()) {
  live scene = season.garden.scene
  live guide = season.guide()

  <svg class="picture" viewBox="-400 -400 800 800" role="img" aria-label="The ant's loop">
    <Scenery plant={season.plant}/>
    for place, crossings in @scene.stickiness key place {
      if crossings > 0 { <Puddle place={place} crossings={crossings}/> }
    }
    for index, aphid in @scene.aphids key index {
      // A guide is exact, so the rough forecast gives way to it.
      <Resident
        index={index}
        aphid={aphid}
        fraction={fraction}
        urgency={if @guide is none { urgency(@scene, aphid) } else { :calm }}
        is_within_reach={@scene.within_reach() == index}
      />
    }
    if season.day() > 1 and not season.has_set_out() and @scene.aphids.last() is some(newcomer) {
      <g transform={upright(F64(newcomer.place), outward: perch)}>
        <circle class="welcome" r="52"/>
      </g>
    }
    for place in @guide?.stops else [] {
      if not season.lap.stops.has(place) { <Knot place={place}/> }
    }
    <g class="ant" class.stroking={pose.is_stroking} transform={along(pose.position)}>
      <g class="ant-turn"><AntFigure distance={pose.position}/></g>
    </g>
    children()
  </svg>
}

// A mark on the stem where the guide says to stop.
view Knot(place: Int) {
  <g class="knot" transform={along(F64(place), outward: -40.0)}>
    <path d="M0 -26L19 0L0 20L-19 0Z"/>
    <circle r="4.5"/>
  </g>
}

view Resident(index: Int, aphid: Aphid, fraction: F64, urgency: Urgency, is_within_reach: Bool) {
  live position = F64(aphid.place)

  // The ring closes at the instant when she would spill.
  live fullness = (F64(aphid.age) + fraction) / F64(aphid.filling_time + 1)

  <g class="aphid dye-{index} is-{urgency.name}" class.within-reach={is_within_reach}>
    <g transform={along(@position)}>
      <Leaf transform="translate(0 -6) scale(1.32 1.08)"/>
    </g>
    <g transform={upright(@position, outward: perch)}>
      <circle class="halo" r="41"/>
      <circle
        class="gauge"
        r="41"
        pathLength="100"
        stroke-dasharray="{(100.0 * @fullness).to_fixed(1)} 100"
        transform="rotate(-90)"
      />
    </g>
    <g transform={along(@position, outward: perch + 3.0)}>
      <AphidFigure fullness={@fullness} drops={aphid.drops()}/>
    </g>
    <g class="tag" transform={upright(@position, outward: perch + 76.0)}>
      <rect x="-33" y="-25" width="66" height="50" rx="15"/>
      <text class="name" y="-7">{name(index)}</text>
      <text class="beats-left" y="18">"{aphid.beats_left()}"</text>
    </g>
  </g>
}

// Spilled honeydew, which shrinks as the ant wears it away.
view Puddle(place: Int, crossings: Int) {
  <g class="puddle" transform="{along(F64(place))} scale({if crossings > 1 { 1.0 } else { 0.7 }})">
    <path d="M-42 2C-48 -16 -26 -19 -14 -15S12 -23 26 -16S52 -4 42 10S26 14 22 24S8 28 6 20S-8 16 -16 21S-38 18 -42 2Z"/>
    <circle cx="-30" cy="30" r="4"/>
    <path class="gloss" d="M-30 -7Q-22 -12 -12 -8M8 -11Q18 -13 25 -8"/>
  </g>
}
