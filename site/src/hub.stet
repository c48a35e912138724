// The middle of the loop, which shows how much of the lap's time has been spent.
import ./forecast { longest_lap, spare_beats }
import ./names { name }
import ./season { Season }

const token_gap = 38

pub view LapMeter(season: Season, is_waiting: Bool) {
  live spare = spare_beats(season.garden.scene)
  live stops = season.lap.stops.size
  live spent = @stops + season.lap.wades
  live tokens = max(@spare, @spent)

  <g class="hub" class.overlong={@spent > @spare}>
    if is_waiting and season.garden.scene.within_reach() is some(index) {
      <text class="prompt" y="-92">"Milk {name(index)}, or pass?"</text>
    }
    <text class="heading" y="-34">"Lap {season.laps.size + 1}"</text>
    // There's a token for each beat that the lap has to spare, and for each that it has gone over.
    <g transform="scale({min(1.0, 7.0 / F64(@tokens))})">
      for token in 0..@tokens {
        <circle
          class="token"
          class.stop={token < @stops}
          class.wade={@stops <= token < @spent}
          class.excess={token >= @spare}
          cx={token_gap * token - token_gap * (@tokens - 1) / 2}
          cy="6"
          r="13"
        />
      }
    </g>
    <text class="detail" y="58">
      "{season.lap.beats()} of {longest_lap(season.garden.scene)} beats"
    </text>
    if season.guide() is some(guide) {
      <text class="prompt" y="96">"{guide.laps_to_go.with_noun("lap", "laps")} to go"</text>
    }
  </g>
}

pub view Invitation(heading: Str) {
  <g class="hub">
    <text class="heading" y="-34">{heading}</text>
    <text class="detail" y="10">"Tap or press Space to walk."</text>
    <text class="detail" y="48">"Press again beside an aphid"</text>
    <text class="detail" y="76">"to milk her."</text>
  </g>
}
