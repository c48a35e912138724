// What's promised about a lap that's taken back.
// Nothing here runs in the page. Each function plays a game with the very moves that the page's
// handlers make, and its claims say how that game has to go.
import ../plan { Plan }
import ../saved_plan { SavedPlan, todays_plan }
import ../season { Day, Season }

// Two seasons that differ only in how many drops have been spilled, and so in how many were made.
spec fn is_same_but_for_spills(one: Season, other: Season) -> Bool {
  one.garden.scene == other.garden.scene
    and one.garden.known_round == other.garden.known_round
    and one.garden.tally.collected == other.garden.tally.collected
    and one.days.size == other.days.size
    and (every i, day in one.days { day == Day { ..other.days[i], spilled: day.spilled } })
    and one.is_evening == other.is_evening
    and one.laps == other.laps
    and one.lap == other.lap
    and one.knots == other.knots
    and one.was_shown == other.was_shown
    and one.starts == other.starts
}

// The ant has left the nest where she stood in `start`, and hasn't left it again.
spec fn is_a_lap_on(now: Season, start: Season) -> Bool {
  start.garden.scene.is_at_nest()
    and now.starts == start.starts + [start.lap_start()]
    and now.laps.starts_with(start.laps)
    and now.days == start.days
    and now.was_shown == start.was_shown
    and now.garden.known_round == start.garden.known_round
}

// However much of a lap is walked, and whenever the player presses, taking it back leaves no trace
// but its spills. This returns the season before it's taken back, and after.
pub fn walk_and_take_back(start: Season, presses: [Bool]) -> (Season, Season) {
  proved require not start.is_evening and start.garden.scene.is_at_nest()
  claim result.0.is_evening
    or (is_same_but_for_spills(result.1, start)
      and result.1.days == start.days
      and result.1.garden.tally.spilled == result.0.garden.tally.spilled)

  var season = copy start
  _ = season.tick()
  for is_pressed in presses {
    invariant season.is_evening or is_a_lap_on(season, start)

    if season.garden.scene.is_at_nest() { break }
    if is_pressed { _ = season.milk() }
    _ = season.tick()
  }

  walked = copy season
  _ = season.take_back_lap()
  (walked, season)
}

// The plan that's offered is the same afterward, whether it was saved or is yesterday's round.
pub fn plan_after_taking_back(take season: Season, saved: SavedPlan) -> Plan {
  proved require not season.is_evening
  claim result == todays_plan(old season, saved)

  _ = season.take_back_lap()
  todays_plan(season, saved)
}

pub type Move = milk | beat | take_back

// The spills of a lap that was taken back change nothing that follows: the same moves bring the
// same scenes, the same knots and the same end to the day.
pub fn play_side_by_side(take one: Season, take other: Season, moves: [Move]) -> (Season, Season) {
  proved require is_same_but_for_spills(one, other)
  claim is_same_but_for_spills(result.0, result.1) and result.0.guide() == result.1.guide()

  for move in moves {
    // No single move can set them apart, so no run of moves can.
    invariant is_same_but_for_spills(one, other)

    match move {
      :milk => milk_both(edit one, edit other)
      :beat => tick_both(edit one, edit other)
      :take_back => take_back_both(edit one, edit other)
    }
  }

  (one, other)
}

// Each kind of move is proved by itself, which keeps the search short.
fn milk_both(edit one: Season, edit other: Season) {
  proved require is_same_but_for_spills(one, other)
  claim is_same_but_for_spills(one, other)

  _ = one.milk()
  _ = other.milk()
}

fn tick_both(edit one: Season, edit other: Season) {
  proved require is_same_but_for_spills(one, other)
  claim is_same_but_for_spills(one, other)

  _ = one.tick()
  _ = other.tick()
}

fn take_back_both(edit one: Season, edit other: Season) {
  proved require is_same_but_for_spills(one, other)
  claim is_same_but_for_spills(one, other)

  _ = one.take_back_lap()
  _ = other.take_back_lap()
}
