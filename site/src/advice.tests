import test_tabs
import ./plant { Plant }
import ./page_helpers { advice_shown, open_morning, walk_as_far_as, walk_laps, walk_to }

test "the advice after a spill counts down, and back up when the lap is taken back" with test_tabs {
  set_time_limit(120s)
  two_left = "Moss spilled. The sticky place costs a beat on each of the next two crossings."
  tab = open_morning(:bean, 1)
  walk_laps(tab, [[2], [2], [2]])
  walk_to(tab, 1)
  expect advice_shown(tab) == two_left
  walk_as_far_as(tab, 7, [2, 4])
  expect advice_shown(tab) == "Moss spilled. The sticky place costs a beat on the next crossing."
  tab.click("Take back a lap")
  expect advice_shown(tab) == two_left
}

test "after a spill ahead of the ant, the advice comes to say that it's clean" with test_tabs {
  set_time_limit(120s)
  tab = open_morning(:bean, 3)
  walk_laps(tab, [[2], [2, 4], [2, 6]])
  walk_to(tab, 1)
  expect advice_shown(tab) == "Plum spilled. The sticky place costs a beat on the next crossing."
  walk_as_far_as(tab, 11, [2, 4])
  expect advice_shown(tab) == "Plum spilled. The sticky place is clean again."
}

// The crossings are counted here from where the ant walks, and not read from the stems.
test "the advice names whoever spilled last, and just the crossings that her place has left" (
  plant: Plant,
  seed: u32,
  answers: [u8; 32],
) {
  set_time_limit(120s)
  var season = Season(plant, seed), crossed = [0; 12], spiller = 0, asked = 0
  while asked < answers.size and not season.is_evening {
    if season.garden.scene.within_reach() is not none {
      // She mostly keeps to the known round, or the day would soon be all spills.
      is_known =
        season.garden.known_round.stops(season.laps.size).has(season.garden.scene.ant.place)
      if is_known != (answers[asked] % 8 == 1) { _ = season.milk() }
      asked += 1
    }

    spills = season.tick()
    ant = season.garden.scene.ant
    if ant.beats_here == 0 { crossed[ant.place] += 1 }
    for place in spills {
      crossed[place - 1] = 0
      spiller = place
    }

    text = advice(season).text
    if not text.contains("spilled") and not text.contains("crossing") { continue }
    index = season.garden.scene.aphids.find_where(aphid => aphid.place == spiller)
      else panic("nobody has spilled")
    start = "{name(index)} spilled. The sticky place"
    match crossed[spiller - 1] {
      0 => expect text == "{start} costs a beat on each of the next two crossings."
      1 => expect text == "{start} costs a beat on the next crossing."
      else => expect text == "{start} is clean again."
    }
  }
}
