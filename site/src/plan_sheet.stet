// The dialog in which the player works out a round. It's laid out as the loom is.
import icons { Icon }
import widgets/dialog
import widgets/list_keys
import ./controls { focus_main_button }
import ./names { in_walking_order, name }
import ./plan { Plan }
import ./planning
import ./play
import ./round { clean_lap_beats }

pub view PlanSheet() {
  live plan = planning.plan()

  fn close() {
    play.close_plan()
    focus_main_button()
  }

  <dialog.Dialog class="plan" aria-label="Plan a round" on.close={close()}>
    <h2 tabindex="-1" autofocus>"Plan a round"</h2>
    <p class="hint">
      "Press a crossing to tie or untie a knot, which is a stop. Times are in beats, on clean stems."
    </p>
    <Crossings plan={@plan}/>
    // A button that's `disabled` would drop the focus, just as it made the last change that it can.
    <div class="lap-buttons">
      <button
        aria-disabled={not @plan.can_remove_lap()}
        on.click={planning.change(it => it.remove_lap())}
      >
        <Icon name={icons.minus}/>"Remove a lap"
      </button>
      <span role="status">{@plan.round.laps.size.with_noun("lap", "laps")}</span>
      <button
        aria-disabled={not @plan.can_add_lap()}
        on.click={planning.change(it => it.add_lap())}
      >
        <Icon name={icons.plus}/>"Add a lap"
      </button>
    </div>
    <p class="verdict" class.holds={@plan.holds()} role="status">{verdict(@plan)}</p>
    <footer>
      <small>"Walking it starts the day over, as the rain does."</small>
      <button on.click={close()}>"Close"</button>
      <button
        class="honey"
        disabled={not @plan.holds()}
        on.click={
          play.walk_plan(@plan)
          close()
        }
      >
        "Walk this plan"
      </button>
    </footer>
  </dialog.Dialog>
}

view Crossings(plan: Plan) {
  <table aria-label="The plan">
    <thead>
      <tr>
        <th scope="col" class="who"><span>"Aphid"</span></th>
        for lap in 0..plan.round.laps.size { <th scope="col"><span>"Lap {lap + 1}"</span></th> }
        <th scope="col" class="wait"><span>"Longest wait"</span></th>
      </tr>
    </thead>
    <tbody>
      for row, index in in_walking_order(plan.herd) key row {
        <Thread plan={plan} row={row} index={index}/>
      }
    </tbody>
    <tfoot>
      <tr>
        <th scope="row" class="who">"Beats"</th>
        for lap, stops in plan.round.laps key lap {
          <td class="beats">"{clean_lap_beats(stops)}"</td>
        }
      </tr>
    </tfoot>
  </table>
}

// One aphid's row.
view Thread(plan: Plan, row: Size, index: Int) {
  live aphid = plan.herd[index]
  live wait = plan.longest_wait(index)

  // The arrows go from one crossing to the next.
  fn move_focus(event: KeyEvent, lap: Size) {
    if event.alt or event.ctrl or event.meta { return }
    if list_keys.move_for(event.key, :row) is some(move) {
      to = list_keys.item_after(move, lap, plan.round.laps.size, :stop, _ => true) else lap
      Window.focus("crossing-{row}-{to}")
    } else {
      move = list_keys.move_for(event.key, :column) else return
      to = list_keys.item_after(move, row, plan.herd.size, :stop, _ => true) else row
      Window.focus("crossing-{to}-{lap}")
    }

    event.prevent_default()
  }

  <tr class="dye-{index}" class.marked={@wait is not some(beats) or beats > @aphid.filling_time}>
    <th scope="row" class="who">
      "{name(index)} " <small>"fills in {@aphid.filling_time}"</small>
    </th>
    for lap, stops in plan.round.laps key lap {
      <td>
        <button
          id="crossing-{row}-{lap}"
          class="plain crossing"
          aria-label="{name(index)}, lap {lap + 1}"
          aria-pressed={stops.has(@aphid.place)}
          on.click={planning.change(it => it.toggle(lap, index))}
          on.keydown={move_focus(event, lap)}
        ></button>
      </td>
    }
    <td class="wait">
      if @wait is some(beats) {
        "{beats}"
        if beats > @aphid.filling_time {
          " " <small>"{beats - @aphid.filling_time} too long"</small>
        }
      } else {
        <small>"never milked"</small>
      }
    </td>
  </tr>
}

fn verdict(plan: Plan) -> Text {
  spill = plan.first_spill() else return "This plan holds."
  names =
    in_walking_order(plan.herd).filter(index => spill.places.has(plan.herd[index].place)).map(name)
  (others, last) = (names[..names.size - 1], names[names.size - 1])
  who = if others.is_empty() { last } else { "{others.join(", ")} and {last}" }
  "{who} would spill first, on lap {spill.lap}."
}
