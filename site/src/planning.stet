// Today's plan. Each plant's is saved under a key of its own, so that damage to it costs nothing
// else.
import storage
import ./plan { Plan }
import ./play
import ./progress { Progress }
import ./saved_plan { SavedPlan, todays_plan }
import ./season { Season }

live on_bean = storage.slot("plan/bean", SavedPlan {})
live on_rose = storage.slot("plan/rose", SavedPlan {})
live on_thistle = storage.slot("plan/thistle", SavedPlan {})

live saved = match play.season.plant {
  :bean => @on_bean.value
  :rose => @on_rose.value
  :thistle => @on_thistle.value
}

pub fn plan() -> Plan { todays_plan(play.season, @saved) }

pub fn change(make_change: fn(edit Plan)) {
  claim never uses Season.tick
  claim never uses Season.milk
  claim never uses Season.rain
  claim never uses Progress.record
  claim never uses Progress.forget

  // A tab that's behind closes its plan as it catches up, and so can't wipe that of a newer day.
  play.check_other_tabs()
  if not play.is_planning { return }

  var edited = plan()
  make_change(edit edited)
  if edited == plan() { return }
  latest = SavedPlan.of(play.season, edited)
  match latest.plant {
    :bean => @on_bean.set(latest)
    :rose => @on_rose.set(latest)
    :thistle => @on_thistle.set(latest)
  }
}
