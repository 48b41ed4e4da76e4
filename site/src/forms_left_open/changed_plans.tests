// A habit's form that's left open while its planned schedule or start changes, or comes.
import test_tabs { BrowserTab, css, open_tab, role, wait }
import ../fixtures { begin_editing, fill_in_target, open_on, saved_tracker, streaks_shown }
import ../rules/schedules { Change, Schedule }
import ../rules/sketches { march, one_habit }
import ../rules/tracker { Opening, Tracker }

with test_tabs

fn saved_plan(tab: BrowserTab) -> Change { saved_tracker(tab).habits[0].timeline.latest() }

fn daily_from(day: Int) -> Change { Change { from: march(day), schedule: Schedule(:daily) } }

// Swim is 3 times a week, with a streak of 2, and perhaps a plan that was made on March 3.
fn swim_with(plan: Change?) -> Tracker {
  var tracker = one_habit("Swim", Schedule(:weekly(3)), done: [1, 2])
  if plan is some(it) { tracker.replace_plans(1, it, march(3)) }
  tracker
}

// Returns a tab whose form was opened before another tab made a plan.
fn open_before_the_plan() -> BrowserTab {
  tabs = [open_on(march(3), swim_with(none)), open_tab("/")]
  for tab in tabs { begin_editing(tab, "Swim") }
  tabs[1].click(role(:radio, "Every day"))
  tabs[1].type("Schedule applies from", "2027-03-15")
  tabs[1].click("Save")
  tabs[0]
}

test "a target is refused if another tab has planned a schedule since the form opened" {
  tab = open_before_the_plan()
  fill_in_target(tab, "20", "laps")
  tab.click("Save")
  expect tab.count(role(:alert), showing: "has changed since this form was opened") == 1
  tab.click("Cancel")
  expect tab.texts(css(".item :is(small, .advice)"))
    == ["3 times a week", "1 needed with 5 days left. Can wait until Sunday"]
  wait(24h)
  expect streaks_shown(tab) == ["2/2"] and saved_plan(tab) == daily_from(15)
}

test "a new name and look still save, and leave the other tab's plan" {
  tab = open_before_the_plan()
  tab.type("Name", "Pool")
  tab.click("teal")
  tab.click("Save")
  expect tab.texts(css(".tint-teal .name strong")) == ["Pool"] and saved_plan(tab) == daily_from(15)
}

test "a schedule or a start can be put off until midnight, and after that the form says why not" {
  set_time_limit(120s)
  (is_start, is_late) = (each(false, true), each(true, false))
  planned = if is_start { 8 } else { 15 }
  tracker = if is_start {
    one_habit("Swim", Schedule(:daily), from: march(planned))
  } else {
    swim_with(daily_from(planned))
  }

  tab = open_on(march(planned - 1), tracker)
  wait(14h)
  begin_editing(tab, "Swim")
  tab.type("Schedule applies from", "2027-03-{planned + 7}")
  if is_late { wait(2h) }
  tab.click("Save")
  expect tab.count(css("dialog [role=alert]"), showing: "schedule has already begun")
    == Int(is_late)
  expect saved_plan(tab) == daily_from(if is_late { planned } else { planned + 7 })
}

test "a target that's saved after midnight joins a plan that's still to come" {
  tab = open_on(march(10), swim_with(daily_from(15)))
  wait(14h)
  begin_editing(tab, "Swim")
  fill_in_target(tab, "20", "laps")
  wait(2h)
  tab.click("Save")
  expect tab.count(css("dialog")) == 0
  tab.click("Open Swim")
  expect tab.texts(css("dialog td:nth-child(-n + 3)"))
    == ["3 times a week", "Mar 1, 2027", "Mar 14, 2027", "20 laps · Every day", "Mar 15, 2027", "–"]
}

test "a plan that's been added, changed, removed or reached refuses a form, and nothing else does" {
  plans: List<Change?> = [
    none,
    daily_from(8),
    daily_from(22),
    Change { from: march(8), schedule: Schedule(:weekly(5)) },
  ]

  (shown, present, today) = (plans[each(0..4)], plans[each(0..4)], march(each(3, 7, 8, 9)))
  opening = Opening { habit: swim_with(shown).habits[0], day: march(3) }
  var tracker = swim_with(present)
  edited = Change { from: march(25), schedule: Schedule(:weekly(1)) }
  if shown != present {
    expect tracker.save_schedule_edits(1, opening, edited, today) fails :plan_changed
  } else if shown is some(plan) and plan.from <= today {
    expect tracker.save_schedule_edits(1, opening, edited, today) fails :plan_begun
  } else {
    tracker.save_schedule_edits(1, opening, edited, today)
    expect tracker.habits[0].timeline.changes == [edited]
  }
}
