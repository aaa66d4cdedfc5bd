// Keeping the plan up to date with other tabs, and with midnight. Another tab's work, and a day
// that's over, can't be undone from here.
import ./notices
import ./planner { current_day }
import ./saving
import ./undoing

// A tab that was asleep may have missed another tab's save, or midnight.
pub fn catch_up() {
  saving.read_again()
  if current_day() != planner.plan.today {
    undoing.forget_all()
    plan_for_today()
  }
}

pub fn follow_other_tab() {
  course = saving.course else return
  undoing.forget_all()

  // If midnight has passed too, the new day's holes may not be in what the other tab saved.
  if current_day() == planner.plan.today {
    planner.show(course, planner.plan.today)
  } else {
    before = planner.show_and_save(course)
    notices.after_restoring(before, planner.plan)
  }
}

// The plan is saved even if nobody changes it, since today's holes are tomorrow's wear. But a save
// that couldn't be read is only replaced by a change that someone makes.
fn plan_for_today() {
  before = planner.show(planner.plan.course, current_day())
  if not saving.is_unreadable { saving.save(planner.plan.course) }
  notices.after_midnight(before, planner.plan)
}

// The page may be left open overnight, and then it moves on to the new day by itself.
task keep_up_to_date {
  if saving.course is some(saved) { notices.after_opening(saved, planner.plan) }
  plan_for_today()
  loop {
    await sleep(1m)
    catch_up()
  }
}

// Timers stop while a laptop is shut, and nobody should print yesterday's sheet on opening it.
task catch_up_on_return {
  loop {
    await Window.wait_for(["focus", "visibilitychange"])
    catch_up()
  }
}
