// The plan that the page shows. Only changes.stet, undoing.stet and catching_up.stet may replace
// it, and package.stet holds the screens to that.
import locale
import ./rules/plan { Course, Plan }
import ./rules/policy { Day, day_of }
import ./rules/sample { sample_course }
import ./saving

pub var plan = Plan.of(saving.course else sample_course(current_day()), current_day())

pub live policy = @plan.course.policy
pub live tournaments = @plan.course.tournaments

// Both of these return the plan that was showing.
pub fn show(course: Course, today: Day) -> ignorable Plan {
  replace(edit @plan, Plan.of(course, today))
}

pub fn show_and_save(course: Course) -> Plan {
  before = show(course, current_day())
  saving.save(@plan.course)
  before
}

pub fn current_day() -> Day {
  date = locale.local_date(Clock.now()) else panic("this device has no date")
  day_of(date) else panic("this device's date is before 1970")
}
