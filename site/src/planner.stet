// The plan that the page shows, and the green and the day that are chosen in it.
import locale
import ./rules/plan { Plan }
import ./rules/policy { Day, day_of }
import ./rules/sample { sample_course }

pub var plan = Plan.of(sample_course(current_day()), current_day())

var chosen_index: Size = 0
var chosen_day = current_day()

// The choice outlives its green or its day, so it's kept within the plan here.
pub live index: Size = min(@chosen_index, @plan.course.greens.size - 1)
pub live day: Day = @chosen_day.clamp(@plan.today, @plan.last_day())

pub live policy = @plan.course.policy
pub live green = @plan.course.greens[@index]
pub live holes = @plan.holes_on(@day)
pub live hole = @holes[@index]

pub fn choose_green(index: Size) { @chosen_index = index }

pub fn choose_day(day: Day) { @chosen_day = day }

fn current_day() -> Day {
  date = locale.local_date(Clock.now()) else panic("this device has no date")
  day_of(date) else panic("this device's date is before 1970")
}
