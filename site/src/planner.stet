// The plan that the page shows, which is saved in the browser, and the green and the day that are
// chosen in it.
import json { Json }
import locale
import storage
import ./rules/plan { Course, Plan }
import ./rules/policy { Day, day_of }
import ./rules/sample { sample_course }

data Saved { course: Course? = none }
Saved is Json

live store = storage.slot("course", Saved {}, on.outside_change: follow_other_tab())

pub var plan = Plan.of(@store.value.course else sample_course(current_day()), current_day())

pub live is_save_unreadable = @store.is_unreadable

var chosen_index: Size = 0
var chosen_day = current_day()

// The choice outlives its green or its day, so it's kept within the plan here.
pub live index: Size = min(@chosen_index, @plan.course.greens.size - 1)
pub live day: Day = @chosen_day.clamp(@plan.today, @plan.last_day())

pub live policy = @plan.course.policy
pub live green = @plan.course.greens[@index]
pub live holes = @plan.holes_on(@day)
pub live unfair_greens = @plan.unfair_greens(@day)
pub live hole = @holes[@index]

pub fn choose_green(index: Size) { @chosen_index = index }

pub fn choose_day(day: Day) { @chosen_day = day }

fn show_and_save(course: Course) {
  @plan = Plan.of(course, current_day())
  @store.set(Saved { course: @plan.course })
}

fn follow_other_tab() {
  course = @store.value.course else return
  @plan = Plan.of(course, current_day())
}

// The plan is saved even if nobody changes it, since today's holes are tomorrow's wear. The page
// may be left open overnight, and then it moves on to the new day by itself.
task keep_up_to_date {
  if not @store.is_unreadable { show_and_save(copy @plan.course) }
  loop {
    await sleep(1m)
    if current_day() != @plan.today and not @store.is_unreadable {
      @store.read_again()
      show_and_save(@store.value.course else copy @plan.course)
    }
  }
}

fn current_day() -> Day {
  date = locale.local_date(Clock.now()) else panic("this device has no date")
  day_of(date) else panic("this device's date is before 1970")
}
