// The days of the plan, to choose from.
import ../planner
import ../wording

pub view DayStrip() {
  <div class="days" role="group" aria-label="Day">
    for day in planner.plan.days() {
      <button
        class="plain"
        aria-label={wording.weekday(day)}
        aria-pressed={day == planner.day}
        on.click={planner.choose_day(day)}
      >
        <strong>
          if day == planner.plan.today { "Today" } else { {wording.short_weekday(day)} }
        </strong>
        <small>{wording.month_and_day(day)}</small>
      </button>
    }
  </div>
}
