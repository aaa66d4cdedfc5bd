// The days of the plan, to choose from.
import ../planner
import ../wording
import ./warning_mark { WarningMark }

pub view DayStrip() {
  <div class="days" role="group" aria-label="Day">
    for day in planner.plan.days() {
      <button
        class="plain"
        aria-label={wording.weekday(day)}
        aria-pressed={day == planner.day}
        on.click={planner.choose_day(day)}
      >
        <strong>
          if day == planner.plan.today { "Today" } else { {wording.short_weekday(day)} }
        </strong>
        <small>{wording.month_and_day(day)}</small>
        unfair = planner.plan.unfair_greens(day).size
        if unfair > 0 {
          <WarningMark label="{unfair} not fair">"{unfair}"</WarningMark>
        }
      </button>
    }
  </div>
}
