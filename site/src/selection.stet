// The green and the day that are chosen, and what the plan has for them.
import ./planner
import ./rules/green { Green, Hole }
import ./rules/policy { Day, is_in_week }
import ./rules/tournament { tournament_on }

var chosen_index: Size = 0
var chosen_day = planner.current_day()

// The choice outlives its green or its day, so it's kept within the plan here.
pub live index: Size = min(@chosen_index, planner.plan.course.greens.size - 1)

pub live day: Day = if planner.plan.has_day(@chosen_day) {
  @chosen_day
} else {
  @chosen_day.clamp(planner.plan.today, planner.plan.last_day())
}

pub live tournament = tournament_on(planner.tournaments, @day)
pub live green = planner.plan.course.greens[@index]
pub live week = @green.holes.filter(hole => is_in_week(hole.day, planner.plan.today))
pub live holes = planner.plan.holes_on(@day)
pub live unfair_greens = planner.plan.unfair_greens(@day)
pub live hole = @holes[@index]

// A pin that's being dragged is judged without the suggestions that would give way to it.
pub fn green_as_met_by(hole: Hole) -> Green {
  if hole.origin != :pin or hole == @hole or hole.day != @day { return copy @green }
  Green { ..@green, holes: @green.holes.filter(other => other.is_firm(planner.plan.today)) }
}

pub fn choose_green(index: Size) { @chosen_index = index }

pub fn choose_day(day: Day) { @chosen_day = day }

// After the week come the rounds that are beyond it.
pub fn step_day(step: Int) {
  days = planner.plan.days_and_rounds()
  @chosen_day = days.get((days.find(@day) else return) + step) else return
}
