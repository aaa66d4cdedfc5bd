// The days of the plan, to choose from, and the other rounds if the chosen day is one.
import icons { Icon }
import ../planner
import ../rules/policy { Day }
import ../rules/tournament { tournament_on }
import ../selection
import ../wording
import ./warning_mark { WarningMark }

pub view DayStrip() {
  <div class="strips">
    <div class="days" role="group" aria-label="Day">
      for day in planner.plan.days() {
        <DayButton day={day} label={wording.weekday(day)}>
          if day == planner.plan.today { "Today" } else { {wording.short_weekday(day)} }
          if tournament_on(planner.tournaments, day) is some(tournament) {
            <Icon name={icons.trophy} role="img" aria-label={tournament.name}/>
          }
        </DayButton>
      }
    </div>
    if selection.tournament is some(tournament) {
      <div class="rounds" role="group" aria-label="Round">
        <b id="tournament"><Icon name={icons.trophy}/><span>{tournament.name}</span></b>
        for day in tournament.days() if day >= planner.plan.today {
          label = "Round {tournament.round_on(day)}"
          <DayButton day={day} label={label}>{label}</DayButton>
        }
      </div>
    }
  </div>
}

view DayButton(day: Day, label: Str, children: view()) {
  <button
    class="plain"
    aria-label={label}
    aria-pressed={day == selection.day}
    on.click={selection.choose_day(day)}
  >
    <strong>children()</strong>
    <small>{wording.month_and_day(day)}</small>
    unfair = if planner.plan.has_day(day) { planner.plan.unfair_greens(day).size } else { 0 }
    if unfair > 0 {
      <WarningMark label="{unfair} not fair">"{unfair}"</WarningMark>
    }
  </button>
}
