// The whole week at a glance: every green's hole on every day.
import fields
import icons { Icon }
import locale
import extra/data_table
import ../changes
import ../planner
import ../rules/fairness
import ../rules/green { Green, Hole }
import ../rules/tournament { tournament_on }
import ../screens
import ../selection
import ../wording

data Row { index: Size, label: Text }
Row is fields.Fields

pub view Week() {
  live rows =
    List.filled_by(planner.plan.course.greens.size, i => Row { index: i, label: "{i + 1}" })
  live columns = [data_table.column("label", "Green", sortable: false, width: 170)]
    + planner.plan.days().map(day => {
      heading = "{wording.short_weekday(day)}, {wording.month_and_day(day)}"
      name = tournament_on(planner.tournaments, day).map(it => "\n{it.name}") else ""
      data_table.column("{day}", heading + name, sortable: false, has_data: false)
    })

  live table = data_table.table(@rows, row => row.label, @columns, is_paged: false)
  live uneven = planner.plan.days().filter(day => not planner.plan.tally(day).is_balanced())

  <div class="week">
    <header>
      <hgroup>
        <h2>"The week ahead"</h2>
        <p id="week-balance">
          if @uneven.is_empty() {
            "Every day is balanced over the course."
          } else {
            "Uneven on {locale.list(@uneven.map(day => wording.weekday(day)))}."
          }
        </p>
      </hgroup>
      // Today's holes may have been cut already, so they're left alone.
      <button on.click={changes.suggest_again(planner.plan.today + 1, planner.plan.last_day())}>
        <Icon name={icons.refresh_cw}/>"Suggest again from tomorrow"
      </button>
    </header>
    <data_table.Table table={@table} label="Holes for the week" cards={false} class="pin-first">
      view cell(row, field) {
        green = planner.plan.course.greens.get(row.index) else return
        match green.holes.first_where(hole => "{hole.day}" == field) {
          some(hole) => <HoleCell index={row.index} green={green} hole={hole}/>
          none => <span class="green"><b>{row.label}</b>" {green.name}"</span>
        }
      }
    </data_table.Table>
  </div>
}

view HoleCell(index: Size, green: Green, hole: Hole) {
  live is_marked = fairness.is_marked(green, planner.policy, hole)
  zone = hole.place.zone

  fn open() {
    selection.choose_green(index)
    selection.choose_day(hole.day)
    screens.go_to(:flags)
  }

  <button class="plain hole" class.unfair={@is_marked} data-tip={zone.label()} on.click={open()}>
    <svg viewBox="0 0 20 20" aria-hidden="true">
      <rect width="20" height="20" rx="6"/>
      <circle cx={5 + 5 * Int(zone.side)} cy={15 - 5 * Int(zone.depth)} r="3"/>
    </svg>
    <span>{wording.short_paces(hole.place.paces)}</span>
    if @is_marked {
      <Icon name={icons.triangle_alert} role="img" aria-label="Not fair"/>
    } else if hole.origin == :by_hand {
      <Icon name={icons.pin} role="img" aria-label="Placed by hand"/>
    } else if hole.origin == :pin {
      <Icon name={icons.trophy} role="img" aria-label="Pin"/>
    } else if hole.origin == :printed {
      <Icon name={icons.printer} role="img" aria-label="Printed"/>
    }
  </button>
}
