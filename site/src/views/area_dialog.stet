// The form for an area's name, size and last day.
import time
import ../planner
import ../rules/green { Area, AreaRadius }
import ../rules/policy { date_of }
import ./form_dialog { FormDialog, Problem, typed_day, watch_on_green }

pub view AreaDialog(area: Area, on.save: Area, on.close) {
  var name = copy area.name
  var radius: Int? = area.radius
  var last_date: time.Date? = date_of(area.last_day)
  var problem: Problem? = none
  live green = watch_on_green()

  fn save() {
    if @name.is_blank() { fail Problem("Give the area a name.") }
    paces =
      AreaRadius.of(@radius else 0) else fail Problem("The radius has to be from 1 to 15 paces.")
    last_day = typed_day(@last_date)
    if last_day < planner.plan.today { fail Problem("That day has already passed.") }
    @green.check_unchanged()
    on.save(Area { ..area, name: @name.trim(), radius: paces, last_day })
  }

  (title, date_label) = match area.purpose {
    :tournament => ("Save an area for a tournament", "Day of the tournament")
    :repair => ("Close an area for repair", "Last day of rest")
  }

  <FormDialog
    title={title}
    problem={@problem}
    on.save={save() catch it { @problem = it }}
    on.close={on.close()}
  >
    <label>"Name" <input name="name" maxlength="40" value={edit @name}/></label>
    <label>"Radius in paces" <input name="radius" inputmode="numeric" value={edit @radius}/></label>
    <label>{date_label} <input name="last_date" type="date" value={edit @last_date}/></label>
  </FormDialog>
}
