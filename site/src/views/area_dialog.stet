// The form for an area's name, size and last day.
import time
import widgets/dialog
import ../changes
import ../discarding { ReloadGuard, may_discard }
import ../planner
import ../rules/green { Area, AreaRadius }
import ../rules/policy { date_of, day_of }
import ../selection

pub view AreaDialog(area: Area, on.save: Area, on.close) {
  var name = copy area.name
  var radius: Int? = area.radius
  var last_date: time.Date? = date_of(area.last_day)
  var seen = copy selection.green
  var problem: Text? = none

  action dismiss() {
    skip if running

    if await may_discard("area-form") { await on.close() }
  }

  fn refuse(message: Str) { @problem = message }

  fn submit() {
    if @name.is_blank() { return refuse("Give the area a name.") }
    paces =
      AreaRadius.of(@radius else 0) else return refuse("The radius has to be from 1 to 15 paces.")
    last_day =
      day_of(@last_date else return refuse("Choose a date.")) else return refuse("Check the year.")
    if last_day < planner.plan.today { return refuse("That day has already passed.") }
    if changes.has_green_changed_from(@seen) {
      @seen = selection.green
      return refuse(changes.overtaken_message)
    }

    on.save(Area { ..area, name: @name.trim(), radius: paces, last_day })
  }

  <dialog.Dialog aria-labelledby="area-title" on.close={dismiss()}>
    <form id="area-form" on.submit={submit()}>
      <ReloadGuard form="area-form"/>
      <h2 id="area-title">
        if area.purpose == :tournament {
          "Save an area for a tournament"
        } else {
          "Close an area for repair"
        }
      </h2>
      <label>"Name" <input name="name" maxlength="40" value={edit @name}/></label>
      <label>
        "Radius in paces" <input name="radius" inputmode="numeric" value={edit @radius}/>
      </label>
      <label>
        if area.purpose == :tournament { "Day of the tournament" } else { "Last day of rest" }
        <input name="last_date" type="date" value={edit @last_date}/>
      </label>
      if @problem is some(message) { <p class="danger" role="alert">{message}</p> }
      <footer>
        <button type="button" on.click={on.close()}>"Cancel"</button>
        <button class="primary">"Save"</button>
      </footer>
    </form>
  </dialog.Dialog>
}
