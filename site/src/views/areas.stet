// The screen for saving parts of a green for a tournament, or closing them for repair.
import icons { Icon }
import ../changes
import ../planner
import ../rules/green { Area, Purpose }
import ../selection
import ../wording
import ./area_dialog { AreaDialog }
import ./area_map { AreaMap }
import ./clicks { is_repeat }
import ./layers { SlopeKey }

// The area in the dialog, and whether it's on the green yet.
type Editing { area: Area, is_new: Bool }

pub view Areas() {
  var editing: Editing? = none
  var chosen = 0

  fn save(area: Area) {
    Editing { area: original, is_new } = replace(edit @editing, none) else return

    // If another tab has moved or removed the original, what was typed becomes an area of its own.
    if is_new or not selection.green.areas.has(original) {
      changes.change_green(green => green.add_area(area, planner.plan.today))
      @chosen = selection.green.areas.size - 1
    } else {
      changes.replace_area(original, area)
    }
  }

  <div class="stage">
    <AreaMap chosen={edit @chosen}/>
    <SlopeKey/>
  </div>
  <section class="panel" aria-label="Areas">
    <h2>"Saved areas"</h2>
    <p class="muted">
      "No hole is suggested in an area until its day has passed. Drag it into place on the map. A tournament's pin for that day is proposed inside it, or you can put the flag there by hand."
    </p>
    if selection.green.areas.is_empty() { <p class="empty">"This green has none."</p> }
    <ul>
      for i, area in selection.green.areas key i {
        <AreaRow
          area={area}
          is_chosen={i == @chosen}
          on.choose={@chosen = i}
          on.edit={@editing = Editing { area, is_new: false }}
        />
      }
    </ul>
    <button on.click={@editing = Editing { area: new_area(:tournament), is_new: true }}>
      <Icon name={icons.trophy}/>"Save for a tournament"
    </button>
    <button on.click={@editing = Editing { area: new_area(:repair), is_new: true }}>
      <Icon name={icons.sprout}/>"Close for repair"
    </button>
  </section>
  if @editing is some(editing) {
    <AreaDialog area={editing.area} on.save={save(value)} on.close={@editing = none}/>
  }
}

fn new_area(purpose: Purpose) -> Area {
  Area {
    name: if purpose == :tournament { "Tournament" } else { "Repair" },
    purpose,
    center: selection.green.ground.outline.middle(),
    radius: 3,
    last_day: planner.plan.today + 14,
  }
}

view AreaRow(area: Area, is_chosen: Bool, on.choose, on.edit) {
  date = wording.month_and_day(area.last_day)

  <li class={area.purpose.name}>
    <button class="plain" aria-pressed={is_chosen} on.click={on.choose()}>
      <b>{area.name}</b>
      <small>
        if area.last_day < planner.plan.today {
          "Ended on {date}"
        } else {
          "Through {date}, radius {area.radius.with_noun("pace")}"
        }
      </small>
    </button>
    <button class="ghost icon" aria-label="Edit {area.name}" on.click={on.edit()}>
      <Icon name={icons.pencil}/>
    </button>
    <button
      class="ghost icon"
      aria-label="Remove {area.name}"
      on.click={if not is_repeat(event) { changes.replace_area(area, none) }}
    >
      <Icon name={icons.trash_2}/>
    </button>
  </li>
}
