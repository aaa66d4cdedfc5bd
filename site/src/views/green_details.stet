// A green's name, and the buttons that add a green to the course or remove this one.
import icons { Icon }
import widgets/toasts
import ../changes
import ../planner
import ../rules/plan { max_greens }
import ../rules/sample { blank_green }
import ../selection
import ./clicks { is_repeat }

pub view GreenDetails() {
  live count = planner.plan.course.greens.size

  <section class="panel" aria-label="Green">
    <label>
      "Name of green {selection.index + 1}"
      <input
        maxlength="30"
        value={selection.green.name}
        on.change={changes.change_green(green => green.name = value.trim())}
      />
    </label>
    <div class="row">
      <button disabled={@count == max_greens} on.click={add_green()}>
        <Icon name={icons.plus}/>"Add a green"
      </button>
      <button
        class="ghost"
        disabled={@count == 1}
        on.click={if not is_repeat(event) { remove_green() }}
      >
        "Remove this green"
      </button>
    </div>
  </section>
}

fn add_green() {
  is_added = changes.change(course => {
    if course.greens.size < max_greens { course.greens.push(blank_green()) }
  })

  if is_added { selection.choose_green(planner.plan.course.greens.size - 1) }
}

fn remove_green() {
  number = selection.index + 1
  if changes.remove_green() {
    toasts.show("Green {number} was removed. Undo brings it back.")
  }
}
