// What the page is for, and how to begin.
import widgets/dialog
import widgets/shortcuts
import ../commands
import ../planner
import ../rules/sample { sample_name }
import ./course_dialog

var is_open = false

pub fn open() { @is_open = true }

pub view HelpDialog() {
  if @is_open {
    <dialog.Dialog aria-labelledby="help-title" on.close={@is_open = false}>
      <div class="stack">
        <h2 id="help-title">"How it works"</h2>
        <ol>
          <li>
            <b>"Survey"</b>
            " each green once: its outline, its spot heights and where players walk off."
          </li>
          <li>
            "Set the club's "
            <b>"Rules"</b>
            ", and keep "
            <b>"Areas"</b>
            " for tournaments and repairs."
          </li>
          <li>
            "The planner suggests a fair hole for each green and day. Drag the "
            <b>"Flags"</b>
            " that you'd rather place yourself, and it plans round them."
          </li>
          <li>
            "Plan "
            <b>"Tournaments"</b>
            " up to 120 days ahead. Each round gets its pins, and their turf is kept fresh. If it rains, put one off, and its pins go with it."
          </li>
          <li>
            "Print the "
            <b>"Sheet"</b>
            " each morning, which fixes that day's holes. “18 · 6L” is 18 paces on from the front, and 6 in from the left."
          </li>
        </ol>
        <shortcuts.Sheet commands={commands.all}/>
        <button on.click={@is_open = false}>"Close"</button>
      </div>
    </dialog.Dialog>
  }
}

pub view SampleNote() {
  if planner.plan.course.name == sample_name {
    <p class="sample-note">
      "This is a sample course. Drag a flag to try it, or "
      <button class="link" on.click={course_dialog.open()}>"start your own"</button>"."
    </p>
  }
}
