// The whole survey as text, to type or paste over.
import widgets/dialog
import ../changes
import ../discarding { ReloadGuard, may_discard }
import ../rules/notebook { read_corners, read_heights, write_corners, write_heights }
import ../rules/survey { Survey }
import ../selection
import ../surveying { resurvey }

pub view NotebookDialog(on.close) {
  var corners_text = write_corners(selection.green.ground.survey.corners)
  var heights_text = write_heights(selection.green.ground.survey.heights)
  var is_rounded = selection.green.ground.survey.is_rounded
  var seen = copy selection.green
  var problem: Text? = none

  action dismiss() {
    skip if running

    if await may_discard("notebook-form") { await on.close() }
  }

  fn refuse(message: Str) { @problem = message }

  fn submit() {
    corners = read_corners(@corners_text) catch line {
      return refuse("Line {line.number} of the outline should be two figures from -60 to 60.")
    }

    heights = read_heights(@heights_text) catch line {
      return refuse(
        "Line {line.number} of the spot heights should be two figures from -60 to 60, and then a height."
      )
    }

    if changes.has_green_changed_from(@seen) {
      @seen = selection.green
      return refuse(changes.overtaken_message)
    }

    resurvey(survey => survey = Survey {
      corners,
      heights,
      is_rounded: @is_rounded,
    }) catch refusal {
      return refuse(refusal.message)
    }

    on.close()
  }

  // A stray click outside would lose a lot of typing, so it doesn't close this.
  <dialog.AlertDialog aria-labelledby="notebook-title" on.close={dismiss()}>
    <form id="notebook-form" on.submit={submit()}>
      <ReloadGuard form="notebook-form"/>
      <h2 id="notebook-title">"Survey of green {selection.index + 1}"</h2>
      <p class="muted">
        "Measure from a fixed mark, such as the front of the green: paces across to the right (negative to the left), then paces on along the line of play. Write one point on each line, with a period for decimals."
      </p>
      <div class="pages">
        <label>
          "Outline"
          <textarea name="corners" spellcheck="false" value={edit @corners_text}></textarea>
          <small>"across, on, in order"</small>
        </label>
        <label>
          "Spot heights"
          <textarea name="heights" spellcheck="false" value={edit @heights_text}></textarea>
          <small>"across, on, height in cm"</small>
        </label>
      </div>
      <label>
        <input name="is_rounded" type="checkbox" checked={edit @is_rounded}/>
        "Curve the edge through the points"
      </label>
      if @problem is some(message) { <p class="danger" role="alert">{message}</p> }
      <footer>
        <button type="button" on.click={on.close()}>"Cancel"</button>
        <button class="primary">"Save"</button>
      </footer>
    </form>
  </dialog.AlertDialog>
}
