// The whole survey as text, to type or paste over.
import ../rules/notebook { read_corners, read_heights, write_corners, write_heights }
import ../rules/survey { Survey }
import ../selection
import ../surveying { resurvey }
import ./form_dialog { FormDialog, Problem, watch_on_green }

pub view NotebookDialog(on.close) {
  var corners_text = write_corners(selection.green.ground.survey.corners)
  var heights_text = write_heights(selection.green.ground.survey.heights)
  var is_rounded = selection.green.ground.survey.is_rounded
  var problem: Problem? = none
  live green = watch_on_green()

  fn save() {
    corners = read_corners(@corners_text) catch line {
      fail Problem("Line {line.number} of the outline should be two figures from -60 to 60.")
    }

    heights = read_heights(@heights_text) catch line {
      fail Problem(
        "Line {line.number} of the spot heights should be two figures from -60 to 60, and then a height."
      )
    }

    @green.check_unchanged()
    typed = Survey { corners, heights, is_rounded: @is_rounded }
    resurvey(survey => survey = typed) catch refusal { fail Problem(refusal.message) }
    on.close()
  }

  // A stray click outside would lose a lot of typing.
  <FormDialog
    title="Survey of green {selection.index + 1}"
    class="notebook"
    problem={@problem}
    ignores_clicks_outside={true}
    on.save={save() catch it { @problem = it }}
    on.close={on.close()}
  >
    <p class="muted">
      "Measure from a fixed mark, such as the front of the green: paces across to the right (negative to the left), then paces on along the line of play. Write one point on each line, with a period for decimals."
    </p>
    <div class="pages">
      <label>
        "Outline"
        <textarea name="corners" spellcheck="false" value={edit @corners_text}></textarea>
        <small>"across, on, in order"</small>
      </label>
      <label>
        "Spot heights"
        <textarea name="heights" spellcheck="false" value={edit @heights_text}></textarea>
        <small>"across, on, height in cm"</small>
      </label>
    </div>
    <label>
      <input name="is_rounded" type="checkbox" checked={edit @is_rounded}/>
      "Curve the edge through the points"
    </label>
  </FormDialog>
}
