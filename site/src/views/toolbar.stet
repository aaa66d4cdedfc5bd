// The buttons at the end of the top bar.
import icons { Icon }
import ../undoing
import ./course_dialog
import ./help

pub view Toolbar() {
  <div class="tools">
    <button
      class="ghost icon"
      aria-label="Undo"
      data-tip="Undo"
      disabled={not undoing.can_undo}
      on.click={undoing.undo()}
    >
      <Icon name={icons.undo_2}/>
    </button>
    <button
      class="ghost icon"
      aria-label="Redo"
      data-tip="Redo"
      disabled={not undoing.can_redo}
      on.click={undoing.redo()}
    >
      <Icon name={icons.redo_2}/>
    </button>
    <button
      class="ghost icon"
      aria-label="Course"
      data-tip="Course and backups"
      on.click={course_dialog.open()}
    >
      <Icon name={icons.folder_open}/>
    </button>
    <button class="ghost icon" aria-label="Help" data-tip="How it works" on.click={help.open()}>
      <Icon name={icons.circle_question_mark}/>
    </button>
  </div>
}
