// Renaming the course, backing it up, and starting another.
import icons { Icon }
import json
import uploads
import widgets/dialog
import widgets/toasts
import ../changes
import ../planner
import ../rules/plan { Course, max_greens }
import ../rules/policy { date_of }
import ../rules/sample { blank_green, sample_course }
import ../rules/tournament
import ../saving
import ../screens
import ../selection
import ./unread { UnreadSaves }

var is_open = false
var problem: Text? = none
var unread_saves: List<Text> = []

pub fn open() {
  (@is_open, @problem, @unread_saves) = (true, none, saving.unread_saves())
}

// The largest course makes a far smaller backup than this.
const max_backup_bytes = 5_000_000

fn download_backup() {
  name = "hole-plan-{date_of(planner.plan.today)}.json"
  Files.download(Files.from_bytes(name, "application/json", json.encode(planner.plan.course)))
}

fn read_backup(text: Str) -> Course? {
  course = try json.try_decode<Course>(text)
  is_believable = course.greens.all(green => green.has_believable_holes())
    and tournament.are_believable(course.tournaments, planner.plan.today)
  if is_believable { course } else { none }
}

action restore(file: File) {
  skip if running

  text = if Files.size(file) <= max_backup_bytes { await Files.read_text(file) } else { none }
  course = read_backup(text else "") else {
    @problem = "That file isn't a backup from this planner."
    return
  }

  await offer_to_replace(course, then: :flags)
}

action start_course(name: Text, size: Size) {
  skip if running

  await offer_to_replace(Course { name, greens: List.filled(size, blank_green()) }, then: :survey)
}

action load_sample() {
  skip if running

  await offer_to_replace(sample_course(planner.plan.today), then: :flags)
}

fn offer_to_replace(course: Course, then: screens.Screen) {
  if not await screens.may_leave() { return }
  is_sure = await dialog.confirm(
    "Replace {planner.plan.course.name}?",
    detail: "This browser keeps one course. Undo can bring it back today, until you leave the page or use it in another tab. After that, only a backup can.",
    accept: "Replace",
    is_destructive: true,
  )

  if not is_sure { return }
  changes.replace_course(course)
  selection.choose_green(0)
  screens.show(then)
  @is_open = false
  toasts.show("{course.name} is open.", kind: :success)
}

pub view CourseDialog() {
  if @is_open {
    <dialog.Dialog aria-labelledby="course-title" on.close={@is_open = false}>
      <div class="stack">
        <h2 id="course-title">"Course"</h2>
        <RenameForm/>
        <h3>"Backups"</h3>
        <p class="muted">"The course is saved in this browser, and nowhere else."</p>
        <div class="row">
          <button on.click={download_backup()}>
            <Icon name={icons.download}/>"Download a backup"
          </button>
          <uploads.FileButton
            accept=".json"
            multiple={false}
            on.files={for file in value { restore(file) }}
          >
            <Icon name={icons.upload}/>"Restore a backup"
          </uploads.FileButton>
        </div>
        if @problem is some(message) { <p class="danger" role="alert">{message}</p> }
        <UnreadSaves texts={@unread_saves}/>
        <h3>"Start another"</h3>
        <NewCourseForm/>
        <footer>
          <button class="ghost" on.click={load_sample()}>"Load the sample course"</button>
          <button on.click={@is_open = false}>"Close"</button>
        </footer>
      </div>
    </dialog.Dialog>
  }
}

view RenameForm() {
  var name = copy planner.plan.course.name
  live is_new = not @name.is_blank() and @name.trim() != planner.plan.course.name

  <form on.submit={changes.change(course => course.name = @name.trim())}>
    <label>"Name" <input maxlength="60" value={edit @name}/></label>
    <button disabled={not @is_new}>"Rename"</button>
  </form>
}

view NewCourseForm() {
  var name = ""
  var size: GreenCount = 18

  <form on.submit={start_course(@name.trim(), @size)}>
    <label>"New course's name" <input maxlength="60" value={edit @name}/></label>
    <label class="count">
      "Greens" <input type="number" required min="1" max={max_greens} value={edit @size}/>
    </label>
    <button class="primary" disabled={@name.is_blank()}>"Start"</button>
  </form>
}

type GreenCount = Int where 1 <= it <= max_greens
