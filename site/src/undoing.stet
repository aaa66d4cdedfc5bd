// Undo and Redo.
import extra/undo { History }
import ./catching_up { catch_up }
import ./notices
import ./planner
import ./rules/plan { Course }

// Undo is promised to bring back a course that was replaced, however many changes follow.
var history = History<Course>.new(max_steps: Size.largest())

pub live can_undo = @history.can_undo()
pub live can_redo = @history.can_redo()

pub fn record(before: Course) { @history.record(before) }

pub fn forget_all() { @history.clear() }

pub fn undo() {
  catch_up()
  var course = copy planner.plan.course
  if @history.undo(edit course) { restore(course) }
}

pub fn redo() {
  catch_up()
  var course = copy planner.plan.course
  if @history.redo(edit course) { restore(course) }
}

fn restore(course: Course) {
  before = planner.show_and_save(course)
  notices.after_restoring(before, planner.plan)
}
