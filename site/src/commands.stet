// The keyboard's shortcuts.
import widgets/shortcuts { Command }
import ./changes
import ./planner
import ./screens
import ./selection
import ./undoing
import ./views/help

pub type Shortcut =
  | next_green
  | previous_green
  | next_day
  | previous_day
  | undo
  | redo
  | print
  | help

pub const all: List<Command<Shortcut>> = [
  Command { id: :next_green, label: "Next green", keys: "n" },
  Command { id: :previous_green, label: "Previous green", keys: "p" },
  Command { id: :next_day, label: "Next day", keys: "." },
  Command { id: :previous_day, label: "Previous day", keys: "," },
  Command { id: :undo, label: "Undo", keys: "mod+z" },
  Command { id: :redo, label: "Redo", keys: "mod+shift+z" },
  Command { id: :print, label: "Print the day's sheet", keys: "mod+p" },
  Command { id: :help, label: "Help", keys: "?" },
]

pub fn run(shortcut: Shortcut) {
  match shortcut {
    :next_green => step_green(1)
    :previous_green => step_green(-1)
    :next_day => selection.step_day(1)
    :previous_day => selection.step_day(-1)
    :undo => undoing.undo()
    :redo => undoing.redo()
    :print => print_sheet()
    :help => help.open()
  }
}

fn step_green(step: Int) {
  selection.choose_green((selection.index + step).floor_mod(planner.plan.course.greens.size))
}

pub action print_sheet() {
  skip if running

  if not await screens.may_leave() { return }
  screens.show(:sheet)
  if not changes.fix_day() { return }
  await next_draw()
  Window.print()
}
