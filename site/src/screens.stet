// Which part of the planner is showing.
import ./discarding { may_discard }

pub table Screen | label: Str {
  flags          | "Flags"
  week           | "Week"
  tournaments    | "Tournaments"
  areas          | "Areas"
  survey         | "Survey"
  sheet          | "Sheet"
  rules          | "Rules"
}

pub var current = Screen.flags

// The id of the only form that's lost by going to another screen. The others are in dialogs.
pub const rules_form = "rules-form"

pub fn may_leave() -> Bool {
  await may_discard(rules_form, detail: "The new rules haven't been applied.")
}

pub fn show(screen: Screen) { @current = screen }

pub action go_to(screen: Screen) {
  skip if running

  if screen != @current and await may_leave() { show(screen) }
}
