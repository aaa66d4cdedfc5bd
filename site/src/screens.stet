// Which part of the planner is showing.

pub table Screen | label: Str {
  flags          | "Flags"
  week           | "Week"
  areas          | "Areas"
  survey         | "Survey"
  sheet          | "Sheet"
  rules          | "Rules"
}

pub var current = Screen.flags

pub fn show(screen: Screen) { @current = screen }
