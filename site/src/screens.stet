// Which part of the planner is showing.

pub table Screen | label: Str {
  flags          | "Flags"
  areas          | "Areas"
  sheet          | "Sheet"
}

pub var current = Screen.flags

pub fn show(screen: Screen) { @current = screen }
