// Whatever can be dragged on a map can be done with the keyboard too.
import test_tabs { BrowserTab, css }
import ./practice {
  course_of, drag, heights_field, open_course, outline_field, saved_course, today,
}
import ./rules/fixtures { at, final_area, oblong_green, with_flag }
import ./rules/green { Green }
import ./rules/surface { SpotHeight }

with test_tabs

table Handle | screen: Str | from: (F64, F64) | to: (F64, F64) {
  flag       | "Flags"     | (5.0, 8.0)       | (6.0, 8.0)
  area       | "Areas"     | (18.0, 6.0)      | (19.0, 6.0)
  corner     | "Survey"    | (0.0, 30.0)      | (-2.0, 30.0)
  midpoint   | "Survey"    | (12.0, 0.0)      | (12.0, -3.0)
  exit       | "Survey"    | (26.0, 15.0)     | (-2.0, 15.0)
  height     | "Survey"    | (6.0, 9.0)       | (8.0, 10.0)
}

fn Handle.open(self) -> BrowserTab {
  area = final_area(at(18, 6), 2, today + 9)
  green = with_flag(oblong_green([SpotHeight { spot: at(6, 9), height: 10 }]), today, at(5, 8))
  tab = open_course(course_of([Green { ..green, areas: [area] }]))
  tab.click(@screen)
  if self == :height { tab.press_in("Spot heights", "enter") }
  tab
}

fn Handle.use_keys(self, tab: BrowserTab) {
  match self {
    :flag | :area => tab.press_in(css("#map"), "right")
    :corner => type_figures(tab, outline_field, "0 0\n24 0\n24 30\n-2 30")
    :midpoint => type_figures(tab, outline_field, "0 0\n12 -3\n24 0\n24 30\n0 30")
    :exit => {
      tab.type("Exit, across", "0")
      tab.press("enter")
    }
    :height => type_figures(tab, heights_field, "8 10 1")
  }
}

fn type_figures(tab: BrowserTab, field: Str, figures: Str) {
  tab.press_in("Type or paste figures", "enter")
  tab.type(css(field), figures)
  tab.press_in("Save", "enter")
}

test "the keyboard gets the same result as each drag" {
  set_time_limit(120s)
  handle = each(Handle.all)
  tab = handle.open()
  before = saved_course(tab)
  drag(tab, handle.from, handle.to)
  dragged = saved_course(tab)

  tab.press("ctrl+z")
  expect saved_course(tab) == before and dragged != before
  handle.use_keys(tab)
  expect saved_course(tab) == dragged
}
