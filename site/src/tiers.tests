// The slope beside a tier, where a smooth surface is flatter than the readings are.
import test_tabs { BrowserTab, css }
import ./practice { course_of, open_course, saved_course, type_paces, verdict }
import ./rules/fixtures { stepped_green }
import ./rules/green { Origin }

with test_tabs

fn origins(tab: BrowserTab) -> List<Origin> {
  saved_course(tab).greens[0].holes.map(hole => hole.origin)
}

fn slope_shown(tab: BrowserTab) -> F64 {
  tab.texts(css(".checks span"))[1].cut('%').0.to_float() else panic("no slope is shown")
}

test "a green that's too steep between every two rows gets only stopgaps, even beside its tier" {
  set_time_limit(120s)
  rows = each([0, 16, 32, 93, 109, 125, 141], [0, 15, 30, 60, 75, 90, 105])
  tab = open_course(course_of([stepped_green(rows, is_turned: each(false, true))]))
  expect origins(tab) == [Origin.stopgap; 7]

  tab.click("Sheet")
  for _ in 0..7 {
    expect tab.texts(css(".paper strong")) == ["Not fair"]
    tab.press(".")
  }
}

test "a flag beside a tier is as steep as the rows on each side of it" {
  tab = open_course(course_of([stepped_green([0, 16, 32, 93, 109, 125, 141])]))
  type_paces(tab, "19", "6", "right")
  expect verdict(tab) == "Placed by hand, but not fair" and slope_shown(tab) >= 3.5
}

test "gentle ground beside a tier is still fair, and no gentler than its rows" {
  tab = open_course(course_of([stepped_green([0, 10, 20, 60, 70, 80, 90])]))
  expect origins(tab) == [Origin.suggested; 7]
  type_paces(tab, "19", "12", "left")
  expect verdict(tab) == "Placed by hand, and fair" and 2.2 <= slope_shown(tab) <= 3.0
}
