import test_tabs { css, open_tab, role }
import ../practice { course_of, open_course, open_practice, type_paces }
import ../rules/fixtures { at, ground_of, oblong_green, with_flag }
import ../rules/geometry { Point }

with test_tabs

test "the sheet gives the day's paces for each green" {
  tab = open_practice()
  tab.click("Sheet")
  expect tab.texts(css(".paper header > *")) == ["Practice", "Monday, March 1, 2027"]
  expect tab.texts(css(".paper .on")) == ["8 on", "24 on"]
  expect tab.texts(css(".paper .across")) == ["5 L", "6 R"]
  expect tab.texts(css(".paper small")) == ["30 deep", "30 deep"]
  expect tab.attribute(css(".paper li:first-child .walk"), "d") == "M281.3 968.8V718.8H125"
  dot = css(".paper li:first-child circle")
  expect tab.attribute(dot, "cx") == "281.3" and tab.attribute(dot, "cy") == "718.8"
  expect tab.count(role(:alert)) == 0 and tab.count(css(".paper strong")) == 0

  tab.click("Thursday")
  expect tab.texts(css(".paper header p")) == ["Thursday, March 4, 2027"]
}

test "a hole that isn't fair is pointed out before printing, and on the paper" {
  tab = open_practice()
  tab.click("Green 2")
  type_paces(tab, "2", "9", "left")
  tab.click("Sheet")
  expect tab.texts(role(:alert)) == ["The hole on green 2 isn't fair."]
  expect tab.texts(css(".paper li:has(strong) h3")) == ["2"]
}

test "beside a bay, the paces are from the outermost edge, and the sheet says so" {
  // The flag is four paces from the bay, which is between 3 and 6 paces from the left.
  corners = [at(0, 0), at(24, 0), at(24, 30), at(6, 30), at(6, 12), at(3, 12), at(3, 30), at(0, 30)]
  green = Green { ground: Frozen.of(ground_of(corners, [])), exit: at(24, 15) }
  tab = open_course(course_of([with_flag(green, practice.today, at(10, 20))]))
  tab.click("Sheet")
  expect tab.texts(css(".paper .across")) == ["10 L"]
  expect tab.has_text(css(".paper footer"), "from the outermost left (L) or right (R) edge")
}

// Follows the sheet's directions over a polygon, without any of the planner's own measuring.
fn pace_out(corners: [Point], on_text: Str, across_text: Str) -> (F64, F64) {
  (on_paces, _) = on_text.cut(' ')
  (across, letter) = across_text.cut(' ')
  front = corners.map(corner => F64(corner.y)).min() else panic("no corners")
  y = front + 100.0 * (on_paces.to_float() else panic("not a number"))

  var crossings = List<F64>()
  for i, from in corners {
    to = corners[(i + 1) % corners.size]
    along = (y - F64(from.y)) / F64(to.y - from.y)
    if 0.0 <= along <= 1.0 { crossings.push(F64(from.x) + along * F64(to.x - from.x)) }
  }

  crossings.sort_with((a, b) => a < b)
  distance = 100.0 * (across.to_float() else panic("not a number"))
  (
    if letter == "L" { crossings[0] + distance } else { crossings[crossings.size - 1] - distance },
    y,
  )
}

test "all week on the sample course, the printed paces lead to the hole" {
  tab = open_tab("/")
  tab.click("Sheet")
  course = practice.saved_course(tab)
  for i, day in ["Monday", "Tuesday", "Wednesday", "Thursday", "Friday", "Saturday", "Sunday"] {
    tab.click(day)
    (on_texts, across_texts) = (tab.texts(css(".paper .on")), tab.texts(css(".paper .across")))
    expect on_texts.size == 18
    for index, green in course.greens {
      spot = green.hole_on(practice.today + i)?.place.spot else panic("no hole")
      (x, y) = pace_out(green.ground.survey.edge_points(), on_texts[index], across_texts[index])
      expect (x - F64(spot.x)).abs() < 1.0 and y == F64(spot.y)
    }
  }
}

test "eighteen greens print on one page, without the controls" {
  set_time_limit(120s)
  tab = open_tab("/")
  if each(none, some("Spring Open"), some("The Long Name ".repeat(20))) is some(name) {
    practice.plan_tournament(tab, name, "2027-03-02", "3")
    tab.press(".")
  }

  tab.click("Sheet")

  // This is what the margins leave of the narrower of A4 and Letter, and of the shorter.
  tab.resize(703, 965)
  tab.set_printing(true)
  paper = tab.bounding_box(css(".paper"))
  expect paper.y + paper.height <= 965.0 and not tab.is_visible("Print")
}

test "Print is the same size on a round's sheet as on today's, in the week or beyond it" {
  set_time_limit(5m)
  tab = open_tab("/")
  practice.plan_tournament(tab, "Spring Open", each("2027-03-26", "2027-03-03"), "3")
  tab.click("Sheet for round 2 of Spring Open")
  for width in [1280, 700, 390] {
    tab.resize(width, 800)
    on_round = tab.bounding_box("Print")
    tab.click("Monday")
    on_today = tab.bounding_box("Print")
    expect (on_round.width, on_round.height) == (on_today.width, on_today.height)
    tab.click("Tournaments")
    tab.click("Sheet for round 2 of Spring Open")
  }
}

test "a stopgap's mark is printed" {
  tab = open_course(course_of([oblong_green([])]))
  tab.click("Sheet")
  tab.set_printing(true)
  expect tab.is_visible("Not fair")
}
