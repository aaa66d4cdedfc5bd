import test_tabs { css, open_tab, wait }
import ../practice {
  apply_edge_distance, course_of, open_course, pins_on, plan_tournament, saved_course, spring_open,
  today, type_paces,
}
import ../rules/fixtures { at, level_green, plain_green, with_pin }
import ../rules/green { Origin }

with test_tabs

test "each round is listed with its balance, and the pins that aren't fair" {
  set_time_limit(120s)
  cornered = with_pin(plain_green(), today + 19, at(5, 5))
  tab = open_course(course_of([plain_green()]))
  tab.click("Tournaments")
  expect tab.is_visible("None is planned.")

  tab.store(
    :local,
    "course",
    practice.saved_text(
      spring_open([cornered, level_green(8, 8), cornered, cornered], today + 19, 2)
    ),
  )
  expect tab.texts(css(".tournaments h3")) == ["Spring Open"]
  expect tab.texts(css("td .day")) == ["Saturday, Mar 20", "Sunday, Mar 21"]
  expect tab.texts(css(".balance .badge")) == ["Uneven", "Balanced"]
  expect tab.texts(css(".balance small"))[0]
    == "3 front, 1 middle, 0 back 3 left, 1 center, 0 right"
  expect tab.texts(css(".pins")) == ["All fair", "Not fair on green 2"]
}

test "a flag becomes the pin, and what can't be planned is refused with a reason" {
  set_time_limit(120s)
  tab = open_tab("/")
  tab.click("Saturday")
  type_paces(tab, "12", "8", "left")
  tab.click("Thursday")
  tab.press("ctrl+p")
  flag = saved_course(tab).greens[0].hole_on(today + 5) else panic("no flag")
  plan_tournament(tab, "Spring Open", "2027-03-06", "2")
  expect pins_on(tab, today + 5).size == 18 and pins_on(tab, today + 5)[0].place == flag.place

  before = saved_course(tab)
  for (name, date, rounds, reason) in [
    ("Cup", "2027-03-07", "1", "Sunday, Mar 7 has a round already."),
    ("Cup", "2027-03-05", "2", "Saturday, Mar 6 has a round already."),
    ("Cup", "2027-03-03", "2", "The sheet for Thursday, Mar 4 is printed. Release that day first."),
    ("Cup", "2027-03-01", "1", "The first day has to be tomorrow or later."),
    ("Cup", "2027-06-30", "1", "The first day can't be more than 120 days ahead."),
    ("Cup", "2027-04-01", "5", "A tournament has 1 to 4 rounds."),
    ("Cup", "2027-04-01", "0", "A tournament has 1 to 4 rounds."),
    ("Cup", "2027-04-01", "", "A tournament has 1 to 4 rounds."),
    ("Cup", "", "1", "Choose a date."),
    (" ", "2027-04-01", "1", "Give the tournament a name."),
  ] {
    plan_tournament(tab, name, date, rounds)
    expect tab.texts(css("dialog [role=alert]")) == [reason] and saved_course(tab) == before
    tab.click("Cancel")
  }

  plan_tournament(tab, "Summer Cup", "2027-06-29", "4")
  plan_tournament(tab, "Tomorrow", "2027-03-02", "1")
  expect tab.texts(css(".tournaments h3")) == ["Tomorrow", "Spring Open", "Summer Cup"]
  expect pins_on(tab, today + 123).size == 18
}

test "of several mistakes, a wrong year is named first, then the name, and then the day" {
  set_time_limit(120s)
  tab = open_course(course_of([plain_green()]))
  before = saved_course(tab)
  for (name, date, rounds, reason) in [
    ("", "1928-03-01", "1", "Check the year."),
    ("", "2027-03-01", "9", "Give the tournament a name."),
    ("Cup", "2027-03-01", "9", "The first day has to be tomorrow or later."),
  ] {
    plan_tournament(tab, name, date, rounds)
    expect tab.texts(css("dialog [role=alert]")) == [reason] and saved_course(tab) == before
    tab.click("Cancel")
  }
}

test "a tournament is listed until its last round is over" {
  set_time_limit(120s)
  tab = open_course(spring_open([plain_green()], today + 1, 2))
  tab.click("Tournaments")
  wait(2 * 24h)
  expect tab.texts(css(".pins")) == ["Played", "All fair"]
  wait(24h)
  expect tab.is_visible("None is planned.")
}

test "renaming changes the name alone, needs one, and can be undone" {
  set_time_limit(120s)
  tab = open_course(spring_open([plain_green()], today + 20, 2))
  before = saved_course(tab)
  tab.click("Tournaments")
  tab.click("Rename Spring Open")
  tab.type("Name", "")
  tab.click("Save")
  expect tab.is_visible("Give the tournament a name.")

  tab.type("Name", " Easter Cup ")
  tab.click("Save")
  expect tab.texts(css(".tournaments h3")) == ["Easter Cup"]
  expect saved_course(tab).greens == before.greens
  tab.click("Undo")
  expect saved_course(tab) == before
}

test "removing asks first, keeps the past cups, and makes flags of today's pins" {
  set_time_limit(120s)
  tab = open_course(spring_open([plain_green()], today + 1, 4))
  tab.click("Tournaments")
  wait(2 * 24h)
  before = saved_course(tab)
  tab.click("Remove Spring Open")
  tab.click("Cancel")
  expect saved_course(tab) == before

  tab.click("Remove Spring Open")
  tab.click("Remove")
  (was, now) = (before.greens[0], saved_course(tab).greens[0])
  expect tab.is_visible("None is planned.") and now.hole_on(today + 1) == was.hole_on(today + 1)
  expect now.hole_on(today + 2)?.place == was.hole_on(today + 2)?.place
  expect [2, 3, 4].map(days => now.hole_on(today + days)?.origin)
    == [some(Origin.by_hand), some(Origin.suggested), some(Origin.suggested)]
}

test "on a phone, the rounds and the name have room for their words" {
  set_time_limit(5m)
  tab = open_tab("/")
  plan_tournament(tab, each("Spring Open", "Vereinsjugendmeisterschaft"), "2027-03-26", "3")
  apply_edge_distance(tab, "5")
  tab.click("Tournaments")
  expect tab.texts(css(".pins")).count(text => text.starts_with("Not fair on greens")) == 3

  // What's on one line has no broken word, and nor does a list that's far wider than any of its
  // own.
  for width in [390, 360, 500, 670] {
    tab.resize(width, 800)
    expect tab.bounding_boxes(css("h3, td b, td .day, .badge")).all(box => box.height < 30.0)
    expect tab.bounding_boxes(css(".pins")).all(box => box.width > 150.0)
    expect not tab.overflows_horizontally(css("html"))
  }
}

test "the form for putting a tournament off fits a phone, however long the name is" {
  set_time_limit(120s)
  var course = spring_open([plain_green()], today + 9, 1)
  course.tournaments[0].name = "Championship".repeat(6)
  tab = open_course(course)
  tab.resize(360, 740)
  tab.click("Tournaments")
  tab.click("Put off {course.tournaments[0].name}")
  expect not tab.overflows_horizontally(css("dialog"))
}
