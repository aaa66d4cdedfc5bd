// Giving a tournament a later date.
import test_tabs { BrowserTab, css, open_tab, wait }
import ./practice {
  all_paces, open_course, pins_on, plan_tournament, put_off, saved_course, spring_open, today,
  verdict,
}
import ./rules/fixtures { at, plain_green, with_flag, with_pin }
import ./rules/geometry { pace }
import ./rules/green { Hole }
import ./rules/paces { Place }
import ./rules/policy { Day }

with test_tabs

const march_26 = today + 25

fn open_spring_open() -> BrowserTab {
  tab = open_tab("/")
  plan_tournament(tab, "Spring Open", "2027-03-26", "3")
  tab
}

fn places_of_rounds(tab: BrowserTab, first_day: Day) -> List<List<Place>> {
  List.filled_by(3, round => pins_on(tab, first_day + round).map(pin => pin.place))
}

fn holes_on(tab: BrowserTab, first: Day, last: Day) -> List<Hole> {
  saved_course(tab).greens.flat_map(green => green.holes.filter(it => first <= it.day <= last))
}

fn sheet_of(tab: BrowserTab, round: Int) -> List<Text> {
  tab.click("Tournaments")
  tab.click("Sheet for round {round} of Spring Open")
  tab.texts(css(".paper .figures"))
}

test "put off by a week, all 54 pins keep their paces and are fair, and the week stays as it was" {
  set_time_limit(5m)
  tab = open_spring_open()
  (places, week) = (places_of_rounds(tab, march_26), holes_on(tab, today, today + 6))
  sheets = [1, 2, 3].map(round => sheet_of(tab, round))
  put_off(tab, "2027-04-02")
  expect tab.is_visible("Spring Open now starts on Friday, Apr 2.")
  expect not tab.has_text(css(".toasts"), "changed position")

  for _ in 0..2 {
    tab.click("Tournaments")
    expect tab.texts(css(".pins")) == ["All fair", "All fair", "All fair"]
    expect places_of_rounds(tab, march_26 + 7) == places and places.sum(it => it.size) == 54
    expect holes_on(tab, today, march_26 + 6) == week
    expect [1, 3, 2].all(round => sheet_of(tab, round) == sheets[round - 1])
    expect tab.texts(css(".paper header p"))
      == ["Saturday, April 3, 2027", "Spring Open Round 2 of 3"]
    tab.reload()
  }
}

test "the next day is offered, and the day that's left has no pins and no tournament" {
  set_time_limit(5m)
  tab = open_spring_open()
  places = places_of_rounds(tab, march_26)
  tab.click("Put off Spring Open")
  expect tab.value("New first day") == "2027-03-27"
  tab.click("Save")
  expect tab.is_focused("Put off Spring Open")
  expect tab.texts(css("td .day")) == ["Saturday, Mar 27", "Sunday, Mar 28", "Monday, Mar 29"]
  expect places_of_rounds(tab, march_26 + 1) == places
  tab.close()

  wait(25 * 24h)
  later = open_tab("/")
  later.click("Sheet")
  expect later.texts(css(".paper header p")) == ["Friday, March 26, 2027"]
  expect later.count(css("#tournament")) == 0 and pins_on(later, march_26) == []
  later.click("Saturday")
  expect later.texts(css("#tournament")) == ["Spring Open"]
}

test "the days that are left get suggestions off the held turf, and one Undo takes it all back" {
  set_time_limit(5m)
  tab = open_tab("/")
  plan_tournament(tab, "Spring Open", "2027-03-03", "2")
  before = saved_course(tab)
  put_off(tab, "2027-03-06")
  for day in [today + 2, today + 3] {
    holes = holes_on(tab, day, day)
    expect holes.size == 18 and holes.all(hole => hole.origin == :suggested)
    for round in [today + 5, today + 6] {
      pins = pins_on(tab, round)
      for i, hole in holes {
        expect not hole.place.spot.is_within(3 * pace, pins[i].place.spot)
      }
    }
  }

  if each(false, true) { tab.press("ctrl+z") } else { tab.click("Undo") }
  expect saved_course(tab) == before
  expect tab.texts(css("td .day")) == ["Wednesday, Mar 3", "Thursday, Mar 4"]
}

test "put off on the day itself, today is planned as usual, and no cup rests for the round" {
  set_time_limit(120s)
  spot = at(12, 15)
  open_course(spring_open([with_pin(plain_green(), today + 1, spot)], today + 1, 1)).close()
  wait(24h)
  tab = open_tab("/")
  put_off(tab, "2027-03-04")
  expect tab.is_visible("Spring Open now starts on Thursday, Mar 4. Today's sheet has changed.")
  expect tab.texts(css(".pins")) == ["All fair"]
  expect holes_on(tab, today + 1, today + 2)
      .count(hole => hole.origin == :suggested and not hole.place.spot.is_within(3 * pace, spot))
    == 2

  wait(3 * 24h)
  expect holes_on(tab, 0, today + 10).filter(it => it.place.spot == spot).map(it => it.day)
    == [today + 3]
}

test "a pin that the weekend's play would wear out stays where it is, and is marked" {
  set_time_limit(120s)
  var green = plain_green()
  for round, on_paces in [20.0, 10.0, 5.0] {
    green = with_pin(green, today + 15 + round, at(12, on_paces))
  }

  tab = open_course(spring_open([green], today + 15, 3))
  tab.click("Tournaments")
  expect tab.texts(css(".pins")) == ["All fair", "All fair", "All fair"]
  tab.click("Pins for round 3 of Spring Open")
  expect tab.is_visible("76% of the wear limit")

  put_off(tab, "2027-03-20")
  expect tab.texts(css(".pins")) == ["All fair", "All fair", "Not fair on green 1"]
  for round, paces in ["20 · 12L", "10 · 12L", "5 · 12L"] {
    tab.click("Tournaments")
    tab.click("Pins for round {round + 1} of Spring Open")
    expect all_paces(tab) == [paces]
  }

  expect verdict(tab) == "Pin for round 3 of Spring Open, but not fair"
  expect tab.texts(css(".checks .problem span")) == ["119% of the wear limit"]
}

test "a suggestion on the turf that's now held gives way, with the usual notice" {
  set_time_limit(120s)
  var course = spring_open([with_pin(plain_green(), today + 1, at(12, 15))], today + 1, 1)
  course.policy.rest_days = 2
  sunday = Hole { day: today + 6, place: course.greens[0].holes[0].place, origin: :suggested }
  course.greens[0].set_hole(sunday)
  tab = open_course(course)
  expect holes_on(tab, today + 6, today + 6) == [sunday]

  put_off(tab, "2027-03-08")
  expect tab.is_visible("1 hole changed position.") and tab.texts(css(".pins")) == ["All fair"]
  expect holes_on(tab, today + 6, today + 6) is [moved]
    and not moved.place.spot.is_within(3 * pace, at(12, 15))
}

test "a day that won't do is refused with a reason, and nothing changes" {
  set_time_limit(5m)
  tab = open_spring_open()
  before = saved_course(tab)
  for (date, reason) in [
    ("2027-03-26", "The new first day has to be later than Friday, Mar 26."),
    ("2027-03-25", "The new first day has to be later than Friday, Mar 26."),
    ("2027-06-30", "The first day can't be more than 120 days ahead."),
    ("", "Choose a date."),
    ("1927-04-02", "Check the year."),
  ] {
    put_off(tab, date)
    expect tab.texts(css("dialog [role=alert]")) == [reason] and saved_course(tab) == before
    tab.click("Cancel")
  }

  put_off(tab, "2027-06-29")
  expect tab.texts(css("td .day")) == ["Tuesday, Jun 29", "Wednesday, Jun 30", "Thursday, Jul 1"]
}

test "once the first round's day is over, it can't be put off" {
  set_time_limit(5m)
  open_spring_open().close()
  wait(26 * 24h)
  tab = open_tab("/")
  before = saved_course(tab)
  tab.click("Tournaments")
  tab.click("Put off Spring Open")
  expect tab.is_visible("Spring Open can't be put off. Its first round has been played.")
  expect tab.count(css("dialog")) == 0 and saved_course(tab) == before
}

test "today's printed round has to be released first, and a flag on a new day given up" {
  set_time_limit(120s)
  flagged = with_flag(plain_green(), today + 2, at(2, 2))
  tab = open_course(spring_open([plain_green(), flagged], today, 2))
  tab.press("ctrl+p")
  tab.click("Tournaments")
  tab.click("Put off Spring Open")
  expect tab.is_visible(
    "Spring Open can't be put off. The sheet for Monday, Mar 1 is printed. Release that day first."
  )

  tab.click("Sheet")
  tab.click("Release the day")
  before = saved_course(tab)
  put_off(tab, "2027-03-02")
  expect tab.has_text(
    css("dialog"),
    "Green 2 has a flag that was placed by hand for Wednesday, Mar 3.",
  )
  expect saved_course(tab) == before

  for target in ["Cancel", "Flags", "Green 2", "Wednesday", "Suggest a spot instead"] {
    tab.click(target)
  }

  put_off(tab, "2027-03-02")
  expect tab.texts(css("td .day")) == ["Tuesday, Mar 2", "Wednesday, Mar 3"]
}

test "Escape only asks before it closes the form if another day has been typed" {
  set_time_limit(120s)
  tab = open_course(spring_open([plain_green()], today + 9, 1))
  (before, is_changed) = (saved_course(tab), each(false, true))
  tab.click("Tournaments")
  tab.click("Put off Spring Open")
  if is_changed { tab.type("New first day", "2027-04-02") }
  tab.press("escape")
  if is_changed { tab.click("Discard") }
  expect tab.count(css("dialog")) == 0 and saved_course(tab) == before
}
