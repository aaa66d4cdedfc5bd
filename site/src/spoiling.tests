// The page's own choices leave the printed holes and the flags fair, and it says when one isn't.
import test_tabs { BrowserTab, css, open_tab, wait }
import ./practice {
  all_paces, apply_edge_distance, course_of, heights_field, open_course, plan_tournament, put_off,
  save_figures, spring_open, today, type_paces,
}
import ./rules/fixtures { at, level_green, plain_green, with_flag, with_pin }
import ./rules/policy { Policy }
import ./rules/tournament { Tournament }

with test_tabs

fn says_no_longer_fair(tab: BrowserTab, day: Str) -> Bool {
  tab.has_text(css(".toasts"), "A printed hole for {day} is no longer fair, so print again.")
}

test "suggesting again thirty times leaves Sunday's holes fair, whether they're printed or kept" {
  set_time_limit(5m)
  tab = open_tab("/")
  tab.click("Sunday")
  sunday = all_paces(tab)
  if each(true, false) {
    tab.press("ctrl+p")
  } else {
    for number in 1..=18 {
      tab.click("Green {number}")
      tab.click("Keep it here")
    }
  }

  tab.click("Week")
  for _ in 0..30 {
    tab.click("Suggest again from tomorrow")
    expect tab.texts(css("td:nth-child(8) .hole")) == sunday and sunday.size == 18
    expect tab.count(css("[aria-label='Not fair']")) == 0
    expect tab.count(css("td .hole [role=img]")) == 18
    expect tab.count(css("td:nth-child(8) .hole [role=img]")) == 18
  }
}

test "a notice says to print again when putting a tournament off spoils another's printed pin" {
  set_time_limit(120s)
  (march_10, march_27) = (today + 9, today + 26)
  green = with_pin(with_pin(plain_green(), march_10, at(12, 15)), march_27, at(12, 15))
  var course = spring_open([green], march_10, 1)
  course.tournaments.push(Tournament { name: "Cup", first_day: march_27, rounds: 1 })
  tab = open_course(course)
  tab.click("Tournaments")
  expect tab.texts(css(".pins")) == ["All fair", "All fair"]
  tab.click("Sheet for round 1 of Cup")
  tab.click("Print")

  put_off(tab, "2027-03-20")
  expect tab.texts(css(".pins")) == ["All fair", "Not fair on green 1"]
  expect says_no_longer_fair(tab, "Saturday, Mar 27")
}

test "a notice says to print again when a stricter rule spoils today's printed holes" {
  set_time_limit(120s)
  tab = open_tab("/")
  tab.press("ctrl+p")
  apply_edge_distance(tab, "5")
  expect says_no_longer_fair(tab, "Monday")
}

test "one notice names every printed day that a change spoils, and a reload doesn't repeat it" {
  set_time_limit(120s)
  tab = open_course(course_of([plain_green()]))
  for (day, on_paces) in [("Monday", "8"), ("Tuesday", "22")] {
    for target in ["Flags", day] { tab.click(target) }
    type_paces(tab, on_paces, "5", "left")
    tab.press("ctrl+p")
  }

  apply_edge_distance(tab, "6")
  expect says_no_longer_fair(tab, "Monday and Tuesday")
  expect tab.texts(css(".toast")).count(it => it.contains("print again")) == 1
  tab.reload()
  expect tab.count(css(".toast")) == 0
}

type Change = rule | area | heights | earlier_flag | later_pin | redone

test "whatever makes a printed hole unfair, a notice says so once, and not for other days" {
  set_time_limit(5m)
  (change, is_printed) = (each(Change.all), each(true, false))
  tab = open_course(course_of([with_flag(plain_green(), today + 2, at(9, 15))]))
  if change == :later_pin { plan_tournament(tab, "Cup", "2027-03-06", "1") }
  tab.click("Flags")
  tab.click("Wednesday")
  if is_printed { tab.press("ctrl+p") }
  if change == :redone {
    apply_edge_distance(tab, "10")
    tab.click("Undo")
  }

  // A notice stays for as long as the pointer is on it.
  tab.click("Sheet")
  wait(1m)
  expect tab.count(css(".paper strong")) == 0
  match change {
    :rule => apply_edge_distance(tab, "10")
    :area => {
      tab.click("Areas")
      tab.click("Save for a tournament")
      tab.type("Name", "Final")
      tab.type("Radius in paces", "5")
      tab.type("Day of the tournament", "2027-03-20")
      tab.click("Save")
    }
    :heights => save_figures(tab, heights_field, "0 0 0\n24 0 0\n0 30 200\n24 30 200")
    :earlier_flag | :later_pin => {
      tab.click("Flags")
      tab.click(if change == :later_pin { "Saturday" } else { "Tuesday" })
      type_paces(tab, "15", "10", "left")
    }
    :redone => tab.click("Redo")
  }

  expect tab.texts(css(".toast")).count(it => it.contains("print again"))
    == if is_printed { 1 } else { 0 }
  expect says_no_longer_fair(tab, "Wednesday") == is_printed

  // It's still unfair after the next change, which isn't news.
  tab.click("Week")
  wait(1m)
  tab.click("Suggest again from tomorrow")
  expect tab.count(css("td:nth-child(4) [aria-label='Not fair']")) == 1
  expect not tab.has_text(css(".toasts"), "print again")
}

test "a notice says to print again when a new day's stopgap wears out a printed pin" {
  set_time_limit(120s)
  var course = spring_open([with_pin(level_green(8, 8), today + 8, at(4, 4))], today + 8, 1)
  course.policy = Policy { rest_days: 1, rest_radius: 1, wear_limit: 10 }
  tab = open_course(course)
  tab.click("Tournaments")
  tab.click("Sheet for round 1 of Spring Open")
  tab.click("Print")
  expect tab.count(css(".paper strong")) == 0

  if each(true, false) {
    tab.close()
    wait(16h)
    expect says_no_longer_fair(open_tab("/"), "Tuesday, Mar 9")
  } else {
    wait(15h - 1m)
    expect test_tabs.becomes_true(3m, () => says_no_longer_fair(tab, "Tuesday, Mar 9"))
  }
}
