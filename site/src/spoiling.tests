// The page's own choices leave the printed holes and the flags fair, and it says when one isn't.
import test_tabs { BrowserTab, css, open_tab }
import ./practice { all_paces, apply_edge_distance, open_course, put_off, spring_open, today }
import ./rules/fixtures { at, plain_green, with_pin }
import ./rules/tournament { Tournament }

with test_tabs

fn says_no_longer_fair(tab: BrowserTab, day: Str) -> Bool {
  tab.has_text(css(".toasts"), "A printed hole for {day} is no longer fair, so print again.")
}

test "suggesting again thirty times leaves Sunday's holes fair, whether they're printed or kept" {
  set_time_limit(5m)
  tab = open_tab("/")
  tab.click("Sunday")
  sunday = all_paces(tab)
  if each(true, false) {
    tab.press("ctrl+p")
  } else {
    for number in 1..=18 {
      tab.click("Green {number}")
      tab.click("Keep it here")
    }
  }

  tab.click("Week")
  for _ in 0..30 {
    tab.click("Suggest again from tomorrow")
    expect tab.texts(css("td:nth-child(8) .hole")) == sunday and sunday.size == 18
    expect tab.count(css("[aria-label='Not fair']")) == 0
    expect tab.count(css("td .hole [role=img]")) == 18
    expect tab.count(css("td:nth-child(8) .hole [role=img]")) == 18
  }
}

test "a notice says to print again when putting a tournament off spoils another's printed pin" {
  set_time_limit(120s)
  (march_10, march_27) = (today + 9, today + 26)
  green = with_pin(with_pin(plain_green(), march_10, at(12, 15)), march_27, at(12, 15))
  var course = spring_open([green], march_10, 1)
  course.tournaments.push(Tournament { name: "Cup", first_day: march_27, rounds: 1 })
  tab = open_course(course)
  tab.click("Tournaments")
  expect tab.texts(css(".pins")) == ["All fair", "All fair"]
  tab.click("Sheet for round 1 of Cup")
  tab.click("Print")

  put_off(tab, "2027-03-20")
  expect tab.texts(css(".pins")) == ["All fair", "Not fair on green 1"]
  expect says_no_longer_fair(tab, "Saturday, Mar 27")
}

test "a notice says to print again when a stricter rule spoils today's printed holes" {
  set_time_limit(120s)
  tab = open_tab("/")
  tab.press("ctrl+p")
  apply_edge_distance(tab, "5")
  expect says_no_longer_fair(tab, "Monday")
}
