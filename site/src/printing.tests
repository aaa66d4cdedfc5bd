// Printing a day's sheet fixes its holes, whatever is done on the other screens.
import test_tabs { BrowserTab, css, open_tab, wait }
import ./practice {
  all_paces, apply_edge_distance, choose_backup, course_of, open_course, open_practice,
  outline_field, pins_on, plan_tournament, save_figures, saved_course, saved_text, spring_open,
  today, type_paces, verdict,
}
import ./rules/fixtures { at, hole_of, level, oblong_green, plain_green, with_flag, with_pin }
import ./rules/geometry { pace }
import ./rules/green { Hole, Origin }
import ./rules/plan { Course }
import ./rules/policy { Policy }

with test_tabs

fn print(tab: BrowserTab) {
  tab.click("Sheet")
  tab.click("Print")
}

fn saved_holes(tab: BrowserTab, day: Int) -> List<Hole> {
  saved_course(tab).greens.map(green => hole_of(green, day))
}

fn figures(tab: BrowserTab) -> List<Text> { tab.texts(css(".paper :is(.on, .across)")) }

fn says_to_print_again(tab: BrowserTab, day: Str) -> Bool {
  tab.has_text(css(".toasts"), "The paces for {day} have changed, so print again.")
}

test "a stricter rule marks today's printed holes, and they're the cups that rest tomorrow" {
  set_time_limit(120s)
  tab = open_tab("/")
  print(tab)
  (on_paper, printed) = (figures(tab), saved_holes(tab, today))
  apply_edge_distance(tab, "5")
  expect not tab.has_text(css(".toasts"), "Today's sheet")
    and not says_to_print_again(tab, "Monday")
  tab.click("Sheet")
  expect on_paper.size == 2 * 18 and figures(tab) == on_paper

  var too_near = List<Text>()
  for i, green in saved_course(tab).greens {
    edge = green.ground.outline
    if edge.distance_to(printed[i].place.spot) < 5 * pace { too_near.push("{i + 1}") }
    expect green.holes.all(
      hole => hole.day <= today or edge.distance_to(hole.place.spot) >= 5 * pace
    )
  }

  expect too_near.size > 0 and tab.texts(css(".paper li:has(strong) h3 b")) == too_near

  wait(16h)
  expect saved_holes(tab, today) == printed and not tab.is_visible("Release the day")
  tab.click("Flags")
  paces = printed[0].place.paces
  type_paces(tab, "{paces.on}", "{paces.across}", paces.edge.name)
  expect tab.is_visible("Near the cup of Mar 1, which is still recovering")
}

test "a printed day outlasts a reload and suggesting again, and its release moves nothing" {
  set_time_limit(120s)
  tab = open_tab("/")
  tab.click("Tuesday")
  type_paces(tab, "12", "8", "left")
  printed = all_paces(tab)
  print(tab)
  tab.reload()
  tab.click("Week")
  tab.click("Suggest again from tomorrow")
  expect tab.texts(css("td:nth-child(3) .hole")) == printed
  expect tab.count(css("td:nth-child(3) [aria-label='Printed']")) == 17

  tab.click("Sheet")
  expect not tab.is_visible(css("#fixed"))
  tab.click("Tuesday")
  expect tab.texts(css("#fixed p")) == ["This day is fixed, since its sheet has been printed."]
  tab.click("Release the day")
  expect not tab.is_visible(css("#fixed"))
  tab.click("Flags")
  expect all_paces(tab) == printed and verdict(tab).starts_with("Placed by hand, ")
  expect saved_holes(tab, today + 1).map(hole => hole.origin)
    == [Origin.by_hand] + List.filled(17, Origin.suggested)
}

test "each kind of hole is called printed, and Undo takes back the printing and the release" {
  course =
    course_of([practice.practice_course().greens[0], oblong_green(level()), oblong_green([])])
  tab = open_course(course)
  unprinted = saved_course(tab)
  tab.press("ctrl+p")
  printed = saved_course(tab)
  expect tab.texts(css(".paper li:has(strong) h3")) == ["3"]
  tab.click("Release the day")
  expect saved_course(tab) == unprinted

  tab.click("Undo")
  tab.click("Flags")
  expect saved_course(tab) == printed
  for i, words in [
    "Placed by hand and printed, and fair",
    "Printed, and fair",
    "Printed, but not fair",
  ] {
    tab.click("Green {i + 1}")
    expect verdict(tab) == words and tab.is_visible("Suggest a spot instead")
  }

  tab.click("Undo")
  expect saved_course(tab) == unprinted and tab.is_disabled("Undo")
}

type Move = by_hand | by_hand_twice | suggested_instead | outline | undone | released

test "however a printed hole gets other paces, a notice says to print again" {
  set_time_limit(120s)
  move = each(Move.all)
  tab = open_course(course_of([oblong_green(level())]))
  tab.click("Tuesday")
  print(tab)
  if move is :suggested_instead | :released { apply_edge_distance(tab, "10") }
  tab.click("Flags")
  if move is :by_hand_twice | :undone { type_paces(tab, "2", "3", "left") }
  wait(1m)
  expect not says_to_print_again(tab, "Tuesday")

  before = all_paces(tab)
  match move {
    :by_hand | :by_hand_twice => type_paces(tab, "2", "2", "left")
    :suggested_instead => tab.click("Suggest a spot instead")
    :outline => save_figures(tab, outline_field, "0 -1\n24 -1\n24 30\n0 30")
    :undone => tab.click("Undo")
    :released => {
      tab.click("Sheet")
      tab.click("Release the day")
      tab.click("Flags")
    }
  }

  expect all_paces(tab) != before and says_to_print_again(tab, "Tuesday")
}

test "the Sheet names the greens that have changed, until it's printed again" {
  tab = open_practice()
  print(tab)
  for (green, words) in [("Green 2", "Green 2 has"), ("Green 1", "Greens 1 and 2 have")] {
    tab.click("Flags")
    tab.click(green)
    type_paces(tab, "15", "6", "left")
    expect verdict(tab) == "Placed by hand, and fair"
    tab.click("Sheet")
    expect tab.has_text(css("#fixed"), "{words} changed since then, so print again.")
  }

  tab.click("Print")
  expect tab.texts(css("#fixed p")) == ["This day is fixed, since its sheet has been printed."]
}

// The Sheet's note that a day is fixed, with these greens named.
fn note_naming(greens: [Int]) -> List<Text> {
  fixed = "This day is fixed, since its sheet has been printed."
  names = greens.map(number => "{number}")
  match names {
    [] => [fixed]
    [one] => ["{fixed} Green {one} has changed since then, so print again."]
    [one, other] => ["{fixed} Greens {one} and {other} have changed since then, so print again."]
    else => [
      "{fixed} Greens {names[..names.size - 1].join(", ")}, and {names[names.size - 1]} have changed since then, so print again.",
    ]
  }
}

test "with every printed hole given up, the day is still fixed, and only other paces are named" {
  set_time_limit(5m)
  tab = open_tab("/")
  on_paper = all_paces(tab)
  print(tab)
  tab.click("Flags")
  for number in 1..=18 {
    tab.click("Green {number}")
    tab.click("Suggest a spot instead")
  }

  now = all_paces(tab)
  changed = List.filled_by(18, i => i + 1).filter(number => now[number - 1] != on_paper[number - 1])
  expect changed.size < 18
  for _ in 0..2 {
    tab.click("Sheet")
    expect tab.texts(css("#fixed p")) == note_naming(changed)
    tab.reload()
  }
}

test "a course of one green stays printed when its hole is given up, until the day is released" {
  set_time_limit(120s)
  tab = open_course(course_of([plain_green()]))
  type_paces(tab, "15", "12", "left")
  print(tab)
  tab.click("Flags")
  tab.click("Suggest a spot instead")
  expect all_paces(tab) != ["15 · 12L"]
  tab.click("Sheet")
  expect tab.texts(css("#fixed p")) == note_naming([1]) and tab.is_visible("Release the day")

  tab.click("Flags")
  type_paces(tab, "15", "12", "left")
  tab.click("Sheet")
  expect tab.texts(css("#fixed p")) == note_naming([])
  tab.click("Release the day")
  expect not tab.is_visible(css("#fixed"))
}

test "when a green is removed the others keep their printed paces, and one that's added has none" {
  set_time_limit(120s)
  tab = open_course(
    course_of([8.0, 14.0, 20.0].map(y => with_flag(plain_green(), today, at(5, y))))
  )
  print(tab)
  for target in ["Survey", "Remove this green"] { tab.click(target) }
  expect says_to_print_again(tab, "Monday")
  tab.click("Sheet")
  expect figures(tab) == ["14 on", "5 L", "20 on", "5 L"]
  expect tab.texts(css("#fixed p")) == note_naming([])

  for target in ["Survey", "Add a green", "Sheet"] { tab.click(target) }
  expect tab.texts(css("#fixed p")) == note_naming([3])
}

// A version 1 backup, in which each hole has its own printed paces. Green 2 was printed at "6 · 4L"
// and then moved, and green 3 was added.
const old_backup: [u8] = embed "printed_v1.json"

test "a printed day is remembered from a version 1 save or backup" {
  set_time_limit(120s)
  tab = open_practice()
  if each(true, false) {
    tab.store(:local, "course", "\{\"course\":{old_backup.utf8_lossy()}}")
  } else {
    choose_backup(tab, old_backup)
    tab.click("Replace")
  }

  tab.reload()
  expect all_paces(tab)[..2] == ["4 · 4L", "3 · 2L"] and verdict(tab) == "Printed, and fair"
  tab.click("Sheet")
  expect tab.texts(css("#fixed p")) == note_naming([2, 3])

  for target in ["Flags", "Green 2"] { tab.click(target) }
  type_paces(tab, "6", "4", "left")
  tab.reload()
  tab.click("Sheet")
  expect tab.texts(css("#fixed p")) == note_naming([3])
}

test "printing Monday's sheet just as Monday ends fixes no day" {
  tab = open_practice()
  wait(30s)
  tab.reload()
  tab.click("Sheet")
  wait(15h - 20s)
  tab.click("Print")
  expect tab.has_text(css(".toasts"), "That day is over, so its sheet wasn't printed.")
  expect saved_course(tab).printouts.is_empty()
  expect saved_course(tab).greens.all(it => it.holes.all(hole => hole.origin != :printed))
}

test "a day that one tab prints stays fixed when another changes the rules" {
  first = open_course(course_of([oblong_green(level())]))
  second = open_tab("/")
  print(first)
  printed = saved_holes(first, today)
  apply_edge_distance(second, "10")
  expect saved_course(first).policy.edge_margin == 10 and saved_holes(first, today) == printed
  expect first.is_visible("Not fair")
}

test "a sheet isn't printed under rules that another tab has changed since it was shown" {
  tab = open_practice()
  theirs = Course { ..saved_course(tab), policy: Policy { edge_margin: 6 } }
  tab.click("Sheet")
  tab.store(:local, "course", saved_text(theirs), is_heard: false)
  tab.click("Print")
  expect saved_course(tab) == theirs and tab.has_text(css(".toasts"), "Another tab has changed")
}

test "neither the note that a day is fixed nor a notice gets onto the paper" {
  tab = open_practice()
  print(tab)
  tab.click("Flags")
  type_paces(tab, "15", "6", "left")
  print(tab)
  expect tab.is_visible(css("#fixed")) and tab.is_visible(css(".toast"))
  tab.set_printing(true)
  expect not tab.is_visible(css("#fixed")) and not tab.is_visible(css(".toast"))
}

test "a round that's printed weeks ahead is played as it was printed, on fair pins" {
  set_time_limit(5m)
  tab = open_tab("/")
  before = saved_course(tab)
  plan_tournament(tab, "Spring Open", "2027-03-26", "3")
  expect tab.texts(css(".pins")) == List.filled(3, "All fair")
  expect tab.texts(css(".balance .badge")) == List.filled(3, "Balanced")
  for i, green in saved_course(tab).greens {
    expect green.holes.filter(hole => hole.origin != :pin) == before.greens[i].holes
  }

  tab.click("Sheet for round 2 of Spring Open")
  tab.click("Print")
  expect tab.texts(css(".paper header > *"))
    == ["Larchwood Country Club", "Saturday, March 27, 2027", "Spring Open Round 2 of 3"]
  (on_paper, pins) = (figures(tab), List.filled_by(3, i => pins_on(tab, today + 25 + i)))
  expect on_paper.size == 2 * 18 and pins.all(round => round.size == 18)
  tab.close()

  for days in 1..=27 {
    wait(24h)
    morning = open_tab("/")
    expect morning.count(css(".warning-mark")) == 0
    if days >= 25 { expect saved_holes(morning, today + days) == pins[days - 25] }
    if days == 26 {
      morning.click("Sheet")
      expect figures(morning) == on_paper and morning.is_visible("Release the day")
    }

    morning.close()
  }
}

test "a printed round asks to be printed again, isn't proposed again, and is released as pins" {
  set_time_limit(120s)
  day = today + 26
  tab = open_course(spring_open([with_pin(plain_green(), day, at(1, 1))], day, 1))
  tab.click("Sunday")
  tab.press(".")
  print(tab)
  expect tab.is_visible("The pin on green 1 isn't fair.")
  tab.click("Flags")
  expect verdict(tab) == "Printed pin for round 1 of Spring Open, but not fair"
  tab.click("Propose this round again")
  expect tab.has_text(css(".toasts"), "Release that day first.") and all_paces(tab) == ["1 · 1L"]

  if each(false, true) {
    tab.click("Propose this pin again")
  } else {
    type_paces(tab, "9", "9", "left")
  }

  expect says_to_print_again(tab, "Saturday, Mar 27")
  moved = all_paces(tab)
  tab.click("Sheet")
  expect tab.has_text(css("#fixed"), "Green 1 has changed since then, so print again.")
  tab.click("Release the day")
  tab.click("Flags")
  expect all_paces(tab) == moved and verdict(tab) == "Pin for round 1 of Spring Open, and fair"
}

test "a tournament isn't removed while a later round is printed, and one Undo brings it back" {
  set_time_limit(5m)
  tab = open_tab("/")
  plan_tournament(tab, "Spring Open", "2027-03-02", "3")
  tab.click("Sheet for round 2 of Spring Open")
  tab.click("Print")
  wait(16h)
  tab.click("Tournaments")
  expect tab.count(css("tr:has(.badge:not(.success))")) == 1 and tab.is_visible("Printed")
  tab.click("Remove Spring Open")
  expect tab.has_text(css(".toasts"), "The sheet for Wednesday, Mar 3 is printed.")
  expect tab.count(css("dialog")) == 0

  tab.click("Sheet for round 2 of Spring Open")
  tab.click("Release the day")
  (before, pins) = (saved_course(tab), pins_on(tab, today + 1))
  tab.click("Tournaments")
  tab.click("Remove Spring Open")
  tab.click("Remove")
  expect saved_holes(tab, today + 1) == pins.map(pin => Hole { ..pin, origin: :by_hand })
  expect [2, 3].all(days => saved_holes(tab, today + days).all(hole => hole.origin == :suggested))

  tab.click("Undo")
  expect saved_course(tab) == before
    and [1, 2, 3].sum(days => pins_on(tab, today + days).size) == 54
}
