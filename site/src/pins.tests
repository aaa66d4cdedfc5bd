// Working on a round's pins, however far ahead it is.
import test_tabs { BrowserTab, css, open_tab, wait }
import ./practice {
  all_paces, apply_edge_distance, drag, open_course, pins_on, plan_tournament, point_to,
  saved_course, spring_open, today, type_paces, verdict,
}
import ./rules/fixtures { at, final_area, plain_green, with_pin }
import ./rules/geometry { pace }
import ./rules/green { Green }

with test_tabs

// This is Friday, March 26.
const first_day = today + 25

fn two_rounds() -> Green {
  with_pin(with_pin(plain_green(), first_day, at(5, 8)), first_day + 1, at(18, 24))
}

fn open_round(tab: BrowserTab, round: Int) {
  tab.click("Tournaments")
  tab.click("Pins for round {round} of Spring Open")
}

test "a far pin is typed, stepped and dragged, with its verdict and the other rounds showing" {
  set_time_limit(120s)
  tab = open_course(spring_open([two_rounds()], first_day, 2))
  open_round(tab, 2)
  expect tab.is_visible("Saturday, Mar 27 · Back right") and tab.texts(css(".other-day")) == ["R1"]
  expect verdict(tab) == "Pin for round 2 of Spring Open, and fair"
  expect not tab.screen().lower_ascii().contains("suggest")

  type_paces(tab, "11", "5", "left")
  expect verdict(tab) == "Pin for round 2 of Spring Open, but not fair"
  expect tab.texts(css(".rounds .warning-mark")) == ["1"]
  tab.press_in(css("#map"), "up")
  expect verdict(tab).ends_with("and fair") and all_paces(tab) == ["12 · 5L"]

  drag(tab, (5.0, 8.0), (20.0, 6.0))
  expect verdict(tab) == "Pin for round 1 of Spring Open, and fair"
  tab.reload()
  expect [0, 1].map(i => pins_on(tab, first_day + i)[0].place.spot) == [at(20, 6), at(5, 12)]
}

test "a pin that's dragged onto a suggestion's turf is fair, and moves it with a notice" {
  set_time_limit(120s)
  tab = open_course(spring_open([with_pin(plain_green(), today + 8, at(1, 29))], today + 8, 1))
  thursday = saved_course(tab).greens[0].hole_on(today + 3)?.place.spot else panic("no hole")
  open_round(tab, 1)
  point_to(tab, 1, 29)
  tab.pointer_down()
  point_to(tab, F64(thursday.x / pace), F64(thursday.y / pace))
  expect verdict(tab).ends_with("and fair") and tab.count(css(".flag.unfair")) == 0

  tab.pointer_up()
  expect verdict(tab).ends_with("and fair") and tab.has_text(css(".toasts"), "changed position.")
  expect saved_course(tab).greens[0].hole_on(today + 3) is some(moved)
    and not moved.place.spot.is_within(3 * pace, thursday)
}

test "the day's area is open to a pin, and has fair dots, but the next day's isn't" {
  set_time_limit(120s)
  area = final_area(at(12, 15), 2, first_day + 1)
  tab = open_course(spring_open([Green { ..two_rounds(), areas: [area] }], first_day, 2))
  round = each(1, 2)
  open_round(tab, round)
  type_paces(tab, "15", "12", "left")
  expect verdict(tab).ends_with("and fair") == (round == 2)
  expect (tab.attribute(css(".fair-dots"), "d") else "").contains("M500 500h0") == (round == 2)
}

test "proposing again changes one pin, or one round, and nothing else" {
  set_time_limit(120s)
  poor = with_pin(with_pin(plain_green(), first_day, at(1, 1)), first_day + 1, at(23, 29))
  tab = open_course(spring_open([poor, poor], first_day, 2))
  second_round = pins_on(tab, first_day + 1)
  open_round(tab, 1)
  tab.click("Propose this pin again")
  expect verdict(tab).ends_with("and fair") and all_paces(tab)[1] == "1 · 1L"

  tab.click("Propose this round again")
  expect tab.count(css(".rail .warning-mark")) == 0 and pins_on(tab, first_day + 1) == second_round
  tab.click("Tournaments")
  expect tab.texts(css(".pins")) == ["All fair", "Not fair on greens 1 and 2"]
  tab.click("Propose again, round 2 of Spring Open")
  expect tab.texts(css(".pins")) == ["All fair", "All fair"]
  tab.click("Undo")
  expect pins_on(tab, first_day + 1) == second_round
}

test "Flags and Week name the tournament on its days, and the keys go on to its far rounds" {
  set_time_limit(120s)
  tab = open_course(spring_open([plain_green()], today + 6, 2))
  expect tab.count(css("#tournament")) == 0
  tab.click("Sunday")
  expect tab.texts(css("#tournament")) == ["Spring Open"] and tab.count(css(".other-day")) == 7
  for _ in 0..2 { tab.press(".") }
  expect verdict(tab) == "Pin for round 2 of Spring Open, and fair"

  tab.click("Week")
  expect tab.texts(css("thead th"))[6..] == ["Sat, Mar 6", "Sun, Mar 7 Spring Open"]
  expect tab.count(css(".hole [aria-label='Pin']")) == 1
}

test "pins outlast new rules, suggesting again and a reload, and rest although nobody looked" {
  set_time_limit(5m)
  tab = open_tab("/")
  plan_tournament(tab, "Spring Open", "2027-03-26", "3")
  pins = List.filled_by(3, i => pins_on(tab, first_day + i))
  apply_edge_distance(tab, "5")
  tab.click("Week")
  tab.click("Suggest again from tomorrow")
  tab.reload()
  greens = saved_course(tab).greens
  for round, its_pins in pins {
    expect pins_on(tab, first_day + round) == its_pins and its_pins.size == 18
    var too_near = List<Text>()
    for i, pin in its_pins {
      if greens[i].ground.outline.distance_to(pin.place.spot) < 5 * pace {
        too_near.push("{i + 1}")
      }
    }

    open_round(tab, round + 1)
    expect too_near.size > 0 and tab.texts(css(".thumbnail:has(.warning-mark) b")) == too_near
  }

  tab.click("Survey")
  tab.click("Add a green")
  expect [0, 1, 2].all(round => pins_on(tab, first_day + round).size == 19)
  tab.close()

  wait(28 * 24h)
  later = open_tab("/")
  for number in 1..=19 {
    later.click("Green {number}")
    expect later.count(css(".old-cup")) == 3
  }
}
