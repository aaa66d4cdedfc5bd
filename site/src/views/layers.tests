import test_tabs { BrowserTab, css }
import ../practice { course_of, open_course, open_practice, spring_open, today }
import ../rules/fixtures {
  at, heights_of, level, oblong_green, plain_green, tiered, with_flag, with_pin,
}

with test_tabs

// Every point of a path on a practice green's map, in paces.
fn points_in(tab: BrowserTab, selector: Str) -> List<(F64, F64)> {
  path = tab.attribute(css(selector), "d") else panic("this has no path")
  pairs = path.replace("h0", "").replace("L", "M").split('M').list().filter(it => not it.is_empty())
  pairs.map(pair => {
    (left, some(top)) = pair.cut(' ') else panic("not a pair")
    (some(x), some(y)) = (left.to_float(), top.to_float()) else panic("not numbers")
    ((x - 200.0) / 25.0, (875.0 - y) / 25.0)
  })
}

test "the dots are the fair places, and leave out the turf round an old cup" {
  tab = open_practice()
  expect points_in(tab, ".fair-dots").size == 17 * 23 and tab.count(css(".old-cup")) == 0

  // Of the 29 places within three paces of Monday's cup, 6 were already too near the edge.
  tab.click("Tuesday")
  dots = points_in(tab, ".fair-dots")
  expect dots.size == 17 * 23 - 23 and dots.has((9.0, 8.0)) and not dots.has((8.0, 8.0))
  expect tab.attribute(css(".old-cup"), "transform") == "translate(325 675)"
  expect tab.attribute(css(".resting"), "r") == "75"
}

test "the steep shading lies along the bank, and nowhere else" {
  tab = open_course(course_of([oblong_green(tiered())]))
  tab.click("Slope")
  ys = points_in(tab, "path.slope-1").map(((_, y)) => y)
  expect ys.min() is some(front) and 14.0 < front < 15.5
  expect ys.max() is some(back) and 17.5 < back < 19.0
}

test "contours run across a slope, and arrows point down it" {
  tab = open_course(course_of([oblong_green(heights_of((_, y) => 25.0 * y))]))
  tab.click("Slope")

  // The contours are at 25 mm, 75 mm and so on, which puts them on the odd paces.
  expect points_in(tab, ".contours").all(((_, y)) => y.floor_mod(2.0) == 1.0)
  [tail, tip, ..] = points_in(tab, ".arrows") else panic("no arrows")
  expect tip.0 == tail.0 and tip.1 < tail.1
  expect not points_in(tab, "path.slope-0").is_empty() and points_in(tab, "path.slope-1").is_empty()
}

test "ground with no heights is marked as unsurveyed" {
  tab = open_course(course_of([oblong_green(level().filter(it => it.spot.y <= 900))]))

  // The path goes on past the green's sides, where it's clipped.
  on_green = points_in(tab, "path.unsurveyed").filter(((x, _)) => 0.0 <= x <= 24.0)
  expect on_green.map(((_, y)) => y).min() == 11.0 and tab.is_visible("Unsurveyed")
}

test "the worst wear is round yesterday's cup, and lighter wear leads to the exit" {
  tab = open_course(course_of([with_flag(oblong_green(level()), today - 1, at(6, 15))]))
  tab.click("Wear")

  // Sunday's 170 rounds fall to the limit of 100 at 2.57 paces from the cup.
  worst = points_in(tab, "path.wear-3").map(((x, y)) => (x - 6.0).hypot(y - 15.0))
  expect worst.max() is some(radius) and 2.4 < radius < 2.6
  expect points_in(tab, "path.wear-1").has((23.0, 15.0))
}

test "held turf is drawn, and the dots leave it out, with the places that would wear the pin out" {
  // Today's cup is well away, and Saturday's walk leaves the pin 60% worn.
  flagged = with_flag(with_flag(plain_green(), today, at(2, 2)), today + 5, at(12, 20))
  tab = open_course(spring_open([with_pin(flagged, today + 7, at(12, 5))], today + 7, 1))
  expect tab.attribute(css(".held"), "transform") == "translate(500 750)"
  expect tab.attribute(css(".held circle:first-child"), "r") == "75"
  expect tab.texts(css(".held")) == ["Pin, Mar 8"] and tab.is_visible("Held for a pin")
  dots = points_in(tab, ".fair-dots")
  expect not dots.has((12.0, 8.0)) and dots.has((12.0, 9.0)) and dots.has((12.0, 10.0))

  tab.click("Sunday")
  expect not points_in(tab, ".fair-dots").has((12.0, 10.0))
  expect tab.count(css(".held")) == 1 and not open_practice().is_visible("Held for a pin")
}
