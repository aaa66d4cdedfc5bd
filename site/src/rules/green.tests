import ./fixtures { at, ground_of, horseshoe, level, monday, oblong, oblong_green, tiered }

fn area_at(center: Point) -> Area {
  Area { name: "Final", purpose: :tournament, center, radius: 3, last_day: monday + 14 }
}

// It has an area, and a hole of each kind.
fn green_in_play() -> Green {
  var green = Green { ..oblong_green(level()), areas: [area_at(at(6, 20))] }
  for i, origin in Origin.all {
    place = green.ground.places[100 * i]
    green.set_hole(Hole { day: monday + i, place, origin })
  }

  green
}

test "a new survey keeps the areas and the holes" {
  before = green_in_play()
  for ground in [ground_of(oblong(), tiered()), ground_of(horseshoe(), [])] {
    var green = copy before
    green.set_ground(ground)
    expect green.ground.survey == ground.survey
    expect green.areas == before.areas and green.holes == before.holes and green.holes.size == 5
  }
}

test "of two areas that are just alike, only one is removed" {
  (twin, other) = (area_at(at(6, 20)), area_at(at(18, 6)))
  var green = Green { ..green_in_play(), areas: [twin, other, twin] }
  green.replace_area(twin, none)
  expect green.areas == [other, twin]
}
