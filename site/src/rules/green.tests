import ./fixtures {
  at, final_area, ground_of, horseshoe, level, monday, oblong, oblong_green, tiered,
}

// It has an area, and a hole of each kind.
fn green_in_play() -> Green {
  var green = Green { ..oblong_green(level()), areas: [final_area(at(6, 20), 3, monday + 14)] }
  for i, origin in Origin.all {
    place = green.ground.places[100 * i]
    green.set_hole(Hole { day: monday + i, place, origin })
  }

  green
}

test "a new survey keeps the areas and the holes" {
  before = green_in_play()
  for ground in [ground_of(oblong(), tiered()), ground_of(horseshoe(), [])] {
    var green = copy before
    green.set_ground(ground)
    expect green.ground.survey == ground.survey
    expect green.areas == before.areas and green.holes == before.holes and green.holes.size == 5
  }
}

test "of two areas that are just alike, only one is removed" {
  (twin, other) = (final_area(at(6, 20), 3, monday + 14), final_area(at(18, 6), 3, monday + 14))
  var green = Green { ..green_in_play(), areas: [twin, other, twin] }
  green.replace_area(twin, none)
  expect green.areas == [other, twin]
}
