import ./fixtures { at, final_area, heights_of, level, monday, oblong_green, tiered, with_flag }

fn faults(green: Green, day: Day, spot: Point, policy: Policy = Policy {}) -> List<Check> {
  failed_checks(green, policy, day, spot)
}

test "four paces from the edge is far enough, and three isn't" {
  green = oblong_green(level())
  expect [at(4, 4), at(20, 26)].all(spot => is_fair(green, Policy {}, monday, spot))
  for spot in [at(3, 15), at(21, 15), at(12, 3), at(12, 27)] {
    expect faults(green, monday, spot) == [:edge]
  }
}

test "a slope at the limit is gentle, and one just over it isn't" {
  // 27 mm a pace is 2.95%, and 28 mm is 3.06%.
  expect faults(oblong_green(heights_of((_, y) => 27.0 * y)), monday, at(12, 15)).is_empty()
  expect faults(oblong_green(heights_of((_, y) => 28.0 * y)), monday, at(12, 15)) == [:slope]
}

test "the gentle ground has to reach all round the hole" {
  green = oblong_green(tiered())
  expect faults(green, monday, at(12, 13)).is_empty()
  expect faults(green, monday, at(12, 13), policy: Policy { gentle_radius: 3 }) == [:slope]
}

test "a green with no heights isn't taken to be flat" {
  expect faults(oblong_green([]), monday, at(12, 15)) == [:slope]
}

test "an area is kept to its rim, through its last day" {
  area = final_area(at(10, 10), 5, monday)
  green = Green { ..oblong_green(level()), areas: [area] }
  expect faults(green, monday - 30, at(10, 10)) == [:area]
  expect faults(green, monday, at(13, 14)) == [:area]
  expect faults(green, monday, at(14, 14)).is_empty()
  expect faults(green, monday + 1, at(10, 10)).is_empty()
}

test "the turf round a cup rests for ten days after it" {
  green = with_flag(oblong_green(level()), monday, at(10, 15))
  expect faults(green, monday, at(10, 15)).is_empty()
  expect faults(green, monday + 1, at(10, 18)) == [:rest]
  expect faults(green, monday + 1, at(11, 18)).is_empty()
  expect faults(green, monday + 10, at(10, 15)) == [:rest]
  expect faults(green, monday + 11, at(10, 15)).is_empty()
}

test "wear follows the day's rounds, and fades by a tenth each day" {
  saturday = monday + 5
  green = with_flag(oblong_green(level()), saturday, at(10, 15))
  wear = [0, 1, 2, 10, 11].map(days => wear_percent(green, Policy {}, saturday + days, at(10, 15)))
  expect wear == [0, 190, 171, 19, 0]

  // Two paces off is three quarters as worn, and the path to the exit 35%.
  expect wear_percent(green, Policy {}, saturday + 1, at(8, 15)) == 142
  expect wear_percent(green, Policy {}, saturday + 1, at(18, 15)) == 66
  expect wear_percent(green, Policy {}, saturday + 1, at(18, 17)) == 0
}

test "paths that share the way off add up, until the turf needs a rest" {
  one_day = with_flag(oblong_green(level()), monday + 5, at(5, 15))
  two_days = with_flag(one_day, monday + 6, at(10, 15))
  expect faults(one_day, monday + 7, at(19, 15)).is_empty()

  // That's 35% of 171 rounds and of 170.
  expect wear_percent(two_days, Policy {}, monday + 7, at(19, 15)) == 119
  expect faults(two_days, monday + 7, at(19, 15)) == [:wear]
}

test "only a tournament's area is open to a flag, and only on its day" {
  area = final_area(at(10, 10), 2, monday)
  saved = Green { ..oblong_green(level()), areas: [area] }
  mended = Green { ..saved, areas: [area, Area { ..area, purpose: :repair }] }
  flag = Hole { day: monday, place: saved.ground.place_nearest(at(10, 10)), origin: :by_hand }

  expect problems_with(saved, Policy {}, flag).is_empty()
  expect problems_with(saved, Policy {}, Hole { ..flag, day: monday - 1 }) == [:area]
  expect problems_with(saved, Policy {}, Hole { ..flag, origin: :stopgap }) == [:area]
  expect problems_with(mended, Policy {}, flag) == [:area]
}
