// Greens that are simple enough to work out by hand, and the holes and areas to put on them.
import ./fairness { Check, problems_with }
import ./geometry { Point, pace }
import ./green { Area, AreaRadius, Green, Hole, Origin }
import ./ground { Ground }
import ./outline { Outline }
import ./plan { Course }
import ./policy { Day, Policy }
import ./surface { Height, SpotHeight }
import ./survey { Survey }

// A point that's given in paces.
pub fn at(x: F64, y: F64) -> Point { Point.nearest_to(x * F64(pace), y * F64(pace)) }

pub fn rectangle(width: F64, depth: F64) -> List<Point> {
  [at(0, 0), at(width, 0), at(width, depth), at(0, depth)]
}

pub fn oblong() -> List<Point> { rectangle(24, 30) }

// The same, with a bay cut out of the back.
pub fn horseshoe() -> List<Point> {
  [at(0, 0), at(24, 0), at(24, 30), at(16, 30), at(16, 12), at(8, 12), at(8, 30), at(0, 30)]
}

pub fn diamond() -> List<Point> { [at(0, 2.5), at(10, 17.5), at(0, 32.5), at(-10, 17.5)] }

pub fn outline_of(corners: [Point]) -> Outline {
  Outline.through(corners) else panic("these corners enclose nothing")
}

// A height every three paces over the oblong, in millimeters.
pub fn heights_of(height_at: fn(F64, F64) -> F64) -> List<SpotHeight> {
  List.filled_by(9 * 11, i => {
    (x, y) = (F64(i % 9 * 3), F64(i / 9 * 3))
    SpotHeight { spot: at(x, y), height: height_at(x, y).round().to_int_clamped(-99_999, 99_999) }
  })
}

// Level ground, with a bank that climbs 150 mm from 15 to 18 paces on.
pub fn tiered() -> List<SpotHeight> {
  heights_of((_, y) => if y > 16.0 { 150.0 } else { 0.0 })
}

pub fn level() -> List<SpotHeight> { heights_of((_, _) => 0.0) }

// A height every six paces across the oblong, on each of these rows.
pub fn heights_on(rows: [F64], height_at: fn(F64) -> Height) -> List<SpotHeight> {
  rows.flat_map(y => [0.0, 6.0, 12.0, 18.0, 24.0].map(x => SpotHeight {
    spot: at(x, y),
    height: height_at(y),
  }))
}

pub fn ground_of(corners: [Point], heights: [SpotHeight]) -> Ground {
  Ground.of(Survey { corners, is_rounded: false, heights }) catch problem {
    panic("{problem.message}")
  }
}

// This is Monday, 4 January 2027.
pub const monday = 20_822

// The oblong, which players leave halfway along its right side.
pub fn oblong_green(heights: [SpotHeight]) -> Green {
  Green { ground: Frozen.of(ground_of(oblong(), heights)), exit: at(24, 15) }
}

// A level rectangle, with an even grid of readings from edge to edge. Players leave at the middle
// of its front, or else at the part of its edge that's nearest to `exit`.
pub fn level_green(
  width: F64,
  depth: F64,
  columns: Size = 2,
  rows: Size = 2,
  exit: Point? = none,
) -> Green {
  heights = List.filled_by(columns * rows, i => SpotHeight {
    spot: at(width * F64(i % columns) / F64(columns - 1), depth * F64(i / columns) / F64(rows - 1)),
    height: 0,
  })

  ground = ground_of(rectangle(width, depth), heights)
  Green {
    ground: Frozen.of(ground),
    exit: ground.outline.edge_point_nearest(exit else at(width / 2.0, 0)),
  }
}

// It's the size of the oblong, with a reading every six paces.
pub fn plain_green() -> Green { level_green(24, 30, columns: 5, rows: 6) }

// This is 25 paces wide and 30 deep, with a reading every five. Each of its seven rows is level, at
// a height in centimeters. Turned, it rises from left to right.
pub fn stepped_green(rows: [Int; 7], is_turned: Bool = false) -> Green {
  var heights = List<SpotHeight>()
  for row, centimeters in rows {
    for along in 0..=25 by 5 {
      (x, y) = if is_turned { (5 * row, along) } else { (along, 5 * row) }
      heights.push(SpotHeight { spot: at(F64(x), F64(y)), height: 10 * centimeters })
    }
  }

  (width, depth) = if is_turned { (30.0, 25.0) } else { (25.0, 30.0) }
  Green { ground: Frozen.of(ground_of(rectangle(width, depth), heights)), exit: at(width / 2.0, 0) }
}

pub fn level_course(size: Size) -> Course {
  Course { name: "Flats", greens: List.filled(size, oblong_green(level())) }
}

pub fn with_hole(green: Green, day: Day, spot: Point, origin: Origin) -> Green {
  var changed = copy green
  changed.set_hole(Hole { day, place: green.ground.place_nearest(spot), origin })
  changed
}

pub fn with_flag(green: Green, day: Day, spot: Point) -> Green {
  with_hole(green, day, spot, :by_hand)
}

pub fn with_pin(green: Green, day: Day, spot: Point) -> Green { with_hole(green, day, spot, :pin) }

// An area that's saved for a tournament.
pub fn final_area(center: Point, radius: AreaRadius, day: Day) -> Area {
  Area { name: "Final", purpose: :tournament, center, radius, last_day: day }
}

pub fn repair_area(center: Point, radius: AreaRadius, last_day: Day) -> Area {
  Area { name: "Repair", purpose: :repair, center, radius, last_day }
}

pub fn hole_of(green: Green, day: Day) -> Hole { green.hole_on(day) else panic("no hole") }

// The checks that a day's hole is marked for.
pub fn faults_on(green: Green, day: Day, policy: Policy = Policy {}) -> List<Check> {
  problems_with(green, policy, hole_of(green, day))
}

pub fn days_marked(green: Green, policy: Policy = Policy {}) -> List<Day> {
  green.holes.map(hole => hole.day).filter(day => faults_on(green, day, policy: policy) != [])
}
