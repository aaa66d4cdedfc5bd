// Greens that are simple enough to work out by hand.
import ./geometry { Point, pace }
import ./green { Green, Hole }
import ./ground { Ground }
import ./outline { Outline }
import ./policy { Day }
import ./surface { Height, SpotHeight }
import ./survey { Survey }

// A point that's given in paces.
pub fn at(x: F64, y: F64) -> Point { Point.nearest_to(x * F64(pace), y * F64(pace)) }

// This is 24 paces wide and 30 deep.
pub fn oblong() -> List<Point> { [at(0, 0), at(24, 0), at(24, 30), at(0, 30)] }

// The same, with a bay cut out of the back.
pub fn horseshoe() -> List<Point> {
  [at(0, 0), at(24, 0), at(24, 30), at(16, 30), at(16, 12), at(8, 12), at(8, 30), at(0, 30)]
}

pub fn diamond() -> List<Point> { [at(0, 2.5), at(10, 17.5), at(0, 32.5), at(-10, 17.5)] }

pub fn outline_of(corners: [Point]) -> Outline {
  Outline.through(corners) else panic("these corners enclose nothing")
}

// A height every three paces over the oblong, in millimeters.
pub fn heights_of(height_at: fn(F64, F64) -> F64) -> List<SpotHeight> {
  List.filled_by(9 * 11, i => {
    (x, y) = (F64(i % 9 * 3), F64(i / 9 * 3))
    SpotHeight { spot: at(x, y), height: height_at(x, y).round().to_int_clamped(-99_999, 99_999) }
  })
}

// Level ground, with a bank that climbs 150 mm from 15 to 18 paces on.
pub fn tiered() -> List<SpotHeight> {
  heights_of((_, y) => if y > 16.0 { 150.0 } else { 0.0 })
}

pub fn level() -> List<SpotHeight> { heights_of((_, _) => 0.0) }

// A height every six paces across the oblong, on each of these rows.
pub fn heights_on(rows: [F64], height_at: fn(F64) -> Height) -> List<SpotHeight> {
  rows.flat_map(y => [0.0, 6.0, 12.0, 18.0, 24.0].map(x => SpotHeight {
    spot: at(x, y),
    height: height_at(y),
  }))
}

pub fn ground_of(corners: [Point], heights: [SpotHeight]) -> Ground {
  Ground.of(Survey { corners, is_rounded: false, heights }) catch problem {
    panic("{problem.message}")
  }
}

// This is Monday, 4 January 2027.
pub const monday = 20_822

// The oblong, which players leave halfway along its right side.
pub fn oblong_green(heights: [SpotHeight]) -> Green {
  Green { ground: Frozen.of(ground_of(oblong(), heights)), exit: at(24, 15) }
}

pub fn with_flag(green: Green, day: Day, spot: Point) -> Green {
  var changed = copy green
  changed.set_hole(Hole { day, place: green.ground.place_nearest(spot), origin: :by_hand })
  changed
}

// The oblong, level, with a reading every six paces, which players leave at the middle of its
// front.
pub fn plain_green() -> Green {
  heights = heights_on([0.0, 6.0, 12.0, 18.0, 24.0, 30.0], _ => 0)
  Green { ..oblong_green(heights), exit: at(12, 0) }
}

// A square with the same height at its four corners.
pub fn square_green(side: F64) -> Green {
  corners = [at(0, 0), at(side, 0), at(side, side), at(0, side)]
  heights = corners.map(spot => SpotHeight { spot, height: 0 })
  Green { ground: Frozen.of(ground_of(corners, heights)), exit: at(side / 2.0, 0) }
}

pub fn with_pin(green: Green, day: Day, spot: Point) -> Green {
  var changed = copy green
  changed.set_hole(Hole { day, place: green.ground.place_nearest(spot), origin: :pin })
  changed
}

// This is 25 paces wide and 30 deep, with a reading every five. Each of its seven rows is level, at
// a height in centimeters. Turned, it rises from left to right.
pub fn stepped_green(rows: [Int; 7], is_turned: Bool = false) -> Green {
  var heights = List<SpotHeight>()
  for row, centimeters in rows {
    for along in 0..=25 by 5 {
      (x, y) = if is_turned { (5 * row, along) } else { (along, 5 * row) }
      heights.push(SpotHeight { spot: at(F64(x), F64(y)), height: 10 * centimeters })
    }
  }

  (width, depth) = if is_turned { (30.0, 25.0) } else { (25.0, 30.0) }
  corners = [at(0, 0), at(width, 0), at(width, depth), at(0, depth)]
  Green { ground: Frozen.of(ground_of(corners, heights)), exit: at(width / 2.0, 0) }
}
