// A made-up course for the first visit, and the blank greens that a new course starts with.
import math { tau }
import ./geometry { Point, pace }
import ./green { Area, Green }
import ./ground { Ground }
import ./outline { Outline }
import ./plan { Course, Plan }
import ./policy { Day }
import ./surface { SpotHeight }
import ./survey { Survey }

// Sizes are in paces. `lean` slants the green to the right, and `waist` pinches its right side, or
// its left if it's negative. `tilt` is the rise to the right and to the back, in percent. `tier`
// and `mound` are in millimeters.
table Design | title: Str | width: F64 | depth: F64 | lean: F64 | waist: F64 | tilt: (F64, F64)
    | tier: F64 | mound: F64 {
  first       | "Opening Gambit" | 28.0 | 34.0 | 0.12  | 0.16  | (0.5, 1.0)  | 120.0  | 70.0
  second      | "Long Acre"      | 23.0 | 38.0 | -0.15 | 0.0   | (-1.0, 1.2) | 0.0    | 110.0
  third       | "Redan"          | 25.0 | 32.0 | -0.35 | -0.1  | (1.4, -0.8) | 0.0    | 90.0
  fourth      | "Punchbowl"      | 29.0 | 29.0 | 0.0   | 0.05  | (0.3, 0.9)  | 0.0    | -130.0
  fifth       | "The Larches"    | 26.0 | 35.0 | 0.22  | -0.2  | (-0.6, 0.8) | 140.0  | 0.0
  sixth       | "Postage Stamp"  | 22.0 | 28.0 | 0.05  | 0.0   | (0.8, 1.5)  | 0.0    | 0.0
  seventh     | "Heron"          | 27.0 | 36.0 | -0.1  | 0.24  | (0.9, 0.7)  | 0.0    | 100.0
  eighth      | "Terrace"        | 25.0 | 39.0 | 0.0   | -0.08 | (0.2, 0.6)  | 220.0  | 0.0
  ninth       | "Halfway"        | 32.0 | 28.0 | 0.2   | 0.08  | (-1.3, 1.1) | 0.0    | 90.0
  tenth       | "Orchard"        | 26.0 | 32.0 | -0.2  | -0.16 | (0.6, 1.6)  | 0.0    | -80.0
  eleventh    | "Cape"           | 25.0 | 36.0 | 0.34  | 0.14  | (-1.1, 0.5) | 110.0  | 0.0
  twelfth     | "Short"          | 31.0 | 27.0 | -0.1  | 0.0   | (0.4, 1.0)  | 0.0    | -110.0
  thirteenth  | "Biarritz"       | 23.0 | 42.0 | 0.0   | 0.1   | (0.7, 0.4)  | -170.0 | 0.0
  fourteenth  | "Gorse"          | 28.0 | 33.0 | 0.18  | -0.22 | (1.5, 0.9)  | 0.0    | 70.0
  fifteenth   | "Hog's Back"     | 27.0 | 34.0 | -0.25 | 0.1   | (0.0, 0.8)  | 0.0    | 150.0
  sixteenth   | "Mill Race"      | 25.0 | 31.0 | 0.1   | 0.18  | (-1.6, 1.2) | 0.0    | 0.0
  seventeenth | "Road"           | 24.0 | 37.0 | 0.38  | -0.12 | (0.5, 0.9)  | 130.0  | 50.0
  eighteenth  | "Home"           | 31.0 | 37.0 | -0.06 | 0.12  | (-0.5, 1.1) | 150.0  | -60.0
}

pub const sample_name = "Larchwood Country Club"

// The sample has been in play for a week, so that its greens show some wear.
pub fn sample_course(today: Day) -> Course {
  var course = Course { name: sample_name, greens: Design.all.map(it => it.green()) }
  for i in 0..course.greens.size {
    edit green = course.greens[i]
    center = Design.all[i].corner(3.9 + F64(i) * 2.4, scale: 0.45)
    green.areas.push(Area {
      name: "Club Championship",
      purpose: :tournament,
      center,
      radius: 3,
      last_day: today + 15,
    })
  }

  course.greens[3].areas.push(Area {
    name: "Reseeded",
    purpose: :repair,
    center: point(6.0, 9.0),
    radius: 4,
    last_day: today + 3,
  })

  Plan.of(course, today - 7).course
}

// An oval with no heights, for the greenkeeper to reshape and survey.
pub fn blank_green() -> Green {
  corners = List.filled_by(8, i => {
    angle = F64(i) * tau / 8.0
    point(12.0 * angle.sin(), 15.0 - 15.0 * angle.cos())
  })

  Green {
    ground: ground_of(Survey { corners, is_rounded: true, heights: [] }),
    exit: point(12.0, 15.0),
  }
}

fn Design.green(self) -> Green {
  var survey = Survey {
    corners: List.filled_by(12, i => @corner(F64(i) * tau / 12.0)),
    is_rounded: true,
    heights: [],
  }

  survey.heights = @heights(Outline.through(survey.corners) else panic("a sample is tangled"))
  exit = @corner(if Int(self) % 3 == 1 { -2.0 } else { 1.2 + F64(Int(self) % 2) })
  ground = ground_of(survey)
  Green { name: @title, ground, exit: ground.outline.edge_point_nearest(exit) }
}

// The angle goes round from the front, by way of the right side.
fn Design.corner(self, angle: F64, scale: F64 = 1.0) -> Point {
  waist_angle = if @waist < 0.0 { 0.72 * tau } else { 0.24 * tau }
  pinch = 1.0 - @waist.abs() * (5.0 * ((angle - waist_angle).cos() - 1.0)).exp()
  ripple = 1.0 + 0.05 * (3.0 * angle + F64(Int(self)) * 2.3).sin() - 0.035 * (4.0 * angle).cos()
  radius = scale * pinch * ripple / 2.0
  from_middle = -radius * @depth * angle.cos()
  point(radius * @width * angle.sin() + @lean * from_middle, @depth / 2.0 + from_middle)
}

// There's a reading every five paces, on the green and just off it.
fn Design.heights(self, outline: Outline) -> List<SpotHeight> {
  var heights = List<SpotHeight>()
  for y in 0..=45 by 5 {
    for x in -20..=20 by 5 {
      spot = point(F64(x), F64(y))
      if outline.contains(spot) or outline.distance_to(spot) < pace {
        height = @height_at(F64(x), F64(y)).round().to_int_clamped(0, 9999)
        heights.push(SpotHeight { spot, height })
      }
    }
  }

  heights
}

fn Design.height_at(self, x: F64, y: F64) -> F64 {
  plane = 9.144 * (@tilt.0 * x + @tilt.1 * y)
  tier = @tier * ((y - 0.52 * @depth + 0.25 * x) / 2.2).tanh() / 2.0
  from_mound = (x - 0.24 * @width).hypot(y - 0.68 * @depth)
  600.0 + plane + tier + @mound * (-from_mound * from_mound / 24.0).exp()
}

// Rounds a position in paces to a tenth, as a surveyor would.
fn point(x: F64, y: F64) -> Point {
  Point.nearest_to(x.round_to(1) * F64(pace), y.round_to(1) * F64(pace))
}

fn ground_of(survey: Survey) -> Frozen<Ground> {
  Frozen.of(Ground.of(survey) catch problem { panic("{problem.message}") })
}
