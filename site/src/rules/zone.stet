// A green is divided in thirds from front to back, and each line across it in thirds again.

pub table Depth | label: Str {
  front         | "Front"
  middle        | "Middle"
  back          | "Back"
}

pub table Side | label: Str {
  left         | "Left"
  center       | "Center"
  right        | "Right"
}

pub data Zone { depth: Depth, side: Side }

pub fn Zone.label(self) -> Text { "{@depth.label} {@side.name}" }

// `on` is out of the green's depth, and `across` out of its width there, from the left.
pub fn Zone.at(on: Int, depth: Int, across: Int, width: Int) -> Zone {
  Zone { depth: Depth.all[third(on, depth)], side: Side.all[third(across, width)] }
}

// A dividing line belongs to the middle, so that neither end is favored.
fn third(part: Int, whole: Int) -> Int {
  if 3 * part < whole { 0 } else if 3 * part > 2 * whole { 2 } else { 1 }
}

// How a day's holes are shared out over the course.
pub data Tally { zones: List<Zone> }

pub fn Tally.at_depth(self, depth: Depth) -> Int { @zones.count(zone => zone.depth == depth) }

pub fn Tally.on_side(self, side: Side) -> Int { @zones.count(zone => zone.side == side) }

pub fn Tally.in_zone(self, zone: Zone) -> Int { @zones.count(other => other == zone) }

pub fn Tally.thirds_shared_with(self, zone: Zone) -> Int {
  @at_depth(zone.depth) + @on_side(zone.side)
}

// A day is balanced if no third has more than two holes over another.
pub fn Tally.is_balanced(self) -> Bool {
  is_even(Depth.all.map(depth => @at_depth(depth)))
    and is_even(Side.all.map(side => @on_side(side)))
}

pub fn is_even(counts: [Int]) -> Bool { counts.all(one => counts.all(other => one - other <= 2)) }

test "the thirds are the same from either end" {
  expect Zone.at(9, 30, 7, 24).label() == "Front left"
  expect Zone.at(10, 30, 8, 24).label() == "Middle center"
  expect Zone.at(20, 30, 16, 24).label() == "Middle center"
  expect Zone.at(21, 30, 17, 24).label() == "Back right"
}

test "a third hole in one third tips the balance" {
  (front_left, front_right) =
    (Zone { depth: :front, side: :left }, Zone { depth: :front, side: :right })
  back_left = Zone { depth: :back, side: :left }
  expect Tally { zones: [front_left, front_left] }.is_balanced()
  expect not Tally { zones: [front_left, front_left, front_right] }.is_balanced()
  expect not Tally { zones: [front_left, front_left, back_left] }.is_balanced()
}
