// Directions to a hole, as the sheet prints them. Holes are only ever cut a whole number of paces
// from the edges, so nothing is rounded on the way to the paper.
import ./geometry { Coordinate, Point, pace }
import ./outline { Outline, Span }
import ./zone { Zone }

pub table Edge | letter: Str {
  left         | "L"
  right        | "R"
}

// Walk `on` paces from level with the front of the green, and then `across` paces in from `edge`.
pub data Paces { on: Int, across: Int, edge: Edge }

// A spot on the green, and the paces that lead to it.
pub data Place { spot: Point, paces: Paces, zone: Zone }

// What it means for paces to lead to a spot.
pub spec fn leads_to(outline: Outline, paces: Paces, spot: Point) -> Bool {
  span = outline.span_at(spot.y) else return false
  spot.y == outline.bounds.front + paces.on * pace
    and spot.x == match paces.edge {
      :left => span.left + paces.across * pace
      :right => span.right - paces.across * pace
    }
}

pub spec fn is_place_on(outline: Outline, place: Place) -> Bool {
  outline.contains(place.spot) and leads_to(outline, place.paces, place.spot)
}

// Every place where a hole could be cut, each measured from the nearer side.
pub fn places_on(outline: Outline) -> List<Place> {
  claim every place in result { is_place_on(outline, place) }

  depth = outline.bounds.back - outline.bounds.front
  var places = List<Place>()
  for on in 1..depth.ceil_div(pace) {
    y = Coordinate(outline.bounds.front + on * pace)
    span = outline.span_at(y) else continue
    for (across, edge) in steps_across(span) {
      x = if edge == :left { span.left + across * pace } else { span.right - across * pace }
      spot = Point.at(x, y) else continue
      if outline.contains(spot) {
        zone = Zone.at(on * pace, depth, x - span.left, span.right - span.left)
        places.push(Place { spot, paces: Paces { on, across, edge }, zone })
      }
    }
  }

  places
}

// The steps from each side stop at the middle. Those from the right stop short of any that would
// land within half a pace of the last one from the left.
fn steps_across(span: Span) -> List<(Int, Edge)> {
  width = span.right - span.left
  from_left = width / 2 / pace
  from_right = min(from_left, (width - from_left * pace - pace / 2) / pace)

  var steps = List<(Int, Edge)>()
  for across in 1..=from_left { steps.push((across, :left)) }
  for across in reverse 1..=from_right { steps.push((across, :right)) }
  steps
}

// Where these paces end, if that's on the green. They may be counted from either side.
pub fn walk(outline: Outline, paces: Paces) -> Point? {
  claim if result is some(spot) { outline.contains(spot) and leads_to(outline, paces, spot) }

  (on, across) = (try Coordinate.of(paces.on), try Coordinate.of(paces.across))
  y = try Coordinate.of(outline.bounds.front + on * pace)
  span = try outline.span_at(y)
  x = if paces.edge == :left { span.left + across * pace } else { span.right - across * pace }
  spot = try Point.at(x, y)
  if outline.contains(spot) { spot } else { none }
}

// The same paces can't lead to two spots.
pub proof fn paces_are_unambiguous(outline: Outline, paces: Paces, one: Point, other: Point) {
  require leads_to(outline, paces, one) and leads_to(outline, paces, other)
  claim one == other
}
