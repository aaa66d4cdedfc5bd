// Directions to a hole, as the sheet prints them. Holes are only ever cut a whole number of paces
// from the edges, so nothing is rounded on the way to the paper.
import ./geometry { Coordinate, Point, pace }
import ./outline { Outline, Span }
import ./zone { Zone }

pub table Edge | letter: Str {
  left         | "L"
  right        | "R"
}

// Walk `on` paces from level with the front of the green, and then `across` paces in from `edge`.
pub data Paces { on: Int, across: Int, edge: Edge }

// A spot on the green, and the paces that lead to it.
pub data Place { spot: Point, paces: Paces, zone: Zone }

// What it means for paces to lead to a spot.
pub spec fn leads_to(outline: Outline, paces: Paces, spot: Point) -> Bool {
  span = outline.span_at(spot.y) else return false
  spot.y == outline.bounds.front + paces.on * pace
    and spot.x == match paces.edge {
      :left => span.left + paces.across * pace
      :right => span.right - paces.across * pace
    }
}

pub spec fn is_place_on(outline: Outline, place: Place) -> Bool {
  outline.contains(place.spot) and leads_to(outline, place.paces, place.spot)
}

// A whole-pace place is a spot on the green that's at least one pace on, and at least one in from
// the nearer side.
pub spec fn is_whole_pace_place(outline: Outline, paces: Paces, spot: Point) -> Bool {
  span = outline.span_at(spot.y) else return false
  outline.contains(spot)
    and leads_to(outline, paces, spot)
    and paces.on >= 1
    and is_from_nearer_side(span, paces.across, paces.edge)
}

// If the same paces from both sides end less than half a pace apart, only the left counts.
spec fn is_from_nearer_side(span: Span, across: Int, edge: Edge) -> Bool {
  gap = (span.right - across * pace) - (span.left + across * pace)
  across >= 1 and gap >= if edge == :left { 0 } else { pace / 2 }
}

spec fn is_listed(places: [Place], paces: Paces, spot: Point) -> Bool {
  any place in places { place.paces == paces and place.spot == spot }
}

// Whether these are the outline's whole-pace places, with none left out.
pub spec fn are_all_places(outline: Outline, places: [Place]) -> Bool {
  (every place in places { is_whole_pace_place(outline, place.paces, place.spot) })
    and every paces: Paces {
      every spot: Point {
        if is_whole_pace_place(outline, paces, spot) { is_listed(places, paces, spot) }
      }
    }
}

// Every place where a hole could be cut, each measured from the nearer side.
pub fn places_on(outline: Outline) -> List<Place> {
  claim every place in result { is_place_on(outline, place) }
  claim are_all_places(outline, result)

  depth = outline.bounds.back - outline.bounds.front
  var places = List<Place>()
  for on in 1..depth.ceil_div(pace) {
    invariant every paces: Paces {
      every spot: Point {
        if is_whole_pace_place(outline, paces, spot) and paces.on < on {
          is_listed(places, paces, spot)
        }
      }
    }

    y = Coordinate(outline.bounds.front + on * pace)
    span = outline.span_at(y) else continue
    steps = steps_across(span)
    for done, (across, edge) in steps {
      invariant every paces: Paces {
        every spot: Point {
          if is_whole_pace_place(outline, paces, spot)
              and (paces.on < on
                or (paces.on == on and steps[..done].has((paces.across, paces.edge)))) {
            is_listed(places, paces, spot)
          }
        }
      }

      x = if edge == :left { span.left + across * pace } else { span.right - across * pace }
      spot = Point.at(x, y) else continue
      if outline.contains(spot) {
        zone = Zone.at(on * pace, depth, x - span.left, span.right - span.left)
        places.push(Place { spot, paces: Paces { on, across, edge }, zone })
      }
    }
  }

  places
}

// The steps from each side stop at the middle. Those from the right stop short of any that would
// land within half a pace of the last one from the left.
fn steps_across(span: Span) -> List<(Int, Edge)> {
  claim every across: Int {
    every edge: Edge {
      result.has((across, edge)) == is_from_nearer_side(span, across, edge)
    }
  }

  width = span.right - span.left
  from_left = width / 2 / pace
  from_right = min(from_left, (width - from_left * pace - pace / 2) / pace)

  var steps = List<(Int, Edge)>()
  for across in 1..=from_left { steps.push((across, :left)) }
  for across in reverse 1..=from_right { steps.push((across, :right)) }
  steps
}

// Where these paces end, if that's on the green. They may be counted from either side.
pub fn walk(outline: Outline, paces: Paces) -> Point? {
  claim if result is some(spot) { outline.contains(spot) and leads_to(outline, paces, spot) }

  (on, across) = (try Coordinate.of(paces.on), try Coordinate.of(paces.across))
  y = try Coordinate.of(outline.bounds.front + on * pace)
  span = try outline.span_at(y)
  x = if paces.edge == :left { span.left + across * pace } else { span.right - across * pace }
  spot = try Point.at(x, y)
  if outline.contains(spot) { spot } else { none }
}

// The same paces can't lead to two spots.
pub proof fn paces_are_unambiguous(outline: Outline, paces: Paces, one: Point, other: Point) {
  require leads_to(outline, paces, one) and leads_to(outline, paces, other)
  claim one == other
}
